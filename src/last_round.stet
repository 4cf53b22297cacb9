// Works out what the last round must bring, against a proposed opponent.
import ./events { Event, Opponent, Outcome }
import ./rules { Rules }
import ./verdicts { Verdict, decide }

// The verdict on the whole event, for each way that the last round can go.
pub data Outlook { won: Verdict, drawn: Verdict, lost: Verdict, unplayed: Verdict }

// The event lists the rounds so far, and the proposed game comes after them.
pub fn outlook(rules: Rules, event: Event, opponent: Opponent) -> Outlook {
  claim every outcome: Outcome {
    result.after(outcome) == decide(rules, event.followed_by(outcome, opponent))
  }

  claim result.unplayed == decide(rules, event)

  Outlook {
    won: decide(rules, event.followed_by(:win, opponent)),
    drawn: decide(rules, event.followed_by(:draw, opponent)),
    lost: decide(rules, event.followed_by(:loss, opponent)),
    unplayed: decide(rules, event),
  }
}

pub fn Outlook.after(self, outcome: Outcome) -> read Verdict {
  match outcome {
    :win => @won
    :draw => @drawn
    :loss => @lost
  }
}

// Returns the least result that brings the norm, or none if it's out of reach.
pub fn Outlook.needed(self) -> Outcome? {
  claim if result is some(needed) { @after(needed).is_norm() }
  claim every outcome: Outcome {
    if @after(outcome).is_norm() {
      result is some(needed) and needed.half_points <= outcome.half_points
    }
  }

  if @lost.is_norm() { return :loss }
  if @drawn.is_norm() { return :draw }
  if @won.is_norm() { :win } else { none }
}
