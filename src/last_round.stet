// Works out what the last round must bring, against a proposed opponent.
part proofs/last_round

import ./events { Event, Federation, Game, Opponent, Outcome }
import ./regulations { qualifies }
import ./rules { Rules }
import ./set_laws
import ./verdicts { Verdict, decide, earns_norm }

// The verdict on the whole event, for each way that the last round can go.
pub type Outlook {
  pub readonly won: Verdict,
  pub readonly drawn: Verdict,
  pub readonly lost: Verdict,
  pub readonly unplayed: Verdict,
}
  // A player never loses the norm by doing better.
  claim if @lost.is_norm() { @drawn.is_norm() }
  claim if @drawn.is_norm() { @won.is_norm() }

// The event lists the rounds so far, and the proposed game comes after them.
pub fn outlook(rules: Rules, event: Event, opponent: Opponent) -> Outlook {
  claim terminates
  claim every outcome: Outcome {
    result.after(outcome) == decide(rules, event.followed_by(outcome, opponent))
  }

  claim result.unplayed == decide(rules, event)

  proof better_result_keeps_the_norm(rules, event, opponent, :loss, :draw)
  proof better_result_keeps_the_norm(rules, event, opponent, :draw, :win)
  Outlook {
    won: decide(rules, event.followed_by(:win, opponent)),
    drawn: decide(rules, event.followed_by(:draw, opponent)),
    lost: decide(rules, event.followed_by(:loss, opponent)),
    unplayed: decide(rules, event),
  }
}

pub fn Outlook.after(self, outcome: Outcome) -> read Verdict {
  match outcome {
    :win => @won
    :draw => @drawn
    :loss => @lost
  }
}

// Returns the least result that brings the norm, or none if it's out of reach.
pub fn Outlook.needed(self) -> Outcome? {
  claim if result is some(needed) { @after(needed).is_norm() }
  claim every outcome: Outcome {
    if @after(outcome).is_norm() {
      result is some(needed) and needed.half_points <= outcome.half_points
    }
  }

  // Any better result brings it too.
  claim every outcome: Outcome {
    if result is some(needed) and outcome.half_points >= needed.half_points {
      @after(outcome).is_norm()
    }
  }

  if @lost.is_norm() { return :loss }
  if @drawn.is_norm() { return :draw }
  if @won.is_norm() { :win } else { none }
}

// Holds the advice to the regulations themselves, and not just to the outlook's own verdicts.
pub proof fn needed_result_is_exact(
  rules: Rules,
  event: Event,
  opponent: Opponent,
  outcome: Outcome,
) {
  spec needed = outlook(rules, event, opponent).needed()
  spec finished = event.followed_by(outcome, opponent)

  claim (needed is some(least) and outcome.half_points >= least.half_points)
    == any games: [Game] { earns_norm(rules, finished, games) }
}
