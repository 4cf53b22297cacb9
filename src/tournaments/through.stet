// Cuts a scorecard at a round, if the rules allow leaving out the games that come after it.
part of tournaments

// Why a tournament can't be judged through some round.
pub type RoundError =
  | no_such_round(last_round: Int)
  | would_leave_out(number: StartNumber, round: Int)  // A later game, which the rules don't allow.

pub RoundError is Shown {
  fn text(self) -> Text {
    match self {
      :no_such_round(last_round) => "the report has rounds 1 to {last_round}"
      :would_leave_out(number, round) =>
        "the rules don't allow player {number}'s game in round {round} to be left out"
    }
  }
}

// Gives the player's rounds from 1 to `round`, if each of the rules allows leaving out their later
// games. Returns none if nobody has this start number.
pub fn Tournament.scorecard_through(
  self,
  all_rules: [Rules],
  number: StartNumber,
  round: Int,
) -> Scorecard? fails RoundError {
  claim succeeds
    == (1 <= round <= @last_round
      and every rules in all_rules { @may_stop_after(rules.general.omissions, number, round) })

  claim if succeeds { (result is not none) == @players.has(number) }
  claim if succeeds and @scorecard(number) is some(whole) { result == whole.through(Size(round)) }

  @check_has_round(round)
  card = try @scorecard(number)
  for rules in all_rules {
    card.check_later_games(rules.general.omissions, number, round)
  }

  card.through(round)
}

internal fn Tournament.check_has_round(self, round: Int) fails RoundError {
  if not 1 <= round <= @last_round { fail :no_such_round(@last_round) }
}

// Says that the rules allow leaving out every game that the player has after this round, whether
// it was played or is pending.
pub spec fn Tournament.may_stop_after(
  self,
  omissions: Omissions,
  number: StartNumber,
  round: Int,
) -> Bool {
  if @scorecard(number) is some(card) {
    (card.pending is none or @last_round <= round or omissions.later_rounds)
      and every game in card.event.played_games() {
        game.round <= round or omissions.later_rounds or (omissions.wins and game.outcome == :win)
      }
  }
}

internal fn Tournament.check_may_stop_after(
  self,
  omissions: Omissions,
  number: StartNumber,
  round: Int,
) fails RoundError {
  claim succeeds == @may_stop_after(omissions, number, round)

  if @scorecard(number) is some(card) { card.check_later_games(omissions, number, round) }
}

// Fails with the first game after this round that the rules don't allow to be left out.
fn Scorecard.check_later_games(self, omissions: Omissions, number: StartNumber, round: Int)
    fails RoundError {
  if omissions.later_rounds { return }
  for game in @event.played_games() {
    if game.round > round and not omissions.may_omit_singly(game) {
      fail :would_leave_out(number, game.round)
    }
  }

  // A pending game may yet be lost.
  next = @event.rounds.size + 1
  if @pending is not none and next > round { fail :would_leave_out(number, next) }
}

// Drops the later rounds, and a game that's pending in one, whatever the rules say.
internal fn Scorecard.through(take self, round: Size) -> Scorecard {
  spec finished = (old self).event.rounds
  claim result.event == Event { ..(old self).event, rounds: finished[..min(round, finished.size)] }
  claim result.pending == if finished.size + 1 <= round { (old self).pending } else { none }

  if round > @event.rounds.size { return self }
  Scorecard { event: Event { ..@event, rounds: @event.rounds[..round] }, pending: none }
}

pub proof fn last_round_drops_nothing(tournament: Tournament, number: StartNumber) {
  claim if tournament.scorecard(number) is some(card) {
    card.through(tournament.last_round) == card
  }
}
