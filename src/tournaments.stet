// A whole tournament, from a report whose lines agree about every game.
import ./events { Event, Game, Opponent, Round, RoundResult, Title }
import ./rules { Omissions, Rules }
import ./trf { Pairing, Player, ReportError, StartNumber }

pub type Tournament {
  pub readonly players: Map<StartNumber, Player>,
  pub readonly last_round: Size,  // The latest in which anyone has an opponent.
}
  claim every number, player in @players { player.number == number }

  // No two lines disagree about a game.
  claim every _, player in @players {
    every round in 1..=player.pairings.size { is_confirmed(@players, player, round, @last_round) }
  }

  claim every _, player in @players { is_unpaired_after(player, @last_round) }
  claim any _, player in @players { player.pairing(@last_round) != :unpaired }

// Says that the opponent's line, if there's an opponent, tells of the same game in this round.
spec fn is_confirmed(
  players: Map<StartNumber, Player>,
  player: Player,
  round: Int,
  last_round: Int,
) -> Bool {
  match player.pairing(round) {
    :unpaired => true
    :pending(other) => other != player.number
      and round == last_round
      and players.get(other) is some(opponent)
      and opponent.pairing(round) == :pending(player.number)
    :finished(other, ours) => other != player.number
      and players.get(other) is some(opponent)
      and opponent.pairing(round) is :finished(back, theirs)
      and back == player.number
      and is_one_game(ours, theirs)
  }
}

spec fn is_one_game(ours: RoundResult, theirs: RoundResult) -> Bool {
  match ours {
    :win => theirs == :loss
    :draw => theirs is :draw | :loss
    :loss => theirs is :win | :draw | :loss
    :forfeit_win | :forfeit_loss | :bye => theirs is :forfeit_win | :forfeit_loss | :bye
  }
}

spec fn is_unpaired_after(player: Player, round: Int) -> Bool {
  every at, pairing in player.pairings { at < round or pairing == :unpaired }
}

pub fn Tournament.parse(source: [u8]) -> Tournament fails ReportError {
  Tournament(trf.read_players(source))
}

// One player's own rounds. A game that's pending isn't in the event, and comes just after it.
pub data Scorecard { event: Event, pending: Opponent? }

// Returns none if nobody has this start number.
pub fn Tournament.scorecard(self, number: StartNumber) -> Scorecard? {
  claim (result is not none) == @players.has(number)
  claim if result is some(card) and @players.get(number) is some(player) {
    card.event.federation == player.federation
      and card.event.rounds.size + Int(card.pending is not none) == @last_round
      and every entry in card.event.rounds { @is_reported(player, entry) }
  }

  claim if result is some(card) and @players.get(number) is some(player) {
    if player.pairing(@last_round) is :pending(other) {
      card.pending is some(opponent) and @is_player(other, opponent)
    } else {
      card.pending is none
    }
  }

  claim if result is some(card) {
    every game: Game {
      if card.event.has_played(game) { @both_report_as_played(number, game.round) }
    }
  }

  player = try @players.get(number)
  pending: Opponent? = if player.pairing(@last_round) is :pending(other) {
    @opponent(other)
  } else {
    none
  }

  finished = if pending is none { @last_round } else { @last_round - 1 }
  rounds = List.filled_by(finished, at => @finished_round(player, at + 1))
  Scorecard {
    event: Event { player: numbered_name(player), federation: player.federation, rounds },
    pending,
  }
}

// Why a tournament can't be judged through some round.
pub type RoundError =
  | no_such_round(last_round: Int)
  | would_leave_out(number: StartNumber, round: Int)  // A later game, which the rules don't allow.

pub RoundError is Shown {
  fn text(self) -> Text {
    match self {
      :no_such_round(last_round) => "the report has rounds 1 to {last_round}"
      :would_leave_out(number, round) =>
        "the rules don't allow player {number}'s game in round {round} to be left out"
    }
  }
}

// Gives the player's rounds from 1 to `round`, if each of the rules allows leaving out their later
// games. Returns none if nobody has this start number.
pub fn Tournament.scorecard_through(
  self,
  all_rules: [Rules],
  number: StartNumber,
  round: Int,
) -> Scorecard? fails RoundError {
  claim succeeds
    == (1 <= round <= @last_round
      and every rules in all_rules { @may_stop_after(rules.general.omissions, number, round) })

  claim if succeeds { (result is not none) == @players.has(number) }
  claim if succeeds and @scorecard(number) is some(whole) { result == whole.through(Size(round)) }

  @check_has_round(round)
  card = try @scorecard(number)
  for rules in all_rules {
    card.check_later_games(rules.general.omissions, number, round)
  }

  card.through(round)
}

internal fn Tournament.check_may_stop_after(
  self,
  omissions: Omissions,
  number: StartNumber,
  round: Int,
) fails RoundError {
  claim succeeds == @may_stop_after(omissions, number, round)

  if @scorecard(number) is some(card) { card.check_later_games(omissions, number, round) }
}

// Fails with the first game after this round that the rules don't allow to be left out.
fn Scorecard.check_later_games(self, omissions: Omissions, number: StartNumber, round: Int)
    fails RoundError {
  if omissions.later_rounds { return }
  for game in @event.played_games() {
    if game.round > round and not omissions.may_omit_singly(game) {
      fail :would_leave_out(number, game.round)
    }
  }

  // A pending game may yet be lost.
  next = @event.rounds.size + 1
  if @pending is not none and next > round { fail :would_leave_out(number, next) }
}

// Says that the rules allow leaving out every game that the player has after this round, whether
// it was played or is pending.
pub spec fn Tournament.may_stop_after(
  self,
  omissions: Omissions,
  number: StartNumber,
  round: Int,
) -> Bool {
  if @scorecard(number) is some(card) {
    (card.pending is none or @last_round <= round or omissions.later_rounds)
      and every game in card.event.played_games() {
        game.round <= round or omissions.later_rounds or (omissions.wins and game.outcome == :win)
      }
  }
}

internal fn Tournament.check_has_round(self, round: Int) fails RoundError {
  if not 1 <= round <= @last_round { fail :no_such_round(@last_round) }
}

// Drops the later rounds, and a game that's pending in one, whatever the rules say.
internal fn Scorecard.through(take self, round: Size) -> Scorecard {
  spec finished = (old self).event.rounds
  claim result.event == Event { ..(old self).event, rounds: finished[..min(round, finished.size)] }
  claim result.pending == if finished.size + 1 <= round { (old self).pending } else { none }

  if round > @event.rounds.size { return self }
  Scorecard { event: Event { ..@event, rounds: @event.rounds[..round] }, pending: none }
}

pub proof fn last_round_drops_nothing(tournament: Tournament, number: StartNumber) {
  claim if tournament.scorecard(number) is some(card) {
    card.through(tournament.last_round) == card
  }
}

// Says that the round is what the player's line gives.
spec fn Tournament.is_reported(self, player: Player, entry: Round) -> Bool {
  match player.pairing(entry.round) {
    :unpaired => entry.result == :bye and entry.opponent is none
    :pending(_) => false
    :finished(other, ending) =>
      entry.result == ending and entry.opponent is some(opponent) and @is_player(other, opponent)
  }
}

// Says that the opponent has the name, rating, title and federation on this start number's line.
spec fn Tournament.is_player(self, number: StartNumber, opponent: Opponent) -> Bool {
  @players.get(number) is some(player)
    and opponent.name == numbered_name(player)
    and opponent.rating == player.rating
    and opponent.federation == player.federation
    and every title: Title { opponent.titles.has(title) == (player.title == title) }
}

// Says that the player's line and their opponent's both have this round as won, drawn or lost.
pub spec fn Tournament.both_report_as_played(self, number: StartNumber, round: Int) -> Bool {
  @players.get(number) is some(player)
    and player.pairing(round) is :finished(other, :win | :draw | :loss)
    and @players.get(other) is some(opponent)
    and opponent.pairing(round) is :finished(back, :win | :draw | :loss)
    and back == number
}

// A game counts for a player only if the opponent's line has it as played too, and two players
// never share more than a point.
pub proof fn both_played_each_game(tournament: Tournament, number: StartNumber, game: Game) {
  claim if tournament.scorecard(number) is some(card) and card.event.has_played(game) {
    any other, opponent in tournament.players {
      other != number
        and tournament.is_player(other, game.opponent)
        and opponent.pairing(game.round) is :finished(back, theirs)
        and back == number
        and theirs.outcome is some(outcome)
        and outcome.half_points + game.outcome.half_points <= 2
    }
  }
}

fn Tournament.finished_round(self, player: Player, round: Int) -> Round {
  match player.pairing(round) {
    :unpaired => Round { round, result: :bye, opponent: none }
    :finished(other, ending) => Round { round, result: ending, opponent: @opponent(other) }
    :pending(_) => panic("only the last round may be pending")
  }
}

fn Tournament.opponent(self, number: StartNumber) -> Opponent {
  player = @players.get(number) else panic("every opponent has a line")
  Opponent {
    name: numbered_name(player),
    rating: player.rating,
    titles: if player.title is some(title) { [title] } else { [] },
    federation: player.federation,
  }
}

// An event tells people apart by name, so the number is also what keeps namesakes apart.
fn numbered_name(player: Player) -> Text { "{player.number} {player.name}" }

pub proof fn namesakes_are_different_people(one: Player, other: Player) {
  claim if one.number != other.number { numbered_name(one) != numbered_name(other) }
  claim not numbered_name(one).is_empty()
}

fn Tournament.new(lines: [Player]) -> Tournament {
  // Nobody is dropped, changed or added.
  claim if succeeds {
    result.players.size == lines.size
      and every player in lines { result.players.get(player.number) == player }
  }

  if lines.is_empty() { fail ReportError { line: none, reason: "it has no players" } }

  players = by_start_number(lines)
  last_round = latest_paired_round(lines)
  if last_round == 0 {
    fail ReportError { line: none, reason: "nobody has an opponent" }
  }

  for player in lines { check_rounds(players, player, last_round) }

  Tournament { players, last_round }
}

fn by_start_number(lines: [Player]) -> Map<StartNumber, Player> {
  claim if succeeds {
    result.size == lines.size
      and every player in lines { result.get(player.number) == player }
      and every number, player in result { player.number == number and lines.has(player) }
  }

  var players = Map<StartNumber, Player>()
  for player in lines {
    if players.has(player.number) {
      fail ReportError { line: player.line, reason: "start number {player.number} is repeated" }
    }

    players[player.number] = player
  }

  players
}

fn latest_paired_round(lines: [Player]) -> Size {
  claim every player in lines { is_unpaired_after(player, result) }
  claim result == 0 or any player in lines { player.pairing(result) != :unpaired }

  var latest: Size = 0
  for player in lines {
    if player.pairings.find_last_where(pairing => pairing != :unpaired) is some(at) {
      latest = max(latest, at + 1)
    }
  }

  latest
}

fn check_rounds(players: Map<StartNumber, Player>, player: Player, last_round: Int) {
  claim succeeds
    == every round in 1..=player.pairings.size { is_confirmed(players, player, round, last_round) }

  for round in 1..player.pairings.size + 1 { check_round(players, player, round, last_round) }
}

fn check_round(players: Map<StartNumber, Player>, player: Player, round: Int, last_round: Int) {
  claim succeeds == is_confirmed(players, player, round, last_round)

  pairing = player.pairing(round)
  number = pairing.opponent() else return
  if number == player.number {
    fail refusal(player, round, "the player is their own opponent")
  }

  opponent = players.get(number) else fail refusal(player, round, "there's no player {number}")
  reply = opponent.pairing(round)
  if reply.opponent() != player.number {
    fail refusal(player, round, "player {number} doesn't have this player as their opponent")
  }

  if not results_agree(pairing, reply) {
    fail refusal(player, round, "the result doesn't agree with player {number}'s")
  }

  if pairing is :pending(_) and round != last_round {
    fail refusal(player, round, "there's no result, and it isn't the last round")
  }
}

// An arbiter may give less than the whole point for a game that was played.
fn results_agree(pairing: Pairing, reply: Pairing) -> Bool {
  match (pairing, reply) {
    (:pending(_), :pending(_)) => true
    (:finished(_, ours), :finished(_, theirs)) => match (ours.outcome, theirs.outcome) {
      (some(one), some(other)) => one.half_points + other.half_points <= 2
      (none, none) => true
      else => false
    }
    else => false
  }
}

fn refusal(player: Player, round: Int, reason: Str) -> ReportError {
  ReportError { line: player.line, reason: "in round {round}, {reason}" }
}
