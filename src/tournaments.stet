// A whole tournament, from a report whose lines agree about every game.
import ./events { Event, Opponent, Round }
import ./trf { Pairing, Player, ReportError, StartNumber }

pub type Tournament {
  pub readonly players: Map<StartNumber, Player>,
  pub readonly last_round: Size,  // The latest in which anyone has an opponent, or 0.
}

pub fn Tournament.parse(source: [u8]) -> Tournament fails ReportError {
  Tournament(trf.read_players(source))
}

// One player's own rounds. A game that's pending isn't in the event, and comes just after it.
pub data Scorecard { event: Event, pending: Opponent? }

// Returns none if nobody has this start number.
pub fn Tournament.scorecard(self, number: StartNumber) -> Scorecard? {
  player = try @players.get(number)
  pending: Opponent? = if player.pairing(@last_round) is :pending(other) {
    @opponent(other)
  } else {
    none
  }

  finished = if pending is none { @last_round } else { @last_round - 1 }
  rounds = List.filled_by(finished, at => @finished_round(player, at + 1))
  Scorecard {
    event: Event { player: numbered_name(player), federation: player.federation, rounds },
    pending,
  }
}

fn Tournament.finished_round(self, player: Player, round: Int) -> Round {
  match player.pairing(round) {
    :unpaired => Round { round, result: :bye, opponent: none }
    :finished(other, ending) => Round { round, result: ending, opponent: @opponent(other) }
    :pending(_) => panic("only the last round may be pending")
  }
}

fn Tournament.opponent(self, number: StartNumber) -> Opponent {
  player = @players.get(number) else panic("every opponent has a line")
  Opponent {
    name: numbered_name(player),
    rating: player.rating,
    titles: if player.title is some(title) { [title] } else { [] },
    federation: player.federation,
  }
}

// An event tells people apart by name, so the number is also what keeps namesakes apart.
fn numbered_name(player: Player) -> Text { "{player.number} {player.name}" }

fn Tournament.new(lines: [Player]) -> Tournament {
  if lines.is_empty() { fail ReportError { line: none, reason: "it has no players" } }

  players = by_start_number(lines)
  last_round = latest_paired_round(lines)
  for player in lines {
    for at in 0..player.pairings.size { check_round(players, player, at + 1, last_round) }
  }

  Tournament { players, last_round }
}

fn by_start_number(lines: [Player]) -> Map<StartNumber, Player> {
  var players = Map<StartNumber, Player>()
  for player in lines {
    if players.has(player.number) {
      fail ReportError { line: player.line, reason: "start number {player.number} is repeated" }
    }

    players[player.number] = player
  }

  players
}

fn latest_paired_round(lines: [Player]) -> Size {
  var latest: Size = 0
  for player in lines {
    for at, pairing in player.pairings {
      if pairing != :unpaired { latest = max(latest, at + 1) }
    }
  }

  latest
}

fn check_round(players: Map<StartNumber, Player>, player: Player, round: Int, last_round: Int) {
  pairing = player.pairing(round)
  number = pairing.opponent() else return
  if number == player.number {
    fail refusal(player, round, "the player is their own opponent")
  }

  opponent = players.get(number) else fail refusal(player, round, "there's no player {number}")
  reply = opponent.pairing(round)
  if reply.opponent() != player.number {
    fail refusal(player, round, "player {number} doesn't have this player as their opponent")
  }

  if not results_agree(pairing, reply) {
    fail refusal(player, round, "the result doesn't agree with player {number}'s")
  }

  if pairing is :pending(_) and round != last_round {
    fail refusal(player, round, "there's no result, and it isn't the last round")
  }
}

// An arbiter may give less than the whole point for a game that was played.
fn results_agree(pairing: Pairing, reply: Pairing) -> Bool {
  match (pairing, reply) {
    (:pending(_), :pending(_)) => true
    (:finished(_, ours), :finished(_, theirs)) => match (ours.outcome, theirs.outcome) {
      (some(one), some(other)) => one.half_points + other.half_points <= 2
      (none, none) => true
      else => false
    }
    else => false
  }
}

fn refusal(player: Player, round: Int, reason: Str) -> ReportError {
  ReportError { line: player.line, reason: "in round {round}, {reason}" }
}
