// A whole tournament, from a report whose lines agree about every game. This file checks that they
// do, and its parts give one player's rounds.
part tournaments/scorecards, tournaments/through

import ./events { Event, Game, Opponent, Round, RoundResult, Title }
import ./rules { Omissions, Rules }
import ./trf { Pairing, Player, ReportError, StartNumber }

pub type Tournament {
  pub readonly players: Map<StartNumber, Player>,
  pub readonly last_round: Size,  // The latest in which anyone has an opponent.
}
  claim every number, player in @players { player.number == number }

  // No two lines disagree about a game.
  claim every _, player in @players {
    every round in 1..=player.pairings.size { is_confirmed(@players, player, round, @last_round) }
  }

  claim every _, player in @players { is_unpaired_after(player, @last_round) }
  claim any _, player in @players { player.pairing(@last_round) != :unpaired }

pub fn Tournament.parse(source: [u8]) -> Tournament fails ReportError {
  Tournament(trf.read_players(source))
}

fn Tournament.new(lines: [Player]) -> Tournament {
  // Nobody is dropped, changed or added.
  claim if succeeds {
    result.players.size == lines.size
      and every player in lines { result.players.get(player.number) == player }
  }

  if lines.is_empty() { fail ReportError { line: none, reason: "it has no players" } }

  players = by_start_number(lines)
  last_round = latest_paired_round(lines)
  if last_round == 0 {
    fail ReportError { line: none, reason: "nobody has an opponent" }
  }

  for player in lines { check_rounds(players, player, last_round) }

  Tournament { players, last_round }
}

fn by_start_number(lines: [Player]) -> Map<StartNumber, Player> {
  claim if succeeds {
    result.size == lines.size
      and every player in lines { result.get(player.number) == player }
      and every number, player in result { player.number == number and lines.has(player) }
  }

  var players = Map<StartNumber, Player>()
  for player in lines {
    if players.has(player.number) {
      fail ReportError { line: player.line, reason: "start number {player.number} is repeated" }
    }

    players[player.number] = player
  }

  players
}

fn latest_paired_round(lines: [Player]) -> Size {
  claim every player in lines { is_unpaired_after(player, result) }
  claim result == 0 or any player in lines { player.pairing(result) != :unpaired }

  var latest: Size = 0
  for player in lines {
    if player.pairings.find_last_where(pairing => pairing != :unpaired) is some(at) {
      latest = max(latest, at + 1)
    }
  }

  latest
}

spec fn is_unpaired_after(player: Player, round: Int) -> Bool {
  every at, pairing in player.pairings { at < round or pairing == :unpaired }
}

fn check_rounds(players: Map<StartNumber, Player>, player: Player, last_round: Int) {
  claim succeeds
    == every round in 1..=player.pairings.size { is_confirmed(players, player, round, last_round) }

  for round in 1..player.pairings.size + 1 { check_round(players, player, round, last_round) }
}

// Says that the opponent's line, if there's an opponent, tells of the same game in this round.
spec fn is_confirmed(
  players: Map<StartNumber, Player>,
  player: Player,
  round: Int,
  last_round: Int,
) -> Bool {
  match player.pairing(round) {
    :unpaired => true
    :pending(other) => other != player.number
      and round == last_round
      and players.get(other) is some(opponent)
      and opponent.pairing(round) == :pending(player.number)
    :finished(other, ours) => other != player.number
      and players.get(other) is some(opponent)
      and opponent.pairing(round) is :finished(back, theirs)
      and back == player.number
      and is_one_game(ours, theirs)
  }
}

spec fn is_one_game(ours: RoundResult, theirs: RoundResult) -> Bool {
  match ours {
    :win => theirs == :loss
    :draw => theirs is :draw | :loss
    :loss => theirs is :win | :draw | :loss
    :forfeit_win | :forfeit_loss | :bye => theirs is :forfeit_win | :forfeit_loss | :bye
  }
}

fn check_round(players: Map<StartNumber, Player>, player: Player, round: Int, last_round: Int) {
  claim succeeds == is_confirmed(players, player, round, last_round)

  pairing = player.pairing(round)
  number = pairing.opponent() else return
  if number == player.number {
    fail refusal(player, round, "the player is their own opponent")
  }

  opponent = players.get(number) else fail refusal(player, round, "there's no player {number}")
  reply = opponent.pairing(round)
  if reply.opponent() != player.number {
    fail refusal(player, round, "player {number} doesn't have this player as their opponent")
  }

  if not results_agree(pairing, reply) {
    fail refusal(player, round, "the result doesn't agree with player {number}'s")
  }

  if pairing is :pending(_) and round != last_round {
    fail refusal(player, round, "there's no result, and it isn't the last round")
  }
}

// An arbiter may give less than the whole point for a game that was played.
fn results_agree(pairing: Pairing, reply: Pairing) -> Bool {
  match (pairing, reply) {
    (:pending(_), :pending(_)) => true
    (:finished(_, ours), :finished(_, theirs)) => match (ours.outcome, theirs.outcome) {
      (some(one), some(other)) => one.half_points + other.half_points <= 2
      (none, none) => true
      else => false
    }
    else => false
  }
}

fn refusal(player: Player, round: Int, reason: Str) -> ReportError {
  ReportError { line: player.line, reason: "in round {round}, {reason}" }
}
