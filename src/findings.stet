// Finds every norm in a tournament that's made, or that a pending game can bring.
part proofs/findings

import ./assessments { Assessment }
import ./events { Event, Federation, Game, Opponent, Outcome }
import ./last_round
import ./rules { Norm, Rules }
import ./tournaments { RoundError, Scorecard, Tournament }
import ./trf { Player, StartNumber }
import ./verdicts { decide, earns_norm }

pub data Finding {
  number: StartNumber,
  player: Text,  // The name, after the start number.
  federation: Federation,
  norm: Text,
  standing: Standing,
}

pub type Standing = made(Assessment) | awaiting(Prospect)

pub data Prospect {
  opponent: Opponent,
  needed: Outcome,       // The least result that brings the norm.
  must_be_played: Bool,  // There's no norm without the game.
}

// The list goes by start number, and then in the order of `all_rules`.
pub fn find_norms(all_rules: [Rules], tournament: Tournament) -> List<Finding> {
  claim terminates
  claim is_exact_list(all_rules, tournament, tournament.last_round, result)

  find_norms_through(all_rules, tournament, tournament.last_round) catch _ {
    panic("the last round is never refused")
  }
}

// Judges each player on their rounds from 1 to `round`. It fails if a norm that it would list
// leaves out a later game, and that norm's rules don't allow it.
pub fn find_norms_through(all_rules: [Rules], tournament: Tournament, round: Int) -> List<Finding>
    fails RoundError {
  claim terminates
  claim if succeeds {
    1 <= round <= tournament.last_round
      and is_exact_list(all_rules, tournament, Size(round), result)
  }

  // Each norm answers to its own rules, whatever else is judged with it.
  claim if 1 <= round <= tournament.last_round {
    succeeds == every rules in all_rules { may_all_stop_after(rules, tournament, Size(round)) }
  }

  claim if round == tournament.last_round { succeeds }

  tournament.check_has_round(round)
  numbers = tournament.players.keys().sorted()
  var found = List<Finding>()
  for at, number in numbers {
    invariant is_each_earned(all_rules, tournament, Size(round), found)
    invariant every done in numbers[..at] {
      is_fully_listed(all_rules, tournament, done, Size(round), found)
    }

    found.append(find_player_norms(all_rules, tournament, number, Size(round)))
  }

  found
}

// Only a norm that's found leaves any game out, so only its own rules can refuse the round.
fn find_player_norms(
  all_rules: [Rules],
  tournament: Tournament,
  number: StartNumber,
  round: Size,
) -> List<Finding> {
  claim succeeds == every rules in all_rules {
    if find_norm(rules, tournament, number, round) is not none {
      tournament.may_stop_after(rules.general.omissions, number, round)
    }
  }

  claim if succeeds { is_each_earned(all_rules, tournament, round, result) }
  claim if succeeds {
    is_fully_listed(all_rules, tournament, number, round, result)
  }

  var found = List<Finding>()
  for rules in all_rules {
    finding = find_norm(rules, tournament, number, round) else continue
    tournament.check_may_stop_after(rules.general.omissions, number, round)
    found.push(finding)
  }

  found
}

// Says that no norm in the list is invented, and that no player and no norm is overlooked.
spec fn is_exact_list(
  all_rules: [Rules],
  tournament: Tournament,
  round: Size,
  found: [Finding],
) -> Bool {
  is_each_earned(all_rules, tournament, round, found) and every number, _ in tournament.players {
    every rules in all_rules {
      if find_norm(rules, tournament, number, round) is some(finding) { found.has(finding) }
    }
  }
}

spec fn is_each_earned(
  all_rules: [Rules],
  tournament: Tournament,
  round: Size,
  found: [Finding],
) -> Bool {
  every finding in found {
    any rules in all_rules {
      find_norm(rules, tournament, finding.number, round) == finding
    }
  }
}

// Says that everyone who has this norm through the round may leave out their later games.
spec fn may_all_stop_after(rules: Rules, tournament: Tournament, round: Size) -> Bool {
  opaque
  every number, _ in tournament.players {
    if find_norm(rules, tournament, number, round) is not none {
      tournament.may_stop_after(rules.general.omissions, number, round)
    }
  }
}

fn find_norm(rules: Rules, tournament: Tournament, number: StartNumber, round: Size) -> Finding? {
  claim (result is not none)
    == (tournament.players.get(number) is some(player)
      and is_eligible(rules.norm, player)
      and tournament.scorecard(number) is some(card)
      and standing(rules, card.through(round)) is not none)
  claim if result is some(finding) and tournament.scorecard(number) is some(card) {
    finding.number == number
      and finding.player == card.event.player
      and finding.federation == card.event.federation
      and finding.norm == rules.norm.name
      and finding.standing == standing(rules, card.through(round))
  }

  player = try tournament.players.get(number)
  if not rules.norm.is_open_to(player.is_woman, player.title) { return none }

  card = (try tournament.scorecard(number)).through(round)
  Finding {
    number,
    player: card.event.player,
    federation: card.event.federation,
    norm: rules.norm.name,
    standing: try standing(rules, card),
  }
}

spec fn is_eligible(norm: Norm, player: Player) -> Bool {
  (if norm.women_only { player.is_woman }) and every title in norm.not_for { player.title != title }
}

fn standing(rules: Rules, card: Scorecard) -> Standing? {
  // With no game pending, there's a standing just when there's a norm, and it's the certified set.
  claim if card.pending is none {
    (result is not none) == any games: [Game] { earns_norm(rules, card.event, games) }
  }

  claim if result is some(:made(set)) {
    card.pending is none and decide(rules, card.event) == :norm(set)
  }

  // With one pending, a result brings the norm just when it's as good as the one that's given.
  claim if card.pending is some(opponent) {
    every outcome: Outcome {
      (result is some(:awaiting(prospect)) and outcome.half_points >= prospect.needed.half_points)
        == any games: [Game] {
          earns_norm(rules, card.event.followed_by(outcome, opponent), games)
        }
    }
  }

  claim if result is some(:awaiting(prospect)) {
    card.pending == prospect.opponent
      and prospect.must_be_played == not any games: [Game] { earns_norm(rules, card.event, games) }
  }

  if card.pending is some(opponent) {
    outlook = last_round.outlook(rules, card.event, opponent)
    needed = try outlook.needed()
    return :awaiting(Prospect { opponent, needed, must_be_played: not outlook.unplayed.is_norm() })
  }

  if decide(rules, card.event) is :norm(set) { :made(set) } else { none }
}

// Whatever the rules say, a norm that's listed rests only on games that both lines have as played.
pub proof fn unplayed_games_never_count(all_rules: [Rules], tournament: Tournament) {
  claim every finding in find_norms(all_rules, tournament) {
    if finding.standing is :made(set) {
      every game in set.games { tournament.both_report_as_played(finding.number, game.round) }
    }
  }
}

pub proof fn last_round_changes_nothing(all_rules: [Rules], tournament: Tournament) {
  claim find_norms_through(all_rules, tournament, tournament.last_round)
    == find_norms(all_rules, tournament)
}

pub proof fn no_later_game_counts_or_is_awaited(
  all_rules: [Rules],
  tournament: Tournament,
  round: Size,
) {
  require find_norms_through(all_rules, tournament, round) succeeds

  claim every finding in find_norms_through(all_rules, tournament, round) {
    match finding.standing {
      :made(set) => every game in set.games {
        game.round <= round and tournament.both_report_as_played(finding.number, game.round)
      }
      :awaiting(_) => round == tournament.last_round
    }
  }
}

// Stopping early gets nobody a norm that its rules would deny them on their whole event. Nor can a
// pending game take it away.
pub proof fn made_norms_are_final(all_rules: [Rules], tournament: Tournament, round: Size) {
  require find_norms_through(all_rules, tournament, round) succeeds

  claim every finding in find_norms_through(all_rules, tournament, round) {
    if finding.standing is :made(set) and tournament.scorecard(finding.number) is some(whole) {
      any rules in all_rules {
        find_norm(rules, tournament, finding.number, round) == finding
          and earns_norm(rules, whole.event, set.games)
          and if whole.pending is some(opponent) {
            every outcome: Outcome {
              earns_norm(rules, whole.event.followed_by(outcome, opponent), set.games)
            }
          }
      }
    }
  } by {
    if finding.standing is :made(set)
        and tournament.scorecard(finding.number) is some(whole)
        and all_rules.first_where(
          rules => find_norm(rules, tournament, finding.number, round) == finding
        ) is some(rules) {
      early_norm_stands(rules, tournament, finding, round)
      if whole.pending is some(opponent) {
        later_game_spoils_nothing(rules, whole.event, set.games, opponent)
      }
    }
  }
}

// Several norms that are judged together are refused just when one of them alone would be.
pub proof fn together_is_as_alone(all_rules: [Rules], tournament: Tournament, round: Size) {
  spec culprit = all_rules.first_where(rules => not may_all_stop_after(rules, tournament, round))

  require 1 <= round <= tournament.last_round  // Any other round is refused, whatever the norms.

  claim if find_norms_through(all_rules, tournament, round) succeeds {
    every rules in all_rules { find_norms_through([rules], tournament, round) succeeds }
  } else {
    culprit is some(rules) and find_norms_through([rules], tournament, round) fails
  }
}
