// Finds every norm in a tournament that's made, or that a pending game can bring.
import ./assessments { Assessment }
import ./events { Event, Federation, Game, Opponent, Outcome }
import ./last_round
import ./rules { Norm, Rules }
import ./tournaments { RoundError, Scorecard, Tournament }
import ./trf { Player, StartNumber }
import ./verdicts { decide, earns_norm }

pub data Finding {
  number: StartNumber,
  player: Text,  // The name, after the start number.
  federation: Federation,
  norm: Text,
  standing: Standing,
}

pub type Standing = made(Assessment) | awaiting(Prospect)

pub data Prospect {
  opponent: Opponent,
  needed: Outcome,       // The least result that brings the norm.
  must_be_played: Bool,  // There's no norm without the game.
}

// A finding, with the rules that gave it. Its norm's name can't say which, since two rule books may
// share one.
data Entry { rules: Rules, finding: Finding }

// The list goes by start number, and then in the order of `all_rules`.
pub fn find_norms(all_rules: [Rules], tournament: Tournament) -> List<Finding> {
  claim terminates

  // So the claims of list_norms hold.
  claim result
    == list_norms(all_rules, tournament, tournament.last_round).map(entry => entry.finding)

  list_norms(all_rules, tournament, tournament.last_round).map(entry => entry.finding)
}

// Judges each player on their rounds from 1 to `round`. It fails if a norm that it would list
// leaves out a later game, and that norm's rules don't allow it.
pub fn find_norms_through(all_rules: [Rules], tournament: Tournament, round: Int) -> List<Finding>
    fails RoundError {
  claim terminates
  claim if succeeds {
    1 <= round <= tournament.last_round
      and result == list_norms(all_rules, tournament, Size(round)).map(entry => entry.finding)
  }

  // Each norm answers to its own rules, whatever else is judged with it.
  claim if 1 <= round <= tournament.last_round {
    succeeds == every rules in all_rules { may_all_stop_after(rules, tournament, Size(round)) }
  }

  // The last round is never refused, and changes nothing.
  claim if 1 <= round == tournament.last_round {
    succeeds and result == find_norms(all_rules, tournament)
  }

  // No later game counts or is awaited.
  claim if succeeds {
    every finding in result {
      match finding.standing {
        :made(set) => every game in set.games {
          game.round <= round and tournament.both_report_as_played(finding.number, game.round)
        }
        :awaiting(_) => round == tournament.last_round
      }
    }
  }

  // Stopping early gets nobody a norm that the rules would deny them on their whole event.
  claim if succeeds {
    every finding in result {
      if finding.standing is :made(set) and tournament.scorecard(finding.number) is some(whole) {
        any rules in all_rules {
          find_norm(rules, tournament, finding.number, Size(round)) == finding
            and earns_norm(rules, whole.event, set.games)
        }
      }
    }
  }

  // Nor can a pending game take the norm away, however it ends.
  claim if succeeds {
    every finding in result {
      if finding.standing is :made(set)
          and tournament.scorecard(finding.number) is some(whole)
          and whole.pending is some(opponent) {
        any rules in all_rules {
          find_norm(rules, tournament, finding.number, Size(round)) == finding
            and every outcome: Outcome {
              earns_norm(rules, whole.event.followed_by(outcome, opponent), set.games)
            }
        }
      }
    }
  }

  tournament.check_has_round(round)
  entries = list_norms(all_rules, tournament, Size(round))
  for at, entry in entries {
    invariant every done in entries[..at] {
      tournament.may_stop_after(done.rules.general.omissions, done.finding.number, round)
    }

    _ = tournament.scorecard_through([entry.rules], entry.finding.number, round)
  }

  prove every entry in entries {
    if entry.finding.standing is :made(set)
        and tournament.scorecard(entry.finding.number) is some(whole) {
      earns_norm(entry.rules, whole.event, set.games)
        and (every game in set.games { game.round <= round and whole.event.has_played(game) })
        and if whole.pending is some(opponent) {
          every outcome: Outcome {
            earns_norm(entry.rules, whole.event.followed_by(outcome, opponent), set.games)
          }
        }
    }
  } by {
    early_norm_stands(entry.rules, tournament, entry.finding, Size(round))
  }

  entries.map(entry => entry.finding)
}

// Says that everyone who has this norm through the round may leave out their later games.
spec fn may_all_stop_after(rules: Rules, tournament: Tournament, round: Size) -> Bool {
  every number, _ in tournament.players {
    if find_norm(rules, tournament, number, round) is not none {
      tournament.may_stop_after(rules.general.omissions, number, round)
    }
  }
}

// Several norms that are judged together are refused just when one of them alone would be.
pub proof fn together_is_as_alone(all_rules: [Rules], tournament: Tournament, round: Size) {
  spec culprit = all_rules.first_where(rules => not may_all_stop_after(rules, tournament, round))

  require 1 <= round <= tournament.last_round  // Any other round is refused, whatever the norms.

  claim if find_norms_through(all_rules, tournament, round) succeeds {
    every rules in all_rules { find_norms_through([rules], tournament, round) succeeds }
  } else {
    culprit is some(rules) and find_norms_through([rules], tournament, round) fails
  }
}

// A norm on the rounds up to this one is a norm on the whole event, if the rest may be left out.
proof fn early_norm_stands(rules: Rules, tournament: Tournament, finding: Finding, round: Size) {
  claim if find_norm(rules, tournament, finding.number, round) == finding
      and tournament.may_stop_after(rules.general.omissions, finding.number, round)
      and finding.standing is :made(set)
      and tournament.scorecard(finding.number) is some(whole) {
    earns_norm(rules, whole.event, set.games)
      and (every game in set.games { game.round <= round and whole.event.has_played(game) })
      and if whole.pending is some(opponent) {
        every outcome: Outcome {
          earns_norm(rules, whole.event.followed_by(outcome, opponent), set.games)
        }
      }
  }

  if tournament.scorecard(finding.number) is some(whole) {
    prove every game: Game {
      whole.through(round).event.has_played(game)
        == (whole.event.has_played(game) and game.round <= round)
    }

    if finding.standing is :made(set) and whole.pending is some(opponent) {
      later_game_spoils_nothing(rules, whole.event, set.games, opponent)
    }
  }
}

proof fn later_game_spoils_nothing(rules: Rules, event: Event, games: [Game], opponent: Opponent) {
  claim every outcome: Outcome {
    if rules.general.omissions.later_rounds and earns_norm(rules, event, games) {
      earns_norm(rules, event.followed_by(outcome, opponent), games)
    }
  } by {
    prove every game in games {
      if event.has_played(game) {
        event.followed_by(outcome, opponent).played_games().has(game)
      }
    }
  }
}

fn list_norms(all_rules: [Rules], tournament: Tournament, round: Size) -> List<Entry> {
  claim terminates

  // No norm is invented.
  claim every entry in result {
    all_rules.has(entry.rules)
      and find_norm(entry.rules, tournament, entry.finding.number, round) == entry.finding
  }

  // No player and no norm is overlooked.
  claim every number, _ in tournament.players {
    every rules in all_rules {
      if find_norm(rules, tournament, number, round) is some(finding) {
        result.has(Entry { rules, finding })
      }
    }
  }

  numbers = tournament.players.keys().sorted()
  var found = List<Entry>()
  for at, number in numbers {
    invariant every entry in found {
      all_rules.has(entry.rules)
        and find_norm(entry.rules, tournament, entry.finding.number, round) == entry.finding
    }

    invariant every done in numbers[..at] {
      every rules in all_rules {
        if find_norm(rules, tournament, done, round) is some(finding) {
          found.has(Entry { rules, finding })
        }
      }
    }

    found.append(all_rules.filter_map(rules => {
      find_norm(rules, tournament, number, round).map(finding => Entry { rules, finding })
    }))
  }

  found
}

fn find_norm(rules: Rules, tournament: Tournament, number: StartNumber, round: Size) -> Finding? {
  claim (result is not none)
    == (tournament.players.get(number) is some(player)
      and is_eligible(rules.norm, player)
      and tournament.scorecard(number) is some(card)
      and standing(rules, card.through(round)) is not none)
  claim if result is some(finding) and tournament.scorecard(number) is some(card) {
    finding.number == number
      and finding.player == card.event.player
      and finding.federation == card.event.federation
      and finding.norm == rules.norm.name
      and finding.standing == standing(rules, card.through(round))
  }

  player = try tournament.players.get(number)
  if not rules.norm.is_open_to(player.is_woman, player.title) { return none }

  card = (try tournament.scorecard(number)).through(round)
  Finding {
    number,
    player: card.event.player,
    federation: card.event.federation,
    norm: rules.norm.name,
    standing: try standing(rules, card),
  }
}

spec fn is_eligible(norm: Norm, player: Player) -> Bool {
  (if norm.women_only { player.is_woman }) and every title in norm.not_for { player.title != title }
}

fn standing(rules: Rules, card: Scorecard) -> Standing? {
  // With no game pending, there's a standing just when there's a norm, and it's the certified set.
  claim if card.pending is none {
    (result is not none) == any games: [Game] { earns_norm(rules, card.event, games) }
  }

  claim if result is some(:made(set)) {
    card.pending is none and decide(rules, card.event) == :norm(set)
  }

  // With one pending, a result brings the norm just when it's as good as the one that's given.
  claim if card.pending is some(opponent) {
    every outcome: Outcome {
      (result is some(:awaiting(prospect)) and outcome.half_points >= prospect.needed.half_points)
        == any games: [Game] {
          earns_norm(rules, card.event.followed_by(outcome, opponent), games)
        }
    }
  }

  claim if result is some(:awaiting(prospect)) {
    card.pending == prospect.opponent
      and prospect.must_be_played == not any games: [Game] { earns_norm(rules, card.event, games) }
  }

  if card.pending is some(opponent) {
    outlook = last_round.outlook(rules, card.event, opponent)
    needed = try outlook.needed()
    return :awaiting(Prospect { opponent, needed, must_be_played: not outlook.unplayed.is_norm() })
  }

  if decide(rules, card.event) is :norm(set) { :made(set) } else { none }
}

// Whatever the rules say, a norm that's listed rests only on games that both lines have as played.
pub proof fn unplayed_games_never_count(all_rules: [Rules], tournament: Tournament) {
  claim every finding in find_norms(all_rules, tournament) {
    if finding.standing is :made(set) {
      every game in set.games { tournament.both_report_as_played(finding.number, game.round) }
    }
  }
}
