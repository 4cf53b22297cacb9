// Why the list is complete, and why a norm that it has as made is final. The norm's games are the
// same in the whole event, and its rules allow leaving out each later one, finished or pending.
part of findings

// Says that each of the player's norms is in the list, and may leave out their later games.
spec fn is_fully_listed(
  all_rules: [Rules],
  tournament: Tournament,
  number: StartNumber,
  round: Size,
  found: [Finding],
) -> Bool {
  every rules in all_rules {
    if find_norm(rules, tournament, number, round) is some(finding) {
      found.has(finding) and tournament.may_stop_after(rules.general.omissions, number, round)
    }
  }
}

// A norm on the rounds up to this one is a norm on the whole event, if the rest may be left out.
proof fn early_norm_stands(rules: Rules, tournament: Tournament, finding: Finding, round: Size) {
  require may_all_stop_after(rules, tournament, round)
  require find_norm(rules, tournament, finding.number, round) == finding

  claim if finding.standing is :made(set) and tournament.scorecard(finding.number) is some(whole) {
    earns_norm(rules, whole.event, set.games)
      and (whole.pending is none or rules.general.omissions.later_rounds)
  }

  whole = tournament.scorecard(finding.number) else return
  prove tournament.players.has(finding.number)
  prove tournament.may_stop_after(rules.general.omissions, finding.number, round)
  prove every game: Game {
    whole.through(round).event.has_played(game)
      == (whole.event.has_played(game) and game.round <= round)
  }
}

proof fn later_game_spoils_nothing(rules: Rules, event: Event, games: [Game], opponent: Opponent) {
  claim every outcome: Outcome {
    if rules.general.omissions.later_rounds and earns_norm(rules, event, games) {
      earns_norm(rules, event.followed_by(outcome, opponent), games)
    }
  } by {
    prove every game in games {
      if event.has_played(game) {
        event.followed_by(outcome, opponent).played_games().has(game)
      }
    }
  }
}
