// The tournament command with --through: first its answers, and then the rounds that it refuses.
import json
import server/scenarios { run_command, write_file }
import ../helpers { unpadded }
import ../main { has_rows, refusal, run_tournament, with_tool }
import ../sample_reports { before_last_round, fjord_masters, solberg, with_results }
import ../samples { rules_json_with }
import ./tournament { awaited_norms, empty_listing, listing, made_norms }

const eight_round_norms: [Str] = [
  "7 Dahl, Ola (NOR): IM norm on 8 games, performance 2514",
  "8 Sæther, Åse (NOR): WGM norm on 8 games, performance 2416",
  "8 Sæther, Åse (NOR): WIM norm on 8 games, performance 2397",
]

test "--through lists the norms up to that round, and awaits no later game" with scenarios {
  report = each("{fjord_masters}", before_last_round())
  with_tool(() => {
    write_file("rules", rules_json_with(min_games: 8))
    expect run_tournament(report, "--through 8") == listing(eight_round_norms, 3, 0)
    expect run_tournament(report, "--through 8 --norm IM") == listing(eight_round_norms[..1], 1, 0)
  })
}

test "--through the last round changes nothing, even if games are pending" with scenarios {
  with_tool(() => {
    expect run_tournament(fjord_masters, "--through 9") == listing(made_norms, 4, 0)
    expect run_tournament(before_last_round(), "--through 9") == listing(awaited_norms, 0, 5)

    report = each("{fjord_masters}", before_last_round())
    expect run_tournament(report, "--through 9 --player 4") == run_tournament(report, "--player 4")
  })
}

test "--through exits with 1 if there's no norm by then, and still counts everyone" with scenarios {
  with_tool(() => {
    expect run_tournament(fjord_masters, "--through {each(8, 1)}") == empty_listing()
  })
}

test "--through with --player judges and lists only those rounds" with scenarios {
  with_tool(() => {
    write_file("rules", rules_json_with(min_games: 8))
    dahl = run_tournament(before_last_round(), "--through 8 --player 7 --norm IM")
    expect dahl.exit_code == 0
    expect unpadded(dahl.stdout)[1..11].map(line => line.cut(' ').0)
      == ["1", "2", "3", "4", "5", "6", "7", "8", "", "IM"]
    expect has_rows(dahl, [
      "Certified: rounds 1, 2, 3, 4, 5, 6, 7, 8",
      "rating raised: round 7, from 1400 to 2050",
      "score 5.5 at least 3",
      "average rating 2373 at least 2230",
      "performance 2514 at least 2450",
    ])

    write_file("rounds", json.encode(solberg(8)))
    result = run_tournament(before_last_round(), "--through 8 --player 4 --norm GM")
    expect result == run_command("check rules rounds --norm GM")
    expect result.exit_code == 1
    expect has_rows(result, ["performance 2587 at least 2600 13 short"])
  })
}

test "a forfeit takes up one of the rounds that --through counts" with scenarios {
  report = with_results(fjord_masters, round: 8, players: [(7, "+"), (9, "-")])
  with_tool(() => {
    write_file("rules", rules_json_with(min_games: 8))
    expect run_tournament(report, "--through 8") == listing(eight_round_norms[1..], 2, 0)
  })
}

test "--through refuses what isn't one of the report's rounds" with scenarios {
  player = each("", "--player 4")
  with_tool(() => {
    for round in [0, 10, -1] {
      expect run_tournament(fjord_masters, "--through {round} {player}")
        == refusal("can't judge through round {round}: the report has rounds 1 to 9")
    }

    for round in ["x", "8.5", "99999999999999999999", "8 --through 8"] {
      result = run_tournament(fjord_masters, "--through {round} {player}")
      expect result.exit_code == 2 and result.stdout == "" and result.stderr.contains("--through")
    }
  })
}

test "--through doesn't hide that a player is missing" with scenarios {
  with_tool(() => {
    expect run_tournament(fjord_masters, "--through 8 --player 11")
      == refusal("the report has no player 11")
  })
}

test "a round that the report doesn't have is refused before a missing player" with scenarios {
  with_tool(() => {
    write_file("rules", rules_json_with(min_games: 8, later_rounds: false))
    expect run_tournament(fjord_masters, "--through 10 --player 11")
      == refusal("can't judge through round 10: the report has rounds 1 to 9")
  })
}

test "--through certifies nothing that leaves out a game against the rules" with scenarios {
  reason = "the rules don't allow player 7's game in round 9 to be left out"
  with_tool(() => {
    write_file("rules", rules_json_with(min_games: 8, later_rounds: false))
    expect run_tournament(fjord_masters, "--through 8 {each("", "--player 7")}")
      == refusal("can't judge through round 8: {reason}")
  })
}

test "a later game refuses --player even with no norm, but not the list" with scenarios {
  reason = "the rules don't allow player 7's game in round 9 to be left out"
  with_tool(() => {
    write_file("rules", rules_json_with(min_games: 8, later_rounds: false))
    expect run_tournament(fjord_masters, "--through 8 --norm GM") == empty_listing()
    expect run_tournament(fjord_masters, "--through 8 --norm GM --player 7")
      == refusal("can't judge through round 8: {reason}")
  })
}

test "--through calls no norm made that a pending game can take away" with scenarios {
  (option, number) = each(("", 7), ("--norm WGM", 8), ("--player 8", 8))
  reason = "the rules don't allow player {number}'s game in round 9 to be left out"
  with_tool(() => {
    write_file("rules", rules_json_with(min_games: 8, wins: each(false, true), later_rounds: false))
    expect run_tournament(before_last_round(), "--through 8 {option}")
      == refusal("can't judge through round 8: {reason}")
  })
}

test "a pending game refuses no round if it's awaited, or if no norm is listed" with scenarios {
  with_tool(() => {
    write_file("rules", rules_json_with(min_games: 8, wins: false, later_rounds: false))
    result = run_tournament(before_last_round(), each("", "--through 9"))
    expect result.exit_code == 0
    expect result.stdout.ends_with("Norms made: 0. Awaiting the last round: 5.\n")

    write_file("rules", rules_json_with(wins: false, later_rounds: false))
    expect run_tournament(before_last_round(), "--through 8") == empty_listing()
  })
}
