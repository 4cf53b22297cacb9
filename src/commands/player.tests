// The tournament command with --player.
import json
import server/scenarios { run_command, write_file }
import ../main { has_rows, headings, refusal, run_tournament, with_tool }
import ../sample_reports { before_last_round, fjord_masters, solberg, with_results }

test "--player prints what check prints for that player's rounds" with scenarios {
  options = each("", "--norm GM")
  with_tool(() => {
    write_file("rounds", json.encode(solberg(9)))
    expect run_tournament(fjord_masters, "--player 4 {options}")
      == run_command("check rules rounds {options}")

    result = run_tournament(fjord_masters, "--player 4 --norm GM")
    expect result.exit_code == 0 and result.stdout.starts_with("4 Solberg, Per (NOR)\n")
    expect not result.stdout.contains("different") and has_rows(result, [
      "7 loss 2590 CHN GM 1 Li, Wei",
      "8 win 2530 CHN GM 3 Li, Wei",
      "Certified: rounds 1, 2, 3, 4, 5, 6, 7, 8, 9",
      "rating raised: round 4, from 1400 to 2200",
      "senior title holders 3 at least 3",
      "average rating 2399 at least 2380",
      "performance 2619 at least 2600",
    ])
  })
}

test "--player prints what last-round prints if their game is pending" with scenarios {
  with_tool(() => {
    write_file("rounds", json.encode(solberg(8)))
    result = run_tournament(before_last_round(), "--player 4 --norm GM")
    nielsen = "--federation DEN --rating 2440 --title IM --name '5 Nielsen, Bo'"
    expect result == run_command("last-round rules rounds --norm GM {nielsen}")
    expect result.exit_code == 0 and has_rows(result, [
      "Proposed for round 9: 2440 DEN IM 5 Nielsen, Bo",
      "GM norm: a win is needed",
      "draw no norm: on 9 games, performance 35 short",
    ])
  })
}

test "--player shows an unplayed game as a bye, with its opponent" with scenarios {
  report = with_results(fjord_masters, round: 4, players: [(4, "W"), (10, "L")])
  with_tool(() => {
    result = run_tournament(report, "--player 4 --norm GM")
    expect result.exit_code == 1 and not result.stdout.contains("rating raised")
    expect has_rows(result, [
      "4 bye unrated NOR 10 Haugen, Tor",
      "games 8 at least 9 1 short",
      "performance 2617 at least 2600",
    ])
  })
}

test "--player exits with 1 if there's no norm, and none within reach" with scenarios {
  with_tool(() => {
    result = run_tournament(fjord_masters, "--player 8 --norm IM")
    expect result.exit_code == 1 and has_rows(result, ["performance 2445 at least 2450 5 short"])

    pending = run_tournament(before_last_round(), "--player 8 --norm GM")
    expect pending.exit_code == 1 and headings(pending) == ["GM norm: no result is enough"]
  })
}

test "--player doesn't ask who a norm is for" with scenarios {
  with_tool(() => {
    result = run_tournament(fjord_masters, "--player 4 --norm WGM")
    expect result.exit_code == 0
    expect has_rows(result, ["WGM norm: made", "performance 2597 at least 2400"])
  })
}

test "--player refuses a start number that nobody has" with scenarios {
  with_tool(() => {
    expect run_tournament(fjord_masters, "--player 11") == refusal("the report has no player 11")

    result = run_tournament(fjord_masters, "--player {each("0", "-1", "10000", "Dahl")}")
    expect result.exit_code == 2 and result.stdout == ""
  })
}
