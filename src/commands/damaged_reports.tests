// The reports that the tournament command refuses, beside similar ones that it accepts.
import server/scenarios { write_file }
import ../main { refusal, run_tournament, with_tool }
import ../sample_reports {
  cropped, fjord_masters, overwrite, rating_column, sex_column, title_column, with_pairings,
  with_results, wrapped,
}
import ../samples { rules_json_with }
import ./tournament { listing, made_norms }

const stray_line = "it doesn't begin with a code such as 001, so the report may have been wrapped"

// Expects the same refusal, whatever is asked of the report.
fn expect_bad_report(report: Str, message: Str) {
  requests = [
    "",
    "--norm IM",
    "--player 1",
    "--player 7",
    "--through 1",
    "--through 8",
    "--through 1 --player 7",
  ]
  for options in requests {
    expect run_tournament(report, options) == refusal("can't read the report: {message}")
  }
}

test "a report that's refused gives no answer, and names a line that's at fault" with scenarios {
  disagreement = "line 5: in round 4, the result doesn't agree with player 10's"
  (report, message) = each(
    (with_results(fjord_masters, round: 4, players: [(10, "1")]), disagreement),
    (with_results(fjord_masters, round: 4, players: [(10, "-")]), disagreement),
    (
      with_results(fjord_masters, round: 4, players: [(4, " "), (10, " ")]),
      "line 5: in round 4, there's no result, and it isn't the last round",
    ),
    (overwrite(fjord_masters, title_column, " NM", player: 9), "line 10: there's no title NM"),
    (fjord_masters.lines()[..10].join("\n"), "line 2: in round 1, there's no player 10"),
    ("012 Fjord Masters\n", "it has no players"),
  )
  with_tool(() => expect_bad_report(report, message))
}

test "a fault in a later round refuses a report, even with --through" with scenarios {
  report = with_results(fjord_masters, round: 9, players: [(5, "1")])
  message = "line 5: in round 9, the result doesn't agree with player 5's"
  with_tool(() => expect_bad_report(report, message))
}

test "a report in which nobody has an opponent is refused" with scenarios {
  with_tool(() => expect_bad_report(cropped(fjord_masters, 80), "nobody has an opponent"))
}

test "column 10 says who is a woman" with scenarios {
  (letter, lines) = each((each("W", "f", "F"), made_norms[..]), (each("M", " "), made_norms[..2]))
  report = overwrite(fjord_masters, sex_column, letter, player: 8)
  with_tool(() => {
    expect run_tournament(report) == listing(lines, lines.size, 0)
  })
}

test "an unknown letter in column 10 is refused" with scenarios {
  report = overwrite(fjord_masters, sex_column, "x", player: 8)
  with_tool(() => expect_bad_report(report, "line 9: the sex can't be x"))
}

test "a wrapped report is refused, and isn't said to have no norms" with scenarios {
  with_tool(() => expect_bad_report(wrapped(fjord_masters, 80), "line 3: {stray_line}"))
}

test "wrapping a report can't hide a loss" with scenarios {
  lost = with_results(fjord_masters, round: 9, players: [(8, "0"), (1, "1")])
  wim = "8 Sæther, Åse (NOR): WIM norm on 9 games, performance 2380"
  with_tool(() => {
    write_file("rules", rules_json_with(min_games: 8, wins: false, later_rounds: false))
    expect run_tournament(lost) == listing(made_norms[..2] + [wim], 3, 0)
    expect_bad_report(wrapped(lost, 170), "line 3: {stray_line}")
  })
}

test "a greeting before the players, and blank or coded lines after them, change nothing"
    with scenarios {
  report = "Dear officer,\n{fjord_masters}\n013 Oslo\nXXR 9\n### end\n\u{1a}\n"
  with_tool(() => { expect run_tournament(report) == listing(made_norms, 4, 0) })
}

test "a value that's one column off is refused, with its line and column" with scenarios {
  (report, line, column) = each(
    (overwrite(fjord_masters, rating_column, " 2590", player: 1), 2, 53),
    (overwrite(fjord_masters, rating_column - 1, "2590 ", player: 1), 2, 48),
    (with_results(fjord_masters, round: 9, players: [(4, " 1"), (5, " 0")]), 5, 180),
  )
  with_tool(() => expect_bad_report(report, "line {line}: column {column} must be a space"))
}

test "a WGM that's one column to the left is read as a woman who is a GM" with scenarios {
  two_gms = overwrite(fjord_masters, title_column, " IM", player: 2)
  with_tool(() => {
    expect run_tournament(two_gms) == listing(made_norms[1..], 3, 0)
    expect run_tournament(overwrite(two_gms, title_column - 1, "WGM ", player: 6))
      == listing(made_norms, 4, 0)
  })
}

test "a game with no color is refused" with scenarios {
  color = each("-", " ")
  report =
    with_pairings(fjord_masters, round: 4, players: [(4, "  10 {color} 1"), (10, "   4 {color} 0")])
  message = "line 5: round 4 has a result of 1, and an opponent but no color"
  with_tool(() => expect_bad_report(report, message))
}

test "a loss with a color but no opponent is refused, and isn't taken for a bye" with scenarios {
  report = with_pairings(fjord_masters, round: 5, players: [(2, "0000 b 1"), (8, "0000 w 0")])
  with_tool(() => {
    write_file("rules", rules_json_with(min_games: 8))
    expect_bad_report(report, "line 3: round 5 has a result of 1, and a color but no opponent")
  })
}

test "a color may be a capital, a forfeit needs none, and a bye has none" with scenarios {
  (ours, theirs, lines) = each(
    ("  10 W 1", "   4 B 0", made_norms[..]),
    ("  10 - +", "   4 - -", made_norms[1..]),
    ("  10 w +", "   4 b -", made_norms[1..]),
    ("0000 - 1", "0000 - 0", made_norms[1..]),
  )
  report = with_pairings(fjord_masters, round: 4, players: [(4, ours), (10, theirs)])
  with_tool(() => {
    expect run_tournament(report) == listing(lines, lines.size, 0)
  })
}
