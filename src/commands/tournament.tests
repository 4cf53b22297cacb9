// The list that the tournament command prints. Its options and its refused reports have files of
// their own, which share the lists here.
import server/scenarios { CommandResult, run_command, write_file }
import ../main { refusal, run_tournament, with_tool }
import ../sample_reports {
  before_last_round, fjord_masters, latin1, name_column, overwrite, sex_column, title_column,
  with_pairings, with_results,
}
import ../samples { rules_json_with }

pub const made_norms: [Str] = [
  "4 Solberg, Per (NOR): GM norm on 9 games, performance 2619",
  "7 Dahl, Ola (NOR): IM norm on 9 games, performance 2518",
  "8 Sæther, Åse (NOR): WGM norm on 9 games, performance 2440",
  "8 Sæther, Åse (NOR): WIM norm on 9 games, performance 2423",
]

pub const awaited_norms: [Str] = [
  "4 Solberg, Per (NOR): GM norm, a win is needed against 5 Nielsen, Bo; the game must be played",
  "7 Dahl, Ola (NOR): IM norm, even a loss is enough against 2 Weber, Jan; the game must be played",
  "8 Sæther, Åse (NOR): IM norm, a win is needed against 1 Li, Wei; the game must be played",
  "8 Sæther, Åse (NOR): WGM norm, a draw is enough against 1 Li, Wei; the game must be played",
  "8 Sæther, Åse (NOR): WIM norm, even a loss is enough against 1 Li, Wei; the game must be played",
]

pub fn listing(lines: [Str], made: Int, awaiting: Int) -> CommandResult {
  count = "Players: 10. Norms made: {made}. Awaiting the last round: {awaiting}.\n"
  CommandResult { stdout: lines.map(line => "{line}\n").join("") + count }
}

pub fn empty_listing() -> CommandResult { CommandResult { ..listing([], 0, 0), exit_code: 1 } }

test "tournament lists the norms that are made, however the report is written" with scenarios {
  report = each(
    copy fjord_masters.bytes,
    fjord_masters.lines().reversed().join("\n").into_bytes(),
    fjord_masters.replace("\n", "\r\n").into_bytes(),
    latin1(fjord_masters),
  )
  with_tool(() => {
    expect run_tournament(report) == listing(made_norms, 4, 0)
    expect run_tournament(report, "--norm IM") == listing([made_norms[1]], 1, 0)
  })
}

test "tournament lists what each pending game must bring" with scenarios {
  with_tool(() => {
    expect run_tournament(before_last_round()) == listing(awaited_norms, 0, 5)
    expect run_tournament(with_results(fjord_masters, round: 9, players: [(4, " "), (5, " ")]))
      == listing(awaited_norms[..1] + made_norms[1..], 3, 1)
  })
}

test "a game needn't be played if there's a norm without it" with scenarios {
  with_tool(() => {
    write_file("rules", rules_json_with(min_games: 8))
    expect run_tournament(before_last_round()).stdout.lines()[..2] == [
      awaited_norms[0],
      "7 Dahl, Ola (NOR): IM norm, even a loss is enough against 2 Weber, Jan",
    ]
  })
}

test "a win that's unplayed, or scored as a loss, costs the norm" with scenarios {
  report = each(
    with_results(fjord_masters, round: 4, players: [(4, "+"), (10, "-")]),
    with_results(fjord_masters, round: 4, players: [(4, "W"), (10, "L")]),
    with_results(fjord_masters, round: 4, players: [(4, "0"), (10, "0")]),
    with_pairings(fjord_masters, round: 4, players: [(4, "0000 -"), (10, "0000 -")]),
  )
  with_tool(() => {
    expect run_tournament(report, "--norm GM") == empty_listing()
  })
}

test "the list heeds who each norm is for, if the rules say" with scenarios {
  with_tool(() => {
    expect run_tournament(overwrite(fjord_masters, sex_column, "m", player: 8))
      == listing(made_norms[..2], 2, 0)
    expect run_tournament(overwrite(fjord_masters, title_column, " IM", player: 7))
      == listing(made_norms[..1] + made_norms[2..], 3, 0)

    write_file("rules", samples.open_rules_json())
    result = run_tournament(fjord_masters)
    lines = result.stdout.lines()
    expect lines.size == 19 and lines[0] == "1 Li, Wei (CHN): WGM norm on 9 games, performance 2406"
    expect lines[18] == "Players: 10. Norms made: 18. Awaiting the last round: 0."
  })
}

test "a name can't send control characters to the terminal" with scenarios {
  var report = overwrite(before_last_round(), name_column, "\u{1b}", player: 4)
  report = overwrite(report, name_column, "\u{9b}", player: 5)
  with_tool(() => {
    expect run_tournament(report).stdout.starts_with(
      "4 \u{fffd}olberg, Per (NOR): GM norm, a win is needed against 5 \u{fffd}ielsen, Bo;"
    )
  })
}

test "tournament refuses a missing report or an unknown norm" with scenarios {
  with_tool(() => {
    expect run_command("tournament rules x")
      == refusal(`can't read the report: "x": no such file or folder`)
    expect run_tournament(fjord_masters, "--norm FM") == refusal("the rules have no norm named FM")
  })
}
