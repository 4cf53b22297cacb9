// These tests run the real main on a simulated machine.
import json
import server/scenarios { CommandResult, run_command, write_file }
import ./helpers { unpadded }
import ./sample_reports {
  before_last_round, cropped, fjord_masters, latin1, name_column, overwrite, rating_column,
  sex_column, solberg, title_column, with_pairings, with_results, wrapped,
}
import ./samples { double_round_robin, rules_json, rules_json_with }

const event_json: Str = embed "../examples/event.json"
const ten_rounds_json: Str = embed "../examples/ten-rounds.json"

fn with_tool(scene: fn()) {
  scenarios.run(
    main,
    autostart: false,
    files: [("rules", rules_json), ("event", event_json), ("ten-rounds", ten_rounds_json)],
    scene,
  )
}

fn headings(result: CommandResult) -> List<Text> {
  result.stdout.lines()
    .filter(line => line.contains(" norm: ") and not line.starts_with(" "))
    .map(line => "{line}")
}

// Dahl is the only FM in the example events.
fn with_dahl_from(event: Str, federation: Str) -> Text {
  dahl = `["FM"], "federation": "NOR"`
  event.replace(dahl, dahl.replace("NOR", federation))
}

test "check certifies a norm, and shows the games that it rests on" with scenarios {
  expected = """
    Ada Solberg (NOR)
       1  win          1890  NOR          Lind
       2  win          1950  NOR          Haugen
       3  draw         2562  BUL  GM      Petrov
       4  forfeit win  2590  FRA  GM      Moreau
       5  win          2410  SWE  IM WGM  Berg
       6  win          2335  NOR  FM      Dahl
       7  draw         2548  HUN  GM      Kovacs
       8  win          2455  DEN  IM      Nielsen
       9  loss         2620  IND  GM      Rao
      10  draw         2440  FIN  IM      Virtanen
      11  win          2505  GER  GM      Weber

    GM norm: made
      Certified: rounds 2, 3, 5, 6, 7, 8, 9, 10, 11
        left out: round 1
        rating raised: round 2, from 1950 to 2200
        games                    9  at least 9
        score                  6.5  at least 3.5
        title holders            8  at least 5
        senior title holders     4  at least 3
        foreign federations      7  at least 2
        from own federation      2  at most 5
        from one federation      2  at most 6
        average rating        2453  at least 2380
        performance           2619  at least 2600

    """
  with_tool(() => {
    expect run_command("check rules event --norm GM") == CommandResult { stdout: expected }
  })
}

test "check judges every norm, and exits with 1 only if none is made" with scenarios {
  with_tool(() => {
    result = run_command("check rules ten-rounds")
    expect result.exit_code == 0
    expect headings(result) == [
      "GM norm: not made, on any set of games that the rules permit",
      "IM norm: made",
      "WGM norm: made",
      "WIM norm: made",
    ]
    expect run_command("check rules ten-rounds --norm GM").exit_code == 1
  })
}

test "a flag that isn't foreign is still capped as one federation" with scenarios {
  var event = "{ten_rounds_json}"
  for code in ["BUL", "SWE", "HUN", "DEN", "IND", "FIN"] { event = event.replace(code, "FID") }
  with_tool(() => {
    write_file("event", with_dahl_from(event, "FID"))
    result = run_command("check rules event --norm GM")
    expect result.exit_code == 1 and has_rows(result, [
      "foreign federations 0 at least 2 2 short",
      "from one federation 7 at most 6 1 too many",
    ])
  })
}

test "a mistyped federation counts as another one" with scenarios {
  with_tool(() => {
    write_file("event", with_dahl_from(event_json, "NRO"))
    result = run_command("check rules event --norm GM")
    expect result.exit_code == 0
    expect has_rows(result, ["foreign federations 8 at least 2", "from own federation 1 at most 5"])
  })
}

fn refusal(message: Str) -> CommandResult {
  CommandResult { exit_code: 2, stderr: "normcheck: {message}\n" }
}

test "input that can't be used gives no verdict, and exits with 2" with scenarios {
  with_tool(() => {
    expect run_command("check x event")
      == refusal(`can't read the rules: "x": no such file or folder`)
    expect run_command("check rules event --norm FM") == refusal("the rules have no norm named FM")

    write_file("slip", event_json.replace("2562", "25620"))
    expect run_command("check rules slip")
      == refusal(`can't read the event: "rounds[2].opponent.rating": must be 1 to 9999`)
    expect run_command("check rules").exit_code == 2
  })
}

test "last-round gives the result that's needed, and what each one would bring" with scenarios {
  expected = """
    Proposed for round 11: 2505 GER GM

    GM norm: a win is needed
      win         norm on 9 games, performance 2619
      draw        no norm: on 9 games, performance 22 short
      loss        no norm: on 9 games, performance 43 short
      not played  no norm: on 9 games, performance 43 short

    """
  with_tool(() => {
    result =
      run_command("last-round rules ten-rounds --norm GM --federation GER --rating 2505 --title GM")
    expect result.exit_code == 0 and result.stdout.ends_with(expected)
  })
}

test "last-round exits with 1 only if no norm is within reach" with scenarios {
  with_tool(() => {
    result = run_command("last-round rules ten-rounds --federation GER --rating 2701")
    expect result.exit_code == 0
    expect headings(result)[..2] == ["GM norm: a draw is enough", "IM norm: even a loss is enough"]

    unrated = run_command("last-round rules ten-rounds --norm GM --federation GER")
    expect unrated.exit_code == 1 and headings(unrated) == ["GM norm: no result is enough"]
  })
}

test "a norm that's made sets the exit code, wherever it is in the rules" with scenarios {
  with_tool(() => {
    // This puts the last norm, WIM, out of reach.
    write_file("hard", rules_json.replace(`"min_performance": 2250`, `"min_performance": 3250`))
    result = run_command(each("check hard event", "last-round hard event --federation GER"))
    expect result.exit_code == 0
    expect headings(result).map(line => line.contains(": no")) == [false, false, false, true]
  })
}

test "every title of the proposed opponent counts" with scenarios {
  // Without Rao's title, the player has met only two GMs.
  command = "last-round rules two-gms --norm GM --federation GER --rating 2505"
  with_tool(() => {
    write_file("two-gms", ten_rounds_json.replace(`2620, "titles": ["GM"]`, "2620"))
    expect headings(run_command("{command} --title WGM")) == ["GM norm: no result is enough"]

    titles = each("--title WGM --title GM", "--title GM --title WGM")
    expect headings(run_command("{command} {titles}")) == ["GM norm: a win is needed"]
  })
}

test "the federations of the player and of the proposed opponent both count" with scenarios {
  // No opponent may be from the player's own federation, and so far none is from Iceland.
  command = "last-round strict icelander --norm GM --rating 2505 --title GM --federation"
  with_tool(() => {
    write_file("strict", rules_json_with(max_own_share: "0/1"))
    write_file("icelander", ten_rounds_json.replace(`"NOR",`, `"ISL",`))

    result = run_command("{command} GER")
    expect result.stdout.starts_with("Ada Solberg (ISL)\n")
    expect headings(result) == ["GM norm: a win is needed"]
    expect headings(run_command("{command} ISL")) == ["GM norm: no result is enough"]
  })
}

test "last-round exits with 1 if any result would spoil a norm that's made" with scenarios {
  // No game may be left out, and one against another Icelander would be one too many.
  with_tool(() => {
    write_file("strict", rules_json_with(wins: false, later_rounds: false, max_own_share: "0/1"))
    write_file("icelander", ten_rounds_json.replace(`"NOR",`, `"ISL",`))
    expect run_command("check strict icelander --norm IM").exit_code == 0

    result = run_command("last-round strict icelander --norm IM --federation ISL --rating 2505")
    expect result.exit_code == 1 and headings(result) == ["IM norm: no result is enough"]
    expect result.stdout.contains("not played  norm on 9 games")
  })
}

test "a slip in the proposed opponent is refused" with scenarios {
  options =
    each("", "--federation ger", "--federation GER --title G", "--federation GER --rating 0")
  with_tool(() => {
    result = run_command("last-round rules ten-rounds {options}")
    expect result.exit_code == 2 and result.stdout == ""
  })
}

test "an option that's given twice is refused, even with the same value" with scenarios {
  (option, command) = each(
    ("--norm", "check rules event --norm GM --norm IM"),
    ("--norm", "check --norm=GM rules event --norm GM"),
    ("--norm", "last-round rules ten-rounds --norm GM --federation GER --norm IM"),
    ("--rating", "last-round rules ten-rounds --federation GER --rating 2600 --rating 2100"),
    ("--rating", "last-round rules ten-rounds --federation GER --rating 2600 --rating 2600"),
    ("--federation", "last-round rules ten-rounds --federation GER --federation GER"),
    ("--norm", "tournament rules report --norm GM --norm GM"),
    ("--player", "tournament rules report --player 4 --player 4"),
    ("--through", "tournament rules report --through 8 --through 8"),
    ("--name", "last-round rules ten-rounds --federation GER --name Weber --name Weber"),
  )
  with_tool(() => {
    result = run_command(command)
    expect result.exit_code == 2 and result.stdout == ""
    expect result.stderr.contains("{option} was given twice")
  })
}

test "--title may be repeated" with scenarios {
  with_tool(() => {
    result = run_command("last-round rules ten-rounds --federation GER --title IM --title WGM")
    expect result.exit_code == 0 and result.stdout.contains("round 11: unrated GER IM WGM\n")
  })
}

// Runs a command on an event with these rounds.
fn run_on(lines: [Str], command: Str, options: Str = "--norm GM") -> CommandResult {
  write_file("rounds", json.encode(samples.event(lines)))
  run_command("{command} rules rounds {options}")
}

// Says that each of these lines was printed, apart from padding.
fn has_rows(result: CommandResult, rows: [Str]) -> Bool {
  printed = unpadded(result.stdout)
  rows.all(row => printed.has(row))
}

const all_ten = "rounds 1, 2, 3, 4, 5, 6, 7, 8, 9, 10"

test "a double round robin with two GMs is one short, even with a forfeit by a third"
    with scenarios {
  expected = """
    GM norm: not made, on any set of games that the rules permit
      Played: {all_ten}
        games                             10  at least 9
        score                            6.5  at least 3.5
        title holders                     10  at least 5
        different title holders            5  at least 0
        senior title holders               4  at least 4
        different senior title holders     2  at least 3     1 short
        foreign federations                4  at least 2
        from own federation                2  at most 6
        from one federation                2  at most 6
        average rating                  2520  at least 2380
        performance                     2630  at least 2600

    """
  lines = each(double_round_robin(), double_round_robin() + ["forfeit_win 2500 IND GM: Rao"])
  with_tool(() => {
    write_file("rounds", json.encode(samples.event(lines)))
    result = run_command("check rules rounds --norm GM")
    expect result.exit_code == 1 and result.stdout.ends_with(expected)
  })
}

test "a double round robin with enough different title holders is a norm" with scenarios {
  with_tool(() => {
    im = run_on(double_round_robin(), "check", "--norm IM")
    expect im.exit_code == 0
    expect has_rows(im, ["Certified: {all_ten}", "different senior title holders 5 at least 3"])

    var lines = double_round_robin()
    lines[2] = "win 2480 SWE GM: Berg"
    lines[7] = "draw 2480 SWE GM: Berg"
    gm = run_on(lines, "check")
    expect gm.exit_code == 0 and has_rows(gm, [
      "Certified: {all_ten}",
      "senior title holders 6 at least 4",
      "different senior title holders 3 at least 3",
    ])
  })
}

test "a GM in a round that's left out brings nobody" with scenarios {
  with_tool(() => {
    result = run_on(double_round_robin()[..9] + ["loss 2500 IND GM: Rao"], "check")
    expect result.exit_code == 1 and not result.stdout.contains("Closest")
    expect has_rows(result, [
      "Played: {all_ten}",
      "different senior title holders 3 at least 3",
      "performance 2597 at least 2600 3 short",
    ])
  })
}

test "a win over the third GM is kept, though another would give a higher rating" with scenarios {
  cycle: List<Str> = [
    "draw 2600 GER GM: Weber",
    "draw 2600 FRA GM: Moreau",
    "win 2420 SWE IM: Berg",
    "draw 2420 DEN IM: Nielsen",
  ]

  with_tool(() => {
    result = run_on(cycle + cycle + ["win 2210 NOR FM: Haugen", "win 2150 FIN GM: Lind"], "check")
    expect result.exit_code == 0 and has_rows(result, [
      "left out: round 9",
      "rating raised: round 10, from 2150 to 2200",
      "different senior title holders 3 at least 3",
      "performance 2601 at least 2600",
    ])
  })
}

test "another rating doesn't make another person" with scenarios {
  var lines = double_round_robin()
  lines[5] = "draw 2610 GER GM: Weber"
  with_tool(() => {
    result = run_on(lines, "check")
    expect result.exit_code == 1
    expect has_rows(result, ["different senior title holders 2 at least 3 1 short"])
  })
}

test "another name or federation makes another person, and so does no name" with scenarios {
  var lines = double_round_robin()
  lines[5] = each(
    "draw 2600 GER GM: Wolf",
    "draw 2600 GER GM: weber",
    "draw 2600 AUT GM: Weber",
    "draw 2600 GER GM",
  )
  with_tool(() => {
    result = run_on(lines, "check")
    expect result.exit_code == 0 and has_rows(result, [
      "Certified: {all_ten}",
      "different title holders 6 at least 0",
      "different senior title holders 3 at least 3",  // Moreau is still met twice.
      "performance 2630 at least 2600",
    ])
  })
}

test "a quota that nobody fills twice has no row for its people" with scenarios {
  var lines = double_round_robin()
  lines[5] = "draw 2600 GER GM: Wolf"
  lines[6] = "draw 2600 FRA GM: Martin"
  with_tool(() => {
    result = run_on(lines, "check")
    expect result.exit_code == 0 and has_rows(result, ["different title holders 7 at least 0"])
    expect not result.stdout.contains("different senior")
  })
}

test "only one game's rating is raised, even if that opponent is met twice" with scenarios {
  lines: List<Str> = ["win 1890 NOR: Lind", "win 1890 NOR: Lind", "draw 2562 BUL GM: Petrov"]
  with_tool(() => {
    result = run_on(lines, "check")
    expect result.exit_code == 1 and result.stdout.count("rating raised") == 1
    expect has_rows(result, [
      "rating raised: round 1, from 1890 to 2200",
      "average rating 2217 at least 2380 163 short",
      "performance 2490 at least 2600 110 short",
    ])
  })
}

const against_german_gm = "--norm GM --federation GER --rating 2600 --title GM"

test "a last round against a GM who was met before brings no new one" with scenarios {
  with_tool(() => {
    result = run_on(double_round_robin(), "last-round", "{against_german_gm} --name Weber")
    expect result.exit_code == 1 and has_rows(result, [
      "Proposed for round 11: 2600 GER GM Weber",
      "GM norm: no result is enough",
      "win no norm: on 11 games, different senior title holders 1 short",
    ])
  })
}

test "--name doesn't bring that opponent's rating or titles with it" with scenarios {
  with_tool(() => {
    result = run_command("last-round rules ten-rounds --norm GM --federation IND --name Rao")
    expect result.exit_code == 1 and has_rows(result, [
      "Proposed for round 11: unrated IND Rao",
      "GM norm: no result is enough",
    ])
  })
}

test "a last opponent with another name, or with none, is a new person" with scenarios {
  (option, shown) = each(("--name Wolf", " Wolf"), ("", ""), ("--name=", ""))
  with_tool(() => {
    result = run_on(double_round_robin(), "last-round", "{against_german_gm} {option}")
    expect result.exit_code == 0 and has_rows(result, [
      "Proposed for round 11: 2600 GER GM{shown}",
      "GM norm: a draw is enough",
      "win norm on 11 games, performance 2660",
      "draw norm on 11 games, performance 2629",
      "loss no norm: on 11 games, performance 8 short",
    ])
  })
}

fn run_tournament(report: [u8], options: Str = "") -> CommandResult {
  write_file("report", report)
  run_command("tournament rules report {options}")
}

fn listing(lines: [Str], made: Int, awaiting: Int) -> CommandResult {
  count = "Players: 10. Norms made: {made}. Awaiting the last round: {awaiting}.\n"
  CommandResult { stdout: lines.map(line => "{line}\n").join("") + count }
}

const made_norms: [Str] = [
  "4 Solberg, Per (NOR): GM norm on 9 games, performance 2619",
  "7 Dahl, Ola (NOR): IM norm on 9 games, performance 2518",
  "8 Sæther, Åse (NOR): WGM norm on 9 games, performance 2440",
  "8 Sæther, Åse (NOR): WIM norm on 9 games, performance 2423",
]

const awaited_norms: [Str] = [
  "4 Solberg, Per (NOR): GM norm, a win is needed against 5 Nielsen, Bo; the game must be played",
  "7 Dahl, Ola (NOR): IM norm, even a loss is enough against 2 Weber, Jan; the game must be played",
  "8 Sæther, Åse (NOR): IM norm, a win is needed against 1 Li, Wei; the game must be played",
  "8 Sæther, Åse (NOR): WGM norm, a draw is enough against 1 Li, Wei; the game must be played",
  "8 Sæther, Åse (NOR): WIM norm, even a loss is enough against 1 Li, Wei; the game must be played",
]

test "tournament lists the norms that are made, however the report is written" with scenarios {
  report = each(
    copy fjord_masters.bytes,
    fjord_masters.lines().reversed().join("\n").into_bytes(),
    fjord_masters.replace("\n", "\r\n").into_bytes(),
    latin1(fjord_masters),
  )
  with_tool(() => {
    expect run_tournament(report) == listing(made_norms, 4, 0)
    expect run_tournament(report, "--norm IM") == listing([made_norms[1]], 1, 0)
  })
}

test "tournament lists what each pending game must bring" with scenarios {
  with_tool(() => {
    expect run_tournament(before_last_round()) == listing(awaited_norms, 0, 5)
    expect run_tournament(with_results(fjord_masters, round: 9, players: [(4, " "), (5, " ")]))
      == listing(awaited_norms[..1] + made_norms[1..], 3, 1)
  })
}

test "a game needn't be played if there's a norm without it" with scenarios {
  with_tool(() => {
    write_file("rules", rules_json_with(min_games: 8))
    expect run_tournament(before_last_round()).stdout.lines()[..2] == [
      awaited_norms[0],
      "7 Dahl, Ola (NOR): IM norm, even a loss is enough against 2 Weber, Jan",
    ]
  })
}

test "a win that's unplayed, or scored as a loss, costs the norm" with scenarios {
  report = each(
    with_results(fjord_masters, round: 4, players: [(4, "+"), (10, "-")]),
    with_results(fjord_masters, round: 4, players: [(4, "W"), (10, "L")]),
    with_results(fjord_masters, round: 4, players: [(4, "0"), (10, "0")]),
    with_pairings(fjord_masters, round: 4, players: [(4, "0000 -"), (10, "0000 -")]),
  )
  with_tool(() => {
    expect run_tournament(report, "--norm GM")
      == CommandResult { ..listing([], 0, 0), exit_code: 1 }
  })
}

test "the list heeds who each norm is for, if the rules say" with scenarios {
  with_tool(() => {
    expect run_tournament(overwrite(fjord_masters, sex_column, "m", player: 8))
      == listing(made_norms[..2], 2, 0)
    expect run_tournament(overwrite(fjord_masters, title_column, " IM", player: 7))
      == listing(made_norms[..1] + made_norms[2..], 3, 0)

    write_file("rules", samples.open_rules_json())
    result = run_tournament(fjord_masters)
    lines = result.stdout.lines()
    expect lines.size == 19 and lines[0] == "1 Li, Wei (CHN): WGM norm on 9 games, performance 2406"
    expect lines[18] == "Players: 10. Norms made: 18. Awaiting the last round: 0."
  })
}

test "column 10 says who is a woman, and an unknown letter refuses the report" with scenarios {
  (letter, expected) = each(
    (each("W", "f", "F"), listing(made_norms, 4, 0)),
    (each("M", " "), listing(made_norms[..2], 2, 0)),
    ("x", refusal("can't read the report: line 9: the sex can't be x")),
  )
  with_tool(() => {
    expect run_tournament(overwrite(fjord_masters, sex_column, letter, player: 8)) == expected
  })
}

test "a report that's refused gives no answer, and names a line that's at fault" with scenarios {
  disagreement = "line 5: in round 4, the result doesn't agree with player 10's"
  (report, message) = each(
    (with_results(fjord_masters, round: 4, players: [(10, "1")]), disagreement),
    (with_results(fjord_masters, round: 4, players: [(10, "-")]), disagreement),
    (
      with_results(fjord_masters, round: 4, players: [(4, " "), (10, " ")]),
      "line 5: in round 4, there's no result, and it isn't the last round",
    ),
    (overwrite(fjord_masters, title_column, " NM", player: 9), "line 10: there's no title NM"),
    (fjord_masters.lines()[..10].join("\n"), "line 2: in round 1, there's no player 10"),
    ("012 Fjord Masters\n", "it has no players"),
  )
  with_tool(() => {
    expect run_tournament(report, each("", "--player 1"))
      == refusal("can't read the report: {message}")
  })
}

test "tournament refuses a missing report or an unknown norm" with scenarios {
  with_tool(() => {
    expect run_command("tournament rules x")
      == refusal(`can't read the report: "x": no such file or folder`)
    expect run_tournament(fjord_masters, "--norm FM") == refusal("the rules have no norm named FM")
  })
}

test "a name can't send control characters to the terminal" with scenarios {
  var report = overwrite(before_last_round(), name_column, "\u{1b}", player: 4)
  report = overwrite(report, name_column, "\u{9b}", player: 5)
  with_tool(() => {
    expect run_tournament(report).stdout.starts_with(
      "4 \u{fffd}olberg, Per (NOR): GM norm, a win is needed against 5 \u{fffd}ielsen, Bo;"
    )
  })
}

test "--player prints what check prints for that player's rounds" with scenarios {
  options = each("", "--norm GM")
  with_tool(() => {
    write_file("rounds", json.encode(solberg(9)))
    expect run_tournament(fjord_masters, "--player 4 {options}")
      == run_command("check rules rounds {options}")

    result = run_tournament(fjord_masters, "--player 4 --norm GM")
    expect result.exit_code == 0 and result.stdout.starts_with("4 Solberg, Per (NOR)\n")
    expect not result.stdout.contains("different") and has_rows(result, [
      "7 loss 2590 CHN GM 1 Li, Wei",
      "8 win 2530 CHN GM 3 Li, Wei",
      "Certified: rounds 1, 2, 3, 4, 5, 6, 7, 8, 9",
      "rating raised: round 4, from 1400 to 2200",
      "senior title holders 3 at least 3",
      "average rating 2399 at least 2380",
      "performance 2619 at least 2600",
    ])
  })
}

test "--player prints what last-round prints if their game is pending" with scenarios {
  with_tool(() => {
    write_file("rounds", json.encode(solberg(8)))
    result = run_tournament(before_last_round(), "--player 4 --norm GM")
    nielsen = "--federation DEN --rating 2440 --title IM --name '5 Nielsen, Bo'"
    expect result == run_command("last-round rules rounds --norm GM {nielsen}")
    expect result.exit_code == 0 and has_rows(result, [
      "Proposed for round 9: 2440 DEN IM 5 Nielsen, Bo",
      "GM norm: a win is needed",
      "draw no norm: on 9 games, performance 35 short",
    ])
  })
}

test "--player exits with 1 if there's no norm, and none within reach" with scenarios {
  with_tool(() => {
    result = run_tournament(fjord_masters, "--player 8 --norm IM")
    expect result.exit_code == 1 and has_rows(result, ["performance 2445 at least 2450 5 short"])

    pending = run_tournament(before_last_round(), "--player 8 --norm GM")
    expect pending.exit_code == 1 and headings(pending) == ["GM norm: no result is enough"]
  })
}

test "--player shows an unplayed game as a bye, with its opponent" with scenarios {
  report = with_results(fjord_masters, round: 4, players: [(4, "W"), (10, "L")])
  with_tool(() => {
    result = run_tournament(report, "--player 4 --norm GM")
    expect result.exit_code == 1 and not result.stdout.contains("rating raised")
    expect has_rows(result, [
      "4 bye unrated NOR 10 Haugen, Tor",
      "games 8 at least 9 1 short",
      "performance 2617 at least 2600",
    ])
  })
}

test "--player doesn't ask who a norm is for" with scenarios {
  with_tool(() => {
    result = run_tournament(fjord_masters, "--player 4 --norm WGM")
    expect result.exit_code == 0
    expect has_rows(result, ["WGM norm: made", "performance 2597 at least 2400"])
  })
}

test "--player refuses a start number that nobody has" with scenarios {
  with_tool(() => {
    expect run_tournament(fjord_masters, "--player 11") == refusal("the report has no player 11")

    result = run_tournament(fjord_masters, "--player {each("0", "-1", "10000", "Dahl")}")
    expect result.exit_code == 2 and result.stdout == ""
  })
}

const eight_round_norms: [Str] = [
  "7 Dahl, Ola (NOR): IM norm on 8 games, performance 2514",
  "8 Sæther, Åse (NOR): WGM norm on 8 games, performance 2416",
  "8 Sæther, Åse (NOR): WIM norm on 8 games, performance 2397",
]

test "--through lists the norms up to that round, and awaits no later game" with scenarios {
  report = each("{fjord_masters}", before_last_round())
  with_tool(() => {
    write_file("rules", rules_json_with(min_games: 8))
    expect run_tournament(report, "--through 8") == listing(eight_round_norms, 3, 0)
    expect run_tournament(report, "--through 8 --norm IM") == listing(eight_round_norms[..1], 1, 0)
  })
}

test "--through the last round changes nothing, even if games are pending" with scenarios {
  with_tool(() => {
    expect run_tournament(fjord_masters, "--through 9") == listing(made_norms, 4, 0)
    expect run_tournament(before_last_round(), "--through 9") == listing(awaited_norms, 0, 5)

    report = each("{fjord_masters}", before_last_round())
    expect run_tournament(report, "--through 9 --player 4") == run_tournament(report, "--player 4")
  })
}

test "--through exits with 1 if there's no norm by then, and still counts everyone" with scenarios {
  with_tool(() => {
    expect run_tournament(fjord_masters, "--through {each(8, 1)}")
      == CommandResult { ..listing([], 0, 0), exit_code: 1 }
  })
}

test "--through with --player judges and lists only those rounds" with scenarios {
  with_tool(() => {
    write_file("rules", rules_json_with(min_games: 8))
    dahl = run_tournament(before_last_round(), "--through 8 --player 7 --norm IM")
    expect dahl.exit_code == 0
    expect unpadded(dahl.stdout)[1..11].map(line => line.cut(' ').0)
      == ["1", "2", "3", "4", "5", "6", "7", "8", "", "IM"]
    expect has_rows(dahl, [
      "Certified: rounds 1, 2, 3, 4, 5, 6, 7, 8",
      "rating raised: round 7, from 1400 to 2050",
      "score 5.5 at least 3",
      "average rating 2373 at least 2230",
      "performance 2514 at least 2450",
    ])

    write_file("rounds", json.encode(solberg(8)))
    result = run_tournament(before_last_round(), "--through 8 --player 4 --norm GM")
    expect result == run_command("check rules rounds --norm GM")
    expect result.exit_code == 1
    expect has_rows(result, ["performance 2587 at least 2600 13 short"])
  })
}

test "a forfeit takes up one of the rounds that --through counts" with scenarios {
  report = with_results(fjord_masters, round: 8, players: [(7, "+"), (9, "-")])
  with_tool(() => {
    write_file("rules", rules_json_with(min_games: 8))
    expect run_tournament(report, "--through 8") == listing(eight_round_norms[1..], 2, 0)
  })
}

test "--through refuses what isn't one of the report's rounds" with scenarios {
  player = each("", "--player 4")
  with_tool(() => {
    for round in [0, 10, -1] {
      expect run_tournament(fjord_masters, "--through {round} {player}")
        == refusal("can't judge through round {round}: the report has rounds 1 to 9")
    }

    for round in ["x", "8.5", "99999999999999999999", "8 --through 8"] {
      result = run_tournament(fjord_masters, "--through {round} {player}")
      expect result.exit_code == 2 and result.stdout == "" and result.stderr.contains("--through")
    }
  })
}

test "--through certifies nothing that leaves out a game against the rules" with scenarios {
  reason = "the rules don't allow player 7's game in round 9 to be left out"
  with_tool(() => {
    write_file("rules", rules_json_with(min_games: 8, later_rounds: false))
    expect run_tournament(fjord_masters, "--through 8 {each("", "--player 7")}")
      == refusal("can't judge through round 8: {reason}")
  })
}

test "a later game refuses --player even with no norm, but not the list" with scenarios {
  reason = "the rules don't allow player 7's game in round 9 to be left out"
  with_tool(() => {
    write_file("rules", rules_json_with(min_games: 8, later_rounds: false))
    expect run_tournament(fjord_masters, "--through 8 --norm GM")
      == CommandResult { ..listing([], 0, 0), exit_code: 1 }
    expect run_tournament(fjord_masters, "--through 8 --norm GM --player 7")
      == refusal("can't judge through round 8: {reason}")
  })
}

test "a round that the report doesn't have is refused before a missing player" with scenarios {
  with_tool(() => {
    write_file("rules", rules_json_with(min_games: 8, later_rounds: false))
    expect run_tournament(fjord_masters, "--through 10 --player 11")
      == refusal("can't judge through round 10: the report has rounds 1 to 9")
  })
}

test "--through calls no norm made that a pending game can take away" with scenarios {
  (option, number) = each(("", 7), ("--norm WGM", 8), ("--player 8", 8))
  reason = "the rules don't allow player {number}'s game in round 9 to be left out"
  with_tool(() => {
    write_file("rules", rules_json_with(min_games: 8, wins: each(false, true), later_rounds: false))
    expect run_tournament(before_last_round(), "--through 8 {option}")
      == refusal("can't judge through round 8: {reason}")
  })
}

test "a pending game refuses no round if it's awaited, or if no norm is listed" with scenarios {
  with_tool(() => {
    write_file("rules", rules_json_with(min_games: 8, wins: false, later_rounds: false))
    result = run_tournament(before_last_round(), each("", "--through 9"))
    expect result.exit_code == 0
    expect result.stdout.ends_with("Norms made: 0. Awaiting the last round: 5.\n")

    write_file("rules", rules_json_with(wins: false, later_rounds: false))
    expect run_tournament(before_last_round(), "--through 8")
      == CommandResult { ..listing([], 0, 0), exit_code: 1 }
  })
}

test "--through hides neither a fault in a later round nor a missing player" with scenarios {
  with_tool(() => {
    expect run_tournament(with_results(fjord_masters, round: 9, players: [(5, "1")]), "--through 8")
      == refusal(
        "can't read the report: line 5: in round 9, the result doesn't agree with player 5's"
      )
    expect run_tournament(fjord_masters, "--through 8 --player 11")
      == refusal("the report has no player 11")
  })
}

fn expect_bad_report(report: Str, message: Str) {
  for options in ["", "--norm IM", "--player 7", "--through 1", "--through 1 --player 7"] {
    expect run_tournament(report, options) == refusal("can't read the report: {message}")
  }
}

const stray_line = "it doesn't begin with a code such as 001, so the report may have been wrapped"

test "a wrapped report is refused, and isn't said to have no norms" with scenarios {
  with_tool(() => expect_bad_report(wrapped(fjord_masters, 80), "line 3: {stray_line}"))
}

test "wrapping a report can't hide a loss" with scenarios {
  lost = with_results(fjord_masters, round: 9, players: [(8, "0"), (1, "1")])
  wim = "8 Sæther, Åse (NOR): WIM norm on 9 games, performance 2380"
  with_tool(() => {
    write_file("rules", rules_json_with(min_games: 8, wins: false, later_rounds: false))
    expect run_tournament(lost) == listing(made_norms[..2] + [wim], 3, 0)
    expect_bad_report(wrapped(lost, 170), "line 3: {stray_line}")
  })
}

test "a report in which nobody has an opponent is refused" with scenarios {
  with_tool(() => expect_bad_report(cropped(fjord_masters, 80), "nobody has an opponent"))
}

test "a greeting before the players, and blank or coded lines after them, change nothing"
    with scenarios {
  report = "Dear officer,\n{fjord_masters}\n013 Oslo\nXXR 9\n### end\n\u{1a}\n"
  with_tool(() => { expect run_tournament(report) == listing(made_norms, 4, 0) })
}

test "a value that's one column off is refused, with its line and column" with scenarios {
  (report, line, column) = each(
    (overwrite(fjord_masters, rating_column, " 2590", player: 1), 2, 53),
    (overwrite(fjord_masters, rating_column - 1, "2590 ", player: 1), 2, 48),
    (with_results(fjord_masters, round: 9, players: [(4, " 1"), (5, " 0")]), 5, 180),
  )
  with_tool(() => expect_bad_report(report, "line {line}: column {column} must be a space"))
}

test "a WGM that's one column to the left is read as a woman who is a GM" with scenarios {
  two_gms = overwrite(fjord_masters, title_column, " IM", player: 2)
  with_tool(() => {
    expect run_tournament(two_gms) == listing(made_norms[1..], 3, 0)
    expect run_tournament(overwrite(two_gms, title_column - 1, "WGM ", player: 6))
      == listing(made_norms, 4, 0)
  })
}

test "a game with no color is refused" with scenarios {
  color = each("-", " ")
  report =
    with_pairings(fjord_masters, round: 4, players: [(4, "  10 {color} 1"), (10, "   4 {color} 0")])
  with_tool(
    () => expect_bad_report(
      report,
      "line 5: round 4 has a result of 1, and an opponent but no color",
    )
  )
}

test "a loss with a color but no opponent is refused, and isn't taken for a bye" with scenarios {
  report = with_pairings(fjord_masters, round: 5, players: [(2, "0000 b 1"), (8, "0000 w 0")])
  with_tool(() => {
    write_file("rules", rules_json_with(min_games: 8))
    expect_bad_report(report, "line 3: round 5 has a result of 1, and a color but no opponent")
  })
}

test "a color may be a capital, a forfeit needs none, and a bye has none" with scenarios {
  (ours, theirs, lines) = each(
    ("  10 W 1", "   4 B 0", made_norms[..]),
    ("  10 - +", "   4 - -", made_norms[1..]),
    ("  10 w +", "   4 b -", made_norms[1..]),
    ("0000 - 1", "0000 - 0", made_norms[1..]),
  )
  report = with_pairings(fjord_masters, round: 4, players: [(4, ours), (10, theirs)])
  with_tool(() => {
    expect run_tournament(report) == listing(lines, lines.size, 0)
  })
}
