// The check command: first on the example events, and then when opponents are met twice.
import json
import server/scenarios { CommandResult, run_command, write_file }
import ../main { event_json, has_rows, headings, run_on, ten_rounds_json, with_tool }
import ../samples { double_round_robin }

const all_ten = "rounds 1, 2, 3, 4, 5, 6, 7, 8, 9, 10"

// Dahl is the only FM in the example events.
fn with_dahl_from(event: Str, federation: Str) -> Text {
  dahl = `["FM"], "federation": "NOR"`
  event.replace(dahl, dahl.replace("NOR", federation))
}

test "check certifies a norm, and shows the games that it rests on" with scenarios {
  expected = """
    Ada Solberg (NOR)
       1  win          1890  NOR          Lind
       2  win          1950  NOR          Haugen
       3  draw         2562  BUL  GM      Petrov
       4  forfeit win  2590  FRA  GM      Moreau
       5  win          2410  SWE  IM WGM  Berg
       6  win          2335  NOR  FM      Dahl
       7  draw         2548  HUN  GM      Kovacs
       8  win          2455  DEN  IM      Nielsen
       9  loss         2620  IND  GM      Rao
      10  draw         2440  FIN  IM      Virtanen
      11  win          2505  GER  GM      Weber

    GM norm: made
      Certified: rounds 2, 3, 5, 6, 7, 8, 9, 10, 11
        left out: round 1
        rating raised: round 2, from 1950 to 2200
        games                    9  at least 9
        score                  6.5  at least 3.5
        title holders            8  at least 5
        senior title holders     4  at least 3
        foreign federations      7  at least 2
        from own federation      2  at most 5
        from one federation      2  at most 6
        average rating        2453  at least 2380
        performance           2619  at least 2600

    """
  with_tool(() => {
    expect run_command("check rules event --norm GM") == CommandResult { stdout: expected }
  })
}

test "check judges every norm, and exits with 1 only if none is made" with scenarios {
  with_tool(() => {
    result = run_command("check rules ten-rounds")
    expect result.exit_code == 0
    expect headings(result) == [
      "GM norm: not made, on any set of games that the rules permit",
      "IM norm: made",
      "WGM norm: made",
      "WIM norm: made",
    ]
    expect run_command("check rules ten-rounds --norm GM").exit_code == 1
  })
}

test "a flag that isn't foreign is still capped as one federation" with scenarios {
  var event = "{ten_rounds_json}"
  for code in ["BUL", "SWE", "HUN", "DEN", "IND", "FIN"] { event = event.replace(code, "FID") }
  with_tool(() => {
    write_file("event", with_dahl_from(event, "FID"))
    result = run_command("check rules event --norm GM")
    expect result.exit_code == 1 and has_rows(result, [
      "foreign federations 0 at least 2 2 short",
      "from one federation 7 at most 6 1 too many",
    ])
  })
}

test "a mistyped federation counts as another one" with scenarios {
  with_tool(() => {
    write_file("event", with_dahl_from(event_json, "NRO"))
    result = run_command("check rules event --norm GM")
    expect result.exit_code == 0
    expect has_rows(result, ["foreign federations 8 at least 2", "from own federation 1 at most 5"])
  })
}

test "a double round robin with two GMs is one short, even with a forfeit by a third"
    with scenarios {
  expected = """
    GM norm: not made, on any set of games that the rules permit
      Played: {all_ten}
        games                             10  at least 9
        score                            6.5  at least 3.5
        title holders                     10  at least 5
        different title holders            5  at least 0
        senior title holders               4  at least 4
        different senior title holders     2  at least 3     1 short
        foreign federations                4  at least 2
        from own federation                2  at most 6
        from one federation                2  at most 6
        average rating                  2520  at least 2380
        performance                     2630  at least 2600

    """
  lines = each(double_round_robin(), double_round_robin() + ["forfeit_win 2500 IND GM: Rao"])
  with_tool(() => {
    write_file("rounds", json.encode(samples.event(lines)))
    result = run_command("check rules rounds --norm GM")
    expect result.exit_code == 1 and result.stdout.ends_with(expected)
  })
}

test "a double round robin with enough different title holders is a norm" with scenarios {
  with_tool(() => {
    im = run_on(double_round_robin(), "check", "--norm IM")
    expect im.exit_code == 0
    expect has_rows(im, ["Certified: {all_ten}", "different senior title holders 5 at least 3"])

    var lines = double_round_robin()
    lines[2] = "win 2480 SWE GM: Berg"
    lines[7] = "draw 2480 SWE GM: Berg"
    gm = run_on(lines, "check")
    expect gm.exit_code == 0 and has_rows(gm, [
      "Certified: {all_ten}",
      "senior title holders 6 at least 4",
      "different senior title holders 3 at least 3",
    ])
  })
}

test "a GM in a round that's left out brings nobody" with scenarios {
  with_tool(() => {
    result = run_on(double_round_robin()[..9] + ["loss 2500 IND GM: Rao"], "check")
    expect result.exit_code == 1 and not result.stdout.contains("Closest")
    expect has_rows(result, [
      "Played: {all_ten}",
      "different senior title holders 3 at least 3",
      "performance 2597 at least 2600 3 short",
    ])
  })
}

test "a win over the third GM is kept, though another would give a higher rating" with scenarios {
  cycle: List<Str> = [
    "draw 2600 GER GM: Weber",
    "draw 2600 FRA GM: Moreau",
    "win 2420 SWE IM: Berg",
    "draw 2420 DEN IM: Nielsen",
  ]

  with_tool(() => {
    result = run_on(cycle + cycle + ["win 2210 NOR FM: Haugen", "win 2150 FIN GM: Lind"], "check")
    expect result.exit_code == 0 and has_rows(result, [
      "left out: round 9",
      "rating raised: round 10, from 2150 to 2200",
      "different senior title holders 3 at least 3",
      "performance 2601 at least 2600",
    ])
  })
}

test "another rating doesn't make another person" with scenarios {
  var lines = double_round_robin()
  lines[5] = "draw 2610 GER GM: Weber"
  with_tool(() => {
    result = run_on(lines, "check")
    expect result.exit_code == 1
    expect has_rows(result, ["different senior title holders 2 at least 3 1 short"])
  })
}

test "another name or federation makes another person, and so does no name" with scenarios {
  var lines = double_round_robin()
  lines[5] = each(
    "draw 2600 GER GM: Wolf",
    "draw 2600 GER GM: weber",
    "draw 2600 AUT GM: Weber",
    "draw 2600 GER GM",
  )
  with_tool(() => {
    result = run_on(lines, "check")
    expect result.exit_code == 0 and has_rows(result, [
      "Certified: {all_ten}",
      "different title holders 6 at least 0",
      "different senior title holders 3 at least 3",  // Moreau is still met twice.
      "performance 2630 at least 2600",
    ])
  })
}

test "a quota that nobody fills twice has no row for its people" with scenarios {
  var lines = double_round_robin()
  lines[5] = "draw 2600 GER GM: Wolf"
  lines[6] = "draw 2600 FRA GM: Martin"
  with_tool(() => {
    result = run_on(lines, "check")
    expect result.exit_code == 0 and has_rows(result, ["different title holders 7 at least 0"])
    expect not result.stdout.contains("different senior")
  })
}

test "only one game's rating is raised, even if that opponent is met twice" with scenarios {
  lines: List<Str> = ["win 1890 NOR: Lind", "win 1890 NOR: Lind", "draw 2562 BUL GM: Petrov"]
  with_tool(() => {
    result = run_on(lines, "check")
    expect result.exit_code == 1 and result.stdout.count("rating raised") == 1
    expect has_rows(result, [
      "rating raised: round 1, from 1890 to 2200",
      "average rating 2217 at least 2380 163 short",
      "performance 2490 at least 2600 110 short",
    ])
  })
}
