// The last-round command: its answers and exit codes, and then the proposed opponent.
import server/scenarios { run_command, write_file }
import ../main { has_rows, headings, run_on, ten_rounds_json, with_tool }
import ../samples { double_round_robin, rules_json_with }

const against_german_gm = "--norm GM --federation GER --rating 2600 --title GM"

test "last-round gives the result that's needed, and what each one would bring" with scenarios {
  expected = """
    Proposed for round 11: 2505 GER GM

    GM norm: a win is needed
      win         norm on 9 games, performance 2619
      draw        no norm: on 9 games, performance 22 short
      loss        no norm: on 9 games, performance 43 short
      not played  no norm: on 9 games, performance 43 short

    """
  with_tool(() => {
    result =
      run_command("last-round rules ten-rounds --norm GM --federation GER --rating 2505 --title GM")
    expect result.exit_code == 0 and result.stdout.ends_with(expected)
  })
}

test "last-round exits with 1 only if no norm is within reach" with scenarios {
  with_tool(() => {
    result = run_command("last-round rules ten-rounds --federation GER --rating 2701")
    expect result.exit_code == 0
    expect headings(result)[..2] == ["GM norm: a draw is enough", "IM norm: even a loss is enough"]

    unrated = run_command("last-round rules ten-rounds --norm GM --federation GER")
    expect unrated.exit_code == 1 and headings(unrated) == ["GM norm: no result is enough"]
  })
}

test "last-round exits with 1 if any result would spoil a norm that's made" with scenarios {
  // No game may be left out, and one against another Icelander would be one too many.
  with_tool(() => {
    write_file("strict", rules_json_with(wins: false, later_rounds: false, max_own_share: "0/1"))
    write_file("icelander", ten_rounds_json.replace(`"NOR",`, `"ISL",`))
    expect run_command("check strict icelander --norm IM").exit_code == 0

    result = run_command("last-round strict icelander --norm IM --federation ISL --rating 2505")
    expect result.exit_code == 1 and headings(result) == ["IM norm: no result is enough"]
    expect result.stdout.contains("not played  norm on 9 games")
  })
}

test "a slip in the proposed opponent is refused" with scenarios {
  options =
    each("", "--federation ger", "--federation GER --title G", "--federation GER --rating 0")
  with_tool(() => {
    result = run_command("last-round rules ten-rounds {options}")
    expect result.exit_code == 2 and result.stdout == ""
  })
}

test "--title may be repeated" with scenarios {
  with_tool(() => {
    result = run_command("last-round rules ten-rounds --federation GER --title IM --title WGM")
    expect result.exit_code == 0 and result.stdout.contains("round 11: unrated GER IM WGM\n")
  })
}

test "every title of the proposed opponent counts" with scenarios {
  // Without Rao's title, the player has met only two GMs.
  command = "last-round rules two-gms --norm GM --federation GER --rating 2505"
  with_tool(() => {
    write_file("two-gms", ten_rounds_json.replace(`2620, "titles": ["GM"]`, "2620"))
    expect headings(run_command("{command} --title WGM")) == ["GM norm: no result is enough"]

    titles = each("--title WGM --title GM", "--title GM --title WGM")
    expect headings(run_command("{command} {titles}")) == ["GM norm: a win is needed"]
  })
}

test "the federations of the player and of the proposed opponent both count" with scenarios {
  // No opponent may be from the player's own federation, and so far none is from Iceland.
  command = "last-round strict icelander --norm GM --rating 2505 --title GM --federation"
  with_tool(() => {
    write_file("strict", rules_json_with(max_own_share: "0/1"))
    write_file("icelander", ten_rounds_json.replace(`"NOR",`, `"ISL",`))

    result = run_command("{command} GER")
    expect result.stdout.starts_with("Ada Solberg (ISL)\n")
    expect headings(result) == ["GM norm: a win is needed"]
    expect headings(run_command("{command} ISL")) == ["GM norm: no result is enough"]
  })
}

test "a last round against a GM who was met before brings no new one" with scenarios {
  with_tool(() => {
    result = run_on(double_round_robin(), "last-round", "{against_german_gm} --name Weber")
    expect result.exit_code == 1 and has_rows(result, [
      "Proposed for round 11: 2600 GER GM Weber",
      "GM norm: no result is enough",
      "win no norm: on 11 games, different senior title holders 1 short",
    ])
  })
}

test "a last opponent with another name, or with none, is a new person" with scenarios {
  (option, shown) = each(("--name Wolf", " Wolf"), ("", ""), ("--name=", ""))
  with_tool(() => {
    result = run_on(double_round_robin(), "last-round", "{against_german_gm} {option}")
    expect result.exit_code == 0 and has_rows(result, [
      "Proposed for round 11: 2600 GER GM{shown}",
      "GM norm: a draw is enough",
      "win norm on 11 games, performance 2660",
      "draw norm on 11 games, performance 2629",
      "loss no norm: on 11 games, performance 8 short",
    ])
  })
}

test "--name doesn't bring that opponent's rating or titles with it" with scenarios {
  with_tool(() => {
    result = run_command("last-round rules ten-rounds --norm GM --federation IND --name Rao")
    expect result.exit_code == 1 and has_rows(result, [
      "Proposed for round 11: unrated IND Rao",
      "GM norm: no result is enough",
    ])
  })
}
