// Runs the real main on a simulated machine. The tests here are of what the commands have in
// common, and each one's own are in commands/, which shares these helpers.
import json
import server/scenarios { CommandResult, run_command, write_file }
import ./helpers { unpadded }
import ./samples { rules_json }

pub const event_json: Str = embed "../examples/event.json"
pub const ten_rounds_json: Str = embed "../examples/ten-rounds.json"

pub fn with_tool(scene: fn()) {
  scenarios.run(
    main,
    autostart: false,
    files: [("rules", rules_json), ("event", event_json), ("ten-rounds", ten_rounds_json)],
    scene,
  )
}

// Runs a command on an event with these rounds.
pub fn run_on(lines: [Str], command: Str, options: Str = "--norm GM") -> CommandResult {
  write_file("rounds", json.encode(samples.event(lines)))
  run_command("{command} rules rounds {options}")
}

pub fn run_tournament(report: [u8], options: Str = "") -> CommandResult {
  write_file("report", report)
  run_command("tournament rules report {options}")
}

pub fn refusal(message: Str) -> CommandResult {
  CommandResult { exit_code: 2, stderr: "normcheck: {message}\n" }
}

pub fn headings(result: CommandResult) -> List<Text> {
  result.stdout.lines()
    .filter(line => line.contains(" norm: ") and not line.starts_with(" "))
    .map(line => "{line}")
}

// Says that each of these lines was printed, apart from padding.
pub fn has_rows(result: CommandResult, rows: [Str]) -> Bool {
  printed = unpadded(result.stdout)
  rows.all(row => printed.has(row))
}

test "input that can't be used gives no verdict, and exits with 2" with scenarios {
  with_tool(() => {
    expect run_command("check x event")
      == refusal(`can't read the rules: "x": no such file or folder`)
    expect run_command("check rules event --norm FM") == refusal("the rules have no norm named FM")

    write_file("slip", event_json.replace("2562", "25620"))
    expect run_command("check rules slip")
      == refusal(`can't read the event: "rounds[2].opponent.rating": must be 1 to 9999`)
    expect run_command("check rules").exit_code == 2
  })
}

test "an option that's given twice is refused, even with the same value" with scenarios {
  (option, command) = each(
    ("--norm", "check rules event --norm GM --norm IM"),
    ("--norm", "check --norm=GM rules event --norm GM"),
    ("--norm", "last-round rules ten-rounds --norm GM --federation GER --norm IM"),
    ("--rating", "last-round rules ten-rounds --federation GER --rating 2600 --rating 2100"),
    ("--rating", "last-round rules ten-rounds --federation GER --rating 2600 --rating 2600"),
    ("--federation", "last-round rules ten-rounds --federation GER --federation GER"),
    ("--norm", "tournament rules report --norm GM --norm GM"),
    ("--player", "tournament rules report --player 4 --player 4"),
    ("--through", "tournament rules report --through 8 --through 8"),
    ("--name", "last-round rules ten-rounds --federation GER --name Weber --name Weber"),
  )
  with_tool(() => {
    result = run_command(command)
    expect result.exit_code == 2 and result.stdout == ""
    expect result.stderr.contains("{option} was given twice")
  })
}

test "a norm that's made sets the exit code, wherever it is in the rules" with scenarios {
  with_tool(() => {
    // This puts the last norm, WIM, out of reach.
    write_file("hard", rules_json.replace(`"min_performance": 2250`, `"min_performance": 3250`))
    result = run_command(each("check hard event", "last-round hard event --federation GER"))
    expect result.exit_code == 0
    expect headings(result).map(line => line.contains(": no")) == [false, false, false, true]
  })
}
