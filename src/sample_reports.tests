// The example report, and ways to edit it by player and round. The columns are written out here as
// README.md gives them, and aren't taken from the code that reads them.
import ./events { Event }
import ./samples

// A round robin of ten players. Player n is on line n + 1.
pub const fjord_masters: Str = embed "../examples/report.trf"

// The Fjord Masters, with every game of round 9 pending.
pub fn before_last_round() -> Text {
  with_results(fjord_masters, round: 9, players: List.filled_by(10, at => (at + 1, " ")))
}

// Player 4's rounds in the Fjord Masters, as an arbiter would type them.
pub fn solberg(rounds: Size) -> Event {
  lines: List<Str> = [
    "draw 2370 NOR FM: 7 Dahl, Ola",
    "win 2210 FIN: 9 Lind, Aki",
    "draw 2560 GER GM: 2 Weber, Jan",
    "win unrated NOR: 10 Haugen, Tor",
    "win 2400 SWE WGM: 6 Berg, Eva",
    "win 2290 NOR WFM: 8 Sæther, Åse",
    "loss 2590 CHN GM: 1 Li, Wei",
    "win 2530 CHN GM: 3 Li, Wei",
    "win 2440 DEN IM: 5 Nielsen, Bo",
  ]

  Event { ..samples.event(lines[..rounds]), player: "4 Solberg, Per" }
}

// The column in which each value begins.
pub const sex_column = 10
pub const title_column = 11
pub const name_column = 15
pub const rating_column = 49

pub fn opponent_column(round: Int) -> Int { 82 + 10 * round }

pub fn result_column(round: Int) -> Int { 89 + 10 * round }

// Returns the report with `text` written over a player's line, from this column on.
pub fn overwrite(report: Str, column: Int, text: Str, player: Int) -> Text {
  var lines = report.lines().map(line => "{line}")
  lines[player] = overwrite_line(lines[player], column, text)
  lines.join("\n") + "\n"
}

pub fn overwrite_line(line: Str, column: Int, text: Str) -> Text {
  var chars = line.char_list()
  for at, char in text.char_list() {
    chars.grow_to(max(chars.size, column + at), ' ')
    chars[column + at - 1] = char
  }

  Text.from_chars(chars)
}

// Writes a round for each of these players, from its opponent on, as in (4, "  10 w 1").
pub fn with_pairings(report: Str, round: Int, players: [(Int, Str)]) -> Text {
  overwrite_each(report, opponent_column(round), players)
}

// Writes a round's result for each of these players, as in (4, "1").
pub fn with_results(report: Str, round: Int, players: [(Int, Str)]) -> Text {
  overwrite_each(report, result_column(round), players)
}

fn overwrite_each(report: Str, column: Int, players: [(Int, Str)]) -> Text {
  var edited = "{report}"
  for (player, text) in players { edited = overwrite(edited, column, text, player) }
  edited
}

// Breaks each line after every `width` characters, as mail may.
pub fn wrapped(report: Str, width: Size) -> Text {
  report.lines()
    .flat_map(line => line.char_list().chunks(width).map(piece => Text.from_chars(piece)))
    .join("\n")
}

// Keeps the first `width` characters of each line.
pub fn cropped(report: Str, width: Size) -> Text {
  report.lines().map(line => line.first_chars(width)).join("\n")
}

pub fn latin1(text: Str) -> List<u8> { text.char_list().map(char => u8(Int(char))) }
