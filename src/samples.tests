// Rules and games that several modules' tests share.
import json
import ./events { Event, Game, Opponent, Rating, Round, RoundResult, Title }
import ./rules { Count, Omissions, RuleBook, Rules, Share }

pub const rules_json: Str = embed "../examples/rules.json"

// The example rules, without `women_only` or `not_for`.
pub fn open_rules_json() -> Text {
  lines = rules_json.lines().map(line => "{line}")
  lines
    .filter(line => not line.contains("women_only") and not line.contains(`"not_for"`))
    .join("\n")
}

// The example rules with other settings. Each default is the example's own.
pub fn rules_json_with(
  min_games: Count = 9,
  wins: Bool = true,
  later_rounds: Bool = true,
  max_own_share: Str = "3/5",
) -> Text {
  var book = RuleBook.parse(rules_json)
  book.general.min_games = min_games
  book.general.omissions = Omissions { wins, later_rounds }
  book.general.federations.max_own_share = Share.read(max_own_share) else panic("a share")
  json.encode(book)
}

pub fn sample_rules(name: Str) -> Rules {
  RuleBook.parse(rules_json).rules_for(name) else panic("the sample has this norm")
}

// Reads an opponent such as "2550 SWE GM", "unrated DEN" or "2600 GER GM: Weber".
pub fn opponent(text: Str) -> Opponent {
  (description, name) = text.cut(':')
  words = description.words().list()
  Opponent {
    name: (name else "").trim(),
    rating: words[0].to_int().map(rating => Rating(rating)),
    federation: words[1],
    titles: words[2..].map(word => Title.read(word) else panic("a title")),
  }
}

// Makes a Norwegian player's event from rounds such as "win 2550 SWE GM" and "bye".
pub fn event(lines: [Str]) -> Event {
  rounds = List.filled_by(lines.size, at => {
    (result, rest) = lines[at].cut(' ')
    Round {
      round: at + 1,
      result: RoundResult.from_name(result) else panic("a result"),
      opponent: rest.map(text => opponent(text)),
    }
  })

  Event { player: "Ada", federation: "NOR", rounds }
}

pub fn games(lines: [Str]) -> List<Game> { event(lines).played_games() }

// Nine games that are a GM norm with nothing to spare: 7 points against an average of 2380, with
// five title holders, three GMs, two foreign federations and five Norwegians.
pub fn bare_norm() -> List<Str> {
  [
    "win 2200 NOR",
    "win 2250 NOR",
    "win 2270 NOR",
    "win 2300 NOR CM",
    "win 2400 NOR FM",
    "win 2440 SWE IM",
    "loss 2500 SWE GM",
    "draw 2520 DEN GM",
    "draw 2540 DEN GM",
  ]
}

// Returns `bare_norm` with one round changed.
pub fn bare_norm_with(round: Int, line: Str) -> List<Game> {
  var lines = bare_norm()
  lines[round - 1] = line
  games(lines)
}

// Ten games against five people, of whom two are GMs. Nothing else keeps them from being a GM norm.
pub fn double_round_robin() -> List<Str> {
  [
    "draw 2600 GER GM: Weber",
    "draw 2600 FRA GM: Moreau",
    "win 2480 SWE IM: Berg",
    "draw 2470 DEN IM: Nielsen",
    "win 2450 NOR IM: Dahl",
    "draw 2600 GER GM: Weber",
    "draw 2600 FRA GM: Moreau",
    "draw 2480 SWE IM: Berg",
    "win 2470 DEN IM: Nielsen",
    "draw 2450 NOR IM: Dahl",
  ]
}

// A round robin of ten players. Player n is on line n + 1.
pub const fjord_masters: Str = embed "../examples/report.trf"

// Returns the report with `text` written over one of its lines, from this column on.
pub fn overwrite(report: Str, line: Int, column: Int, text: Str) -> Text {
  var lines = report.lines().map(each_line => "{each_line}")
  var chars = lines[line - 1].char_list()
  for at, char in text.char_list() {
    chars.grow_to(max(chars.size, column + at), ' ')
    chars[column + at - 1] = char
  }

  lines[line - 1] = Text.from_chars(chars)
  lines.join("\n") + "\n"
}

// Breaks each line after every `width` characters, as mail may.
pub fn wrapped(report: Str, width: Size) -> Text {
  report.lines()
    .flat_map(line => line.char_list().chunks(width).map(piece => Text.from_chars(piece)))
    .join("\n")
}

// Keeps the first `width` characters of each line.
pub fn cropped(report: Str, width: Size) -> Text {
  report.lines().map(line => line.first_chars(width)).join("\n")
}

pub fn latin1(text: Str) -> List<u8> { text.char_list().map(char => u8(Int(char))) }

// Returns the report with these results in a round, for the players on these lines.
pub fn with_results(report: Str, round: Int, results: [(Int, Str)]) -> Text {
  var edited = "{report}"
  for (line, symbol) in results { edited = overwrite(edited, line, 89 + 10 * round, symbol) }
  edited
}

// The Fjord Masters, with every game of round 9 pending.
pub fn before_last_round() -> Text {
  with_results(fjord_masters, 9, List.filled_by(10, at => (at + 2, " ")))
}

// Player 4's rounds in the Fjord Masters, as an arbiter would type them.
pub fn solberg(rounds: Size) -> Event {
  lines: List<Str> = [
    "draw 2370 NOR FM: 7 Dahl, Ola",
    "win 2210 FIN: 9 Lind, Aki",
    "draw 2560 GER GM: 2 Weber, Jan",
    "win unrated NOR: 10 Haugen, Tor",
    "win 2400 SWE WGM: 6 Berg, Eva",
    "win 2290 NOR WFM: 8 Sæther, Åse",
    "loss 2590 CHN GM: 1 Li, Wei",
    "win 2530 CHN GM: 3 Li, Wei",
    "win 2440 DEN IM: 5 Nielsen, Bo",
  ]

  Event { ..event(lines[..rounds]), player: "4 Solberg, Per" }
}
