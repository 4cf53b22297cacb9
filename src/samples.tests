// Rules and games that several modules' tests share.
import json
import ./events { Event, Game, Opponent, Rating, Round, RoundResult, Title }
import ./rules { Count, Omissions, RuleBook, Rules, Share }

pub const rules_json: Str = embed "../examples/rules.json"

// The example rules, without `women_only` or `not_for`.
pub fn open_rules_json() -> Text {
  lines = rules_json.lines().map(line => "{line}")
  lines
    .filter(line => not line.contains("women_only") and not line.contains(`"not_for"`))
    .join("\n")
}

// The example rules with other settings. Each default is the example's own.
pub fn rules_json_with(
  min_games: Count = 9,
  wins: Bool = true,
  later_rounds: Bool = true,
  max_own_share: Str = "3/5",
) -> Text {
  var book = RuleBook.parse(rules_json)
  book.general.min_games = min_games
  book.general.omissions = Omissions { wins, later_rounds }
  book.general.federations.max_own_share = Share.read(max_own_share) else panic("a share")
  json.encode(book)
}

pub fn sample_rules(name: Str) -> Rules {
  RuleBook.parse(rules_json).rules_for(name) else panic("the sample has this norm")
}

// Reads an opponent such as "2550 SWE GM", "unrated DEN" or "2600 GER GM: Weber".
pub fn opponent(text: Str) -> Opponent {
  (description, name) = text.cut(':')
  words = description.words().list()
  Opponent {
    name: (name else "").trim(),
    rating: words[0].to_int().map(rating => Rating(rating)),
    federation: words[1],
    titles: words[2..].map(word => Title.read(word) else panic("a title")),
  }
}

// Makes a Norwegian player's event from rounds such as "win 2550 SWE GM" and "bye".
pub fn event(lines: [Str]) -> Event {
  rounds = List.filled_by(lines.size, at => {
    (result, rest) = lines[at].cut(' ')
    Round {
      round: at + 1,
      result: RoundResult.from_name(result) else panic("a result"),
      opponent: rest.map(text => opponent(text)),
    }
  })

  Event { player: "Ada", federation: "NOR", rounds }
}

pub fn games(lines: [Str]) -> List<Game> { event(lines).played_games() }

// Nine games that are a GM norm with nothing to spare: 7 points against an average of 2380, with
// five title holders, three GMs, two foreign federations and five Norwegians.
pub fn bare_norm() -> List<Str> {
  [
    "win 2200 NOR",
    "win 2250 NOR",
    "win 2270 NOR",
    "win 2300 NOR CM",
    "win 2400 NOR FM",
    "win 2440 SWE IM",
    "loss 2500 SWE GM",
    "draw 2520 DEN GM",
    "draw 2540 DEN GM",
  ]
}

// Returns `bare_norm` with one round changed.
pub fn bare_norm_with(round: Int, line: Str) -> List<Game> {
  var lines = bare_norm()
  lines[round - 1] = line
  games(lines)
}

// Ten games against five people, of whom two are GMs. Nothing else keeps them from being a GM norm.
pub fn double_round_robin() -> List<Str> {
  [
    "draw 2600 GER GM: Weber",
    "draw 2600 FRA GM: Moreau",
    "win 2480 SWE IM: Berg",
    "draw 2470 DEN IM: Nielsen",
    "win 2450 NOR IM: Dahl",
    "draw 2600 GER GM: Weber",
    "draw 2600 FRA GM: Moreau",
    "draw 2480 SWE IM: Berg",
    "win 2470 DEN IM: Nielsen",
    "draw 2450 NOR IM: Dahl",
  ]
}
