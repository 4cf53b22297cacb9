import json
import ./helpers { refusal_of }

const opponent_json =
  `{"name": "Berg", "rating": 2510, "titles": ["IM", "WGM"], "federation": "SWE"}`

fn parse_rounds(rounds: Str) -> Event {
  Event.parse(`{"player": "Ada", "federation": "NOR", "rounds": [` + rounds + "]}")
}

fn round_json(round: Int, result: Str, opponent: Str = opponent_json) -> Text {
  "\{\"round\": {round}, \"result\": \"{result}\", \"opponent\": {opponent}}"
}

test "forfeits and byes aren't games, even against a named opponent" {
  results = ["win", "forfeit_win", "draw", "forfeit_loss", "bye", "loss"]
  rounds = List.filled_by(results.size, at => round_json(at + 1, results[at]))
  games = parse_rounds(rounds.join(",")).played_games()
  expect games.map(game => (game.round, game.outcome.half_points)) == [(1, 2), (3, 1), (6, 0)]
  expect games[0].opponent
    == Opponent { name: "Berg", rating: 2510, titles: [:im, :wgm], federation: "SWE" }
}

test "an opponent needs only a federation, and a bye needs no opponent" {
  event =
    parse_rounds(round_json(1, "win", `{"federation": "SWE"}`) + `,{"round": 2, "result": "bye"}`)
  expect event.played_games().map(game => game.opponent)
    == [Opponent { rating: none, federation: "SWE" }]
}

test "each title is read as itself" {
  (text, title) = each(
    ("GM", Title.gm),
    ("IM", Title.im),
    ("FM", Title.fm),
    ("CM", Title.cm),
    ("WGM", Title.wgm),
    ("WIM", Title.wim),
    ("WFM", Title.wfm),
    ("WCM", Title.wcm),
  )
  expect Title.read(text) == title and "{title}" == text
}

test "rounds that are missing, repeated or out of order are refused" {
  (first, second) = each((1, 3), (1, 1), (2, 1), (0, 1))
  expect refusal_of(() => parse_rounds(round_json(first, "win") + "," + round_json(second, "win")))
    .contains("must list every round once, in order from 1")
}

test "a slip in a round is refused, and not guessed at" {
  expect refusal_of(() => parse_rounds(`{"round": 1, "result": "win"}`))
    .contains("needs an opponent")
  expect parse_rounds(round_json(1, "1-0")) fails json.Error { path: "rounds[0].result", .. }

  (right, wrong, message) = each(
    ("SWE", "swe", "must be three capital letters"),
    ("WGM", "WGN", "must be GM, IM"),
    ("2510", "0", "must be 1 to 9999"),
    ("2510", "10000", "must be 1 to 9999"),
    ("2510", "2510.5", "must be a whole number"),
    ("SWE", "SWED", "must be three capital letters"),
    ("SWE", "SW", "must be three capital letters"),
    ("SWE", "5WE", "must be three capital letters"),
    ("rating", "ratng", "ratng"),
    (`"rating"`, `"rating": 1510, "rating"`, "appears twice"),
  )
  expect refusal_of(() => parse_rounds(round_json(1, "win", opponent_json.replace(right, wrong))))
    .contains(message)
}
