// Rules and games that several modules' tests share.
import ./events { Event, Game, Opponent, Rating, Round, RoundResult, Title }
import ./rules { RuleBook, Rules }

pub const rules_json: [u8] = embed "../examples/rules.json"

pub fn sample_rules(name: Str) -> Rules {
  RuleBook.parse(rules_json).rules_for(name) else panic("the sample has this norm")
}

// Reads an opponent such as "2550 SWE GM" or "unrated DEN".
pub fn opponent(text: Str) -> Opponent {
  words = text.words().list()
  Opponent {
    rating: words[0].to_int().map(rating => Rating(rating)),
    federation: words[1],
    titles: words[2..].map(word => Title.read(word) else panic("a title")),
  }
}

// Makes a Norwegian player's event from rounds such as "win 2550 SWE GM" and "bye".
pub fn event(lines: [Str]) -> Event {
  rounds = List.filled_by(lines.size, at => {
    (result, rest) = lines[at].cut(' ')
    Round {
      round: at + 1,
      result: RoundResult.from_name(result) else panic("a result"),
      opponent: rest.map(text => opponent(text)),
    }
  })

  Event { player: "Ada", federation: "NOR", rounds }
}

pub fn games(lines: [Str]) -> List<Game> { event(lines).played_games() }
