// One player's rounds, as the officer gives them, and the games among them that were really played.
import json { Json }

pub table Title | text: Str {
  gm            | "GM"
  im            | "IM"
  fm            | "FM"
  cm            | "CM"
  wgm           | "WGM"
  wim           | "WIM"
  wfm           | "WFM"
  wcm           | "WCM"
}

pub Title is Shown {
  fn text(self) -> Text { "{@text}" }
}

pub Title is FromText {
  misfit = "must be GM, IM, FM, CM, WGM, WIM, WFM or WCM"

  fn read(text: Str) -> Title? { Title.all.first_where(title => title.text == text) }
}

// Only one spelling is accepted, since "ger" and "GER" would count as two federations.
pub type Federation = Text
  where it.size == 3 and it.bytes.all(letter => letter is 'A'..='Z'),
    "must be three capital letters, such as NOR"

// Some lists write 0 for an unrated player. That's refused, since it would pass for a rating.
pub type Rating = Int where 1 <= it <= 9999

pub data Opponent {
  name: Text = "",
  rating: Rating?,  // This is none for an unrated opponent.
  titles: List<Title> = [],
  federation: Federation,
}

// An opponent with no name is never taken for someone who was met before.
pub fn Opponent.is_same_person(self, other: Opponent) -> Bool {
  not @name.is_empty() and @name == other.name and @federation == other.federation
}

// How a game that was played ended, for the player who seeks the norm.
pub table Outcome | half_points: Int {
  loss            | 0
  draw            | 1
  win             | 2
}

pub data Game { round: Int, outcome: Outcome, opponent: Opponent }

// How a round ended. It has an outcome only if a game was played.
pub table RoundResult | outcome: Outcome? {
  win                 | :win
  draw                | :draw
  loss                | :loss
  forfeit_win         | none
  forfeit_loss        | none
  bye                 | none
}

pub data Round { round: Int, result: RoundResult, opponent: Opponent? }
  where result.outcome is none or opponent is not none, "a game that was played needs an opponent"

// A gap could hide a loss, and the order decides which games come after a given round.
pub type Rounds = List<Round>
  where every at, entry in it { entry.round == at + 1 },
    "must list every round once, in order from 1"

pub data Event { player: Text, federation: Federation, rounds: Rounds }

pub Event is Json

pub fn Event.parse(source: [u8]) -> Event fails json.Error { json.decode_strict<Event>(source) }

// Returns the event as it would stand after one more game.
pub fn Event.followed_by(self, outcome: Outcome, opponent: Opponent) -> Event {
  claim result.federation == @federation
  claim result.played_games()
    == @played_games() + [Game { round: @rounds.size + 1, outcome, opponent }]

  round_result: RoundResult = match outcome {
    :win => :win
    :draw => :draw
    :loss => :loss
  }

  Event {
    ..self,
    rounds: @rounds + [Round { round: @rounds.size + 1, result: round_result, opponent }],
  }
}

// Says that the event lists this very game, as won, drawn or lost over the board.
pub spec fn Event.has_played(self, game: Game) -> Bool {
  1 <= game.round <= @rounds.size
    and @rounds[game.round - 1].opponent == game.opponent
    and match @rounds[game.round - 1].result {
      :win => game.outcome == :win
      :draw => game.outcome == :draw
      :loss => game.outcome == :loss
      :forfeit_win | :forfeit_loss | :bye => false
    }
}

// Returns the games in the order of their rounds, without the forfeits and byes.
pub fn Event.played_games(self) -> List<Game> {
  claim every game in result { @has_played(game) }
  claim every game: Game {
    if @has_played(game) { result.has(game) }
  }

  claim is_in_round_order(result)

  // No win, draw or loss goes missing, whatever else its round does or doesn't say.
  claim every entry in @rounds {
    if entry.result is :win | :draw | :loss { result.any(game => game.round == entry.round) }
  }

  @rounds.filter_map(entry => entry.game())
}

// Says that the rounds only go up, so that no game is listed twice.
pub spec fn is_in_round_order(games: [Game]) -> Bool {
  every later in 0..games.size {
    every earlier in 0..later { games[earlier].round < games[later].round }
  }
}

fn Round.game(self) -> Game? {
  Game { round: @round, outcome: try @result.outcome, opponent: try @opponent }
}
