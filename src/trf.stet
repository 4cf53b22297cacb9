// Reads the players' lines of a pairing program's report (TRF), each one by itself.
import ./events { Federation, Rating, RoundResult, Title }

pub type StartNumber = Int where 1 <= it <= 9999

// What a player's line says of one round.
pub type Pairing = unpaired | pending(StartNumber) | finished(StartNumber, RoundResult)

pub fn Pairing.opponent(self) -> StartNumber? {
  match self {
    :unpaired => none
    :pending(opponent) | :finished(opponent, _) => opponent
  }
}

pub data Player {
  line: Int,
  number: StartNumber,
  is_woman: Bool,
  title: Title?,
  name: Text,
  rating: Rating?,
  federation: Federation,
  pairings: List<Pairing>,
}

// A line may end before the tournament does, and its later rounds are then blank.
pub fn Player.pairing(self, round: Int) -> Pairing { @pairings.get(round - 1) else :unpaired }

// Why a report is refused, and a line that's at fault, if one is.
pub data ReportError { line: Int?, reason: Text }

pub ReportError is Shown {
  fn text(self) -> Text {
    if @line is some(line) { "line {line}: {@reason}" } else { @reason }
  }
}

// Returns the players in the order of their lines.
pub fn read_players(source: [u8]) -> List<Player> {
  var players = List<Player>()
  for at, text in decode(source).replace("\r\n", "\n").replace("\r", "\n").lines() {
    line = Line { number: at + 1, chars: text.char_list() }
    if text.starts_with("001") {
      players.push(line.player())
    } else if not (players.is_empty() or line.is_blank() or line.has_code()) {
      // It may be the rest of a player's line, whose later rounds would be lost.
      fail line.refusal(
        "it doesn't begin with a code such as 001, so the report may have been wrapped"
      )
    }
  }

  players
}

fn decode(source: [u8]) -> Text {
  content = source.strip_prefix("\u{feff}") else source
  if content.utf8() is some(text) { text } else { Text.from_latin1(content) }
}

// The rounds begin at this column, and follow one another to the line's end.
const rounds_start = 90
const round_width = 10

// The columns of round 1's values. Its other columns are gaps, and each later round is the same.
table RoundValue | first: Int | last: Int {
  opponent       | 92         | 95
  color          | 97         | 97
  symbol         | 99         | 99
}

data Line { number: Int, chars: List<Char> }

// Control characters count as blank, such as the Ctrl-Z that ends some files.
fn Line.is_blank(self) -> Bool {
  @chars.all(char => char is '\u{0}'..=' ' | '\u{7f}'..='\u{9f}')
}

fn Line.has_code(self) -> Bool {
  @chars.size >= 3 and @chars[..3].all(char => char is '0'..='9' | 'A'..='Z' | '#')
}

fn Line.player(self) -> Player {
  @check_gaps()

  number = StartNumber.of(@number_in(5, 8, "the start number"))
    else fail @refusal("the start number must be 1 or more")
  federation = Federation.of(@columns(54, 56))
    else fail @refusal("the federation must be three capital letters, such as NOR")

  Player {
    line: @number,
    number,
    is_woman: @is_woman(),
    title: @title(),
    name: @columns(15, 47),
    rating: Rating.of(@number_in(49, 52, "the rating")),  // Only 0 is out of range.
    federation,
    pairings: @pairings(),
  }
}

// A value that's one column off spills into a gap, and what's left of it may pass for another
// value.
fn Line.check_gaps(self) {
  for at, char in @chars {
    column = at + 1
    if char != ' ' and is_gap(column) { fail @refusal("column {column} must be a space") }
  }
}

fn is_gap(column: Int) -> Bool {
  if column < rounds_start { return column is 4 | 9 | 14 | 48 | 53 | 57 }

  in_round_one = rounds_start + (column - rounds_start) % round_width
  not RoundValue.all.any(value => value.first <= in_round_one <= value.last)
}

fn Line.is_woman(self) -> Bool {
  text = @columns(10, 10)
  match text.lower_ascii() {
    "w" | "f" => true
    "m" | "" => false
    else => fail @refusal("the sex can't be {text}")
  }
}

fn Line.title(self) -> Title? {
  text = @columns(11, 13)
  if text.is_empty() { return none }
  Title.read(text) else fail @refusal("there's no title {text}")
}

// A line has a round if it reaches the columns of that round's opponent.
fn Line.pairings(self) -> List<Pairing> {
  var pairings = List<Pairing>()
  for _ in RoundValue.opponent.first..=@chars.size by round_width {
    round = pairings.size + 1
    opponent = @opponent_in(round)
    has_color = @value_in(round, :color) is "w" | "W" | "b" | "B"
    pairings.push(@read_pairing(round, opponent, has_color, @value_in(round, :symbol)))
  }

  pairings
}

fn Line.opponent_in(self, round: Int) -> StartNumber? {
  text = @value_in(round, :opponent)
  StartNumber.of(read_number(text) else fail @refusal("round {round}'s opponent can't be {text}"))
}

fn Line.value_in(self, round: Int, value: RoundValue) -> Text {
  shift = (round - 1) * round_width
  @columns(value.first + shift, value.last + shift)
}

// Decides what a round's three values mean together.
fn Line.read_pairing(
  self,
  round: Int,
  opponent: StartNumber?,
  has_color: Bool,
  symbol: Str,
) -> Pairing {
  spec has_both = opponent is not none and has_color

  // Only these three results, with an opponent and a color, are games that were played.
  claim (succeeds and result is :finished(_, :win)) == (has_both and symbol == "1")
  claim (succeeds and result is :finished(_, :draw)) == (has_both and symbol == "=")
  claim (succeeds and result is :finished(_, :loss)) == (has_both and symbol == "0")

  if symbol.is_empty() {
    return if opponent is some(number) { :pending(number) } else { :unpaired }
  }

  ending = read_result(symbol) else fail @refusal("round {round}'s result can't be {symbol}")

  // With just one of the two, the round could be either a game or a bye.
  if ending.outcome is not none and has_color != (opponent is not none) {
    half = if has_color { "a color but no opponent" } else { "an opponent but no color" }
    fail @refusal("round {round} has a result of {symbol}, and {half}")
  }

  if opponent is some(number) { :finished(number, ending) } else { :unpaired }
}

fn read_result(symbol: Str) -> RoundResult? {
  match symbol {
    "1" => :win
    "=" => :draw
    "0" => :loss
    "+" => :forfeit_win
    "-" => :forfeit_loss
    "W" | "D" | "L" | "H" | "F" | "U" | "Z" => :bye
    else => none
  }
}

fn Line.number_in(self, first: Int, last: Int, what: Str) -> Int {
  text = @columns(first, last)
  read_number(text) else fail @refusal("{what} can't be {text}")
}

// The format writes a missing number either as 0 or as a blank, so both give 0.
fn read_number(text: Str) -> Int? {
  if text.is_empty() { 0 } else { text.parse_digits(10) }
}

// Columns count characters from 1, and are blank past the line's end.
fn Line.columns(self, first: Int, last: Int) -> Text {
  Text.from_chars(@chars[min(first - 1, @chars.size)..min(last, @chars.size)]).trim()
}

fn Line.refusal(self, reason: Str) -> ReportError { ReportError { line: @number, reason } }
