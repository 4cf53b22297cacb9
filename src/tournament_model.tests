// Makes up tournaments, writes their reports, and works out their lists by trying every subset. It
// never reads a report, and calls none of the library's logic.
import random { Rng }
import ./events { Event, Opponent, Round, RoundResult, Title }
import ./findings
import ./model { Sheet, pick }
import ./wording
import ./rules { Rules }
import ./sample_reports { overwrite_line, wrapped }
import ./tournaments { Tournament }
import ./trf { ReportError }

// One round of a player's line. The opponent is 0 if there's none.
data Cell { opponent: Int, symbol: Text }

data Entrant { number: Int, is_woman: Bool, person: Opponent, cells: List<Cell> = [] }

// There are few players and names, so that many meet again or are namesakes.
fn random_field(edit rng: Rng) -> List<Entrant> {
  var field = List<Entrant>(), number = 0
  for _ in 0..2 + rng.below(7) {
    number += pick(edit rng, [1, 1, 8, 1200])
    person = model.familiar_opponent(edit rng)
    field.push(Entrant {
      number,
      is_woman: rng.below(2) == 0,
      person: Opponent { ..person, titles: person.titles.last_items(1) },
    })
  }

  rounds = 1 + rng.below(8)
  for round in 1..=rounds {
    play_round(edit rng, edit field, may_be_pending: round == rounds)
  }

  field
}

fn play_round(edit rng: Rng, edit field: List<Entrant>, may_be_pending: Bool) {
  var order = List.filled_by(field.size, at => at)
  rng.shuffle(edit order)
  for board, seats in order.chunks(2).list() {
    if seats.size == 1 or (board > 0 and rng.below(8) == 0) {
      for at in seats {
        field[at].cells.push(Cell {
          opponent: 0,
          symbol: pick(edit rng, ["1", "+", "H", "Z", " "]),
        })
      }

      continue
    }

    played = pick(edit rng, ["10", "10", "10", "==", "==", "=0", "00"])
    unplayed = pick(edit rng, ["+-", "--", "++", "WL", "DD", "F-", "UZ"])
    finished = if rng.below(6) == 0 { unplayed } else { played }
    symbols = if may_be_pending and rng.below(2) == 0 { "  " } else { finished }
    for side, at in seats {
      cell = Cell { opponent: field[seats[1 - side]].number, symbol: symbols[side..side + 1] }
      field[at].cells.push(cell)
    }
  }
}

fn random_color(edit rng: Rng, cell: Cell) -> Text {
  has_color = if "1=0".contains(cell.symbol) { cell.opponent > 0 } else { rng.below(2) == 0 }
  if has_color { pick(edit rng, ["w", "W", "b", "B"]) } else { pick(edit rng, ["-", " ", "s"]) }
}

fn write_line(edit rng: Rng, entrant: Entrant) -> Text {
  person = entrant.person
  number = "{entrant.number}".pad_start(4)
  sex = if entrant.is_woman {
    pick(edit rng, ["w", "W", "f", "F"])
  } else {
    pick(edit rng, ["m", "M", " "])
  }

  title = person.titles.map(held => held.text).join("").pad_start(3)
  rating = if person.rating is some(rated) { "{rated}" } else { pick(edit rng, ["    ", "   0"]) }
  var line =
    "001 {number} {sex}{title} {person.name.pad_end(33)} {rating} {person.federation}".pad_end(89)
  for cell in entrant.cells {
    opponent = if cell.opponent > 0 { "{cell.opponent}" } else { pick(edit rng, ["", "0000"]) }
    line.add("  {opponent.pad_start(4)} {random_color(edit rng, cell)} {cell.symbol}")
  }

  if rng.below(4) == 0 { line.add("  0000 - H") }
  line.trim_end()
}

fn write_report(edit rng: Rng, field: [Entrant]) -> Text {
  var lines: List<Text> = ["012 Open", ""]
  for entrant in field { lines.push(write_line(edit rng, entrant)) }
  rng.shuffle(edit lines)
  lines.join(pick(edit rng, ["\n", "\r", "\r\n"]))
}

fn random_book(edit rng: Rng) -> List<Rules> {
  titles: List<List<Title>> = [[], [], [:gm], [:im, :wgm, :cm]]
  var book = List<Rules>()
  for name in ["B", pick(edit rng, ["A", "B"])] {  // Norms from two books may share a name.
    var rules = model.rematch_rules(edit rng)
    rules.norm.name = name
    rules.norm.women_only = rng.below(4) == 0
    rules.norm.not_for = pick(edit rng, titles)
    rules.norm.min_average = 2000
    rules.norm.min_performance = pick(edit rng, [2200, 2350, 2500])
    book.push(rules)
  }

  book
}

// Returns the player's rounds, if the pending game has this symbol.
fn event_of(field: [Entrant], entrant: Entrant, pending: Str) -> Event {
  rounds = List.filled_by(entrant.cells.size, at => {
    cell = entrant.cells[at]
    other = field.first_where(each_one => each_one.number == cell.opponent)
      else return Round { round: at + 1, result: :bye, opponent: none }
    result: RoundResult = match cell.symbol.replace(" ", pending) {
      "1" => :win
      "=" => :draw
      "0" => :loss
      else => :bye
    }

    Round { round: at + 1, result, opponent: Opponent { ..other.person, name: "{other.number}" } }
  })

  Event { player: "", federation: entrant.person.federation, rounds }
}

// Returns the longest norm, and the strongest of those.
fn best_norm(rules: Rules, field: [Entrant], entrant: Entrant, pending: Str) -> Sheet? {
  event = event_of(field, entrant, pending)
  model.all_norms(rules, event).max_by(sheet => (sheet.rounds.size, sheet.performance()))
}

// Returns what follows the norm's name on the player's line, if they have one.
fn expected_answer(rules: Rules, field: [Entrant], entrant: Entrant) -> Text? {
  if rules.norm.women_only and not entrant.is_woman { return none }
  if rules.norm.not_for.any(title => entrant.person.titles.has(title)) { return none }

  so_far = best_norm(rules, field, entrant, "-")
  last = entrant.cells[entrant.cells.size - 1]
  if last.opponent == 0 or last.symbol != " " {
    sheet = try so_far
    games = if sheet.rounds.size == 1 { "game" } else { "games" }
    return "norm on {sheet.rounds.size} {games}, performance {sheet.performance()}"
  }

  other = field.first_where(each_one => each_one.number == last.opponent) else panic("they play")
  warning = if so_far is none { "; the game must be played" } else { "" }
  needs = [("0", "even a loss is enough"), ("=", "a draw is enough"), ("1", "a win is needed")]
  (_, words) =
    try needs.first_where(((symbol, _)) => best_norm(rules, field, entrant, symbol) is not none)
  "norm, {words} against {other.number} {other.person.name}{warning}"
}

fn expected_list(book: [Rules], field: [Entrant]) -> Text {
  var text = "", made = 0, awaiting = 0
  for entrant in field {
    for rules in book {
      answer = expected_answer(rules, field, entrant) else continue
      person = entrant.person
      text.add("{entrant.number} {person.name} ({person.federation}): {rules.norm.name} {answer}\n")
      if answer.starts_with("norm on") { made += 1 } else { awaiting += 1 }
    }
  }

  text + "Players: {field.size}. Norms made: {made}. Awaiting the last round: {awaiting}.\n"
}

test "the list that's printed for a report is the one that trying every subset gives" {
  var rng = random.new(41), printed = ""
  for _ in 0..3000 {
    field = random_field(edit rng)
    book = random_book(edit rng)
    tournament = Tournament.parse(write_report(edit rng, field))
    list = wording.list_text(tournament.players.size, findings.find_norms(book, tournament))
    expect list == expected_list(book, field)
    printed.add(list)
  }

  // Each kind of line came up often enough to have been tried.
  for words in ["norm on", "a win", "a draw", "a loss", "must be played", "Berg\n"] {
    expect printed.count(words) >= 20
  }
}

// Says that a norm in the cut field's list rests on a set that the whole event doesn't permit, for
// some way that a pending game can end.
fn lists_forbidden_set(book: [Rules], field: [Entrant], cut: [Entrant]) -> Bool {
  for at, entrant in cut {
    for rules in book {
      if expected_answer(rules, cut, entrant) is none { continue }
      for ending in ["1", "=", "0", "-"] {
        sheet = best_norm(rules, cut, entrant, ending) else continue
        whole = event_of(field, field[at], ending)
        if not model.permitted_sets(rules, whole).has(sheet) { return true }
      }
    }
  }

  false
}

test "the list through a round is that of lines cut by hand, unless the rules forbid the cut" {
  var rng = random.new(47), refused = 0, with_norms = 0, with_norms_by_strict_rules = 0
  for _ in 0..10_000 {
    field = random_field(edit rng)
    var book = random_book(edit rng)
    for edit rules in book { rules.general.omissions.later_rounds = rng.below(3) == 0 }

    tournament = Tournament.parse(write_report(edit rng, field))
    round = 1 + rng.below(field[0].cells.size)
    cut = field.map(entrant => Entrant { ..entrant, cells: entrant.cells[..round] })
    if lists_forbidden_set(book, field, cut) {
      expect findings.find_norms_through(book, tournament, round) fails :would_leave_out(_, _)
      refused += 1
      continue
    }

    found = findings.find_norms_through(book, tournament, round)
    expect wording.list_text(tournament.players.size, found) == expected_list(book, cut)
    if round < tournament.last_round and not found.is_empty() {
      with_norms += 1
      if book.any(rules => not rules.general.omissions.later_rounds) {
        with_norms_by_strict_rules += 1
      }
    }
  }

  // Each kind of answer came up often enough to have been tried.
  expect refused >= 20 and with_norms >= 20 and with_norms_by_strict_rules >= 20
}

test "a report is refused once one line names another opponent in some round" {
  var rng = random.new(43)
  for _ in 0..1000 {
    var field = random_field(edit rng)
    opponent = pick(edit rng, field.map(entrant => entrant.number) + [0, 9999])
    edit cells = field[rng.below(field.size)].cells
    edit cell = cells[rng.below(cells.size)]
    if cell.opponent == opponent { continue }

    cell.opponent = opponent
    expect Tournament.parse(write_report(edit rng, field)) fails ReportError { line: some(_), .. }
  }
}

const digits = ascii_set("0123456789")

test "a report gets no answer if it's wrapped, at whatever width" {
  var rng = random.new(53), refused = 0, disguised = 0
  for _ in 0..100 {
    report = write_report(edit rng, random_field(edit rng)).replace("\r", "\n")
    longest = report.lines().map(line => line.char_count()).max() else panic("it has lines")
    for width in 1..longest {
      broken = wrapped(report, width)

      // README.md gives this limit: a piece such as "1201 w 1" passes for a line with a code.
      if broken.lines().all(line => line.is_blank() or line.skip(0, digits) >= 3) {
        disguised += 1
        continue
      }

      expect Tournament.parse(broken) fails ReportError { .. }
      refused += 1
    }
  }

  // The limit lets few widths off, though many of these fields have only four-digit start numbers.
  expect refused >= 30 * disguised
}

// Returns the line with what's in these columns moved by `step` columns.
fn shifted(line: Str, first: Int, last: Int, step: Int) -> Text {
  value = Text.from_chars(line.char_list()[first - 1..last])
  erased = overwrite_line(line, first, " ".repeat(last + 1 - first))
  overwrite_line(erased, first + step, value)
}

test "whichever value is one column off, its line is refused or is read as it was meant" {
  var rng = random.new(59), refused = 0
  for _ in 0..500 {
    entrant = random_field(edit rng)[0]
    line = write_line(edit rng, entrant).pad_end(200)
    var spans: List<(Int, Int)> = [(5, 8), (10, 10), (11, 13), (15, 47), (49, 52), (54, 56)]
    for at in 0..10 * entrant.cells.size by 10 {
      spans.extend([(92 + at, 95 + at), (97 + at, 97 + at), (99 + at, 99 + at)])
    }

    for (first, last) in spans {
      for step in [-1, 1] {
        // The format has no gap between the sex and the title, so W and GM can be WGM.
        if (first, step) is (10, 1) | (11, -1) { continue }

        players = trf.read_players(shifted(line, first, last, step)) catch _ {
          refused += 1
          continue
        }

        expect players == trf.read_players(line)
      }
    }
  }

  expect refused >= 1000
}
