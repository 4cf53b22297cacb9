import ./sample_reports {
  fjord_masters, latin1, opponent_column, overwrite, rating_column, result_column, sex_column,
}

// Reads Sæther's line, after writing over it.
fn edited(column: Int, text: Str) -> Player {
  read_players(overwrite(fjord_masters, column, text, player: 8))[7]
}

test "each value is read from its columns, which count characters" {
  players = read_players(fjord_masters)
  expect players.map(player => Int(player.number)) == [1, 2, 3, 4, 5, 6, 7, 8, 9, 10]
  expect players[7] == Player {
    line: 9,
    number: 8,
    is_woman: true,
    title: :wfm,
    name: "Sæther, Åse",
    rating: 2290,
    federation: "NOR",
    pairings: [
      :finished(3, :loss),
      :finished(5, :win),
      :finished(7, :draw),
      :finished(9, :win),
      :finished(2, :loss),
      :finished(4, :loss),
      :finished(6, :win),
      :finished(10, :win),
      :finished(1, :draw),
    ],
  }

  expect players[9].title is none and players[9].rating is none and not players[9].is_woman
}

test "a value may fill its columns, and columns 58 to 89 aren't read" {
  name = "ø".repeat(33)
  player = edited(4, " 9876 wWIM {name} 9999 ISL {"#".repeat(32)}  1234 w =")
  expect (player.number, player.title, player.name) == (9876, :wim, name)
  expect (player.rating, player.federation) == (9999, "ISL")
  expect player.pairings[..2] == [:finished(1234, :draw), :finished(5, :win)]
}

test "each gap between the values must be a space, and no other column need be" {
  char = each("#", "0", "ø", "\t", "\u{a0}")
  var gaps: List<Int> = [4, 9, 14, 48, 53, 57]
  for later in 0..120 by 10 {
    gaps.extend([90 + later, 91 + later, 96 + later, 98 + later])
  }

  for column in 4..210 {
    var is_named = false
    _ = edited(column, char) catch e {
      is_named = e == ReportError { line: 9, reason: "column {column} must be a space" }
    }

    expect is_named == gaps.has(column)
  }
}

test "the encoding and the line ends change nothing" {
  text = fjord_masters.replace("\n", each("\n", "\r", "\r\n"))
  source = each(copy text.bytes, latin1(text), copy text.trim_end().bytes)
  expect read_players(source) == read_players(fjord_masters)
}

test "a byte order mark doesn't hide the first player" {
  text = fjord_masters.lines()[1..].join("\n")
  source = concat(["\u{feff}", each(copy text.bytes, latin1(text))])
  expect read_players(source) == read_players(text)
}

test "other lines are ignored, but count toward the line numbers" {
  players = read_players("\r\n\r 001 x\n002 x\r\n00\n" + fjord_masters)
  expect players.size == 10 and players[0].line == 7
}

fn is_accepted_after_a_player(line: Str) -> Bool {
  _ = read_players("{fjord_masters.lines()[1]}\n{line}\n") catch e {
    expect e.line == 2
    return false
  }

  true
}

test "after the first player, a line must be blank or begin with a code" {
  for point in List.filled_by(0x180, at => at) + [0x2003, 0x2028, 0xfeff, 0xff11] {
    char = Char.of(u32(point)) else panic("it's a character")
    if char is '\n' | '\r' { continue }  // These end a line, so none holds them.

    is_blank = point <= 32 or 127 <= point <= 159
    expect is_accepted_after_a_player(" {char}\t") == is_blank
    expect is_accepted_after_a_player("{char}{char}") == is_blank

    is_code = "0123456789ABCDEFGHIJKLMNOPQRSTUVWXYZ#".contains("{char}")
    for line in ["{char}XR", "X{char}R 9", "XX{char}æ"] {
      expect is_accepted_after_a_player(line) == is_code
    }
  }
}

test "a rating that's blank or 0 is none" {
  expect edited(rating_column, each("    ", "   0", "0   ", "0000")).rating is none
}

test "w or f is a woman, and m or a blank isn't" {
  expect edited(sex_column, each("w", "W", "f", "F")).is_woman
  expect not edited(sex_column, each("m", "M", " ")).is_woman
}

test "each result is read as itself, and as nothing if there's no opponent" {
  (symbol, pairing) = each(
    ("1", Pairing.finished(3, :win)),
    ("=", Pairing.finished(3, :draw)),
    ("0", Pairing.finished(3, :loss)),
    ("+", Pairing.finished(3, :forfeit_win)),
    ("-", Pairing.finished(3, :forfeit_loss)),
    (each("W", "D", "L", "H", "F", "U", "Z"), Pairing.finished(3, :bye)),
    (" ", Pairing.pending(3)),
  )
  expect edited(result_column(1), symbol).pairing(1) == pairing
  expect edited(opponent_column(1), "{each("    ", "0000", "   0")} - {symbol}").pairing(1)
    == :unpaired
}

test "a result of 1, = or 0 needs both an opponent and a color, or neither" {
  (opponent, has_opponent) = each(("   5", true), (each("    ", "0000", "   0"), false))
  (color, has_color) =
    each((each("w", "W", "b", "B"), true), (each("-", " ", "s", "1", "ß"), false))
  (symbol, ending) = each(("1", RoundResult.win), ("=", RoundResult.draw), ("0", RoundResult.loss))
  for round in 1..=10 {
    (column, text) = (opponent_column(round), "{opponent} {color} {symbol}")
    match (has_opponent, has_color) {
      (true, true) => {
        expect edited(column, text).pairing(round) == :finished(5, ending)
      }
      (false, false) => { expect edited(column, text).pairing(round) == :unpaired }
      else => {
        expect edited(column, text) fails ReportError { line: some(9), .. }
      }
    }
  }
}

test "with any other result, or none, the color changes nothing" {
  (opponent, symbol) =
    (each("   5", "0000"), each("+", "-", "W", "D", "L", "H", "F", "U", "Z", " "))
  expect edited(opponent_column(1), "{opponent} {each("B", "-", " ", "s")} {symbol}")
    == edited(opponent_column(1), "{opponent} w {symbol}")
}

test "a line is blank past its end" {
  line = fjord_masters.lines()[8]
  expect read_players(line.first_chars(56))[0].pairing(1) == :unpaired

  player = read_players(line.first_chars(each(105..109)))[0]
  expect [1, 2, 3].map(round => player.pairing(round))
    == [:finished(3, :loss), :pending(5), :unpaired]
}

test "a bad value is refused, with its line" {
  (column, text, reason) = each(
    (5, each("    ", "0000"), "the start number must be 1 or more"),
    (5, "  +8", "the start number can't be +8"),
    (10, "x", "the sex can't be x"),
    (10, "0", "the sex can't be 0"),
    (10, "Ж", "the sex can't be Ж"),
    (11, " NM", "there's no title NM"),
    (11, " gm", "there's no title gm"),
    (49, "22 0", "the rating can't be 22 0"),
    (49, "  -1", "the rating can't be -1"),
    (
      54,
      each("   ", "nor", "NO ", "NØR"),
      "the federation must be three capital letters, such as NOR",
    ),
    (102, "  x5", "round 2's opponent can't be x5"),
    (109, "w", "round 2's result can't be w"),
    (182, "0000 - ½", "round 10's result can't be ½"),
  )
  expect edited(column, text) fails ReportError { line: 9, reason }
}
