import ./events { RoundResult }
import ./helpers
import ./rules { RuleBook }
import ./sample_reports {
  before_last_round, cropped, fjord_masters, name_column, overwrite, solberg, with_pairings,
  with_results,
}
import ./samples { rules_json, rules_json_with }

fn refusal_of(report: Str) -> Text { helpers.refusal_of(() => Tournament.parse(report)) }

// Gives player 4 a bye in round 10, in which nobody has an opponent.
fn with_extra_bye(report: Str) -> Text {
  with_pairings(report, round: 10, players: [(4, "0000 - H")])
}

const symbols = "1=0+-WDLHFUZ "

test "two results agree if they're played for a point at most, or unplayed, or pending" {
  (ours, theirs) = (symbols[each(0..13)..][..1], symbols[each(0..13)..][..1])
  agree = ["10", "01", "==", "=0", "0=", "00", "  "].has(ours + theirs)
    or ("+-WDLHFUZ".contains(ours) and "+-WDLHFUZ".contains(theirs))
  expect refusal_of(with_results(fjord_masters, round: 9, players: [(4, ours), (5, theirs)]))
    == if agree {
      "accepted"
    } else {
      "line 5: in round 9, the result doesn't agree with player 5's"
    }
}

test "a pairing that the other line doesn't confirm is refused" {
  (player, opponent, message) = each(
    (4, "   4", "line 5: in round 4, the player is their own opponent"),
    (4, "  11", "line 5: in round 4, there's no player 11"),
    (4, "   9", "line 5: in round 4, player 9 doesn't have this player as their opponent"),
    (4, "0000 -", "line 11: in round 4, player 4 doesn't have this player as their opponent"),
    (10, "0000 -", "line 5: in round 4, player 10 doesn't have this player as their opponent"),
  )
  expect refusal_of(with_pairings(fjord_masters, round: 4, players: [(player, opponent)]))
    == message
}

test "a game that's on only one line is refused, though the other line ends before it" {
  symbol = each("1", "+", "Z", " ")
  expect refusal_of(with_pairings(fjord_masters, round: 10, players: [(4, "   5 w {symbol}")]))
    == "line 5: in round 10, player 5 doesn't have this player as their opponent"
}

test "only the last round may be pending" {
  expect refusal_of(with_results(fjord_masters, round: 4, players: [(4, " "), (10, " ")]))
    == "line 5: in round 4, there's no result, and it isn't the last round"

  // One game between two others, even a forfeit, makes a later round the last.
  longer =
    with_pairings(before_last_round(), round: 10, players: [(9, "  10 w +"), (10, "   9 b -")])
  expect refusal_of(longer) == "line 2: in round 9, there's no result, and it isn't the last round"
}

test "a later round in which nobody has an opponent isn't the last" {
  expect Tournament.parse(with_extra_bye(before_last_round())).last_round == 9
}

test "a start number that's repeated is refused, even on the same line again" {
  expect refusal_of(fjord_masters + fjord_masters.lines()[4])
    == "line 12: start number 4 is repeated"
}

test "a report with no players is refused" {
  expect refusal_of(each("", "012 Fjord Masters\n")) == "it has no players"
}

test "a report needs someone with an opponent, though not a game that was played" {
  no_rounds = cropped(fjord_masters, 90)
  expect refusal_of(each(no_rounds, with_pairings(no_rounds, round: 1, players: [(1, "0000 - 1")])))
    == "nobody has an opponent"

  symbol = each("-", " ")
  paired =
    with_pairings(no_rounds, round: 1, players: [(1, "   2 w {symbol}"), (2, "   1 b {symbol}")])
  expect refusal_of(paired) == "accepted"
}

test "a report whose last rounds are cleanly cut off reads as a shorter event" {
  expect Tournament.parse(cropped(fjord_masters, 170)).last_round == 8
}

fn card(report: Str, number: StartNumber) -> Scorecard {
  Tournament.parse(report).scorecard(number) else panic("the report has this player")
}

test "a scorecard has the player's rounds, with each name after its start number" {
  expect card(fjord_masters, 4) == Scorecard { event: solberg(9), pending: none }
  expect Tournament.parse(fjord_masters).scorecard(11) is none
}

test "a pending game is kept apart from the rounds so far" {
  expect card(before_last_round(), 4)
    == Scorecard { event: solberg(8), pending: samples.opponent("2440 DEN IM: 5 Nielsen, Bo") }
}

test "an unplayed game keeps its round and its opponent, and isn't a game" {
  (ours, theirs, ending) = each(
    ("+", "-", RoundResult.forfeit_win),
    ("-", "+", RoundResult.forfeit_loss),
    ("W", "L", RoundResult.bye),
  )
  event = card(with_results(fjord_masters, round: 4, players: [(4, ours), (10, theirs)]), 4).event
  expect event.rounds[3] == Round { ..solberg(9).rounds[3], result: ending }
  expect event.played_games().map(game => game.round) == [1, 2, 3, 5, 6, 7, 8, 9]
}

test "a line that ends early has byes up to the last round, and none has rounds after it" {
  eleven_players = before_last_round() + "001   11{" ".repeat(45)}ISL"
  report = with_pairings(eleven_players, round: 1, players: [(11, "0000 - 1")])
  rounds = card(with_extra_bye(report), 11).event.rounds
  expect rounds == List.filled_by(9, at => Round { round: at + 1, result: :bye, opponent: none })
  expect card(with_extra_bye(fjord_masters), 4).event == solberg(9)
}

test "namesakes are different people, and someone with no name who is met again isn't" {
  games = card(fjord_masters, 4).event.played_games()
  expect not games[6].opponent.is_same_person(games[7].opponent)

  nameless = overwrite(fjord_masters, name_column, " ".repeat(33), player: 1)
  rematch = with_pairings(nameless, round: 10, players: [(1, "   4 w ="), (4, "   1 b =")])
  again = card(rematch, 4).event.played_games()
  expect again[6].opponent.is_same_person(again[9].opponent)
}

fn card_through(
  report: Str,
  number: StartNumber,
  round: Int,
  book: [u8] = rules_json,
) -> Scorecard? {
  Tournament.parse(report).scorecard_through(RuleBook.parse(book).all_rules(), number, round)
}

test "a scorecard through a round has no later game, whether it's finished or pending" {
  (report, round) = (each("{fjord_masters}", before_last_round()), each(1..9))
  expect card_through(report, 4, round) == Scorecard { event: solberg(Size(round)), pending: none }
  expect card_through(report, 11, round) is none
}

test "a scorecard through the last round is the whole one, whatever the rules allow" {
  report = each("{fjord_masters}", before_last_round())
  strict = rules_json_with(wins: false, later_rounds: false)
  expect card_through(report, 4, 9, strict) == card(report, 4)
}

test "a round in which nobody has an opponent still takes up its number" {
  byes = List.filled_by(10, at => (at + 1, "0000 -"[..]))
  report = with_pairings(fjord_masters, round: 4, players: byes)
  bye = Round { round: 4, result: :bye, opponent: none }
  expect card_through(report, 4, 4)?.event.rounds == solberg(3).rounds + [bye]
}

test "a round that the report doesn't have is refused" {
  round = each(Int.min_value(), -1, 0, 10, Int.max_value())
  report = with_extra_bye(fjord_masters)
  expect card_through(report, 4, round) fails :no_such_round(9)
}

test "a later game is left out only if the rules allow it" {
  // Solberg lost in round 7, and won in rounds 8 and 9.
  only_wins = rules_json_with(later_rounds: false)
  expect card_through(fjord_masters, 4, 7, only_wins)?.event == solberg(7)
  expect card_through(fjord_masters, 4, 6, only_wins) fails :would_leave_out(4, 7)

  only_later_rounds = rules_json_with(wins: false)
  expect card_through(fjord_masters, 4, 6, only_later_rounds)?.event == solberg(6)

  neither = rules_json_with(wins: false, later_rounds: false)
  expect card_through(fjord_masters, 4, 8, neither) fails :would_leave_out(4, 9)
}

test "a later game that's pending is left out just where a loss would be" {
  report =
    with_results(fjord_masters, round: 9, players: each([(4, " "), (5, " ")], [(4, "0"), (5, "1")]))
  wins = each(true, false)
  expect card_through(report, 4, 8, rules_json_with(wins: wins))?.event == solberg(8)

  strict = rules_json_with(wins: wins, later_rounds: false)
  expect card_through(report, 4, 8, strict) fails :would_leave_out(4, 9)
  expect card_through(report, 4, 6, strict) fails :would_leave_out(4, 7)
}

test "a later forfeit needs no permission to be dropped, even while others' games are pending" {
  others = each("{fjord_masters}", before_last_round())
  report = with_results(others, round: 9, players: [(4, "-"), (5, "+")])
  strict = rules_json_with(wins: false, later_rounds: false)
  expect card_through(report, 4, 8, strict) == Scorecard { event: solberg(8), pending: none }
}
