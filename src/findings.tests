import ./rules { RuleBook }
import ./sample_reports {
  before_last_round, fjord_masters, overwrite, sex_column, title_column, with_pairings,
  with_results,
}
import ./samples { rules_json, rules_json_with }

fn brief(finding: Finding) -> Text {
  details = match finding.standing {
    :made(set) => "{set.figures.performance}"
    :awaiting(prospect) =>
      "needs a {prospect.needed}{if prospect.must_be_played { "" } else { ", or no game" }}"
  }

  "{finding.number} {finding.norm} {details}"
}

fn listed(report: Str, book: [u8] = rules_json) -> List<Text> {
  find_norms(RuleBook.parse(book).all_rules(), Tournament.parse(report)).map(found => brief(found))
}

test "the list goes by start number and then by the rules, whatever the order of the lines" {
  report = each("{fjord_masters}", fjord_masters.lines().reversed().join("\n"))
  expect listed(report) == ["4 GM 2619", "7 IM 2518", "8 WGM 2440", "8 WIM 2423"]
}

test "only those who are eligible are listed" {
  expect listed(fjord_masters, samples.open_rules_json()).size == 18
  expect listed(overwrite(fjord_masters, sex_column, "m", player: 8)) == ["4 GM 2619", "7 IM 2518"]
  expect listed(overwrite(fjord_masters, title_column, " IM", player: 7))
    == ["4 GM 2619", "8 WGM 2440", "8 WIM 2423"]
}

test "a player with a pending game is listed for each norm that some result brings" {
  expect listed(before_last_round()) == [
    "4 GM needs a win",
    "7 IM needs a loss",
    "8 IM needs a win",
    "8 WGM needs a draw",
    "8 WIM needs a loss",
  ]
  expect listed(with_results(fjord_masters, round: 9, players: [(4, " "), (5, " ")]))
    == ["4 GM needs a win", "7 IM 2518", "8 WGM 2440", "8 WIM 2423"]
}

test "a norm that's there without the pending game still awaits it" {
  eight = rules_json_with(min_games: 8)
  expect listed(before_last_round(), eight)[..2]
    == ["4 GM needs a win", "7 IM needs a loss, or no game"]
}

test "a norm that every result of the pending game would spoil isn't listed" {
  // No game may be left out, and Solberg can't afford another opponent as weak as Haugen.
  strict = rules_json_with(wins: false, later_rounds: false)
  expect listed(fjord_masters, strict).has("4 GM 2619")

  rematch = with_pairings(fjord_masters, round: 10, players: [(4, "  10 b"), (10, "   4 w")])
  expect listed(rematch, strict) == ["7 IM 2518", "8 WGM 2440", "8 WIM 2423"]
}

fn listed_through(report: Str, round: Int, book: [u8]) -> List<Text> {
  find_norms_through(RuleBook.parse(book).all_rules(), Tournament.parse(report), round)
    .map(found => brief(found))
}

test "through a round, no later game counts or is awaited" {
  report = each("{fjord_masters}", before_last_round())
  expect listed_through(report, 8, rules_json_with(min_games: 8))
    == ["7 IM 2514", "8 WGM 2416", "8 WIM 2397"]
  expect listed_through(report, each(1..9), rules_json).is_empty()
}

test "through the last round, the list is the whole one, whatever the rules allow" {
  report = each("{fjord_masters}", before_last_round())
  book = rules_json_with(min_games: 8, wins: each(true, false), later_rounds: each(true, false))
  expect listed_through(report, 9, book) == listed(report, book)
}

test "there's no list through a round that the report doesn't have" {
  expect listed_through(fjord_masters, each(-1, 0, 10), rules_json) fails :no_such_round(9)
}

test "a round is refused only if a listed norm leaves out a game against the rules" {
  only_wins = rules_json_with(min_games: 8, later_rounds: false)
  report = each("{fjord_masters}", before_last_round())
  expect listed_through(report, 8, only_wins) fails :would_leave_out(7, 9)
  expect listed_through(report, 7, only_wins).is_empty()

  // Dahl and Sæther win in round 9. Their opponents' losses don't matter.
  won = with_results(fjord_masters, round: 9, players: [(7, "1"), (2, "0"), (8, "1"), (1, "0")])
  expect listed_through(won, 8, only_wins) == ["7 IM 2514", "8 WGM 2416", "8 WIM 2397"]
}

test "each norm's own rules say what it may leave out" {
  var all_rules = RuleBook.parse(rules_json_with(min_games: 8)).all_rules()
  all_rules[0].general.omissions.later_rounds = false  // Nobody has this norm, GM.
  expect find_norms_through(all_rules, Tournament.parse(fjord_masters), 8).size == 3

  all_rules[3].general.omissions.later_rounds = false
  expect find_norms_through(all_rules, Tournament.parse(fjord_masters), 8) fails :would_leave_out(
    8,
    9,
  )
}

fn listed_by_both(one: Str, other: Str) -> List<Text> {
  all_rules = RuleBook.parse(one).all_rules() + RuleBook.parse(other).all_rules()
  find_norms_through(all_rules, Tournament.parse(fjord_masters), 8).map(found => brief(found))
}

test "a norm doesn't answer to another rule book's norm of the same name" {
  loose = rules_json_with(min_games: 8)
  strict = rules_json_with(later_rounds: false)
  expect listed_by_both(loose, strict) == ["7 IM 2514", "8 WGM 2416", "8 WIM 2397"]
  expect listed_by_both(strict, loose) == listed_by_both(loose, strict)

  refused_alone = rules_json_with(min_games: 8, wins: false, later_rounds: false)
  expect listed_by_both(loose, refused_alone) fails :would_leave_out(7, 9)
}

test "rules that are given twice are listed twice, by start number and then in their order" {
  expect listed_by_both(rules_json_with(min_games: 8), rules_json_with(min_games: 8))
    == ["7 IM 2514", "7 IM 2514", "8 WGM 2416", "8 WIM 2397", "8 WGM 2416", "8 WIM 2397"]
}
