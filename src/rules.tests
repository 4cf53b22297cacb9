import random
import ./helpers { refusal_of }
import ./model
import ./samples { rules_json, sample_rules }

test "a rule book gives the rules for each of its norms" {
  rules = sample_rules("IM")
  expect rules.norm.min_performance == 2450 and rules.norm.rating_floor == 2050
  expect rules.general.federations.max_own_share == Share { parts: 3, whole: 5 }
  expect [0, 50, 78, 100].map(percent => rules.general.rating_differences[percent])
    == [-800, 0, 220, 800]
  expect RuleBook.parse(rules_json).rules_for("FM") is none
}

test "a quota is the larger of its share, rounded up, and its count" {
  quota = sample_rules("GM").norm.senior_title_holders
  expect [3, 9, 10, 12, 13].map(games => quota.needed(games)) == [3, 3, 4, 4, 5]
}

test "a cap is its share rounded down" {
  share = Share { parts: 3, whole: 5 }
  expect [9, 10, 11, 12].map(games => share.rounded_down(games)) == [5, 6, 6, 7]
}

test "the example's norms are open to those who may hold the title and still need it" {
  (title, for_a_man, for_a_woman) = each(
    ("", "GM IM", "GM IM WGM WIM"),
    ("GM", "", ""),
    ("IM", "GM", "GM WGM"),
    ("FM", "GM IM", "GM IM WGM WIM"),
    ("WGM", "GM IM", "GM IM"),
    ("WIM", "GM IM", "GM IM WGM"),
    ("WFM", "GM IM", "GM IM WGM WIM"),
  )
  is_woman = each(false, true)
  open =
    RuleBook.parse(rules_json).norms.filter(norm => norm.is_open_to(is_woman, Title.read(title)))
  expect open.map(norm => norm.name).join(" ") == if is_woman { for_a_woman } else { for_a_man }
}

test "a norm that doesn't say who it's for is open to all" (is_woman: Bool, title: Title?) {
  norms = RuleBook.parse(samples.open_rules_json()).norms
  expect norms.all(norm => norm.is_open_to(is_woman, title))
}

test "a slip in the rule book is refused, and not guessed at" {
  (right, wrong, message) = each(
    (`"3/5"`, `"5/3"`, "must be a fraction"),
    (`"3/5"`, `"0/0"`, "must be a fraction"),
    (`"3/5"`, `"0.6"`, "must be a fraction"),
    (`"3/5"`, `"1/10001"`, "must be a fraction"),
    (`"3/5"`, `"-1/5"`, "must be a fraction"),
    ("-800, ", "", "must have 101 entries"),
    ("-800, ", "-800, -800, ", "must have 101 entries"),
    (`"FID"`, `"fid"`, "three capital letters"),
    (`"wins": true, `, `"wins": false, "wins": true, `, "appears twice"),
    (`, "later_rounds": true`, "", "later_rounds"),
    ("-677", "677", "never go down"),
    (`"name": "IM"`, `"name": "GM"`, "each name only once"),
    (`"wins": true, `, "", "wins"),
    ("rating_floor", "ratings_floor", "ratings_floor"),
    (`"min_games": 9`, `"min_games": -9`, "min_games"),
    (`"not_for": ["GM"]`, `"not_for": ["NM"]`, "not_for"),
    (`"women_only": true`, `"women_only": "yes"`, "women_only"),
  )
  expect refusal_of(() => RuleBook.parse(rules_json.replace(right, wrong))).contains(message)
}

test "a share reads back as it's written" (share: Share) { expect Share.read("{share}") == share }

test "any rule book reads back as it's written" {
  var rng = random.new(3)
  for _ in 0..200 {
    rules = model.odd_rules(edit rng)
    book = RuleBook { general: rules.general, norms: [rules.norm] }
    expect RuleBook.parse(json.encode(book)) == book
  }
}
