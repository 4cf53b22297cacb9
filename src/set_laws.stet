// How the regulations' counts and totals change when games are added, reordered or improved. The
// proofs that no norm is missed, and that a better result never costs one, rest on these.
import ./events { Federation, Game, Opponent }
import ./regulations {
  adjusted_total, average, different_holders, foreign_federations, games_against, half_points,
  has_mix, is_foreign, is_holder, is_same_person, performance, rating, rating_total, rounded,
}
import ./rules { Rules, TitleQuota }

pub spec fn raise(rules: Rules, game: Game) -> Int {
  if rules.norm.rating_floor is some(floor) { max(0, floor - rating(rules, game)) } else { 0 }
}

// Either the new game's rating is the one that's raised, or the same one is as before.
pub proof fn adjusted_total_grows(rules: Rules, games: [Game], game: Game) {
  claim adjusted_total(rules, games) >= rating_total(rules, games)
  claim rating_total(rules, games + [game]) == rating_total(rules, games) + rating(rules, game)
  claim adjusted_total(rules, games + [game])
    == rating(rules, game)
      + max(adjusted_total(rules, games), rating_total(rules, games) + raise(rules, game))
}

// With the same number of games, a higher score or higher ratings never lower the performance.
pub proof fn performance_is_monotonic(rules: Rules, weaker: [Game], stronger: [Game]) {
  require weaker.size == stronger.size > 0, half_points(weaker) <= half_points(stronger)
  require adjusted_total(rules, weaker) <= adjusted_total(rules, stronger)
  claim average(rules, weaker) <= average(rules, stronger)
  claim performance(rules, weaker) <= performance(rules, stronger)

  size = weaker.size
  prove 0 <= half_points(weaker) and half_points(stronger) <= 2 * size
  rounding_keeps_order(adjusted_total(rules, weaker), adjusted_total(rules, stronger), size)
  rounding_keeps_order(100 * half_points(weaker), 100 * half_points(stronger), 2 * size)
  prove 0 <= rounded(100 * half_points(weaker), 2 * size)
  prove rounded(100 * half_points(stronger), 2 * size) <= 100
}

proof fn rounding_keeps_order(low: Int, high: Int, divisor: Int) {
  require low <= high, divisor > 0
  claim rounded(low, divisor) <= rounded(high, divisor)
}

pub proof fn same_size<T: Exact>(a: [T], b: [T]) {
  require a.all_distinct(each => each), b.all_distinct(each => each)
  require a.all(each => b.has(each)), b.all(each => a.has(each))
  claim a.size == b.size

  pigeonhole(a, each => each, b)
  pigeonhole(b, each => each, a)
}

pub proof fn foreign_federations_grow(rules: Rules, own: Federation, games: [Game], game: Game) {
  spec federation = game.opponent.federation
  spec is_new = is_foreign(rules, own, federation) and games_against(federation, games) == 0
  claim foreign_federations(rules, own, games + [game]).size
    == foreign_federations(rules, own, games).size + Int(is_new)
}

spec data Person { name: Text, federation: Text }

spec fn person(opponent: Opponent) -> Person {
  Person { name: opponent.name, federation: opponent.federation }
}

spec fn is_named_holder(quota: TitleQuota, game: Game) -> Bool {
  is_holder(quota, game.opponent) and game.opponent.name != ""
}

// Lists each title holder who has a name, once. The others are as many as their games.
spec fn named_holders(quota: TitleQuota, games: [Game]) -> [Person] {
  claim result.all_distinct(each => each)
  claim every game in games {
    if is_named_holder(quota, game) { result.has(person(game.opponent)) }
  }

  claim every each in result {
    any game in games {
      is_named_holder(quota, game) and person(game.opponent) == each
    }
  }

  last = games.last() else return []
  before = named_holders(quota, games[..games.size - 1])
  if is_named_holder(quota, last) and not before.has(person(last.opponent)) {
    before + [person(last.opponent)]
  } else {
    before
  }
}

proof fn holders_are_named_or_not(quota: TitleQuota, games: [Game]) {
  claim different_holders(quota, games)
    == named_holders(quota, games).size
      + games.count(game => is_holder(quota, game.opponent) and game.opponent.name == "")

  last = games.last() else return
  before = games[..games.size - 1]
  holders_are_named_or_not(quota, before)
  prove regulations.is_counted(quota, before, last.opponent)
    == named_holders(quota, before).has(person(last.opponent))
}

// The title holders are no more than the people in any list that has them all.
pub proof fn holders_are_among(quota: TitleQuota, games: [Game], people: [Opponent]) {
  spec has_all = every game in games {
    if is_holder(quota, game.opponent) { people.any(each => is_same_person(each, game.opponent)) }
  }

  claim if has_all { different_holders(quota, games) <= people.size }

  if not has_all { return }
  holders_are_named_or_not(quota, games)
  pigeonhole(named_holders(quota, games), each => each, people.map(each => person(each)))
}

proof fn people_ignore_order(quota: TitleQuota, a: [Game], b: [Game]) {
  require is_permutation(a, b)
  claim different_holders(quota, a) == different_holders(quota, b)

  holders_are_named_or_not(quota, a)
  holders_are_named_or_not(quota, b)  // So only the lists of names are left to compare.
  same_size(named_holders(quota, a), named_holders(quota, b))
}

pub proof fn order_is_ignored(rules: Rules, own: Federation, a: [Game], b: [Game]) {
  require is_permutation(a, b)
  claim a.size == b.size
  claim adjusted_total(rules, a) == adjusted_total(rules, b)
  claim has_mix(rules, own, a) == has_mix(rules, own, b)

  prove every each: Federation { games_against(each, a) == games_against(each, b) }

  same_size(foreign_federations(rules, own, a), foreign_federations(rules, own, b))
  people_ignore_order(rules.general.title_holders, a, b)
  people_ignore_order(rules.norm.senior_title_holders, a, b)
}
