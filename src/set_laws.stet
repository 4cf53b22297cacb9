// How the regulations' counts and totals change when games are added, reordered or improved. The
// proofs that no norm is missed, and that a better result never costs one, rest on these.
import ./events { Federation, Game }
import ./regulations {
  adjusted_total, average, foreign_federations, games_against, half_points, has_mix, is_foreign,
  performance, rating, rating_total, rounded,
}
import ./rules { Rules }

pub spec fn raise(rules: Rules, game: Game) -> Int {
  if rules.norm.rating_floor is some(floor) { max(0, floor - rating(rules, game)) } else { 0 }
}

// Either the new game's rating is the one that's raised, or the same one is as before.
pub proof fn adjusted_total_grows(rules: Rules, games: [Game], game: Game) {
  claim adjusted_total(rules, games) >= rating_total(rules, games)
  claim rating_total(rules, games + [game]) == rating_total(rules, games) + rating(rules, game)
  claim adjusted_total(rules, games + [game])
    == rating(rules, game)
      + max(adjusted_total(rules, games), rating_total(rules, games) + raise(rules, game))
}

// With the same number of games, a higher score or higher ratings never lower the performance.
pub proof fn performance_is_monotonic(rules: Rules, weaker: [Game], stronger: [Game]) {
  require weaker.size == stronger.size > 0, half_points(weaker) <= half_points(stronger)
  require adjusted_total(rules, weaker) <= adjusted_total(rules, stronger)
  claim average(rules, weaker) <= average(rules, stronger)
  claim performance(rules, weaker) <= performance(rules, stronger)

  size = weaker.size
  prove 0 <= half_points(weaker) and half_points(stronger) <= 2 * size
  rounding_keeps_order(adjusted_total(rules, weaker), adjusted_total(rules, stronger), size)
  rounding_keeps_order(100 * half_points(weaker), 100 * half_points(stronger), 2 * size)
  prove 0 <= rounded(100 * half_points(weaker), 2 * size)
  prove rounded(100 * half_points(stronger), 2 * size) <= 100
}

proof fn rounding_keeps_order(low: Int, high: Int, divisor: Int) {
  require low <= high, divisor > 0
  claim rounded(low, divisor) <= rounded(high, divisor)
}

pub proof fn same_size(a: [Federation], b: [Federation]) {
  require a.all_distinct(each => each), b.all_distinct(each => each)
  require every each: Federation { a.has(each) == b.has(each) }
  claim a.size == b.size

  pigeonhole(a, each => each, b)
  pigeonhole(b, each => each, a)
}

pub proof fn foreign_federations_grow(rules: Rules, own: Federation, games: [Game], game: Game) {
  spec federation = game.opponent.federation
  spec is_new = is_foreign(rules, own, federation) and games_against(federation, games) == 0
  claim foreign_federations(rules, own, games + [game]).size
    == foreign_federations(rules, own, games).size + Int(is_new)
}

pub proof fn order_is_ignored(rules: Rules, own: Federation, a: [Game], b: [Game]) {
  require is_permutation(a, b)
  claim a.size == b.size
  claim adjusted_total(rules, a) == adjusted_total(rules, b)
  claim has_mix(rules, own, a) == has_mix(rules, own, b)

  prove every each: Federation { games_against(each, a) == games_against(each, b) }

  same_size(foreign_federations(rules, own, a), foreign_federations(rules, own, b))
}
