// How the regulations' counts and totals change when games are added or reordered. The proof that
// the search misses no norm rests on these.
import ./events { Federation, Game }
import ./regulations {
  adjusted_total, foreign_federations, games_against, has_mix, is_foreign, rating, rating_total,
}
import ./rules { Rules }

pub spec fn raise(rules: Rules, game: Game) -> Int {
  if rules.norm.rating_floor is some(floor) { max(0, floor - rating(rules, game)) } else { 0 }
}

// Either the new game's rating is the one that's raised, or the same one is as before.
pub proof fn adjusted_total_grows(rules: Rules, games: [Game], game: Game) {
  claim adjusted_total(rules, games) >= rating_total(rules, games)
  claim rating_total(rules, games + [game]) == rating_total(rules, games) + rating(rules, game)
  claim adjusted_total(rules, games + [game])
    == rating(rules, game)
      + max(adjusted_total(rules, games), rating_total(rules, games) + raise(rules, game))
}

pub proof fn same_size(a: [Federation], b: [Federation]) {
  require a.all_distinct(each => each), b.all_distinct(each => each)
  require every each: Federation { a.has(each) == b.has(each) }
  claim a.size == b.size

  pigeonhole(a, each => each, b)
  pigeonhole(b, each => each, a)
}

pub proof fn foreign_federations_grow(rules: Rules, own: Federation, games: [Game], game: Game) {
  spec federation = game.opponent.federation
  spec is_new = is_foreign(rules, own, federation) and games_against(federation, games) == 0
  claim foreign_federations(rules, own, games + [game]).size
    == foreign_federations(rules, own, games).size + Int(is_new)
}

pub proof fn order_is_ignored(rules: Rules, own: Federation, a: [Game], b: [Game]) {
  require is_permutation(a, b)
  claim a.size == b.size
  claim adjusted_total(rules, a) == adjusted_total(rules, b)
  claim has_mix(rules, own, a) == has_mix(rules, own, b)

  prove every each: Federation { games_against(each, a) == games_against(each, b) }

  same_size(foreign_federations(rules, own, a), foreign_federations(rules, own, b))
}
