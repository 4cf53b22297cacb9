// Why the candidates are enough. Every permitted set is some first part of the event without some
// wins, and the strongest set of that size from that part does at least as well.
part of verdicts

spec fn is_contender_from(rules: Rules, own: Federation, pool: [Game], games: [Game]) -> Bool {
  search.is_thinned(rules.general.omissions, pool, games) and is_contender(rules, own, games)
}

// Says that `found` is a contender with the same size and score as `other`, and no lower ratings.
spec fn is_as_strong(rules: Rules, own: Federation, found: [Game], other: [Game]) -> Bool {
  is_contender(rules, own, found)
    and found.size == other.size
    and regulations.half_points(found) == regulations.half_points(other)
    and regulations.adjusted_total(rules, found) >= regulations.adjusted_total(rules, other)
}

spec fn has_match(rules: Rules, own: Federation, sets: [List<Game>], other: [Game]) -> Bool {
  any found in sets { is_as_strong(rules, own, found, other) }
}

// Says that for each contender that the pool holds, `sets` has one that's as strong.
spec fn covers(rules: Rules, own: Federation, sets: [List<Game>], pool: [Game]) -> Bool {
  every games: [Game] {
    if is_contender_from(rules, own, pool, games) { has_match(rules, own, sets, games) }
  }
}

// Only wins were left out, so the draws and losses are all still there.
proof fn score_follows_from_size(omissions: Omissions, pool: [Game], kept: [Game]) {
  require search.is_thinned(omissions, pool, kept)
  claim regulations.half_points(kept) == regulations.half_points(pool) - 2 * (pool.size - kept.size)

  wins_are_removed(pool, kept, pool.size)
}

proof fn wins_are_removed(pool: [Game], kept: [Game], end: Int) {
  spec left = pool[..end].filter(game => kept.has(game))

  require 0 <= end <= pool.size, every game in pool { kept.has(game) or game.outcome == :win }

  claim regulations.half_points(left)
    == regulations.half_points(pool[..end]) - 2 * (end - left.size)

  if end > 0 { wins_are_removed(pool, kept, end - 1) }
}

proof fn stronger_set_does_as_well(rules: Rules, own: Federation, found: [Game], other: [Game]) {
  about is_as_strong(rules, own, found, other)

  require is_as_strong(rules, own, found, other)

  claim performance(rules, found) >= performance(rules, other)
  claim if qualifies(rules, own, other) { qualifies(rules, own, found) }

  set_laws.performance_is_monotonic(rules, other, found)
}

proof fn stronger_set_is_as_close(rules: Rules, own: Federation, found: [Game], other: [Game]) {
  about is_as_strong(rules, own, found, other)

  require is_as_strong(rules, own, found, other), is_contender(rules, own, other)

  claim not is_closer(rules, own, other, found)

  // Both meet the other conditions or have the same score, so only the ratings make a difference.
  set_laws.performance_is_monotonic(rules, other, found)
  prove every condition: Condition {
    if regulations.holds(condition, rules, own, other) {
      regulations.holds(condition, rules, own, found)
    }
  }

  unlisted_add_nothing(rules, own, found, Condition.all)
  unlisted_add_nothing(rules, own, other, Condition.all)
  sum_le(
    Condition.all,
    condition => regulations.shortfall(condition, rules, own, found),
    condition => regulations.shortfall(condition, rules, own, other),
  )
  prove regulations.unmet_count(rules, own, found) <= regulations.unmet_count(rules, own, other)
}

// A contender has enough different people, so it's as close with those rows as without them.
proof fn unlisted_add_nothing(
  rules: Rules,
  own: Federation,
  games: [Game],
  conditions: [Condition],
) {
  spec listed = conditions.filter(condition => regulations.is_listed(condition, rules, games))

  require is_contender(rules, own, games)

  claim listed.count(condition => not regulations.holds(condition, rules, own, games))
    == conditions.count(condition => not regulations.holds(condition, rules, own, games))
  claim listed.sum(condition => regulations.shortfall(condition, rules, own, games))
    == conditions.sum(condition => regulations.shortfall(condition, rules, own, games))

  if conditions.size > 0 {
    unlisted_add_nothing(rules, own, games, conditions[..conditions.size - 1])
  }
}

proof fn checks_add_up(rules: Rules, own: Federation, games: [Game], checks: [Check]) {
  spec conditions = checks.map(check => check.condition)

  require every check in checks { check.is_accurate(rules, own, games) }

  claim checks.count(check => not check.is_met())
    == conditions.count(condition => not regulations.holds(condition, rules, own, games))
  claim checks.sum(check => check.shortfall())
    == conditions.sum(condition => regulations.shortfall(condition, rules, own, games))

  if checks.size > 0 { checks_add_up(rules, own, games, checks[..checks.size - 1]) }
}

proof fn thinned_pool_is_permitted(
  omissions: Omissions,
  event: Event,
  played: [Game],
  end: Size,
  kept: [Game],
) {
  require played == event.played_games(), end <= played.size
  require is_worth_ending_at(omissions, played, end),
    search.is_thinned(omissions, played[..end], kept)
  claim is_permitted(omissions, event, kept)
}

// The pool ends at the first game that's left out and couldn't be left out singly.
proof fn permitted_set_has_a_pool(
  omissions: Omissions,
  event: Event,
  played: [Game],
  kept: [Game],
) {
  require played == event.played_games(), is_permitted(omissions, event, kept), kept.size > 0
  claim any end in 1..played.size + 1 {
    is_worth_ending_at(omissions, played, end) and search.is_thinned(omissions, played[..end], kept)
  }

  end = played.find_where(game => not kept.has(game) and not omissions.may_omit_singly(game))
    else played.size
  prove every game in kept { played[..end].has(game) }
  same_members_sorted(
    kept,
    played[..end].filter(game => kept.has(game)),
    (a, b) => a.round < b.round,
  )
  prove is_worth_ending_at(omissions, played, end)
    and search.is_thinned(omissions, played[..end], kept)
}

proof fn other_sets_are_shorter(omissions: Omissions, event: Event, played: [Game]) {
  require played == event.played_games()
  claim every kept: [Game] {
    if is_permitted(omissions, event, kept) { kept.size < played.size or kept == played }
  } by {
    pigeonhole(kept, game => game, played)
    if kept.size == played.size {
      same_members_sorted(kept, played, (a, b) => a.round < b.round)
    }
  }
}
