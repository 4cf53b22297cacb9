// Why the search finds the strongest set. After each game, every selection that it holds is what
// its Mix says, and for the start of every admissible set it holds one that's at least as strong.
part of search

spec fn Search.is_valid(self) -> Bool {
  general = @rules.general
  @games.all_distinct(game => game.round)
    and is_grouped(@games)
    and is_grouped_by_person(@games)
    and @goal.title_holders.is_goal_for(general.title_holders, @goal.games)
    and @goal.senior_title_holders.is_goal_for(@rules.norm.senior_title_holders, @goal.games)
    and @goal.foreign_federations == general.federations.min_foreign
    and @goal.from_current_federation == 0
    and not @goal.has_raised
}

// Says that a federation doesn't come back once another has begun.
spec fn is_grouped(games: [Game]) -> Bool {
  every at in 1..games.size {
    every earlier in 0..at {
      games[at].opponent.federation == games[at - 1].opponent.federation
        or games[at].opponent.federation != games[earlier].opponent.federation
    }
  }
}

// Says that a person doesn't come back once another has begun.
spec fn is_grouped_by_person(games: [Game]) -> Bool {
  every at in 1..games.size {
    every earlier in 0..at {
      regulations.is_same_person(games[at].opponent, games[at - 1].opponent)
        or not regulations.is_same_person(games[at].opponent, games[earlier].opponent)
    }
  }
}

spec fn Holders.is_goal_for(self, quota: rules.TitleQuota, size: Int) -> Bool {
  @games == needed(quota, size) and @people == quota.min_count and not @has_current_person
}

spec fn needed(quota: rules.TitleQuota, size: Int) -> Int {
  claim result >= 0

  max(
    quota.min_count,
    (size * quota.min_share.parts + quota.min_share.whole - 1) / quota.min_share.whole,
  )
}

spec fn Search.cap(self, federation: Federation) -> Int {
  claim result >= 0

  limits = @rules.general.federations
  single = @goal.games * limits.max_single_share.parts / limits.max_single_share.whole
  if federation != @own { return single }
  min(single, @goal.games * limits.max_own_share.parts / limits.max_own_share.whole)
}

spec fn Search.is_within_caps(self, kept: [Game]) -> Bool {
  every federation: Federation { games_against(federation, kept) <= @cap(federation) }
}

spec fn Search.is_step(self, at: Size, step: Step) -> Bool {
  game = @games.get(at) else return false
  federation = game.opponent.federation
  step.round == game.round
    and step.rating == regulations.rating(@rules, game)
    and step.raise == set_laws.raise(@rules, game)
    and step.is_optional == @rules.general.omissions.may_omit_singly(game)
    and Int(step.is_title_holder) == regulations.holders(@rules.general.title_holders, [game])
    and Int(step.is_senior_title_holder)
      == regulations.holders(@rules.norm.senior_title_holders, [game])
    and step.is_foreign == regulations.is_foreign(@rules, @own, federation)
    and step.max_from_federation == @cap(federation)
    and step.ends_person
      == (at + 1 == @games.size
        or not regulations.is_same_person(@games[at + 1].opponent, game.opponent))
    and step.ends_federation
      == (at + 1 == @games.size or @games[at + 1].opponent.federation != federation)
    and step.games_after == @games.size - at - 1
}

// Says that `mix` is the Mix of `kept`, which was chosen from the games before `at`.
spec fn Search.is_mix_of(self, at: Int, mix: Mix, kept: [Game]) -> Bool {
  foreign = regulations.foreign_federations(@rules, @own, kept).size
  current = if 0 <= at < @games.size {
    games_against(@games[at].opponent.federation, kept)
  } else {
    0
  }

  mix.games == kept.size
    and @is_count_of(at, mix.title_holders, @rules.general.title_holders, kept)
    and @is_count_of(at, mix.senior_title_holders, @rules.norm.senior_title_holders, kept)
    and mix.foreign_federations == min(foreign, @goal.foreign_federations)
    and mix.from_current_federation == current
}

// Says that `holders` is how far `kept`, which was chosen from the games before `at`, fills a
// quota.
spec fn Search.is_count_of(
  self,
  at: Int,
  holders: Holders,
  quota: rules.TitleQuota,
  kept: [Game],
) -> Bool {
  people = regulations.different_holders(quota, kept)
  is_counted = 0 <= at < @games.size and regulations.is_counted(quota, kept, @games[at].opponent)
  holders.games == min(regulations.holders(quota, kept), needed(quota, @goal.games))
    and holders.people == min(people, quota.min_count)
    and holders.has_current_person == (is_counted and people < quota.min_count)
}

spec fn Search.total(self, has_raised: Bool, kept: [Game]) -> Int {
  if has_raised { adjusted_total(@rules, kept) } else { regulations.rating_total(@rules, kept) }
}

spec fn Search.first_games(self, at: Int) -> [Game] { @games[..at.clamp(0, @games.size)] }

// Says that the selection is permitted, that `mix` is its Mix and that its total isn't overstated.
spec fn Search.is_sound(self, at: Int, mix: Mix, selection: Selection) -> Bool {
  kept = @first_games(at).filter(game => selection.rounds.has(game.round))
  @is_mix_of(at, mix, kept)
    and @is_within_caps(kept)
    and selection.rating_total <= @total(mix.has_raised, kept)
    and every index, game in @games {
      if selection.rounds.has(game.round) {
        index < at
      } else {
        index >= at or @rules.general.omissions.may_omit_singly(game)
      }
    }
}

// Says that nothing stops the search from choosing just the games that are in `target`.
spec fn Search.is_reachable(self, target: [Game]) -> Bool {
  kept = @games.filter(game => target.has(game))
  kept.size == @goal.games and @is_within_caps(kept) and every game in @games {
    target.has(game) or @rules.general.omissions.may_omit_singly(game)
  }
}

spec fn Search.has_equal(
  self,
  at: Int,
  best: Map<Mix, Selection>,
  has_raised: Bool,
  kept: [Game],
) -> Bool {
  any mix, selection in best {
    @is_mix_of(at, mix, kept)
      and mix.has_raised == has_raised
      and selection.rating_total >= @total(has_raised, kept)
  }
}

// Says that some selection does as well as the target so far, with its floor applied and without.
spec fn Search.covers(self, at: Int, best: Map<Mix, Selection>, target: [Game]) -> Bool {
  kept = @first_games(at).filter(game => target.has(game))
  @has_equal(at, best, false, kept)
    and (@total(true, kept) == @total(false, kept) or @has_equal(at, best, true, kept))
}

spec fn Search.is_frontier(self, at: Int, best: Map<Mix, Selection>) -> Bool {
  (every mix, selection in best { @is_sound(at, mix, selection) }) and every target: [Game] {
    if @is_reachable(target) { @covers(at, best, target) }
  }
}

// Says that `next` has a selection that's at least as strong as the one that this choice makes.
spec fn is_matched(
  next: Map<Mix, Selection>,
  mix: Mix,
  selection: Selection,
  step: Step,
  choice: Choice,
  goal: Mix,
) -> Bool {
  next_mix = mix.after(step, choice, goal) else return true
  next.get(next_mix) is some(rival)
    and rival.rating_total >= selection.rating_total + step.rating_gain(choice)
}

spec fn extends(before: Selection, step: Step, choice: Choice, after: Selection) -> Bool {
  after.rating_total == before.rating_total + step.rating_gain(choice)
    and after.rounds == if choice == :omit { before.rounds } else { before.rounds + [step.round] }
}

spec fn is_extension(
  best: Map<Mix, Selection>,
  next_mix: Mix,
  after: Selection,
  step: Step,
  goal: Mix,
) -> Bool {
  any mix, before in best {
    any choice: Choice {
      mix.after(step, choice, goal) == next_mix and extends(before, step, choice, after)
    }
  }
}

// One choice takes the Mix of a selection to the Mix of the longer one.
proof fn mix_follows(search: Search, at: Size, step: Step, mix: Mix, kept: [Game], choice: Choice) {
  require search.is_valid(), at < search.games.size, search.is_step(at, step)
  require search.is_mix_of(at, mix, kept), every game in kept { search.games[..at].has(game) }
  claim if mix.after(step, choice, search.goal) is some(next) {
    search.is_mix_of(at + 1, next, if choice == :omit { kept } else { kept + [search.games[at]] })
  }

  set_laws.foreign_federations_grow(search.rules, search.own, kept, search.games[at])
  if step.ends_federation and at + 1 < search.games.size {
    prove every game in kept {
      game.opponent.federation != search.games[at + 1].opponent.federation
    }

    prove games_against(search.games[at + 1].opponent.federation, kept) == 0
  }
}

proof fn soundness_is_kept(
  search: Search,
  at: Size,
  step: Step,
  mix: Mix,
  before: Selection,
  choice: Choice,
  next_mix: Mix,
  after: Selection,
) {
  require search.is_valid(), at < search.games.size, search.is_step(at, step)
  require search.is_sound(at, mix, before)
  require mix.after(step, choice, search.goal) == next_mix, extends(before, step, choice, after)
  claim search.is_sound(at + 1, next_mix, after)

  game = search.games[at]
  kept = search.games[..at].filter(each => before.rounds.has(each.round))
  longer = search.games[..at + 1].filter(each => after.rounds.has(each.round))
  filter_same(
    search.games[..at],
    each => before.rounds.has(each.round),
    each => after.rounds.has(each.round),
  )
  prove longer == if choice == :omit { kept } else { kept + [game] }
  mix_follows(search, at, step, mix, kept, choice)
  set_laws.adjusted_total_grows(search.rules, kept, game)
  prove search.is_within_caps(longer)
  prove after.rating_total <= search.total(next_mix.has_raised, longer)
}

// Whatever the target does with the next game is a choice that the search makes too.
proof fn target_is_followed(
  search: Search,
  at: Size,
  step: Step,
  best: Map<Mix, Selection>,
  next: Map<Mix, Selection>,
  target: [Game],
  has_raised: Bool,
  choice: Choice,
) {
  spec kept = search.first_games(at).filter(game => target.has(game))
  spec longer = search.first_games(at + 1).filter(game => target.has(game))

  require search.is_valid(), at < search.games.size, search.is_step(at, step)
  require search.is_reachable(target), search.has_equal(at, best, has_raised, kept)
  require every mix, selection in best {
    is_matched(next, mix, selection, step, choice, search.goal)
  }

  require (choice != :omit) == target.has(search.games[at])
  require choice != :keep_and_raise or (step.raise > 0 and not has_raised)
  require search.total(has_raised or choice == :keep_and_raise, longer)
    <= search.total(has_raised, kept) + step.rating_gain(choice)

  claim search.has_equal(at + 1, next, has_raised or choice == :keep_and_raise, longer)

  game = search.games[at]
  rest = search.games[at + 1..].filter(each => target.has(each))
  prove longer == if choice == :omit { kept } else { kept + [game] }
  prove search.games.filter(each => target.has(each)) == longer + rest
  prove games_against(game.opponent.federation, longer) <= step.max_from_federation
  prove every mix, selection in best {
    if search.is_mix_of(at, mix, kept)
        and mix.has_raised == has_raised
        and selection.rating_total >= search.total(has_raised, kept) {
      search.has_equal(at + 1, next, has_raised or choice == :keep_and_raise, longer)
    }
  } by {
    mix_follows(search, at, step, mix, kept, choice)
  }
}

proof fn cover_is_kept(
  search: Search,
  at: Size,
  step: Step,
  best: Map<Mix, Selection>,
  next: Map<Mix, Selection>,
  target: [Game],
) {
  require search.is_valid(), at < search.games.size, search.is_step(at, step)
  require search.is_reachable(target), search.covers(at, best, target)
  require every mix, selection in best {
    every choice: Choice { is_matched(next, mix, selection, step, choice, search.goal) }
  }

  claim search.covers(at + 1, next, target)

  game = search.games[at]
  kept = search.first_games(at).filter(each => target.has(each))
  longer = search.first_games(at + 1).filter(each => target.has(each))
  choice = if target.has(game) { Choice.keep } else { Choice.omit }
  prove longer == if choice == :omit { kept } else { kept + [game] }
  set_laws.adjusted_total_grows(search.rules, kept, game)
  target_is_followed(search, at, step, best, next, target, false, choice)

  raised_by = search.total(true, kept) - search.total(false, kept)
  if choice == :keep and step.raise > raised_by {
    target_is_followed(search, at, step, best, next, target, false, :keep_and_raise)
  } else if raised_by > 0 {
    target_is_followed(search, at, step, best, next, target, true, choice)
  }
}

proof fn frontier_advances(
  search: Search,
  at: Size,
  step: Step,
  best: Map<Mix, Selection>,
  next: Map<Mix, Selection>,
) {
  require search.is_valid(), at < search.games.size, search.is_step(at, step)
  require search.is_frontier(at, best)
  require every mix, selection in best {
    every choice: Choice { is_matched(next, mix, selection, step, choice, search.goal) }
  }

  require every mix, selection in next { is_extension(best, mix, selection, step, search.goal) }
  claim search.is_frontier(at + 1, next)

  prove every next_mix, after in next { search.is_sound(at + 1, next_mix, after) } by {
    prove every mix, before in best {
      every choice: Choice {
        if mix.after(step, choice, search.goal) == next_mix
            and extends(before, step, choice, after) {
          search.is_sound(at + 1, next_mix, after)
        }
      }
    } by {
      soundness_is_kept(search, at, step, mix, before, choice, next_mix, after)
    }
  }

  prove every target: [Game] {
    if search.is_reachable(target) { search.covers(at + 1, next, target) }
  } by {
    cover_is_kept(search, at, step, best, next, target)
  }
}

spec fn Search.is_goal(self, mix: Mix) -> Bool { Mix { ..mix, has_raised: false } == @goal }

// A finished set has the right mix of opponents exactly when its Mix is the goal.
proof fn goal_is_the_mix(search: Search, mix: Mix, kept: [Game]) {
  require search.is_valid(), kept.size == search.goal.games
  require search.is_mix_of(search.games.size, mix, kept)
  claim has_mix(search.rules, search.own, kept)
    == (search.is_goal(mix) and search.is_within_caps(kept))

  caps_are_the_shares(search, kept)

  // Comparing with the share is the same as comparing with the rounded count.
  quota_is_the_need(search.rules.general.title_holders, kept)
  quota_is_the_need(search.rules.norm.senior_title_holders, kept)  // The same, for this title.
}

proof fn quota_is_the_need(quota: rules.TitleQuota, kept: [Game]) {
  claim regulations.fills(quota, kept)
    == (regulations.holders(quota, kept) >= needed(quota, kept.size))
}

proof fn cap_is_the_share(share: rules.Share, size: Size) {
  claim every count: Size {
    regulations.is_at_most(count, share, size) == (count <= size * share.parts / share.whole)
  }
}

proof fn caps_are_the_shares(search: Search, kept: [Game]) {
  require kept.size == search.goal.games
  claim search.is_within_caps(kept)
    == (regulations.holds(:own_federation, search.rules, search.own, kept)
      and regulations.holds(:single_federation, search.rules, search.own, kept))

  limits = search.rules.general.federations
  cap_is_the_share(limits.max_own_share, search.goal.games)
  cap_is_the_share(limits.max_single_share, search.goal.games)  // This one caps every federation.
}

proof fn ending_is_admissible(search: Search, pool: [Game], mix: Mix, selection: Selection) {
  spec found = pool.filter(game => selection.rounds.has(game.round))

  require search.is_valid(), is_permutation(search.games, pool)
  require search.is_goal(mix), search.is_sound(search.games.size, mix, selection)

  claim found.size == search.goal.games and is_admissible(search.rules, search.own, pool, found)
  claim selection.rating_total <= adjusted_total(search.rules, found)

  kept = search.games.filter(game => selection.rounds.has(game.round))
  set_laws.order_is_ignored(search.rules, search.own, kept, found)
  goal_is_the_mix(search, mix, kept)
  filter_same(pool, game => selection.rounds.has(game.round), game => found.has(game))
}

proof fn admissible_set_is_matched(
  search: Search,
  pool: [Game],
  best: Map<Mix, Selection>,
  other: [Game],
) {
  require search.is_valid(),
    is_permutation(search.games, pool),
    search.is_frontier(search.games.size, best)
  require other.size == search.goal.games, is_admissible(search.rules, search.own, pool, other)
  claim any mix, selection in best {
    search.is_goal(mix) and selection.rating_total >= adjusted_total(search.rules, other)
  }

  kept = search.games.filter(game => other.has(game))
  set_laws.order_is_ignored(search.rules, search.own, kept, other)
  caps_are_the_shares(search, kept)
  prove search.is_reachable(other)
  prove search.covers(search.games.size, best, other)
  prove every mix, _ in best {
    if search.is_mix_of(search.games.size, mix, kept) { search.is_goal(mix) }
  } by {
    goal_is_the_mix(search, mix, kept)
  }
}

proof fn search_is_exact(
  search: Search,
  pool: [Game],
  best: Map<Mix, Selection>,
  strongest: Selection?,
) {
  require search.is_valid(),
    is_permutation(search.games, pool),
    search.is_frontier(search.games.size, best)
  require if strongest is some(chosen) {
    any mix, selection in best { search.is_goal(mix) and selection == chosen }
  }

  require every mix, selection in best {
    if search.is_goal(mix) {
      strongest is some(chosen) and chosen.rating_total >= selection.rating_total
    }
  }

  claim if strongest is some(chosen) {
    found = pool.filter(game => chosen.rounds.has(game.round))
    found.size == search.goal.games
      and is_admissible(search.rules, search.own, pool, found)
      and chosen.rating_total <= adjusted_total(search.rules, found)
  }

  claim every other: [Game] {
    if other.size == search.goal.games and is_admissible(search.rules, search.own, pool, other) {
      strongest is some(chosen) and chosen.rating_total >= adjusted_total(search.rules, other)
    }
  } by {
    admissible_set_is_matched(search, pool, best, other)
  }

  prove every mix, selection in best {
    if search.is_goal(mix) {
      found = pool.filter(game => selection.rounds.has(game.round))
      found.size == search.goal.games
        and is_admissible(search.rules, search.own, pool, found)
        and selection.rating_total <= adjusted_total(search.rules, found)
    }
  } by {
    ending_is_admissible(search, pool, mix, selection)
  }
}
