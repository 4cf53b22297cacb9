// Chooses which wins to keep, without trying every combination of them.
//
// Once the number of games is fixed, so are the score and every limit, since only wins are left
// out. What remains is to get the highest rating total from a permitted mix of opponents. The games
// are taken one at a time, a federation after another, and within it a person after another. Two
// selections with the same Mix so far can be completed in the same ways, so only the one with the
// higher total is carried on.
part proofs/search

import ./events { Federation, Game }
import ./regulations { adjusted_total, games_against, has_mix }
import ./rules { Omissions, Rules }
import ./set_laws

// All that the games still to come need to know about a selection.
data Mix {
  games: Size = 0,
  // The counts in these three stop at what the norm needs, since more makes no difference.
  title_holders: Holders = Holders {},
  senior_title_holders: Holders = Holders {},
  foreign_federations: Int = 0,
  from_current_federation: Int = 0,
  has_raised: Bool = false,  // Whether a rating has been raised to the floor.
}

// How far a selection fills one title quota.
data Holders {
  games: Int = 0,
  people: Int = 0,
  has_current_person: Bool = false,  // Whether they're counted already, while more are needed.
}

data Selection { rating_total: Int = 0, rounds: List<Int> = [] }

// Any rating below the floor may be the one that's raised. The highest total raises the lowest.
type Choice = omit | keep | keep_and_raise

// A game, with what the rules make of it.
data Step {
  round: Int,
  rating: Size,
  raise: Size,  // What raising the rating to the floor would add.
  is_optional: Bool,
  is_title_holder: Bool,
  is_senior_title_holder: Bool,
  is_foreign: Bool,
  max_from_federation: Int,
  ends_person: Bool,
  ends_federation: Bool,
  games_after: Size,
}

// The games are grouped by federation and by person, and the goal is the Mix of a finished set.
data Search { rules: Rules, own: Federation, games: List<Game>, goal: Mix }

// Says that `kept` is the pool without some games that may each be left out.
pub spec fn is_thinned(omissions: Omissions, pool: [Game], kept: [Game]) -> Bool {
  kept == pool.filter(game => kept.has(game))
    and every game in pool { kept.has(game) or omissions.may_omit_singly(game) }
}

// Says that `kept` is a thinned pool with the titles and federations that the norm needs.
pub spec fn is_admissible(rules: Rules, own: Federation, pool: [Game], kept: [Game]) -> Bool {
  is_thinned(rules.general.omissions, pool, kept) and has_mix(rules, own, kept)
}

// Returns `size` games of the pool whose opponents have the titles and federations that the norm
// needs, and the highest adjusted rating total. Returns none if no such set is permitted.
pub fn strongest_set(rules: Rules, own: Federation, pool: [Game], size: Size) -> List<Game>? {
  proved require pool.all_distinct(game => game.round)
  claim if result is some(found) {
    found.size == size and is_admissible(rules, own, pool, found)
  }

  claim every other: [Game] {
    if other.size == size and is_admissible(rules, own, pool, other) {
      result is some(found) and adjusted_total(rules, found) >= adjusted_total(rules, other)
    }
  }

  search = Search(rules, own, pool, size)
  best = search.run()
  endings = [search.goal, Mix { ..search.goal, has_raised: true }].filter_map(mix => best.get(mix))
  strongest = endings.max_by(selection => selection.rating_total)
  proof search_is_exact(search, pool, best, strongest)
  rounds = try strongest?.rounds
  pool.filter(game => rounds.has(game.round))
}

fn Search.new(rules: Rules, own: Federation, pool: [Game], size: Size) -> Search {
  proved require pool.all_distinct(game => game.round)
  claim result.is_valid() and is_permutation(result.games, pool)
  claim result.rules == rules and result.own == own and result.goal.games == size

  goal = Mix {
    games: size,
    title_holders: Holders {
      games: rules.limit(:title_holders, size),
      people: rules.limit(:different_title_holders, size),
    },
    senior_title_holders: Holders {
      games: rules.limit(:senior_title_holders, size),
      people: rules.limit(:different_senior_title_holders, size),
    },
    foreign_federations: rules.limit(:foreign_federations, size),
  }

  games = pool.sorted_by(game => (game.opponent.federation[..], first_meeting(pool, game)))
  Search { rules, own, games, goal }
}

// Returns the first round against this game's opponent. Sorting by it, and not by the name, leaves
// different people in the order of their rounds, which decides between sets that are as strong.
fn first_meeting(pool: [Game], game: Game) -> Int {
  pool.first_where(other => other.opponent.is_same_person(game.opponent))?.round else game.round
}

// Returns the best selection from all the games, for each Mix that can be reached.
fn Search.run(self) -> Map<Mix, Selection> {
  proved require @is_valid()
  claim @is_frontier(@games.size, result)

  var best = Map<Mix, Selection>()
  best[Mix {}] = Selection {}
  for at in 0..@games.size {
    // Each selection is a real one, and no set of the games so far is stronger than all of them.
    invariant @is_frontier(at, best)

    step = @step_at(at)
    next = advance(best, step, @goal)
    proof frontier_advances(self, at, step, best, next)
    best = next
  }

  best
}

fn Search.step_at(self, at: Size) -> Step {
  proved require at < @games.size
  claim @is_step(at, result)

  game = @games[at]
  federation = game.opponent.federation
  rating = @rules.rating_of(game.opponent)
  single_limit = @rules.limit(:single_federation, @goal.games)
  own_limit = @rules.limit(:own_federation, @goal.games)
  Step {
    round: game.round,
    rating,
    raise: if @rules.norm.rating_floor is some(floor) { max(0, floor - rating) } else { 0 },
    is_optional: @rules.general.omissions.may_omit_singly(game),
    is_title_holder: @rules.general.title_holders.is_filled_by(game.opponent),
    is_senior_title_holder: @rules.norm.senior_title_holders.is_filled_by(game.opponent),
    is_foreign: @rules.general.federations.is_foreign(federation, @own),
    max_from_federation: if federation == @own {
      min(single_limit, own_limit)
    } else {
      single_limit
    },
    ends_person: at + 1 == @games.size or not @games[at + 1].opponent.is_same_person(game.opponent),
    ends_federation: at + 1 == @games.size or @games[at + 1].opponent.federation != federation,
    games_after: @games.size - at - 1,
  }
}

// Extends each selection in every way that one more game allows, and keeps the best for each Mix.
fn advance(best: Map<Mix, Selection>, step: Step, goal: Mix) -> Map<Mix, Selection> {
  claim every mix, selection in best {
    every choice: Choice { is_matched(result, mix, selection, step, choice, goal) }
  }

  claim every mix, selection in result { is_extension(best, mix, selection, step, goal) }

  var next = Map<Mix, Selection>()
  next.reserve(2 * best.size)
  for mix, selection in best {
    invariant every done, earlier in best {
      _rest.has(done)
        or every choice: Choice { is_matched(next, done, earlier, step, choice, goal) }
    }

    invariant every next_mix, after in next { is_extension(best, next_mix, after, step, goal) }

    offer(edit next, mix, selection, step, :omit, goal)
    offer(edit next, mix, selection, step, :keep, goal)
    offer(edit next, mix, selection, step, :keep_and_raise, goal)
  }

  next
}

// Adds the selection that this choice makes, unless one with the same Mix is as strong.
fn offer(
  edit next: Map<Mix, Selection>,
  mix: Mix,
  selection: Selection,
  step: Step,
  choice: Choice,
  goal: Mix,
) {
  claim is_matched(next, mix, selection, step, choice, goal)
  claim every key, before in old next {
    next.get(key) is some(after) and after.rating_total >= before.rating_total
  }

  claim every key, after in next {
    (old next).get(key) == after
      or (mix.after(step, choice, goal) == key and extends(selection, step, choice, after))
  }

  next_mix = mix.after(step, choice, goal) else return
  rating_total = selection.rating_total + step.rating_gain(choice)
  if next.get(next_mix) is some(rival) and rival.rating_total >= rating_total { return }

  var rounds = List<Int>()
  rounds.reserve(selection.rounds.size + 1)  // A plain copy would be moved again by the push.
  rounds.extend(selection.rounds)
  if choice != :omit { rounds.push(step.round) }
  next[next_mix] = Selection { rating_total, rounds }
}

fn Step.rating_gain(self, choice: Choice) -> Int {
  match choice {
    :omit => 0
    :keep => @rating
    :keep_and_raise => @rating + @raise
  }
}

// Returns none if the choice isn't allowed, or the set could no longer have the right size.
fn Mix.after(self, step: Step, choice: Choice, goal: Mix) -> Mix? {
  if choice == :omit and not step.is_optional { return none }
  if choice == :keep_and_raise and (step.raise == 0 or @has_raised) { return none }

  var next = if choice == :omit { self } else { try @keeping(step, goal) }
  if next.games + step.games_after < goal.games { return none }

  if choice == :keep_and_raise { next.has_raised = true }
  if step.ends_federation { next.from_current_federation = 0 }
  if step.ends_person {
    next.title_holders.has_current_person = false
    next.senior_title_holders.has_current_person = false
  }

  next
}

// Returns none if the set, or its share for this federation, is already full.
fn Mix.keeping(self, step: Step, goal: Mix) -> Mix? {
  if @games >= goal.games or @from_current_federation >= step.max_from_federation { return none }

  is_new_foreign = step.is_foreign and @from_current_federation == 0
  Mix {
    games: @games + 1,
    title_holders: @title_holders.keeping(step.is_title_holder, goal.title_holders),
    senior_title_holders: @senior_title_holders.keeping(
      step.is_senior_title_holder, goal.senior_title_holders,
    ),
    foreign_federations: count_up(@foreign_federations, is_new_foreign, goal.foreign_federations),
    from_current_federation: @from_current_federation + 1,
    has_raised: @has_raised,
  }
}

fn Holders.keeping(self, is_holder: Bool, goal: Holders) -> Holders {
  people = count_up(@people, is_holder and not @has_current_person, goal.people)
  Holders {
    games: count_up(@games, is_holder, goal.games),
    people,
    has_current_person: (@has_current_person or is_holder) and people < goal.people,
  }
}

fn count_up(count: Int, counts: Bool, needed: Int) -> Int {
  if counts and count < needed { count + 1 } else { count }
}
