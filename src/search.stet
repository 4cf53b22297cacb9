// Chooses which wins to keep, without trying every combination of them.
//
// Once the number of games is fixed, so are the score and every limit, since only wins are left
// out. What remains is to get the highest rating total from a permitted mix of opponents. The games
// are taken one at a time, a federation after another. Two selections with the same Mix so far can
// be completed in the same ways, so only the one with the higher total is carried on.
import ./events { Federation, Game }
import ./rules { Rules }

// All that the games still to come need to know about a selection.
data Mix {
  games: Int = 0,
  // These three stop at what the norm needs, since more makes no difference.
  title_holders: Int = 0,
  senior_title_holders: Int = 0,
  foreign_federations: Int = 0,
  from_current_federation: Int = 0,
  has_raised: Bool = false,  // Whether a rating has been raised to the floor.
}

data Selection { rating_total: Int = 0, rounds: List<Int> = [] }

// Any rating below the floor may be the one that's raised. The highest total raises the lowest.
type Choice = omit | keep | keep_and_raise

// A game, with what the rules make of it.
data Step {
  round: Int,
  rating: Int,
  raise: Int,  // What raising the rating to the floor would add.
  is_optional: Bool,
  is_title_holder: Bool,
  is_senior_title_holder: Bool,
  is_foreign: Bool,
  max_from_federation: Int,
  ends_federation: Bool,
  games_after: Int,
}

// Returns `size` games of the pool whose opponents have the titles and federations that the norm
// needs, and the highest adjusted rating total. Returns none if no such set is permitted.
pub fn strongest_set(rules: Rules, own: Federation, pool: [Game], size: Size) -> List<Game>? {
  claim if result is some(kept) {
    kept == pool.filter(game => kept.has(game)) and every game in pool {
      kept.has(game) or rules.general.omissions.may_omit_singly(game)
    }
  }

  goal = Mix {
    games: size,
    title_holders: rules.limit(:title_holders, size),
    senior_title_holders: rules.limit(:senior_title_holders, size),
    foreign_federations: rules.limit(:foreign_federations, size),
  }

  ordered = pool.sorted_by(game => game.opponent.federation[..])
  var best = Map.of_pairs([(Mix {}, Selection {})])
  for at in 0..ordered.size {
    best = advance(best, step_at(rules, own, ordered, at, size), goal)
  }

  endings = [goal, Mix { ..goal, has_raised: true }].filter_map(mix => best.get(mix))
  strongest = try endings.max_by(selection => selection.rating_total)
  pool.filter(
    game => not rules.general.omissions.may_omit_singly(game) or strongest.rounds.has(game.round)
  )
}

fn step_at(rules: Rules, own: Federation, ordered: [Game], at: Size, size: Size) -> Step {
  game = ordered[at]
  federation = game.opponent.federation
  rating = rules.rating_of(game.opponent)
  single_limit = rules.limit(:single_federation, size)
  Step {
    round: game.round,
    rating,
    raise: if rules.norm.rating_floor is some(floor) { max(0, floor - rating) } else { 0 },
    is_optional: rules.general.omissions.may_omit_singly(game),
    is_title_holder: rules.general.title_holders.is_filled_by(game.opponent),
    is_senior_title_holder: rules.norm.senior_title_holders.is_filled_by(game.opponent),
    is_foreign: rules.general.federations.is_foreign(federation, own),
    max_from_federation: if federation == own {
      min(single_limit, rules.limit(:own_federation, size))
    } else {
      single_limit
    },
    ends_federation: at + 1 == ordered.size or ordered[at + 1].opponent.federation != federation,
    games_after: ordered.size - at - 1,
  }
}

// Extends each selection in every way that one more game allows, and keeps the best for each Mix.
fn advance(best: Map<Mix, Selection>, step: Step, goal: Mix) -> Map<Mix, Selection> {
  var next = Map<Mix, Selection>()
  for mix, selection in best {
    for choice in Choice.all {
      next_mix = mix.after(step, choice, goal) else continue
      rating_total = selection.rating_total + step.rating_gain(choice)
      if next.get(next_mix) is some(rival) and rival.rating_total >= rating_total { continue }

      var rounds = copy selection.rounds
      if choice != :omit { rounds.push(step.round) }
      next[next_mix] = Selection { rating_total, rounds }
    }
  }

  next
}

fn Step.rating_gain(self, choice: Choice) -> Int {
  match choice {
    :omit => 0
    :keep => @rating
    :keep_and_raise => @rating + @raise
  }
}

// Returns none if the choice isn't allowed, or the set could no longer have the right size.
fn Mix.after(self, step: Step, choice: Choice, goal: Mix) -> Mix? {
  var next = match choice {
    :omit if step.is_optional => self
    :keep => @keeping(step, goal)
    :keep_and_raise if step.raise > 0 and not @has_raised => Mix {
      ..@keeping(step, goal),
      has_raised: true,
    }
    :omit | :keep_and_raise => return none
  }

  if next.games > goal.games or next.games + step.games_after < goal.games { return none }
  if next.from_current_federation > step.max_from_federation { return none }
  if step.ends_federation { next.from_current_federation = 0 }
  next
}

fn Mix.keeping(self, step: Step, goal: Mix) -> Mix {
  is_new_foreign = step.is_foreign and @from_current_federation == 0
  Mix {
    games: @games + 1,
    title_holders: min(@title_holders + Int(step.is_title_holder), goal.title_holders),
    senior_title_holders: min(
      @senior_title_holders + Int(step.is_senior_title_holder),
      goal.senior_title_holders,
    ),
    foreign_federations: min(@foreign_federations + Int(is_new_foreign), goal.foreign_federations),
    from_current_federation: @from_current_federation + 1,
    has_raised: @has_raised,
  }
}
