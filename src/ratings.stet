// The figures of a set of games: its score, its opponents' average rating and its performance.
import ./events { Game, Rating }
import ./regulations
import ./rules { Rules }

// The one rating that was raised to the norm's floor.
pub data Adjustment { round: Int, from: Rating, to: Rating }

pub data Figures {
  half_points: Int,
  percent: Percent,
  adjustment: Adjustment?,
  average: Int,
  performance: Int,
}

pub type Percent = Int where 0 <= it <= 100

// Says that each figure is what the regulations give for these games.
pub spec fn Figures.is_accurate(self, rules: Rules, games: [Game]) -> Bool {
  @half_points == regulations.half_points(games)
    and @percent == regulations.percent(games)
    and is_right_adjustment(rules, games, @adjustment)
    and @average == regulations.average(rules, games)
    and @performance == regulations.performance(rules, games)
}

// Says that the adjustment names the right round and ratings, and is none only if none is due.
pub spec fn is_right_adjustment(rules: Rules, games: [Game], adjustment: Adjustment?) -> Bool {
  raised = adjustment else return not games.any(game => regulations.is_below_floor(rules, game))
  rules.norm.rating_floor == raised.to and any game in games {
    regulations.is_raised(rules, games, game)
      and raised.round == game.round
      and raised.from == regulations.rating(rules, game)
  }
}

pub fn figures(rules: Rules, games: [Game]) -> Figures {
  require not games.is_empty()
  claim result.is_accurate(rules, games)

  half_points = games.sum(game => game.outcome.half_points)
  percent = Percent(divide_rounding(100 * half_points, 2 * games.size))

  adjustment = floor_adjustment(rules, games)
  gain = if adjustment is some(raised) { raised.to - raised.from } else { 0 }
  total = games.sum(game => Int(rules.rating_of(game.opponent))) + gain
  average = divide_rounding(total, games.size)

  performance = average + rules.general.rating_differences[percent]
  Figures { half_points, percent, adjustment, average, performance }
}

fn floor_adjustment(rules: Rules, games: [Game]) -> Adjustment? {
  claim is_right_adjustment(rules, games, result)

  floor = try rules.norm.rating_floor
  weakest = try games.min_by(game => (rules.rating_of(game.opponent), game.round))
  lowest = rules.rating_of(weakest.opponent)
  if lowest < floor { Adjustment { round: weakest.round, from: lowest, to: floor } } else { none }
}

// Rounds to the nearest whole number, and a half goes up.
fn divide_rounding(dividend: Int, divisor: Int) -> Int {
  require dividend >= 0 and divisor > 0

  (2 * dividend + divisor) / (2 * divisor)
}
