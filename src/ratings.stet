// The figures of a set of games: its score, its opponents' average rating and its performance.
import ./events { Game, Rating }
import ./regulations
import ./rules { Rules }

// The one rating that was raised to the norm's floor.
pub data Adjustment { round: Int, from: Rating, to: Rating }

pub data Figures {
  half_points: Int,
  percent: Percent,
  adjustment: Adjustment?,
  average: Int,
  performance: Int,
}

pub type Percent = Int where 0 <= it <= 100

pub fn figures(rules: Rules, games: [Game]) -> Figures {
  require not games.is_empty()
  claim result.half_points == regulations.half_points(games)
  claim result.average == regulations.average(rules, games)
  claim result.performance == regulations.performance(rules, games)

  half_points = games.sum(game => game.outcome.half_points)
  percent = Percent(divide_rounding(100 * half_points, 2 * games.size))

  adjustment = floor_adjustment(rules, games)
  gain = if adjustment is some(raised) { raised.to - raised.from } else { 0 }
  total = games.sum(game => Int(rules.rating_of(game.opponent))) + gain
  average = divide_rounding(total, games.size)

  performance = average + rules.general.rating_differences[percent]
  Figures { half_points, percent, adjustment, average, performance }
}

fn floor_adjustment(rules: Rules, games: [Game]) -> Adjustment? {
  floor = try rules.norm.rating_floor
  weakest = try games.min_by(game => rules.rating_of(game.opponent))
  lowest = rules.rating_of(weakest.opponent)
  if lowest < floor { Adjustment { round: weakest.round, from: lowest, to: floor } } else { none }
}

// Rounds to the nearest whole number, and a half goes up.
fn divide_rounding(dividend: Int, divisor: Int) -> Int {
  require dividend >= 0 and divisor > 0

  (2 * dividend + divisor) / (2 * divisor)
}
