// What a norm is, in the words of the regulations. The claims in the other modules hold the code to
// this. None of it runs, and it must call none of the code that it judges.
import ./events { Game }
import ./rules { Rules }

pub spec fn half_points(games: [Game]) -> Int {
  2 * games.count(game => game.outcome == :win) + games.count(game => game.outcome == :draw)
}

pub spec fn rating(rules: Rules, game: Game) -> Int {
  game.opponent.rating else rules.general.unrated_rating
}

// The sum of the opponents' ratings, once the lowest has been raised to the floor.
pub spec fn adjusted_total(rules: Rules, games: [Game]) -> Int {
  total = games.sum(game => rating(rules, game))
  floor = rules.norm.rating_floor else return total
  lowest = games.map(game => rating(rules, game)).min() else return total
  total - lowest + max(lowest, floor)
}

// A quotient, to the nearest whole number. A half goes up.
pub spec fn rounded(dividend: Int, divisor: Int) -> Int {
  claim if dividend >= 0 and divisor > 0 {
    (2 * result - 1) * divisor <= 2 * dividend < (2 * result + 1) * divisor
  }

  if divisor > 0 { (2 * dividend + divisor) / (2 * divisor) } else { 0 }
}

pub spec fn average(rules: Rules, games: [Game]) -> Int {
  rounded(adjusted_total(rules, games), games.size)
}

pub spec fn performance(rules: Rules, games: [Game]) -> Int {
  percent = rounded(100 * half_points(games), 2 * games.size)
  average(rules, games) + (rules.general.rating_differences.get(percent) else 0)
}
