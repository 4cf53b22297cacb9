// What a norm is, in the words of the regulations. The claims in the other modules hold the code to
// this. None of it runs, and it must call none of the code that it judges.
import ./events { Event, Federation, Game }
import ./rules { Condition, Omissions, Rules, Share, TitleQuota }

// Says that the kept games were really played, that none is there twice, and that the rules allow
// leaving out each of the event's other games.
pub spec fn is_permitted(omissions: Omissions, event: Event, kept: [Game]) -> Bool {
  kept.all(game => event.has_played(game))
    and events.is_in_round_order(kept)
    and event.played_games().all(game => kept.has(game) or may_leave_out(omissions, game, kept))
}

spec fn may_leave_out(omissions: Omissions, game: Game, kept: [Game]) -> Bool {
  (omissions.wins and game.outcome == :win)
    or (omissions.later_rounds and kept.all(other => other.round < game.round))
}

// Says that these games, of a player from the federation `own`, are a norm.
pub spec fn qualifies(rules: Rules, own: Federation, games: [Game]) -> Bool {
  games.size > 0 and every condition: Condition { holds(condition, rules, own, games) }
}

pub spec fn holds(condition: Condition, rules: Rules, own: Federation, games: [Game]) -> Bool {
  general = rules.general
  federations = general.federations
  match condition {
    :games => games.size >= general.min_games
    :score => is_at_least(half_points(games), general.min_score, 2 * games.size)
    :title_holders => fills(general.title_holders, games)
    :senior_title_holders => fills(rules.norm.senior_title_holders, games)
    :foreign_federations => foreign_federations(rules, own, games) >= federations.min_foreign
    :own_federation => is_at_most(games_against(own, games), federations.max_own_share, games.size)
    :single_federation => every game in games {
      is_at_most(
        games_against(game.opponent.federation, games),
        federations.max_single_share,
        games.size,
      )
    }
    :average => average(rules, games) >= rules.norm.min_average
    :performance => performance(rules, games) >= rules.norm.min_performance
  }
}

spec fn is_at_least(count: Int, share: Share, total: Int) -> Bool {
  count * share.whole >= total * share.parts
}

spec fn is_at_most(count: Int, share: Share, total: Int) -> Bool {
  count * share.whole <= total * share.parts
}

spec fn fills(quota: TitleQuota, games: [Game]) -> Bool {
  holders = games.count(game => game.opponent.titles.any(title => quota.titles.has(title)))
  holders >= quota.min_count and is_at_least(holders, quota.min_share, games.size)
}

spec fn games_against(federation: Federation, games: [Game]) -> Int {
  games.count(game => game.opponent.federation == federation)
}

spec fn foreign_federations(rules: Rules, own: Federation, games: [Game]) -> Int {
  met = Set.of(games.map(game => game.opponent.federation)).keys()
  met.count(each => each != own and not rules.general.federations.not_foreign.has(each))
}

pub spec fn half_points(games: [Game]) -> Int {
  2 * games.count(game => game.outcome == :win) + games.count(game => game.outcome == :draw)
}

pub spec fn rating(rules: Rules, game: Game) -> Int {
  game.opponent.rating else rules.general.unrated_rating
}

// The sum of the opponents' ratings, once the lowest has been raised to the floor.
pub spec fn adjusted_total(rules: Rules, games: [Game]) -> Int {
  total = games.sum(game => rating(rules, game))
  floor = rules.norm.rating_floor else return total
  lowest = games.map(game => rating(rules, game)).min() else return total
  total - lowest + max(lowest, floor)
}

// A quotient, to the nearest whole number. A half goes up.
pub spec fn rounded(dividend: Int, divisor: Int) -> Int {
  claim if dividend >= 0 and divisor > 0 {
    (2 * result - 1) * divisor <= 2 * dividend < (2 * result + 1) * divisor
  }

  if divisor > 0 { (2 * dividend + divisor) / (2 * divisor) } else { 0 }
}

pub spec fn average(rules: Rules, games: [Game]) -> Int {
  rounded(adjusted_total(rules, games), games.size)
}

pub spec fn performance(rules: Rules, games: [Game]) -> Int {
  percent = rounded(100 * half_points(games), 2 * games.size)
  average(rules, games) + (rules.general.rating_differences.get(percent) else 0)
}
