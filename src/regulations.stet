// What a norm is, in the words of the regulations. The claims in the other modules hold the code to
// this. None of it runs, and it must call none of the code that it judges.
import ./events { Event, Federation, Game, Opponent }
import ./rules { Condition, Omissions, Rules, Share, TitleQuota }

// Says that the kept games were really played, that none is there twice, and that the rules allow
// leaving out each of the event's other games.
pub spec fn is_permitted(omissions: Omissions, event: Event, kept: [Game]) -> Bool {
  kept.all(game => event.has_played(game))
    and events.is_in_round_order(kept)
    and event.played_games().all(game => kept.has(game) or may_leave_out(omissions, game, kept))
}

spec fn may_leave_out(omissions: Omissions, game: Game, kept: [Game]) -> Bool {
  (omissions.wins and game.outcome == :win)
    or (omissions.later_rounds and kept.all(other => other.round < game.round))
}

// Says that these games, of a player from the federation `own`, are a norm.
pub spec fn qualifies(rules: Rules, own: Federation, games: [Game]) -> Bool {
  games.size > 0 and every condition: Condition { holds(condition, rules, own, games) }
}

// Says that there are enough games, against the right opponents. Only the score and the ratings can
// then keep them from being a norm.
pub spec fn is_contender(rules: Rules, own: Federation, games: [Game]) -> Bool {
  games.size > 0 and holds(:games, rules, own, games) and has_mix(rules, own, games)
}

// Says that the opponents have the titles and federations that the norm needs.
pub spec fn has_mix(rules: Rules, own: Federation, games: [Game]) -> Bool {
  holds(:title_holders, rules, own, games)
    and holds(:different_title_holders, rules, own, games)
    and holds(:senior_title_holders, rules, own, games)
    and holds(:different_senior_title_holders, rules, own, games)
    and holds(:foreign_federations, rules, own, games)
    and holds(:own_federation, rules, own, games)
    and holds(:single_federation, rules, own, games)
}

pub spec fn holds(condition: Condition, rules: Rules, own: Federation, games: [Game]) -> Bool {
  general = rules.general
  federations = general.federations
  match condition {
    :games => games.size >= general.min_games
    :score => is_at_least(half_points(games), general.min_score, 2 * games.size)
    :title_holders => fills(general.title_holders, games)
    :different_title_holders => has_enough_people(general.title_holders, games)
    :senior_title_holders => fills(rules.norm.senior_title_holders, games)
    :different_senior_title_holders => has_enough_people(rules.norm.senior_title_holders, games)
    :foreign_federations => foreign_federations(rules, own, games).size >= federations.min_foreign
    :own_federation => is_at_most(games_against(own, games), federations.max_own_share, games.size)
    :single_federation => every game in games {
      is_at_most(
        games_against(game.opponent.federation, games),
        federations.max_single_share,
        games.size,
      )
    }
    :average => average(rules, games) >= rules.norm.min_average
    :performance => performance(rules, games) >= rules.norm.min_performance
  }
}

pub spec fn listed_conditions(rules: Rules, games: [Game]) -> [Condition] {
  Condition.all.filter(condition => is_listed(condition, rules, games))
}

// Says that a certificate has a row for the condition. It has one for a quota's different people
// only if they're fewer than the games, since the quota's own row covers them otherwise.
pub spec fn is_listed(condition: Condition, rules: Rules, games: [Game]) -> Bool {
  match condition {
    :different_title_holders => has_repeat(rules.general.title_holders, games)
    :different_senior_title_holders => has_repeat(rules.norm.senior_title_holders, games)
    else => true
  }
}

// What a certificate gives for a condition, beside its limit. A score is in half points.
pub spec fn actual(condition: Condition, rules: Rules, own: Federation, games: [Game]) -> Int {
  match condition {
    :games => games.size
    :score => half_points(games)
    :title_holders => holders(rules.general.title_holders, games)
    :different_title_holders => different_holders(rules.general.title_holders, games)
    :senior_title_holders => holders(rules.norm.senior_title_holders, games)
    :different_senior_title_holders => different_holders(rules.norm.senior_title_holders, games)
    :foreign_federations => foreign_federations(rules, own, games).size
    :own_federation => games_against(own, games)
    :single_federation => most_from_one_federation(games)
    :average => average(rules, games)
    :performance => performance(rules, games)
  }
}

// The least or the most that a condition allows, in a set of that many games.
pub spec fn limit(condition: Condition, rules: Rules, size: Size) -> Int {
  general = rules.general
  match condition {
    :games => general.min_games
    :score => fewest(general.min_score, 2 * size)
    :title_holders => fewest_holders(general.title_holders, size)
    :different_title_holders => general.title_holders.min_count
    :senior_title_holders => fewest_holders(rules.norm.senior_title_holders, size)
    :different_senior_title_holders => rules.norm.senior_title_holders.min_count
    :foreign_federations => general.federations.min_foreign
    :own_federation => most(general.federations.max_own_share, size)
    :single_federation => most(general.federations.max_single_share, size)
    :average => rules.norm.min_average
    :performance => rules.norm.min_performance
  }
}

// How far the games are from meeting a condition.
pub spec fn shortfall(condition: Condition, rules: Rules, own: Federation, games: [Game]) -> Int {
  if holds(condition, rules, own, games) { return 0 }
  (actual(condition, rules, own, games) - limit(condition, rules, games.size)).abs()
}

pub spec fn unmet_count(rules: Rules, own: Federation, games: [Game]) -> Int {
  opaque
  listed_conditions(rules, games).count(condition => not holds(condition, rules, own, games))
}

pub spec fn total_shortfall(rules: Rules, own: Federation, games: [Game]) -> Int {
  opaque
  listed_conditions(rules, games).sum(condition => shortfall(condition, rules, own, games))
}

// Says that `games` fails fewer conditions than `other`, or as many by a smaller total.
pub spec fn is_closer(rules: Rules, own: Federation, games: [Game], other: [Game]) -> Bool {
  unmet_count(rules, own, games) < unmet_count(rules, own, other)
    or (unmet_count(rules, own, games) == unmet_count(rules, own, other)
      and total_shortfall(rules, own, games) < total_shortfall(rules, own, other))
}

spec fn fewest(share: Share, total: Int) -> Int {
  claim if total >= 0 {
    is_at_least(result, share, total) and not is_at_least(result - 1, share, total)
  }

  (total * share.parts + share.whole - 1) / share.whole
}

spec fn most(share: Share, total: Int) -> Int {
  claim if total >= 0 {
    is_at_most(result, share, total) and not is_at_most(result + 1, share, total)
  }

  total * share.parts / share.whole
}

spec fn fewest_holders(quota: TitleQuota, size: Int) -> Int {
  max(quota.min_count, fewest(quota.min_share, size))
}

spec fn is_at_least(count: Int, share: Share, total: Int) -> Bool {
  count * share.whole >= total * share.parts
}

pub spec fn is_at_most(count: Int, share: Share, total: Int) -> Bool {
  count * share.whole <= total * share.parts
}

pub spec fn fills(quota: TitleQuota, games: [Game]) -> Bool {
  count = holders(quota, games)
  count >= quota.min_count and is_at_least(count, quota.min_share, games.size)
}

pub spec fn holders(quota: TitleQuota, games: [Game]) -> Int {
  games.count(game => is_holder(quota, game.opponent))
}

pub spec fn is_holder(quota: TitleQuota, opponent: Opponent) -> Bool {
  opponent.titles.any(title => quota.titles.has(title))
}

spec fn has_enough_people(quota: TitleQuota, games: [Game]) -> Bool {
  different_holders(quota, games) >= quota.min_count
}

spec fn has_repeat(quota: TitleQuota, games: [Game]) -> Bool {
  holders(quota, games) > different_holders(quota, games)
}

// Counts a person at the first game that lists one of the quota's titles for them.
pub spec fn different_holders(quota: TitleQuota, games: [Game]) -> Int {
  claim 0 <= result <= holders(quota, games)

  last = games.last() else return 0
  before = games[..games.size - 1]
  is_new = is_holder(quota, last.opponent) and not is_counted(quota, before, last.opponent)
  different_holders(quota, before) + Int(is_new)
}

// Says that one of the games is against this person, and lists one of the quota's titles.
pub spec fn is_counted(quota: TitleQuota, games: [Game], person: Opponent) -> Bool {
  any game in games {
    is_holder(quota, game.opponent) and is_same_person(game.opponent, person)
  }
}

// Ratings and titles may differ between two games against one person.
pub spec fn is_same_person(a: Opponent, b: Opponent) -> Bool {
  a.name != "" and a.name == b.name and a.federation == b.federation
}

pub spec fn games_against(federation: Federation, games: [Game]) -> Int {
  games.count(game => game.opponent.federation == federation)
}

pub spec fn most_from_one_federation(games: [Game]) -> Int {
  claim every game in games { games_against(game.opponent.federation, games) <= result }
  claim games.size == 0
    or any game in games { games_against(game.opponent.federation, games) == result }

  games.map(game => games_against(game.opponent.federation, games)).max() else 0
}

// Lists each foreign federation that the player met, once.
pub spec fn foreign_federations(rules: Rules, own: Federation, games: [Game]) -> [Federation] {
  claim result.all_distinct(each => each)
  claim every each: Federation {
    result.has(each) == (is_foreign(rules, own, each) and games_against(each, games) > 0)
  }

  last = games.last() else return []
  federation = last.opponent.federation
  before = foreign_federations(rules, own, games[..games.size - 1])
  if is_foreign(rules, own, federation) and not before.has(federation) {
    before + [federation]
  } else {
    before
  }
}

pub spec fn is_foreign(rules: Rules, own: Federation, federation: Federation) -> Bool {
  federation != own and not rules.general.federations.not_foreign.has(federation)
}

pub spec fn half_points(games: [Game]) -> Int {
  2 * games.count(game => game.outcome == :win) + games.count(game => game.outcome == :draw)
}

pub spec fn rating(rules: Rules, game: Game) -> Int {
  game.opponent.rating else rules.general.unrated_rating
}

pub spec fn rating_total(rules: Rules, games: [Game]) -> Int {
  games.sum(game => rating(rules, game))
}

// The sum of the opponents' ratings, once the lowest has been raised to the floor.
pub spec fn adjusted_total(rules: Rules, games: [Game]) -> Int {
  total = rating_total(rules, games)
  floor = rules.norm.rating_floor else return total
  lowest = lowest_rating(rules, games) else return total
  total - lowest + max(lowest, floor)
}

spec fn lowest_rating(rules: Rules, games: [Game]) -> Int? {
  claim (result is none) == (games.size == 0)
  claim if result is some(lowest) {
    every game in games { lowest <= rating(rules, game) }
  }

  claim if result is some(lowest) {
    any game in games { lowest == rating(rules, game) }
  }

  last = games.last() else return none
  before = lowest_rating(rules, games[..games.size - 1]) else return rating(rules, last)
  min(before, rating(rules, last))
}

// Says that this is the game whose rating is raised: the lowest, if that's below the floor, and the
// earliest round's if several are as low.
pub spec fn is_raised(rules: Rules, games: [Game], game: Game) -> Bool {
  is_below_floor(rules, game) and games.has(game) and every other in games {
    rating(rules, game) < rating(rules, other)
      or (rating(rules, game) == rating(rules, other) and game.round <= other.round)
  }
}

pub spec fn is_below_floor(rules: Rules, game: Game) -> Bool {
  rules.norm.rating_floor is some(floor) and rating(rules, game) < floor
}

// A quotient, to the nearest whole number. A half goes up.
pub spec fn rounded(dividend: Int, divisor: Int) -> Int {
  claim if dividend >= 0 and divisor > 0 {
    (2 * result - 1) * divisor <= 2 * dividend < (2 * result + 1) * divisor
  }

  if divisor > 0 { (2 * dividend + divisor) / (2 * divisor) } else { 0 }
}

pub spec fn average(rules: Rules, games: [Game]) -> Int {
  rounded(adjusted_total(rules, games), games.size)
}

pub spec fn percent(games: [Game]) -> Int { rounded(100 * half_points(games), 2 * games.size) }

pub spec fn performance(rules: Rules, games: [Game]) -> Int {
  average(rules, games) + (rules.general.rating_differences.get(percent(games)) else 0)
}
