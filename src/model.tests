// A slow and obvious checker that tries every subset of an event's rounds, and random cases to
// compare it on. It calls none of the library's logic.
import random { Rng }
import ./events { Event, Federation, Opponent, Rating, Round, RoundResult, Title }
import ./rules { Condition, Count, Omissions, RatingDifference, Rules, Share, TitleQuota }
import ./samples { sample_rules }

// One line of a certificate. The shortfall is 0 if the condition is met.
pub data Line { condition: Condition, actual: Int, limit: Int, shortfall: Int }

// All that a certificate says of one set. A raised rating is given as (round, from, to).
pub data Sheet { rounds: List<Int>, raised: (Int, Int, Int)?, lines: List<Line> }

pub fn Sheet.is_norm(self) -> Bool { @lines.all(line => line.shortfall == 0) }

pub fn Sheet.is_contender(self) -> Bool {
  @lines.all(line => line.shortfall == 0 or line.condition is :score | :average | :performance)
}

pub fn Sheet.performance(self) -> Int { @lines[@lines.size - 1].actual }

pub fn Sheet.distance(self) -> (Int, Int) {
  (@lines.count(line => line.shortfall > 0), @lines.sum(line => line.shortfall))
}

pub fn all_norms(rules: Rules, event: Event) -> List<Sheet> {
  permitted_sets(rules, event).filter(sheet => sheet.is_norm())
}

// Returns a sheet for each set that the rules permit. The last has all the games.
pub fn permitted_sets(rules: Rules, event: Event) -> List<Sheet> {
  played = event.rounds.filter(round => round.result is :win | :draw | :loss)
  var sheets = List<Sheet>()
  for mask in 1..(1 << played.size) {
    var kept = List<Round>(), is_permitted = true
    for at, round in played {
      if ((mask >> at) & 1) == 1 {
        kept.push(round)
        continue
      }

      as_win = rules.general.omissions.wins and round.result == :win
      as_later_round = rules.general.omissions.later_rounds and (mask >> at) == 0
      if not (as_win or as_later_round) { is_permitted = false }
    }

    if is_permitted { sheets.push(sheet_for(rules, event.federation, kept)) }
  }

  sheets
}

fn sheet_for(rules: Rules, own: Str, kept: [Round]) -> Sheet {
  general = rules.general
  n = kept.size
  opponents = kept.filter_map(round => round.opponent)
  half_points = kept.sum(round => match round.result {
    :win => 2
    :draw => 1
    else => 0
  })

  var ratings = opponents.map(opponent => Int(opponent.rating else general.unrated_rating))
  var weakest = 0, raised: (Int, Int, Int)? = none
  for at, rating in ratings {
    if rating < ratings[weakest] { weakest = at }
  }

  if rules.norm.rating_floor is some(floor) and ratings[weakest] < floor {
    raised = (kept[weakest].round, ratings[weakest], Int(floor))
    ratings[weakest] = floor
  }

  average = nearest(ratings.sum(), n)
  performance = average + general.rating_differences[nearest(50 * half_points, n)]

  var by_federation = Map<Text, Int>()
  for opponent in opponents { by_federation.increment(opponent.federation) }
  limits = general.federations
  foreign = by_federation.count((name, _) => name != own and not limits.not_foreign.has(name))
  largest = by_federation.values().max() else panic("a set has a game")

  seniors = rules.norm.senior_title_holders
  lines: List<Line?> = [
    at_least(:games, n, general.min_games),
    at_least(:score, half_points, fewest(2 * n, general.min_score)),
    titles_line(:title_holders, opponents, general.title_holders),
    people_line(:different_title_holders, opponents, general.title_holders),
    titles_line(:senior_title_holders, opponents, seniors),
    people_line(:different_senior_title_holders, opponents, seniors),
    at_least(:foreign_federations, foreign, limits.min_foreign),
    at_most(:own_federation, by_federation.get(own) else 0, most(n, limits.max_own_share)),
    at_most(:single_federation, largest, most(n, limits.max_single_share)),
    at_least(:average, average, rules.norm.min_average),
    at_least(:performance, performance, rules.norm.min_performance),
  ]

  Sheet { rounds: kept.map(round => round.round), raised, lines: lines.filter_map(line => line) }
}

fn titles_line(condition: Condition, opponents: [Opponent], quota: TitleQuota) -> Line {
  holders = opponents.count(opponent => quota.titles.any(title => opponent.titles.has(title)))
  at_least(condition, holders, max(quota.min_count, fewest(opponents.size, quota.min_share)))
}

// There's such a line only if more games than people fill the quota.
fn people_line(condition: Condition, opponents: [Opponent], quota: TitleQuota) -> Line? {
  if people(opponents, quota) == titles_line(condition, opponents, quota).actual { return none }
  at_least(condition, people(opponents, quota), quota.min_count)
}

// Counts the opponents who hold one of the quota's titles, without counting anyone again.
pub fn people(opponents: [Opponent], quota: TitleQuota) -> Int {
  var counted = List<Opponent>()
  for opponent in opponents {
    is_counted = opponent.name != ""
      and counted.any(
        other => other.name == opponent.name and other.federation == opponent.federation
      )
    if not is_counted and quota.titles.any(title => opponent.titles.has(title)) {
      counted.push(opponent)
    }
  }

  counted.size
}

fn at_least(condition: Condition, actual: Int, limit: Int) -> Line {
  Line { condition, actual, limit, shortfall: if actual < limit { limit - actual } else { 0 } }
}

fn at_most(condition: Condition, actual: Int, limit: Int) -> Line {
  Line { condition, actual, limit, shortfall: if actual > limit { actual - limit } else { 0 } }
}

fn fewest(total: Int, share: Share) -> Int {
  var count = 0
  while compare(count, total, share) < 0 { count += 1 }
  count
}

fn most(total: Int, share: Share) -> Int {
  var count = total
  while compare(count, total, share) > 0 { count -= 1 }
  count
}

// The sign says whether count/total is below, at or above the share.
fn compare(count: Int, total: Int, share: Share) -> Int {
  count * share.whole - total * share.parts
}

fn nearest(total: Int, n: Int) -> Int { total / n + Int(2 * (total % n) >= n) }

pub fn pick<T: Copy>(edit rng: Rng, choices: [T]) -> T { choices[rng.below(choices.size)] }

// The limits are low enough that a short event often has a norm, and often needs omissions for it.
pub fn random_rules(edit rng: Rng) -> Rules {
  var rules = sample_rules(pick(edit rng, ["GM", "IM", "WGM"]))
  edit general = rules.general
  general.min_games = Count(rng.below(7))
  general.omissions = Omissions { wins: rng.below(5) > 0, later_rounds: rng.below(3) > 0 }
  general.federations.min_foreign = Count(rng.below(4))
  general.federations.max_own_share.parts = pick(edit rng, [1, 3, 5])
  general.federations.max_single_share.parts = pick(edit rng, [1, 2, 2, 3])
  rules.norm.senior_title_holders.min_count = Count(rng.below(4))
  rules.norm.rating_floor = if rng.below(4) == 0 { none } else { Rating(2100 + rng.below(300)) }
  rules
}

// Also varies what `random_rules` takes from the sample, out to what no real rule book would say.
pub fn odd_rules(edit rng: Rng) -> Rules {
  var rules = random_rules(edit rng)
  flags: List<List<Federation>> = [[], ["NOR"], ["FID", "SWE"]]
  edit general = rules.general
  general.min_score = random_share(edit rng)
  general.unrated_rating = Rating(pick(edit rng, [1, 2100, 2500, 9999]))
  general.title_holders = random_quota(edit rng)
  general.federations.not_foreign = pick(edit rng, flags)

  // Wide steps make different scores tie, and a steep table makes a performance negative.
  width = pick(edit rng, [1, 25, 101])
  slope = pick(edit rng, [8, 150])
  general.rating_differences =
    List.filled_by(101, percent => { RatingDifference(slope * (percent / width * width - 50)) })

  rules.norm.senior_title_holders = random_quota(edit rng)
  rules.norm.min_average = Rating(pick(edit rng, [1, 2200, 2350]))
  rules.norm.min_performance = Rating(pick(edit rng, [1, 2300, 2600]))
  if rng.below(8) == 0 { rules.norm.rating_floor = 9999 }
  rules
}

// Half of them ask for nothing, or too few cases would have a norm.
fn random_share(edit rng: Rng) -> Share {
  if rng.below(2) == 0 { return Share { parts: 0, whole: 7 } }
  text = pick(edit rng, ["1/10000", "1/3", "2/4", "9999/10000", "1/1"])
  Share.read(text) else panic("these are all shares")
}

fn random_quota(edit rng: Rng) -> TitleQuota {
  titles: List<List<Title>> = [[], [:gm, :gm], [:cm, :wgm, :gm], Title.all.map(title => title)]
  TitleQuota {
    titles: pick(edit rng, titles),
    min_share: random_share(edit rng),
    min_count: Count(rng.below(2)),
  }
}

pub fn random_opponent(edit rng: Rng) -> Opponent {
  titles: List<List<Title>> = [[], [], [:cm], [:fm], [:im], [:gm], [:gm], [:fm, :wgm]]
  Opponent {
    rating: if rng.below(8) == 0 { none } else { Rating(1900 + 25 * rng.below(34) + rng.below(2)) },
    titles: pick(edit rng, titles),
    federation: pick(edit rng, ["NOR", "NOR", "SWE", "SWE", "DEN", "FIN", "FID"]),
  }
}

pub fn random_event(edit rng: Rng, max_rounds: Int) -> Event {
  results: List<RoundResult> = List.filled(9, RoundResult.win)
    + [:draw, :draw, :loss, :loss, :forfeit_win, :forfeit_loss, :bye]
  var rounds = List<Round>()
  for round in 1..=rng.below(max_rounds + 1) {
    rounds.push(Round {
      round,
      result: pick(edit rng, results),
      opponent: random_opponent(edit rng),
    })
  }

  Event { player: "Ada", federation: "NOR", rounds }
}

// The opponents have no names and are of only a few kinds, so that ratings and whole sets tie.
pub fn repetitive_event(edit rng: Rng, max_rounds: Int) -> Event {
  field = List.filled_by(1 + rng.below(4), _ => random_opponent(edit rng))
  event = random_event(edit rng, max_rounds)
  Event {
    ..event,
    federation: pick(edit rng, ["NOR", "FID", "ISL"]),
    rounds: event.rounds.map(round => Round { ..round, opponent: pick(edit rng, field) }),
  }
}

// Both quotas ask for several people.
pub fn rematch_rules(edit rng: Rng) -> Rules {
  var rules = if rng.below(4) == 0 { odd_rules(edit rng) } else { random_rules(edit rng) }
  rules.general.title_holders.min_count = Count(rng.below(5))
  rules.norm.senior_title_holders.min_count = Count(rng.below(4))
  rules
}

// There are few names and federations, so many of these are the same person with another rating or
// title. Others are namesakes from different federations, or have no name.
pub fn familiar_opponent(edit rng: Rng) -> Opponent {
  Opponent {
    ..random_opponent(edit rng),
    name: pick(edit rng, ["Berg", "Berg", "Berg", "Dahl", "Dahl", "berg", ""]),
    federation: pick(edit rng, ["NOR", "SWE", "SWE", "DEN"]),
  }
}

pub fn rematch_event(edit rng: Rng, max_rounds: Int) -> Event {
  event = random_event(edit rng, max_rounds)
  Event {
    ..event,
    rounds: event.rounds.map(round => Round { ..round, opponent: familiar_opponent(edit rng) }),
  }
}
