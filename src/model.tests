// A slow and obvious checker that tries every subset of an event's rounds, and random cases to
// compare it on. It calls none of the library's logic.
import random { Rng }
import ./events { Event, Opponent, Rating, Round, RoundResult, Title }
import ./rules { Count, Omissions, Rules, Share, TitleQuota }
import ./samples { sample_rules }

// Returns the round numbers of each permitted set that's a norm.
pub fn all_norms(rules: Rules, event: Event) -> List<List<Int>> {
  played = event.rounds.filter(round => round.result is :win | :draw | :loss)
  var norms = List<List<Int>>()
  for mask in 1..(1 << played.size) {
    var kept = List<Round>(), is_permitted = true
    for at, round in played {
      if ((mask >> at) & 1) == 1 {
        kept.push(round)
        continue
      }

      as_win = rules.general.omissions.wins and round.result == :win
      as_later_round = rules.general.omissions.later_rounds and (mask >> at) == 0
      if not (as_win or as_later_round) { is_permitted = false }
    }

    if is_permitted and is_norm(rules, event.federation, kept) {
      norms.push(kept.map(round => round.round))
    }
  }

  norms
}

fn is_norm(rules: Rules, own: Str, kept: [Round]) -> Bool {
  general = rules.general
  n = kept.size
  opponents = kept.filter_map(round => round.opponent)
  half_points = kept.sum(round => match round.result {
    :win => 2
    :draw => 1
    else => 0
  })

  var ratings = opponents.map(opponent => Int(opponent.rating else general.unrated_rating)).sorted()
  if rules.norm.rating_floor is some(floor) and ratings[0] < floor { ratings[0] = floor }
  average = nearest(ratings.sum(), n)
  performance = average + general.rating_differences[nearest(50 * half_points, n)]

  var by_federation = Map<Text, Int>()
  for opponent in opponents { by_federation.increment(opponent.federation) }
  limits = general.federations
  foreign = by_federation.count((name, _) => name != own and not limits.not_foreign.has(name))

  n >= general.min_games
    and compare(half_points, 2 * n, general.min_score) >= 0
    and has_titles(opponents, general.title_holders)
    and has_titles(opponents, rules.norm.senior_title_holders)
    and foreign >= limits.min_foreign
    and compare(by_federation.get(own) else 0, n, limits.max_own_share) <= 0
    and by_federation.all((_, count) => compare(count, n, limits.max_single_share) <= 0)
    and average >= rules.norm.min_average
    and performance >= rules.norm.min_performance
}

fn has_titles(opponents: [Opponent], quota: TitleQuota) -> Bool {
  holders = opponents.count(opponent => quota.titles.any(title => opponent.titles.has(title)))
  holders >= quota.min_count and compare(holders, opponents.size, quota.min_share) >= 0
}

// The sign says whether count/total is below, at or above the share.
fn compare(count: Int, total: Int, share: Share) -> Int {
  count * share.whole - total * share.parts
}

fn nearest(total: Int, n: Int) -> Int { total / n + Int(2 * (total % n) >= n) }

fn pick<T: Copy>(edit rng: Rng, choices: [T]) -> T { choices[rng.below(choices.size)] }

// The limits are low enough that a short event often has a norm, and often needs omissions for it.
pub fn random_rules(edit rng: Rng) -> Rules {
  var rules = sample_rules(pick(edit rng, ["GM", "IM", "WGM"]))
  edit general = rules.general
  general.min_games = Count(rng.below(7))
  general.omissions = Omissions { wins: rng.below(5) > 0, later_rounds: rng.below(3) > 0 }
  general.federations.min_foreign = Count(rng.below(4))
  general.federations.max_own_share.parts = pick(edit rng, [1, 3, 5])
  general.federations.max_single_share.parts = pick(edit rng, [1, 2, 2, 3])
  rules.norm.senior_title_holders.min_count = Count(rng.below(4))
  rules.norm.rating_floor = if rng.below(4) == 0 { none } else { Rating(2100 + rng.below(300)) }
  rules
}

pub fn random_opponent(edit rng: Rng) -> Opponent {
  titles: List<List<Title>> = [[], [], [:cm], [:fm], [:im], [:gm], [:gm], [:fm, :wgm]]
  Opponent {
    rating: if rng.below(8) == 0 { none } else { Rating(1900 + 25 * rng.below(34) + rng.below(2)) },
    titles: pick(edit rng, titles),
    federation: pick(edit rng, ["NOR", "NOR", "SWE", "SWE", "DEN", "FIN", "FID"]),
  }
}

pub fn random_event(edit rng: Rng, max_rounds: Int) -> Event {
  results: List<RoundResult> = List.filled(9, RoundResult.win)
    + [:draw, :draw, :loss, :loss, :forfeit_win, :forfeit_loss, :bye]
  var rounds = List<Round>()
  for round in 1..=rng.below(max_rounds + 1) {
    rounds.push(Round {
      round,
      result: pick(edit rng, results),
      opponent: random_opponent(edit rng),
    })
  }

  Event { player: "Ada", federation: "NOR", rounds }
}
