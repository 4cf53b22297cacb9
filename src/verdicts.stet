// Decides whether an event is a norm, trying every omission that the rules permit.
part proofs/verdicts

import ./assessments { Assessment, Check, assess }
import ./events { Event, Federation, Game, Opponent }
import ./regulations { is_closer, is_contender, is_permitted, performance, qualifies }
import ./rules { Condition, Omissions, Rules, TitleQuota }
import ./search
import ./set_laws

pub type Verdict =
  | norm(Assessment)  // The qualifying set that has the most games.
  | no_norm(Shortfall)
  | no_games

pub data Shortfall {
  all_games: Assessment,
  // A permitted set that has enough games and the right opponents, if one comes closer.
  closest: Assessment?,
}

// Returns whichever of its sets is closer to a norm.
pub fn Shortfall.nearest(self) -> read Assessment { @closest else @all_games }

pub fn Verdict.is_norm(self) -> Bool { self is :norm(_) }

// Says that these games are a norm, and that the rules permit leaving out the event's others.
pub spec fn earns_norm(rules: Rules, event: Event, games: [Game]) -> Bool {
  qualifies(rules, event.federation, games) and is_permitted(rules.general.omissions, event, games)
}

pub spec fn is_permitted_contender(rules: Rules, event: Event, games: [Game]) -> Bool {
  is_contender(rules, event.federation, games)
    and is_permitted(rules.general.omissions, event, games)
}

pub fn decide(rules: Rules, event: Event) -> Verdict {
  claim terminates

  // A certified norm is a real one.
  claim if result is :norm(set) { earns_norm(rules, event, set.games) }
  claim if result is :norm(set) { set.is_accurate(rules, event.federation) }

  // No norm is missed, and none is longer than the one that's certified.
  claim every games: [Game] {
    if earns_norm(rules, event, games) { result is :norm(set) and set.games.size >= games.size }
  }

  // The plain yes or no, which the last round's answer and the exit code rest on, is right too.
  claim result.is_norm() == any games: [Game] { earns_norm(rules, event, games) }

  // Of the norms that are as long, none has a higher performance.
  claim every games: [Game] {
    if earns_norm(rules, event, games) and result is :norm(set) and set.games.size == games.size {
      set.figures.performance >= performance(rules, games)
    }
  }

  // A shortfall is explained on all the games, and on no set that the rules forbid.
  claim if result is :no_norm(shortfall) {
    shortfall.all_games.games == event.played_games()
      and shortfall.all_games.is_accurate(rules, event.federation)
  }

  claim if result is :no_norm(shortfall) and shortfall.closest is some(set) {
    is_permitted(rules.general.omissions, event, set.games)
      and set.is_accurate(rules, event.federation)
  }

  // A second set is shown only if it's closer, and no contender is closer than what's shown.
  claim if result is :no_norm(shortfall) and shortfall.closest is some(set) {
    is_contender(rules, event.federation, set.games)
      and is_closer(rules, event.federation, set.games, event.played_games())
  }

  claim every games: [Game] {
    if is_permitted_contender(rules, event, games) and result is :no_norm(shortfall) {
      not is_closer(rules, event.federation, games, shortfall.nearest().games)
    }
  }

  // A player who has played is always told why there's no norm.
  claim (result is :no_games) == event.played_games().is_empty()

  played = event.played_games()
  proof other_sets_are_shorter(rules.general.omissions, event, played)
  if played.is_empty() { return :no_games }

  all_games = assess(rules, event.federation, played)
  if all_games.is_norm() { return :norm(all_games) }

  sets = assess_candidates(rules, event)
  if best_norm(sets) is some(set) { return :norm(set) }

  closer = sets.filter(set => distance(set) < distance(all_games))
  :no_norm(Shortfall { all_games, closest: closer.min_by(set => distance(set)) })
}

pub proof fn nothing_is_padded_or_hidden(rules: Rules, event: Event) {
  spec verdict = decide(rules, event)

  // The minimum is never made up by a forfeit or a bye.
  claim if verdict is :norm(set) {
    set.games.size >= rules.general.min_games
      and every game in set.games { event.rounds[game.round - 1].result is :win | :draw | :loss }
  }

  // Whatever the rules say, a bad result from before a game that counts is never hidden.
  claim if verdict is :norm(set) {
    every game in event.played_games() {
      if game.outcome != :win and set.games.any(later => later.round > game.round) {
        set.games.has(game)
      }
    }
  }
}

// However often they're met, a few people never pass for more. Name fewer than a quota asks for,
// and every certificate has a title holder who is none of them.
pub proof fn few_never_fill_a_quota(
  rules: Rules,
  event: Event,
  quota: TitleQuota,
  few: [Opponent],
) {
  require quota == rules.general.title_holders or quota == rules.norm.senior_title_holders
  require few.size < quota.min_count

  claim if decide(rules, event) is :norm(set) {
    any game in set.games {
      regulations.is_holder(quota, game.opponent)
        and few.all(person => not regulations.is_same_person(person, game.opponent))
    }
  }

  :norm(set) = decide(rules, event) else return
  prove regulations.holds(:different_title_holders, rules, event.federation, set.games)
  prove regulations.holds(:different_senior_title_holders, rules, event.federation, set.games)
  set_laws.holders_are_among(quota, set.games, few)
}

fn assess_candidates(rules: Rules, event: Event) -> List<Assessment> {
  claim every set in result {
    is_permitted(rules.general.omissions, event, set.games)
      and set.is_accurate(rules, event.federation)
      and is_contender(rules, event.federation, set.games)
      and set.is_norm() == qualifies(rules, event.federation, set.games)
  }

  claim every games: [Game] {
    if earns_norm(rules, event, games) {
      any set in result {
        set.is_norm()
          and set.games.size == games.size
          and set.figures.performance >= performance(rules, games)
      }
    }
  }

  claim every games: [Game] {
    if is_permitted_contender(rules, event, games) {
      any set in result { not is_closer(rules, event.federation, games, set.games) }
    }
  }

  candidates(rules, event).map(games => assess(rules, event.federation, games))
}

// A longer norm is worth more, since a title needs a total number of games.
fn best_norm(sets: [Assessment]) -> Assessment? {
  claim if result is some(best) { sets.has(best) and best.is_norm() }
  claim every set in sets {
    if set.is_norm() {
      result is some(best)
        and best.games.size >= set.games.size
        and (best.games.size > set.games.size
          or best.figures.performance >= set.figures.performance)
    }
  }

  sets.filter(set => set.is_norm()).max_by(set => (set.games.size, set.figures.performance))
}

// Returns the strongest set of each size, for each place where the event may be cut short.
fn candidates(rules: Rules, event: Event) -> List<List<Game>> {
  claim every games in result { is_permitted_contender(rules, event, games) }

  claim every games: [Game] {
    if is_permitted_contender(rules, event, games) {
      has_match(rules, event.federation, result, games)
    }
  } by {
    permitted_set_has_a_pool(rules.general.omissions, event, event.played_games(), games)
  }

  omissions = rules.general.omissions
  played = event.played_games()
  var sets = List<List<Game>>()
  for end in 1..played.size + 1 {
    invariant every done in 1..end {
      if is_worth_ending_at(omissions, played, done) {
        covers(rules, event.federation, sets, played[..done])
      }
    }

    if is_worth_ending_at(omissions, played, end) {
      found = strongest_sets(rules, event.federation, played[..end])
      prove every games in found { is_permitted(omissions, event, games) } by {
        thinned_pool_is_permitted(omissions, event, played, end, games)
      }

      sets.append(found)
    }
  }

  sets
}

fn strongest_sets(rules: Rules, own: Federation, pool: [Game]) -> List<List<Game>> {
  proved require pool.all_distinct(game => game.round)
  claim every games in result { is_contender_from(rules, own, pool, games) }

  claim covers(rules, own, result, pool)

  var sets = List<List<Game>>()
  for size in 1..pool.size + 1 {
    invariant every other: [Game] {
      if other.size < size and is_contender_from(rules, own, pool, other) {
        has_match(rules, own, sets, other)
      }
    }

    if size < rules.general.min_games { continue }

    found = search.strongest_set(rules, own, pool, size) else continue
    prove every other: [Game] {
      if other.size == size and is_contender_from(rules, own, pool, other) {
        is_as_strong(rules, own, found, other)
      }
    } by {
      score_follows_from_size(rules.general.omissions, pool, other)
      score_follows_from_size(rules.general.omissions, pool, found)  // So the scores are equal.
    }

    sets.push(found)
  }

  sets
}

// Ending just before a game that can be left out anyway gives no new sets.
fn is_worth_ending_at(omissions: Omissions, played: [Game], end: Size) -> Bool {
  end == played.size or (omissions.later_rounds and not omissions.may_omit_singly(played[end]))
}

// How far a set is from a norm: by how many conditions, and then by how much in all.
fn distance(set: Assessment) -> (Int, Int) {
  claim every rules: Rules {
    every own: Federation {
      if set.is_accurate(rules, own) {
        result.0 == regulations.unmet_count(rules, own, set.games)
          and result.1 == regulations.total_shortfall(rules, own, set.games)
      }
    }
  } by {
    checks_add_up(rules, own, set.games, set.checks)
  }

  (set.unmet().size, set.checks.sum(check => check.shortfall()))
}
