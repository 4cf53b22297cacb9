// Decides whether an event is a norm, trying every omission that the rules permit.
import ./assessments { Assessment, assess }
import ./events { Event, Game }
import ./regulations
import ./rules { Omissions, Rules }
import ./search

pub type Verdict =
  | norm(Assessment)  // The qualifying set that has the most games.
  | no_norm(Shortfall)
  | no_games

pub data Shortfall {
  all_games: Assessment,
  // A permitted set that has enough games and the right opponents, if one comes closer.
  closest: Assessment?,
}

pub fn Verdict.is_norm(self) -> Bool { self is :norm(_) }

pub fn decide(rules: Rules, event: Event) -> Verdict {
  claim if result is :norm(set) {
    regulations.qualifies(rules, event.federation, set.games)
      and regulations.is_permitted(rules.general.omissions, event, set.games)
  }

  claim if regulations.qualifies(rules, event.federation, event.played_games()) {
    result is :norm(set) and set.games == event.played_games()
  }

  played = event.played_games()
  if played.is_empty() { return :no_games }

  all_games = assess(rules, event.federation, played)
  if all_games.is_norm() { return :norm(all_games) }

  sets = candidates(rules, event).map(games => assess(rules, event.federation, games))
  if sets.filter(set => set.is_norm()).max_by(set => merit(set)) is some(set) { return :norm(set) }

  closer = sets.filter(set => distance(set) < distance(all_games))
  :no_norm(Shortfall { all_games, closest: closer.min_by(set => distance(set)) })
}

// Returns the strongest set of each size, for each place where the event may be cut short.
fn candidates(rules: Rules, event: Event) -> List<List<Game>> {
  claim every games in result {
    not games.is_empty() and regulations.is_permitted(rules.general.omissions, event, games)
  }

  omissions = rules.general.omissions
  played = event.played_games()
  var sets = List<List<Game>>()
  for end in 1..played.size + 1 {
    if not is_worth_ending_at(omissions, played, end) { continue }

    for size in max(1, rules.general.min_games)..end + 1 {
      games = search.strongest_set(rules, event.federation, played[..end], size) else continue
      sets.push(games)
    }
  }

  sets
}

// Ending just before a game that can be left out anyway gives no new sets.
fn is_worth_ending_at(omissions: Omissions, played: [Game], end: Size) -> Bool {
  end == played.size or (omissions.later_rounds and not omissions.may_omit_singly(played[end]))
}

// How far a set is from a norm: by how many conditions, and then by how much in all.
fn distance(set: Assessment) -> (Int, Int) {
  (set.unmet().size, set.checks.sum(check => check.shortfall()))
}

// A longer norm is worth more, since a title needs a total number of games.
fn merit(set: Assessment) -> (Int, Int) { (set.games.size, set.figures.performance) }
