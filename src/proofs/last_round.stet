// Why a better result in the last round can't cost the norm. The same rounds still make one: if the
// last game is among them, only the score changes, and the rating differences never go down.
part of last_round

proof fn better_game_qualifies(
  rules: Rules,
  own: Federation,
  earlier: [Game],
  worse: Game,
  better: Game,
) {
  require better.opponent == worse.opponent, better.outcome.half_points >= worse.outcome.half_points
  require qualifies(rules, own, earlier + [worse])
  claim qualifies(rules, own, earlier + [better])

  before = earlier + [worse]
  after = earlier + [better]
  set_laws.foreign_federations_grow(rules, own, earlier, worse)
  set_laws.foreign_federations_grow(rules, own, earlier, better)

  prove regulations.has_mix(rules, own, after)
  set_laws.performance_is_monotonic(rules, before, after)
}

proof fn better_result_keeps_the_norm(
  rules: Rules,
  event: Event,
  opponent: Opponent,
  worse: Outcome,
  better: Outcome,
) {
  spec before = event.followed_by(worse, opponent)
  spec after = event.followed_by(better, opponent)

  require worse.half_points < better.half_points

  claim if decide(rules, before).is_norm() { decide(rules, after).is_norm() }

  :norm(set) = decide(rules, before) else return
  last = Game { round: event.rounds.size + 1, outcome: worse, opponent }
  if set.games.has(last) {
    earlier = set.games[..set.games.size - 1]
    improved = Game { ..last, outcome: better }
    prove set.games == earlier + [last]
    better_game_qualifies(rules, event.federation, earlier, last, improved)
    prove every game in earlier { event.played_games().has(game) }
    prove every game in earlier + [improved] { after.played_games().has(game) }
    prove earns_norm(rules, after, earlier + [improved])
  } else {
    prove earns_norm(rules, after, set.games)
  }
}
