import random
import ./events { Round, RoundResult }
import ./model
import ./samples { bare_norm, event, opponent, sample_rules }

// The player has 6.5 out of 8, and has met two GMs.
fn needed_in_round_nine(against: Str) -> Outcome? {
  outlook(sample_rules("GM"), event(bare_norm()[..8]), opponent(against)).needed()
}

test "the result that's needed depends on the opponent's rating, to the point" {
  expect needed_in_round_nine("2536 DEN GM") == :draw
  expect needed_in_round_nine("3022 DEN GM") == :loss
  expect needed_in_round_nine("3021 DEN GM") == :draw
}

test "not even a win helps if the opponent leaves the average or the mix short" {
  expect needed_in_round_nine(each("2535 DEN GM", "2700 DEN IM", "2700 NOR GM")) is none
}

test "a win is needed if a draw leaves the performance short" {
  var lines = bare_norm()
  lines[4] = "draw 2400 NOR FM"
  expect outlook(sample_rules("GM"), event(lines[..8]), opponent("2540 DEN GM")).needed() == :win
}

test "a ninth game has to be played, even if it may be lost" {
  result = outlook(sample_rules("GM"), event(bare_norm()[..8]), opponent("3022 DEN GM"))
  expect result.lost.is_norm() and not result.unplayed.is_norm()
}

test "a norm that's already made is safe only if later rounds may be left out" {
  var rules = sample_rules("GM")
  so_far = event(bare_norm())
  expect outlook(rules, so_far, opponent("2000 FIN")).needed() == :loss

  rules.general.omissions.later_rounds = false
  expect outlook(rules, so_far, opponent("2000 FIN")).needed() == :win

  rules.general.omissions.wins = false
  result = outlook(rules, so_far, opponent("2000 FIN"))
  expect result.needed() is none and result.unplayed.is_norm()
}

// Compares each result with the model, and returns the one that's needed.
fn compare_with_model(rules: Rules, so_far: Event, proposed: Opponent) -> Outcome? {
  needed = outlook(rules, so_far, proposed).needed()
  for half_points, result in [RoundResult.loss, RoundResult.draw, RoundResult.win] {
    last = Round { round: so_far.rounds.size + 1, result, opponent: proposed }
    norms = model.all_norms(rules, Event { ..so_far, rounds: so_far.rounds + [last] })
    expect (norms.size > 0) == (needed is some(least) and half_points >= least.half_points)
  }

  needed
}

test "the result that's needed, and every better one, is a norm by trying every subset" {
  var rng = random.new(7), seen = Set<Outcome?>()
  for _ in 0..1500 {
    rules = model.random_rules(edit rng)
    so_far = model.random_event(edit rng, max_rounds: 9)
    seen.add(compare_with_model(rules, so_far, model.random_opponent(edit rng)))
  }

  expect seen.size == 4
}

test "the result that's needed is exact when opponents repeat, the last one too" {
  var rng = random.new(29), seen = Set<Outcome?>()
  for _ in 0..1500 {
    rules = model.rematch_rules(edit rng)
    so_far = model.rematch_event(edit rng, max_rounds: 9)
    seen.add(compare_with_model(rules, so_far, model.familiar_opponent(edit rng)))
  }

  expect seen.size == 4
}
