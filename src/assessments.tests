import ./samples { bare_norm, bare_norm_with, games, sample_rules }

fn shortfalls(played: [Game], own: Federation = "NOR") -> List<(Condition, Int)> {
  assess(sample_rules("GM"), own, played).unmet().map(check => (check.condition, check.shortfall()))
}

test "a set that's exactly on the limits is a norm" {
  assessment = assess(sample_rules("GM"), "NOR", games(bare_norm()))
  expect assessment.is_norm()
  expect assessment.checks.map(check => (check.actual, check.limit))
    == [(9, 9), (14, 7), (5, 5), (3, 3), (2, 2), (5, 5), (5, 6), (2380, 2380), (2600, 2600)]
}

test "one step past a limit names that condition and no other" {
  expect shortfalls(bare_norm_with(5, "win 2400 NOR CM")) == [(:title_holders, 1)]
  expect shortfalls(bare_norm_with(7, "loss 2500 SWE IM")) == [(:senior_title_holders, 1)]
  expect shortfalls(bare_norm_with(6, "win 2440 NOR IM")) == [(:own_federation, 1)]
  expect shortfalls(bare_norm_with(9, "loss 2540 DEN GM")) == [(:performance, 54)]
}

test "a win by forfeit is neither a game nor a point" {
  // That leaves 6 out of 8 against 2403, which is a performance of 2596.
  expect shortfalls(bare_norm_with(1, "forfeit_win 2200 NOR")) == [(:games, 1), (:performance, 4)]
}

test "a high score doesn't make up for a low average, nor a high average for a low score" {
  expect shortfalls(bare_norm_with(7, "win 2495 SWE GM")) == [(:average, 1)]
  expect shortfalls(games([
    "win 2800 SWE GM", "win 2800 SWE GM", "win 2800 SWE GM",
    "loss 2800 DEN GM", "loss 2800 DEN GM", "loss 2800 DEN GM",
    "loss 2800 FIN GM", "loss 2800 FIN GM", "loss 2800 FIN GM",
  ])) == [(:score, 1)]
}

test "a flag that the rules exclude isn't a foreign federation" {
  lines = bare_norm().map(line => line.replace("DEN", "FID"))
  expect shortfalls(games(lines.map(line => line[..]))) == [(:foreign_federations, 1)]
}

test "a foreign federation is capped too" {
  lines = bare_norm().map(line => line.replace("SWE", "NOR"))
  expect shortfalls(games(lines.map(line => line[..])), own: "FIN") == [(:single_federation, 1)]
}

test "an opponent with two titles is one title holder, and either title can count" {
  expect shortfalls(bare_norm_with(7, "loss 2500 SWE WGM GM")) == []
  expect assess(sample_rules("GM"), "NOR", bare_norm_with(7, "loss 2500 SWE WGM GM")).checks
    == assess(sample_rules("GM"), "NOR", games(bare_norm())).checks
}
