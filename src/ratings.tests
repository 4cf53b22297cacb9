import ./samples { games, sample_rules }

fn gm_figures(lines: [Str]) -> Figures { figures(sample_rules("GM"), games(lines)) }

test "the lowest average that each score out of nine allows gives exactly 2600" {
  (half_points, average) = each(
    (14, 2380),
    (13, 2434),
    (12, 2475),
    (11, 2520),
    (10, 2557),
    (9, 2600),
    (8, 2643),
    (7, 2680),
  )
  played = games(List.filled(9, "loss {average} SWE"[..]))
  scored = played.map(game => {
    left = half_points - 2 * (game.round - 1)
    Game { ..game, outcome: if left >= 2 { :win } else if left == 1 { :draw } else { :loss } }
  })

  expect figures(sample_rules("GM"), scored).performance == 2600
}

test "half a rating point and half a percent round up, and less rounds down" {
  expect gm_figures(["win 2379 SWE", "win 2380 SWE"]).average == 2380
  expect gm_figures(["win 2379 SWE", "win 2379 SWE", "win 2380 SWE"]).average == 2379
  expect gm_figures(["draw 2400 SWE", "loss 2400 SWE", "loss 2400 SWE", "loss 2400 SWE"]).percent
    == 13
  expect gm_figures(["win 2400 SWE", "loss 2400 SWE", "loss 2400 SWE"]).percent == 33
}

test "only the lowest rating is raised to the floor" {
  result = gm_figures(["draw 2100 SWE", "draw 1900 SWE", "draw 1900 SWE", "draw 2600 SWE"])
  expect result.adjustment == Adjustment { round: 2, from: 1900, to: 2200 }
  expect result.average == 2200
}

test "of equal lowest ratings the earliest round's is raised, however the games are listed" {
  played = games(["draw 2600 SWE", "win 1900 SWE", "loss 1900 DEN", "win 1900 FIN"])
  expect figures(sample_rules("GM"), each(played, played.reversed())).adjustment?.round == 2
}

test "a rating at the floor isn't raised, and nor is any if there's no floor" {
  expect gm_figures(["win 2200 SWE"]).adjustment is none

  var rules = sample_rules("GM")
  rules.norm.rating_floor = none
  expect figures(rules, games(["draw 1900 SWE"])).average == 1900
}

test "an unrated opponent gets the rules' rating, which can then be raised" {
  result = gm_figures(["draw unrated SWE", "draw unrated SWE"])
  expect result.adjustment == Adjustment { round: 1, from: 1400, to: 2200 }
  expect result.average == 1800
}
