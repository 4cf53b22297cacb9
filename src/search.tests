import ./samples { bare_norm, games, sample_rules }

// Returns the rounds that the strongest set of that size leaves out.
fn omitted(lines: [Str], size: Size = 9, rules: Rules = sample_rules("GM")) -> List<Int>? {
  pool = games(lines)
  kept = try strongest_set(rules, "NOR", pool, size)
  pool.filter(game => not kept.has(game)).map(game => game.round)
}

test "the win against the weakest opponent goes first" {
  expect omitted(bare_norm() + ["win 2100 FIN"]) == [10]
  expect omitted(bare_norm() + ["win 2210 FIN"]) == [1]
  expect omitted(bare_norm() + ["win 2100 FIN GM"], size: 10) == []
}

test "a weak opponent stays if the mix needs their title or federation" {
  var lines = bare_norm() + ["win 2260 FIN"]
  lines[6] = "win 2100 SWE GM"
  expect omitted(lines) == [1]

  lines = bare_norm() + ["win 2100 FIN"]
  lines[7] = "draw 2520 SWE GM"
  lines[8] = "draw 2540 SWE GM"
  expect omitted(lines) == [1]
}

test "a stronger opponent goes if there are too many from their federation" {
  var lines = bare_norm() + ["win 2450 NOR FM"]
  lines[0] = "win 2230 NOR"
  lines[5] = "win 2100 SWE IM"
  expect omitted(lines) == [1]
}

test "sets are compared after the floor is applied" {
  // The last two places need a title holder and a second foreign federation.
  draws = List.filled(4, "draw 2500 SWE GM"[..]) + List.filled(3, "draw 2400 NOR"[..])
  lines = draws + ["win unrated FIN FM", "win 2500 SWE", "win 2300 SWE FM", "win 2300 FIN"]
  expect omitted(lines) == [10, 11]

  var rules = sample_rules("GM")
  rules.norm.rating_floor = none
  expect omitted(lines, rules: rules) == [8, 9]
}

test "there's no set if a draw or a loss would have to go, or wins may not" {
  expect omitted(List.filled(7, "draw 2600 SWE GM"[..]) + bare_norm()[6..]) is none

  var rules = sample_rules("GM")
  rules.general.omissions.wins = false
  expect omitted(bare_norm() + ["win 2100 FIN"], rules: rules) is none
}
