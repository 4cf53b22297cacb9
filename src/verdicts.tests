import random
import ./model { Line, Sheet }
import ./rules { Condition }
import ./samples { bare_norm, double_round_robin, sample_rules }

fn gm_verdict(lines: [Str], wins: Bool = true, later_rounds: Bool = true) -> Verdict {
  var rules = sample_rules("GM")
  rules.general.omissions = Omissions { wins, later_rounds }
  decide(rules, samples.event(lines))
}

fn Verdict.rounds(self) -> List<Int>? {
  if self is :norm(set) { set.games.map(game => game.round) } else { none }
}

fn Assessment.unmet_conditions(self) -> List<Condition> { @unmet().map(check => check.condition) }

fn unmet_without(lines: [Str], round: Int) -> List<Condition> {
  kept = samples.event(lines).played_games().filter(game => game.round != round)
  assess(sample_rules("GM"), "NOR", kept).unmet_conditions()
}

test "a win that spoils the average is left out only if the rules allow it" {
  lines = ["win 1900 FIN GM"[..]] + bare_norm()
  expect gm_verdict(lines).rounds() == [2, 3, 4, 5, 6, 7, 8, 9, 10]
  expect not gm_verdict(lines, wins: false).is_norm()
}

test "the rounds after a norm are left out only if the rules allow it" {
  lines = bare_norm() + ["loss 2500 FIN GM", "draw 2500 FIN GM"]
  expect gm_verdict(lines).rounds() == [1, 2, 3, 4, 5, 6, 7, 8, 9]
  expect not gm_verdict(lines, later_rounds: false).is_norm()
}

test "both kinds of omission can be needed at once" {
  lines = ["win 1900 FIN"[..], "bye"] + bare_norm() + ["loss 2300 FIN"]
  expect gm_verdict(lines).rounds() == [3, 4, 5, 6, 7, 8, 9, 10, 11]
  expect not gm_verdict(lines, wins: false).is_norm()
  expect not gm_verdict(lines, later_rounds: false).is_norm()
}

test "an early loss or draw is never left out" {
  expect not gm_verdict([each("loss 2300 FIN GM", "draw 2300 FIN GM")[..]] + bare_norm()).is_norm()
}

test "the longest norm is certified" {
  lines = bare_norm() + ["win 2500 FIN GM", "loss 2200 FIN"]
  expect gm_verdict(lines).rounds() == [1, 2, 3, 4, 5, 6, 7, 8, 9, 10]
}

test "of two norms that are as long, the one with the higher performance is certified" {
  // Ten games would need a fourth GM, so round 1 or round 10 has to go. The first nine give 2607.
  first_nine = bare_norm()[..8] + ["draw 2600 DEN GM"]
  lower = first_nine + ["draw 2680 FIN IM"]   // The last nine give 2606.
  higher = first_nine + ["draw 2698 FIN IM"]  // The last nine give 2608.
  expect unmet_without(each(lower, higher), round: each(1, 10)) == []

  expect gm_verdict(lower).rounds() == [1, 2, 3, 4, 5, 6, 7, 8, 9]
  expect gm_verdict(higher).rounds() == [2, 3, 4, 5, 6, 7, 8, 9, 10]
}

test "conditions that only hold on different sets aren't a norm" {
  // With round 7 there are three GMs, and without it the average is high enough.
  var lines = bare_norm() + ["win 2520 SWE IM"]
  lines[0] = "draw 2200 NOR"
  lines[6] = "win 2200 SWE GM"
  expect gm_verdict(lines) is :no_norm(_)

  expect unmet_without(lines, round: 2) == [:average]
  expect unmet_without(lines, round: 7) == [:senior_title_holders]
}

test "an unplayed game doesn't make up the number" {
  var lines = bare_norm()
  lines[0] = each("forfeit_win 2700 FIN GM", "forfeit_loss 2700 FIN GM", "bye")
  lines[6] = "win 2500 SWE GM"
  :no_norm(shortfall) = gm_verdict(lines) else panic("eight games aren't a norm")
  expect shortfall.all_games.unmet_conditions() == [:games] and shortfall.closest is none
}

test "a shortfall shows the set that comes closest" {
  var lines = ["win 1900 NOR"[..]] + bare_norm()
  lines[1] = "win 2195 NOR"
  lines[2] = "win 2240 NOR"
  :no_norm(shortfall) = gm_verdict(lines) else panic("the average is 2379 at best")
  expect shortfall.all_games.unmet_conditions() == [:senior_title_holders, :average]
  expect shortfall.closest?.games.size == 9
  expect shortfall.closest?.figures.performance == 2599
}

fn closest_rounds(lines: [Str]) -> List<Int>? {
  :no_norm(shortfall) = gm_verdict(lines) else panic("these games aren't a norm")
  shortfall.closest.map(set => set.games.map(game => game.round))
}

test "a set that fails fewer conditions is closer, even if it fails them by more" {
  // All ten games are short of a GM and 21 points of performance. Without round 10 they're short
  // of 54 points, and without round 1 of 27.
  lines = bare_norm()[..8] + ["loss 2540 DEN GM", "win 2440 FIN IM"]
  expect closest_rounds(lines) == [2, 3, 4, 5, 6, 7, 8, 9, 10]
}

test "no second set is shown unless it's closer than all the games" {
  // With a fourth GM, only those 21 points are missing.
  expect closest_rounds(bare_norm()[..8] + ["loss 2540 DEN GM", "win 2440 FIN GM"]) is none
  expect closest_rounds(bare_norm()[..8] + ["loss 2540 DEN GM"]) is none
}

test "two GMs who are met twice aren't three GMs" {
  expect not gm_verdict(double_round_robin()).is_norm()
}

test "an event with no games has nothing to judge" {
  expect gm_verdict([]) is :no_games
  expect gm_verdict(["bye", "forfeit_win 2600 SWE GM"]) is :no_games
}

fn Assessment.sheet(self) -> Sheet {
  Sheet {
    rounds: @games.map(game => game.round),
    raised: @figures.adjustment.map(raised => (raised.round, Int(raised.from), Int(raised.to))),
    lines: @checks.map(check => Line {
      condition: check.condition,
      actual: check.actual,
      limit: check.limit,
      shortfall: check.shortfall(),
    }),
  }
}

fn Verdict.sheets(self) -> List<Sheet> {
  match self {
    :norm(set) => [set.sheet()]
    :no_norm(shortfall) => [shortfall.all_games.sheet(), shortfall.nearest().sheet()]
    :no_games => []
  }
}

type Kind = whole_norm | shortened_norm | tied_norms | closer_set | no_closer_set | nothing_played

// Compares all that the verdict says with the model, and returns what kind of case it was.
fn compare_with_model(rules: Rules, event: Event) -> Kind {
  sheets = model.permitted_sets(rules, event)
  norms = sheets.filter(sheet => sheet.is_norm())
  match decide(rules, event) {
    :no_games => {
      expect sheets == []
      :nothing_played
    }
    :norm(set) => {
      shown = set.sheet()
      rivals = norms.filter(other => other.rounds.size == shown.rounds.size)
      expect norms.has(shown) and norms.all(other => other.rounds.size <= shown.rounds.size)
      expect rivals.all(other => other.performance() <= shown.performance())

      if sheets.last() == shown { return :whole_norm }
      if rivals.any(other => other.performance() < shown.performance()) { return :tied_norms }
      :shortened_norm
    }
    :no_norm(shortfall) => {
      played = shortfall.all_games.sheet()
      closer = sheets.filter(sheet => sheet.is_contender() and sheet.distance() < played.distance())
      expect norms == [] and sheets.last() == played

      shown = shortfall.closest.map(set => set.sheet()) else {
        expect closer == []
        return :no_closer_set
      }

      expect closer.has(shown) and closer.all(other => other.distance() >= shown.distance())
      :closer_set
    }
  }
}

test "the verdict agrees with trying every subset" {
  var rng = random.new(2027), seen = Map<Kind, Int>()
  for _ in 0..6000 {
    rules = model.random_rules(edit rng)
    seen.increment(compare_with_model(rules, model.random_event(edit rng, max_rounds: 12)))
  }

  // The cases have to be of every kind, or the comparison would show little.
  expect Kind.all.all(kind => seen[kind] > 100)
  expect seen[:shortened_norm] + seen[:tied_norms] > 400 and seen[:no_closer_set] > 400
}

test "the verdict agrees with the model under odd rules, and when opponents are alike" {
  var rng = random.new(5), seen = Map<Kind, Int>()
  for _ in 0..6000 {
    rules = model.odd_rules(edit rng)
    seen.increment(compare_with_model(rules, model.random_event(edit rng, max_rounds: 9)))
    seen.increment(compare_with_model(rules, model.repetitive_event(edit rng, max_rounds: 9)))
  }

  expect Kind.all.all(kind => seen[kind] > 50)
}

test "the verdict agrees with the model when the same people are met again" {
  var rng = random.new(19), seen = Map<Kind, Int>()
  for _ in 0..5000 {
    rules = model.rematch_rules(edit rng)
    seen.increment(compare_with_model(rules, model.rematch_event(edit rng, max_rounds: 11)))
  }

  expect Kind.all.all(kind => seen[kind] > 50)
}

test "every certificate has as many different people as each quota asks for" {
  var rng = random.new(17), with_rematch = 0
  for _ in 0..4000 {
    rules = model.rematch_rules(edit rng)
    :norm(set) = decide(rules, model.rematch_event(edit rng, max_rounds: 11)) else continue
    opponents = set.games.map(game => game.opponent)
    for quota in [rules.general.title_holders, rules.norm.senior_title_holders] {
      people = model.people(opponents, quota)
      expect people >= quota.min_count
      if people < opponents.count(opponent => quota.is_filled_by(opponent)) { with_rematch += 1 }
    }
  }

  expect with_rematch > 200
}

test "names change no answer if nobody is met twice, even between sets that tie" {
  var rng = random.new(23)
  for _ in 0..2000 {
    rules = model.random_rules(edit rng)
    nameless = model.repetitive_event(edit rng, max_rounds: 11)
    var named = copy nameless
    for at in 0..named.rounds.size {
      if edit named.rounds[at].opponent is some(opponent) { opponent.name = "{99 - at}" }
    }

    expect decide(rules, named).sheets() == decide(rules, nameless).sheets()
  }
}

test "forfeits and byes change nothing but the numbers of the rounds" {
  idle = each("bye", "forfeit_win 2800 FIN GM", "forfeit_loss 1000 NOR")
  lines = ["win 1900 FIN"[..]] + bare_norm() + ["loss 2300 FIN"]
  at = each(0..=lines.size)
  :norm(plain) = gm_verdict(lines) else panic("rounds 2 to 10 are a norm")
  :norm(padded) = gm_verdict(lines[..at] + [idle] + lines[at..]) else panic("they still are")
  expect padded.checks == plain.checks
  expect padded.games.map(game => game.opponent) == plain.games.map(game => game.opponent)
}

test "the largest counts that a rule book can ask for are just unmet" {
  var rules = sample_rules("GM")
  most = Int.max_value()
  chosen = each(1..16)  // Two of them together would overflow a total of the shortfalls.
  if (chosen & 1) != 0 { rules.general.min_games = most }
  if (chosen & 2) != 0 { rules.general.title_holders.min_count = most }
  if (chosen & 4) != 0 { rules.norm.senior_title_holders.min_count = most }
  if (chosen & 8) != 0 { rules.general.federations.min_foreign = most }

  expect decide(rules, samples.event(bare_norm() + ["win 9999 FIN GM", "loss 1 FIN"]))
    is :no_norm(_)
}
