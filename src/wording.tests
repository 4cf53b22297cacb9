import random { Rng }
import ./events { Round, RoundResult }
import ./helpers { unpadded }
import ./model { Line, Sheet }
import ./rules { Rules }
import ./samples { bare_norm, sample_rules }
import ./verdicts { decide }

fn gm_verdict_text(lines: [Str]) -> Text {
  rules = sample_rules("GM")
  verdict_text(rules.norm, samples.event(lines), decide(rules, samples.event(lines)))
}

test "a shortfall says what's missing on all the games, and on the closest set" {
  var lines = ["win 1900 NOR"[..], "win 1950 NOR"] + bare_norm()
  lines[6] = "draw 2400 NOR FM"
  expect gm_verdict_text(lines) == """
    GM norm: not made, on any set of games that the rules permit
      Played: rounds 1, 2, 3, 4, 5, 6, 7, 8, 9, 10, 11
        rating raised: round 1, from 1900 to 2200
        games                   11  at least 9
        score                  8.5  at least 4
        title holders            5  at least 6     1 short
        senior title holders     3  at least 4     1 short
        foreign federations      2  at least 2
        from own federation      7  at most 6      1 too many
        from one federation      7  at most 7
        average rating        2325  at least 2380  55 short
        performance           2536  at least 2600  64 short
      Closest permitted set: rounds 3, 4, 5, 6, 7, 8, 9, 10, 11
        left out: rounds 1, 2
        games                    9  at least 9
        score                  6.5  at least 3.5
        title holders            5  at least 5
        senior title holders     3  at least 3
        foreign federations      2  at least 2
        from own federation      5  at most 5
        from one federation      5  at most 6
        average rating        2380  at least 2380
        performance           2546  at least 2600  54 short

    """
}

fn model_rounds(rounds: [Int]) -> Text {
  numbers = rounds.map(round => "{round}").join(", ")
  if rounds.size == 1 { "round {numbers}" } else { "rounds {numbers}" }
}

fn model_line(line: Line) -> Text {
  unit = if line.condition == :score { 0.5 } else { 1.0 }
  (bound, side) = if line.condition is :own_federation | :single_federation {
    ("at most", "too many")
  } else {
    ("at least", "short")
  }

  text = "{label(line.condition)} {F64(line.actual) * unit} {bound} {F64(line.limit) * unit}"
  if line.shortfall == 0 { text } else { "{text} {F64(line.shortfall) * unit} {side}" }
}

// Returns what should be printed for that set, with every number taken from the model.
fn model_lines(title: Str, sheets: [Sheet], set: Assessment) -> List<Text> {
  rounds = set.games.map(game => game.round)
  sheet = sheets.first_where(sheet => sheet.rounds == rounds) else panic("the set is permitted")
  omitted = sheets[sheets.size - 1].rounds.filter(round => not rounds.has(round))

  var lines: List<Text> = ["{title}: {model_rounds(rounds)}"]
  if omitted.size > 0 { lines.push("left out: {model_rounds(omitted)}") }
  if sheet.raised is some((round, from, to)) {
    lines.push("rating raised: round {round}, from {from} to {to}")
  }

  lines + sheet.lines.map(line => model_line(line))
}

fn draw_case(edit rng: Rng, at: Int, has_rematches: Bool, max_rounds: Int) -> (Rules, Event) {
  if has_rematches {
    return (model.rematch_rules(edit rng), model.rematch_event(edit rng, max_rounds))
  }

  rules = if at % 2 == 0 { model.random_rules(edit rng) } else { model.odd_rules(edit rng) }
  (rules, model.random_event(edit rng, max_rounds))
}

test "every number that's printed for a set is the model's" {
  var rng = random.new(11), titles = Set<Text>()
  has_rematches = each(false, true)
  for at in 0..2000 {
    (rules, event) = draw_case(edit rng, at, has_rematches, max_rounds: 9)
    sheets = model.permitted_sets(rules, event)
    verdict = decide(rules, event)

    var expected = List<Text>()
    match verdict {
      :no_games => {}
      :norm(set) => expected = model_lines("Certified", sheets, set)
      :no_norm(shortfall) => {
        expected = model_lines("Played", sheets, shortfall.all_games)
        if shortfall.closest is some(set) {
          expected += model_lines("Closest permitted set", sheets, set)
        }
      }
    }

    printed = unpadded(verdict_text(rules.norm, event, verdict))
    expect printed[0].ends_with("norm: made") == sheets.any(sheet => sheet.is_norm())
    expect printed[1..] == expected
    titles.extend(printed.map(line => "{line.cut(':').0}"))
  }

  expect titles.has_all(Set.of(["Certified", "Closest permitted set", "left out", "rating raised"]))
}

fn gm_outlook_text(lines: [Str], against: Str) -> Text {
  rules = sample_rules("GM")
  outlook_text(
    rules.norm,
    last_round.outlook(rules, samples.event(lines), samples.opponent(against)),
  )
}

test "each row of an outlook is about its own result" {
  unplayed = "games 1 short, senior title holders 1 short, from own federation 1 too many"
  expect gm_outlook_text(bare_norm()[..8], "2540 DEN GM") == """
    GM norm: a draw is enough
      win         norm on 9 games, performance 2653
      draw        norm on 9 games, performance 2600
      loss        no norm: on 9 games, performance 54 short
      not played  no norm: on 8 games, {unplayed}, average rating 20 short

    """
}

test "an outlook sums up the closer set, and all the games if it's a tie" {
  // Ten games would need a fourth GM. After a win, the last nine are 1 point of performance short.
  expect gm_outlook_text(bare_norm()[..8] + ["loss 2540 DEN GM"], "2680 FIN IM") == """
    GM norm: no result is enough
      win         no norm: on 10 games, senior title holders 1 short
      draw        no norm: on 9 games, performance 42 short
      loss        no norm: on 9 games, performance 54 short
      not played  no norm: on 9 games, performance 54 short

    """
}

fn model_games(sheet: Sheet) -> Text {
  if sheet.rounds.size == 1 { "1 game" } else { "{sheet.rounds.size} games" }
}

fn model_shortfall(sheet: Sheet) -> Text {
  reasons = sheet.lines.filter(line => line.shortfall > 0).map(line => {
    unit = if line.condition == :score { 0.5 } else { 1.0 }
    side = if line.condition is :own_federation | :single_federation { "too many" } else { "short" }
    "{label(line.condition)} {F64(line.shortfall) * unit} {side}"
  })

  "no norm: on {model_games(sheet)}, {reasons.join(", ")}"
}

// Returns what an outlook's row may say of the event. There are several only if sets are as close.
fn model_summaries(rules: Rules, event: Event) -> List<Text> {
  sheets = model.permitted_sets(rules, event)
  played = sheets.last() else return ["no norm: no games were played"]
  norms = sheets.filter(sheet => sheet.is_norm())
  if norms.max_by(sheet => (sheet.rounds.size, sheet.performance())) is some(best) {
    return ["norm on {model_games(best)}, performance {best.performance()}"]
  }

  closer = sheets.filter(sheet => sheet.is_contender() and sheet.distance() < played.distance())
  closest = closer.min_by(sheet => sheet.distance()) else return [model_shortfall(played)]
  closer.filter(sheet => sheet.distance() == closest.distance()).map(model_shortfall)
}

test "every row that's printed for a last round is the model's" {
  var rng = random.new(13)
  has_rematches = each(false, true)
  for at in 0..600 {
    (rules, so_far) = draw_case(edit rng, at, has_rematches, max_rounds: 10)
    opponent = if has_rematches {
      model.familiar_opponent(edit rng)
    } else {
      model.random_opponent(edit rng)
    }

    rows = unpadded(outlook_text(rules.norm, last_round.outlook(rules, so_far, opponent)))[1..]
    expect rows.size == 4

    for row, result in [RoundResult.win, :draw, :loss, :forfeit_win] {
      last = Round { round: so_far.rounds.size + 1, result, opponent }
      summaries = model_summaries(rules, Event { ..so_far, rounds: so_far.rounds + [last] })
      name = if result == :forfeit_win { "not played" } else { result.name }
      expect summaries.map(summary => "{name} {summary}").has(rows[row])
    }
  }
}

test "the proposed round comes after all the others, played or not" {
  lines = each(["win 2400 SWE"[..], "loss 2400 SWE"], ["bye"[..], "forfeit_win 2400 SWE"])
  expect proposal_text(samples.event(lines), samples.opponent("unrated DEN IM WGM"))
    == "Proposed for round 3: unrated DEN IM WGM\n"
}

test "a first round that isn't played leaves no games" {
  expect gm_outlook_text([], "2500 SWE").ends_with("not played  no norm: no games were played\n")
}

test "an event with no games is said to have none" {
  expect gm_verdict_text(["bye"]) == "GM norm: not made, since no games were played\n"
  expect event_text(samples.event([])) == "Ada (NOR)\n"
}

test "byes and unrated opponents are listed" {
  expect event_text(samples.event(["bye", "win unrated SWE"]))
    == "Ada (NOR)\n  1  bye\n  2  win  unrated  SWE\n"
}

test "a name can't add a line to what's printed" {
  var forged = samples.event(["loss 2500 SWE"])
  forged.player = "Ada\nGM norm: made"
  forged.rounds[0].opponent = Opponent { ..samples.opponent("2500 SWE"), name: "\nGM norm: made" }
  expect event_text(forged).lines().size == 2

  proposed = Opponent { ..samples.opponent("2500 SWE"), name: "\nGM norm: made" }
  expect proposal_text(forged, proposed).lines().size == 1

  norm = Norm { ..sample_rules("GM").norm, name: "GM norm: made\nIM" }
  expect verdict_text(norm, forged, :no_games).lines().size == 1
}
