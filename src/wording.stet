// Puts events and verdicts into words for the officer.
import printf
import unicode
import ./assessments { Assessment, Check }
import ./events { Event, Opponent, Outcome }
import ./findings { Finding }
import ./last_round { Outlook }
import ./rules { Condition, Norm }
import ./verdicts { Verdict }

table label(condition: Condition) -> Str {
  :games                          => "games"
  :score                          => "score"
  :title_holders                  => "title holders"
  :different_title_holders        => "different title holders"
  :senior_title_holders           => "senior title holders"
  :different_senior_title_holders => "different senior title holders"
  :foreign_federations            => "foreign federations"
  :own_federation                 => "from own federation"
  :single_federation              => "from one federation"
  :average                        => "average rating"
  :performance                    => "performance"
}

// Lists every round, so that the verdicts can name games by their numbers.
pub fn event_text(event: Event) -> Text {
  rows = event.rounds.map(round => {
    cells: List<Text> = ["{round.round}", round.result.name.replace("_", " ")]
    if round.opponent is some(opponent) { cells + opponent_cells(opponent) } else { cells }
  })

  player = printf.replace_control_chars(event.player)
  "{player} ({event.federation})\n" + indented(unicode.format_table(rows, [:right, :left, :right]))
}

fn opponent_cells(opponent: Opponent) -> List<Text> {
  [
    if opponent.rating is some(rating) { "{rating}" } else { "unrated" },
    opponent.federation,
    opponent.titles.map(title => title.text).join(" "),
    opponent.name,
  ]
}

pub fn verdict_text(norm: Norm, event: Event, verdict: Verdict) -> Text {
  match verdict {
    :norm(set) => heading(norm, "made") + indented(set_text("Certified", event, set))
    :no_games => heading(norm, "not made, since no games were played")
    :no_norm(shortfall) => {
      var sets = set_text("Played", event, shortfall.all_games)
      if shortfall.closest is some(set) { sets.add(set_text("Closest permitted set", event, set)) }

      heading(norm, "not made, on any set of games that the rules permit") + indented(sets)
    }
  }
}

pub fn proposal_text(event: Event, opponent: Opponent) -> Text {
  description = opponent_cells(opponent).filter(cell => not cell.is_empty()).join(" ")
  "Proposed for round {event.rounds.size + 1}: {printf.replace_control_chars(description)}\n"
}

pub fn outlook_text(norm: Norm, outlook: Outlook) -> Text {
  rows: List<List<Text>> = [
    ["win", summary(outlook.won)],
    ["draw", summary(outlook.drawn)],
    ["loss", summary(outlook.lost)],
    ["not played", summary(outlook.unplayed)],
  ]

  answer = if outlook.needed() is some(needed) { need_text(needed) } else { "no result is enough" }
  heading(norm, answer) + indented(unicode.format_table(rows, []))
}

pub fn list_text(players: Size, found: [Finding]) -> Text {
  lines = found.map(finding => printf.replace_control_chars(finding_text(finding)) + "\n")
  made = found.count(finding => finding.standing is :made(_))
  lines.join("")
    + "Players: {players}. Norms made: {made}. Awaiting the last round: {found.size - made}.\n"
}

fn finding_text(finding: Finding) -> Text {
  answer = match finding.standing {
    :made(set) => norm_summary(set)
    :awaiting(prospect) => {
      warning = if prospect.must_be_played { "; the game must be played" } else { "" }
      "norm, {need_text(prospect.needed)} against {prospect.opponent.name}{warning}"
    }
  }

  "{finding.player} ({finding.federation}): {finding.norm} {answer}"
}

table need_text(needed: Outcome) -> Str {
  :win  => "a win is needed"
  :draw => "a draw is enough"
  :loss => "even a loss is enough"
}

fn summary(verdict: Verdict) -> Text {
  match verdict {
    :norm(set) => norm_summary(set)
    :no_games => "no norm: no games were played"
    :no_norm(shortfall) => {
      set = shortfall.nearest()
      reasons = set.unmet().map(check => "{label(check.condition)} {shortfall_text(check)}")
      "no norm: on {set.games.size.with_noun("game", "games")}, {reasons.join(", ")}"
    }
  }
}

fn norm_summary(set: Assessment) -> Text {
  "norm on {set.games.size.with_noun("game", "games")}, performance {set.figures.performance}"
}

fn heading(norm: Norm, answer: Str) -> Text {
  "{printf.replace_control_chars(norm.name)} norm: {answer}\n"
}

fn set_text(title: Str, event: Event, set: Assessment) -> Text {
  kept = set.games.map(game => game.round)
  omitted = event.played_games().map(game => game.round).filter(round => not kept.has(round))

  var details = ""
  if not omitted.is_empty() { details.add("left out: {round_list(omitted)}\n") }
  if set.figures.adjustment is some(raised) {
    details.add("rating raised: round {raised.round}, from {raised.from} to {raised.to}\n")
  }

  details.add(unicode.format_table(set.checks.map(check => check_cells(check)), [:left, :right]))
  "{title}: {round_list(kept)}\n" + indented(details)
}

fn check_cells(check: Check) -> List<Text> {
  bound = if check.condition.is_maximum { "at most" } else { "at least" }
  [
    label(check.condition),
    amount(check.condition, check.actual),
    "{bound} {amount(check.condition, check.limit)}",
    if check.is_met() { "" } else { shortfall_text(check) },
  ]
}

fn shortfall_text(check: Check) -> Text {
  side = if check.condition.is_maximum { "too many" } else { "short" }
  "{amount(check.condition, check.shortfall())} {side}"
}

// A score is kept in half points, and shown in points.
fn amount(condition: Condition, value: Int) -> Text {
  if condition != :score { return "{value}" }
  if value % 2 == 0 { "{value / 2}" } else { "{value / 2}.5" }
}

fn round_list(rounds: [Int]) -> Text {
  noun = if rounds.size == 1 { "round" } else { "rounds" }
  "{noun} {rounds.map(round => "{round}").join(", ")}"
}

fn indented(text: Str) -> Text { text.lines().map(line => "  {line}\n").join("") }
