#!/bin/sh
# Adds the library to a new project, as its users do, and calls it from there.
set -eu

library=$(cd "$(dirname "$0")/.." && pwd)
stet new caller tool empty > /dev/null
cd caller
stet add "$library" chess/norms
cp "$library"/examples/*.json "$library"/examples/report.trf src/

# The example is taken from the README, so that what users copy is what's tested.
sed -n '/^```stet$/,/^```$/p' "$library/README.md" | grep -v '^```' > src/example.stet

cat > src/main.stet <<'END'
import chess/norms {
  Assessment, Event, Opponent, ReportError, Round, RoundError, RuleBook, Tournament, Verdict
}
import ./example

const rules_json: Str = embed "rules.json"
const event_json: Str = embed "event.json"
const ten_rounds_json: Str = embed "ten-rounds.json"
const report: Str = embed "report.trf"

// Reads every part of a set that the command prints.
fn print_set(set: Assessment) {
  rounds = set.games.map(game => game.round)
  Console.print("rounds {rounds}, performance {set.figures.performance}")
  if set.figures.adjustment is some(raised) {
    Console.print("round {raised.round} raised from {raised.from} to {raised.to}")
  }

  for check in set.unmet() {
    Console.print("{check.condition}: {check.actual} of {check.limit}, {check.shortfall()} short")
  }
}

fn print_verdict(verdict: Verdict) {
  match verdict {
    :norm(set) => print_set(set)
    :no_norm(shortfall) => print_set(shortfall.nearest())
    :no_games => Console.print("no games")
  }
}

fn print_tournament(source: Str) {
  gm = RuleBook.parse(rules_json).rules_for("GM") else panic("the sample has a GM norm")
  tournament = Tournament.parse(source) catch ReportError { line, reason } {
    Console.print("line {line else 0} is refused: {reason}")
    return
  }

  for finding in norms.find_norms([gm], tournament) {
    card = tournament.scorecard(finding.number) else panic("a listed player has a scorecard")
    Console.print("{card.event.rounds.size} of {tournament.last_round} rounds are finished")
    match finding.standing {
      :made(set) => print_set(set)
      :awaiting(prospect) => Console.print("a {prospect.needed} against {prospect.opponent.name}")
    }
  }
}

fn print_through(round: Int) {
  all_rules = RuleBook.parse(rules_json.replace(`"min_games": 9`, `"min_games": 8`)).all_rules()
  tournament = Tournament.parse(report)
  found = norms.find_norms_through(all_rules, tournament, round) catch RoundError(e) {
    Console.print("round {round} is refused: {e}")
    return
  }

  card = tournament.scorecard_through(all_rules, found[0].number, round) else panic("they're listed")
  Console.print("{found.size} norms, and {card.event.player} has {card.event.rounds.size} rounds")
}

fn main() {
  (is_norm, needed) = example.advise(rules_json, ten_rounds_json)
  Console.print("norm so far: {is_norm}, needs a win: {needed == :win}")

  gm = RuleBook.parse(rules_json).rules_for("GM") else panic("the sample has a GM norm")
  print_verdict(norms.decide(gm, Event.parse(event_json)))

  opponent = Opponent { rating: 2505, titles: [:gm], federation: "GER" }
  print_verdict(norms.outlook(gm, Event.parse(ten_rounds_json), opponent).drawn)

  forfeit = Round { round: 1, result: :forfeit_win, opponent }
  print_verdict(norms.decide(gm, Event { player: "Ada", federation: "NOR", rounds: [forfeit] }))

  weber = Opponent { name: "Weber", rating: 2700, titles: [:gm], federation: "GER" }
  rounds = List.filled_by(9, at => Round { round: at + 1, result: :draw, opponent: weber })
  print_verdict(norms.decide(gm, Event { player: "Ada", federation: "NOR", rounds }))

  Console.print(example.hopefuls(rules_json, report).join("; "))
  print_tournament(report)
  print_tournament(report.lines().map(line => line.first_chars(178)).join("\n"))
  print_tournament(report.replace(" FM Dahl", " NM Dahl"))
  print_through(8)
  print_through(10)
}
END

stet run src/main.stet > out
diff - out <<'END'
norm so far: false, needs a win: true
rounds [2, 3, 5, 6, 7, 8, 9, 10, 11], performance 2619
round 2 raised from 1950 to 2200
rounds [2, 3, 5, 6, 7, 8, 9, 10, 11], performance 2578
round 2 raised from 1950 to 2200
performance: 2578 of 2600, 22 short
no games
rounds [1, 2, 3, 4, 5, 6, 7, 8, 9], performance 2700
different_senior_title_holders: 1 of 3, 2 short
foreign_federations: 1 of 2, 1 short
single_federation: 9 of 6, 3 short
4 Solberg, Per: GM; 7 Dahl, Ola: IM; 8 Sæther, Åse: WGM; 8 Sæther, Åse: WIM
9 of 9 rounds are finished
rounds [1, 2, 3, 4, 5, 6, 7, 8, 9], performance 2619
round 4 raised from 1400 to 2200
8 of 9 rounds are finished
a win against 5 Nielsen, Bo
line 8 is refused: there's no title NM
3 norms, and 7 Dahl, Ola has 8 rounds
round 10 is refused: the report has rounds 1 to 9
END
