#!/bin/sh
# Adds the library to a new project, as its users do, and calls it from there.
set -eu

library=$(cd "$(dirname "$0")/.." && pwd)
stet new caller tool empty > /dev/null
cd caller
stet add "$library" chess/norms
cp "$library/examples/rules.json" "$library/examples/event.json" src/

cat > src/main.stet <<'END'
import chess/norms { Event, RuleBook }

const rules_json: [u8] = embed "rules.json"
const event_json: [u8] = embed "event.json"

fn main() {
  gm = RuleBook.parse(rules_json).rules_for("GM") else panic("the sample has a GM norm")
  :norm(set) = norms.decide(gm, Event.parse(event_json)) else panic("the sample is a GM norm")
  Console.print("{set.games.size} games, performance {set.figures.performance}")
}
END

stet run src/main.stet > out
echo '9 games, performance 2619' | diff - out
