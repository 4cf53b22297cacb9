#!/bin/sh
# Lists a report of 2,000 players and eleven rounds, with the last one pending, in ten seconds.
# Then lists it through round 10.
set -eu

rules=$(dirname "$0")/../examples/rules.json

# Wins make the search slow. So each of the first 1,000 players has won every game, and is eligible
# for every norm. Only WIM is within reach, so the search for the other three runs in full.
awk 'BEGIN {
  split("NOR SWE DEN FIN GER FRA IND", federations)
  split("GM IM GM FM GM", titles)
  for (player = 0; player < 2000; player++) {
    wins = player < 1000
    printf "001 %4d w%3s %-33s %4d %-36s", player + 1, wins ? "" : titles[player % 5 + 1],
      "Player", 2050 + player % 100, federations[player % 7 + 1]
    for (round = 1; round <= 11; round++) {
      opponent = wins ? 1000 + (player + round) % 1000 : (player - round) % 1000
      printf "  %4d w %s", opponent + 1, round == 11 ? " " : wins ? "1" : "0"
    }
    print ""
  }
}' > report.trf

start=$(date +%s)
"$PROGRAM" tournament "$rules" report.trf > out
seconds=$(($(date +%s) - start))

test "$(grep -c ': WIM norm, even a loss is enough against [0-9]* Player$' out)" = 1000
test "$(tail -n 1 out)" = 'Players: 2000. Norms made: 0. Awaiting the last round: 1000.'
if [ "$seconds" -ge 10 ]; then
  echo "the list took $seconds seconds"
  exit 1
fi

"$PROGRAM" tournament "$rules" report.trf --through 10 > out
test "$(grep -c ': WIM norm on 10 games, performance [0-9]*$' out)" = 1000
test "$(tail -n 1 out)" = 'Players: 2000. Norms made: 1000. Awaiting the last round: 0.'
