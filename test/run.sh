#!/bin/sh
# Runs the built program on events that are far too long to try every combination of wins.
set -eu

differences=$(seq -s, -800 16 800)
cat > rules.json <<END
{
  "general": {
    "min_games": 9,
    "min_score": "35/100",
    "unrated_rating": 1400,
    "title_holders": {"titles": ["GM", "IM", "FM"], "min_share": "1/2", "min_count": 0},
    "federations": {
      "min_foreign": 2, "not_foreign": [], "max_own_share": "3/5", "max_single_share": "2/3"
    },
    "omissions": {"wins": true, "later_rounds": true},
    "rating_differences": [$differences]
  },
  "norms": [{
    "name": "GM", "min_performance": 2600, "min_average": 2380, "rating_floor": 2200,
    "senior_title_holders": {"titles": ["GM"], "min_share": "1/3", "min_count": 3}
  }]
}
END

# Writes 50 wins. Every fifth is against a GM with the given rating, and the rest are against 1500s.
# The names come round again after the given number of rounds.
write_event() {
  printf '{"player": "Ada", "federation": "NOR", "rounds": ['
  for round in $(seq 50); do
    case $((round % 3)) in 0) federation=NOR ;; 1) federation=SWE ;; 2) federation=DEN ;; esac
    case $((round % 5)) in
      0) rating=$1 titles='"GM"' ;;
      1 | 2) rating=1500 titles='"FM"' ;;
      *) rating=1500 titles= ;;
    esac
    [ "$round" = 1 ] || printf ,
    printf '{"round": %s, "result": "win", "opponent": ' "$round"
    printf '{"name": "Player %s", ' "$((round % $2))"
    printf '"rating": %s, "titles": [%s], "federation": "%s"}}\n' "$rating" "$titles" "$federation"
  done
  printf ']}\n'
}

# Runs the program, and checks its exit code and that it prints a line with the given text.
expect() {
  expected_code=$1 text=$2
  shift 2
  code=0
  "$PROGRAM" "$@" > out 2>&1 || code=$?
  if [ "$code" != "$expected_code" ] || ! grep -qF -- "$text" out; then
    echo "$*: expected exit code $expected_code and '$text', but got $code:"
    cat out
    exit 1
  fi
}

# The ten GMs leave room for just one 1500, who is raised to the floor.
write_event 2400 50 > strong.json
expect 0 'games                   11  at least 9' check rules.json strong.json

write_event 2379 50 > weak.json
expect 1 'average rating        2379  at least 2380  1 short' check rules.json weak.json
expect 0 'GM norm: even a loss is enough' \
  last-round rules.json weak.json --federation FIN --rating 2500

# Everyone is met three or four times, and the ten games against GMs are against three people.
write_event 2400 15 > three.json
expect 0 'different senior title holders     3  at least 3' check rules.json three.json

sed 's/"min_count": 3/"min_count": 4/' rules.json > four.json
expect 1 'different senior title holders     3  at least 4     1 short' check four.json three.json
expect 1 'GM norm: no result is enough' \
  last-round four.json three.json --federation DEN --rating 2500 --title GM --name 'Player 5'
expect 0 'GM norm: even a loss is enough' \
  last-round four.json three.json --federation DEN --rating 2500 --title GM --name 'Player 6'

expect 2 'no such file or folder' check rules.json missing.json

# A certificate that couldn't be written mustn't look like a verdict.
if [ -c /dev/full ]; then
  code=0
  "$PROGRAM" check rules.json strong.json > /dev/full 2> out || code=$?
  if [ "$code" != 3 ] || ! grep -qF 'output was lost' out; then
    echo "expected exit code 3 for lost output, but got $code:"
    cat out
    exit 1
  fi
fi
