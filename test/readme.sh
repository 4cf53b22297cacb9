#!/bin/sh
# Runs each command that the README shows, and compares what it prints with what's shown.
set -eu

project=$(cd "$(dirname "$0")/.." && pwd)
cp -R "$project/examples" .
mkdir tmp
ln -s "$PROGRAM" tmp/main

sed -n '/^```console$/,/^```$/p' "$project/README.md" | grep -v '^```' > shown
sed -n 's/^\$ //p' shown | while read -r command; do
  echo "\$ $command"
  sh -c "$command"
done > printed
diff shown printed
