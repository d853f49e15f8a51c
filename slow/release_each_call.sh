#!/bin/sh
# What a release has to prove depends on which calls the game makes. So this releases a game that
# makes them all, and then one for each line of it. Run it from the package's folder, after changing
# a claim, a proof or the code that one is about. It takes about 15 minutes.
set -eu
. test/users/projects.sh

release_example 'player.forward()'

every_call > "$work/all"
release_game "$work/all"
out/main > /dev/null

sed '1,/^  var /d; /^}$/d; /^$/d' "$work/all" | while read -r line; do
  echo "== $line"
  sed '/^  var /q' "$work/all" > "$work/one"
  printf '  %s\n}\n' "$line" >> "$work/one"
  release_game "$work/one" < /dev/null
  out/main > /dev/null
done
