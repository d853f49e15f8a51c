#!/bin/sh
# A game that makes the package's public calls can be released from a project of its own.
set -eu
. test/users/projects.sh

# The proofs behind `rebalanced_by` take over a minute, so it's left to slow/release_each_call.sh.
every_call | grep -v rebalanced_by > "$work/game"
release_game "$work/game"
out/main > /dev/null

# No public call is missing from that game, including any that's added later.
stet doc story/transitions -v | grep -o 'pub fn [A-Za-z0-9_.]*' | cut -d ' ' -f 3 > "$work/calls"
test -s "$work/calls"
while read -r call; do
  case $call in
    *.new) written="${call%.new}(" ;;
    *) written=".${call#*.}(" ;;
  esac

  every_call | grep -qF "$written" || { echo "every_call.stet doesn't call $call"; exit 1; }
done < "$work/calls"
