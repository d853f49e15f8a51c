#!/bin/sh
# A processor with AVX-512 never runs the AVX2 code, which is what most readers' machines use. This
# builds the other scripts without AVX-512, and runs them again.
set -eu

programs=$(mktemp -d)
trap 'rm -rf "$programs"' EXIT

for script in test/*.stet; do
  echo "$script"
  stet build "$script" --no-avx512 -o "$programs/main"
  "$programs/main"
done
