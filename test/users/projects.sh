# Sourced by the scripts that use this package as its users do, from a project of their own.

package=$PWD
work=$(mktemp -d)
trap 'rm -rf "$work"' EXIT

# Releases the program in this file as a new game, by the README's steps, and leaves the shell in
# the game's folder. A release proves the package's claims again, with none of its saved proofs, and
# here with no cache.
release_game() {
  cd "$(mktemp -d "$work/XXXXXX")"
  stet new game tool empty
  cd game
  stet add "$package" story/transitions
  cp "$1" src/main.stet
  STET_CACHE=$(mktemp -d "$work/XXXXXX") stet release
}

# Releases and runs the README's example, with this line at the end of `main`.
release_example() {
  sed -n '/^```stet$/,/^}$/p' "$package/README.md" | sed '1d; $d' > "$work/example"
  printf '  %s\n}\n' "$1" >> "$work/example"
  release_game "$work/example"
  out/main > "$work/printed"
  yes '3686400 bytes to show' | head -n 15 | diff - "$work/printed"
}

# Prints the game that makes every public call, as it's written outside the package.
every_call() {
  sed 's#^import transitions#import story/transitions#' "$package/test/every_call.stet"
}

# Starts a package of its own that adds this one, and leaves the shell in its folder. Its source,
# wrapper.stet, comes from standard input.
new_wrapper() {
  cd "$(mktemp -d "$work/XXXXXX")"
  stet new wrapper package empty < /dev/null
  cd wrapper
  cat > wrapper.stet
  stet add "$package" story/transitions
}
