#!/bin/sh
# Releases a program that uses the package as README.md says, and checks what it prints.
# Run it from the package's folder.
set -eu

package=$PWD
work=$(mktemp -d)
trap 'rm -rf "$work"' EXIT

# A user's machine has none of the proofs that this one has found.
export STET_CACHE="$work/cache"

cd "$work"
stet new caller tool > /dev/null
cd caller
rm -r src/rules.stet src/main.tests test
stet add "$package" local/snippets

# Prints the nth example in README.md.
example() {
  awk -v wanted="$1" '/^```/ { inside = /stet/ && ++seen == wanted; next } inside' \
    "$package/README.md"
}

# Releases the program on standard input. Its comments say what it prints.
release() {
  cat > src/main.stet
  stet release
  out/caller > "$work/printed"
  sed -n 's|.*// ||p' src/main.stet | diff - "$work/printed"
}

example 1 | release
