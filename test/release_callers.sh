#!/bin/sh
# Releases programs that use the package as README.md says, and checks what they print.
#
# A release proves the claims of whatever the program calls, without our proofs/found/. So each
# public function is tried alone, as well as every example in README.md.
set -eu

package=$PWD
work=$(mktemp -d)
trap 'rm -rf "$work"' EXIT

# A user's machine has none of the proofs that this one has found.
export STET_CACHE="$work/cache"

cd "$work"
stet new caller tool > /dev/null
cd caller
rm -r src/rules.stet src/main.tests test
stet add "$package" local/snippets

# Prints the nth example in README.md.
example() {
  awk -v wanted="$1" '/^```/ { inside = /stet/ && ++seen == wanted; next } inside' \
    "$package/README.md"
}

# Releases the program on standard input. Its comments say exactly what it prints.
release() {
  cat > src/main.stet
  stet release
  out/main > "$work/printed"
  sed -n 's|.*// ||p' src/main.stet > "$work/expected"
  diff "$work/expected" "$work/printed"
}

# Makes a program of the statements on standard input.
program() {
  printf 'import local/snippets\n\nfn main() {\n'
  sed 's/^./  &/'
  echo '}'
}

program <<'END' | release
Console.print("{snippets.variable_names(`$B ${A:$B}`)}")  // ["B", "A"]
END

program <<'END' | release
variables: Map<Text, Text> = Map.of_pairs([("A", "a")])
expansion = snippets.expand("$A \nb", variables: variables, trim_line_ends: true)
Console.print(expansion.text.replace("\n", "|"))  // a|b
END

# Expansion is declared in a private module, but a caller can build one and take one apart.
program <<'END' | release
plain = snippets.Expansion { text: "a", blanks: [], copies: [], values: Map() }
snippets.Expansion { text, .. } = plain
Console.print("{text} {plain.order()} {snippets.expand(text) == plain}")  // a [] true
END

# Only the first example is a whole program.
example 1 | release
for n in $(seq 2 "$(grep -c '^```stet' "$package/README.md")"); do
  example "$n" | program | release
done
