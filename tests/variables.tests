import snippets { Expansion, InvalidSnippet, MissingVariable, Place, TooLarge, expand }

fn filled(
  source: Str,
  supplied: [(Str, Str)] = [],
  entered: [(Int, Str)] = [],
  indentation: Str = "",
  max_size: Size = 1_000_000,
) -> Expansion {
  variables = Map.of(supplied, ((name, value)) => ("{name}", "{value}"))
  values = Map.of(entered, ((number, value)) => (number, "{value}"))
  expand(source, indentation, values, max_size, variables)
}

fn spans(places: [Place]) -> List<(Int, Int, Int)> {
  places.map(place => (place.number, place.start, place.end))
}

// The text, the blanks and the copies.
fn outline(expansion: Expansion) -> Text {
  "{expansion.text} {spans(expansion.blanks)} {spans(expansion.copies)}"
}

test "a default can show a variable, which is needed even once that's overwritten" {
  source = `class ${1:${FILE|pascal}} {} // ${1|snake}`
  expect outline(filled(source, [("FILE", "user-list")]))
    == `class UserList {} // user_list [(1, 6, 14)] [(1, 21, 30)]`
  expect outline(filled(source, [("FILE", "user-list")], [(1, "Cart")]))
    == `class Cart {} // cart [(1, 6, 10)] [(1, 17, 21)]`
  expect filled(source, [], [(1, "Cart")]) fails MissingVariable {
    name: "FILE",
    offset: 10,
    line: 1,
    column: 11,
  }
}

test "a bare name is plain text unless it's supplied, and a value is never read as a snippet" {
  expansion = filled(`$USER $USER_ID \$USER $1`, [("USER", `${1:x}$HOME`), ("HOME", "h")])
  expect outline(expansion) == `${1:x}$HOME $USER_ID $USER  [(1, 27, 27)] []`
}

test "a name has ASCII letters, digits and underscores, and begins with no digit" {
  for code in 1..256 {
    c = try Char.of(u32(code))
    if c is '$' | '\\' | '{' { continue }
    can_begin = c is 'a'..='z' | 'A'..='Z' | '_'
    after = filled("$a{c}", [("a", "short"), ("a{c}", "long")]).text
    expect after == if can_begin or c.is_digit() { "long" } else { "short{c}" }
    expect (filled("${c}", [("{c}", "x")]).text == "x") == can_begin
  }
}

expect filled(`$name $NAME \\$NAME $$NAME`, [("NAME", "x")]).text == `$name x \x $x`
expect filled(`<$A${A}>`, [("A", "")]).text == "<>"
expect filled(`${A | trim | upper } ${A }`, [("A", " a")]).text == "A  a"

test "a variable is indented as an entered value would be there" {
  source = each("\t@", "a\n  @", "\t$\{2:a\n\t\t@\nb}\n $2", "\t$\{2:@}\n$\{2|upper}")
  (variable, blank) = each(("$A", "$1"), (`${A}`, "$1"), ("$\{A\n|title}", "$\{1\n|title}"))
  value = "x\r\n\n y"
  expect filled(source.replace("@", variable), [("A", value)], [], "> ").text
    == filled(source.replace("@", blank), [], [(1, value)], "> ").text
}

test "the first missing variable is reported, whatever has been entered" {
  source = "$C $\{1:é\n é$\{2:$\{B|upper}}} $\{A} $\{B}"
  entered: [(Int, Str)] = [(each(1, 2, 3), each("x", "x".repeat(100)))]
  expect filled(source, [("b", "")], entered, max_size: 50) fails MissingVariable {
    name: "B",
    line: 2,
    column: 7,
    ..,
  }
}

test "an invalid snippet is refused as invalid first" {
  expect filled(`${B} ${1:$1}`) fails InvalidSnippet { problem: :circle([1]), .. }
  expect filled(`${B} ${1`) fails InvalidSnippet { problem: :unclosed, offset: 5, .. }
}

test "a malformed variable is refused" {
  a: [(Str, Str)] = [("A", "a")]
  expect filled(`${A/x/y/}`, a) fails InvalidSnippet { problem: :unexpected('/'), offset: 3, .. }
  expect filled(`${A|x,y|}`, a) fails InvalidSnippet { problem: :unknown_transform("x"), .. }
  expect filled(`${Aé}`, a) fails InvalidSnippet { problem: :unexpected('é'), offset: 3, .. }
  expect filled(`a ${A`, a) fails InvalidSnippet { problem: :unclosed, offset: 2, .. }
  expect filled(`${1|upper:x}`, a) fails InvalidSnippet { problem: :unexpected(':'), .. }
}

test "max_size counts a supplied value as it does an entered one" {
  value = "x".repeat(600)
  expect filled(`${A}${A}`, [("A", value)], max_size: 1000) fails TooLarge { max_size: 1000 }

  (source, cost) = each(("$A", 1200), (`${A}`, 1200), (`${A|upper}`, 1800))
  expect filled(source, [("A", value)], max_size: cost).text.size == 600
  expect filled(source, [("A", value)], max_size: cost - 1) fails TooLarge { .. }
}

test "max_size doesn't count a variable that isn't shown, or a bare name twice" {
  supplied: [(Str, Str)] = [("A", "x".repeat(600))]
  expect filled(`${1:${A|upper}}`, supplied, [(1, "")], max_size: 0).text == ""
  expect filled("$HOME", supplied, max_size: 5).text == "$HOME"
}
