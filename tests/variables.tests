import snippets { Expansion, InvalidSnippet, MissingVariable, TooLarge, variable_names }
import ./helpers { filled, outline }

test "a default can show a variable, which is needed even once that's overwritten" {
  source = `class ${1:${FILE|pascal}} {} // ${1|snake}`
  expect outline(filled(source, supplied: [("FILE", "user-list")]))
    == `class UserList {} // user_list [(1, 6, 14)] [(1, 21, 30)]`
  expect outline(filled(source, [(1, "Cart")], supplied: [("FILE", "user-list")]))
    == `class Cart {} // cart [(1, 6, 10)] [(1, 17, 21)]`
  expect filled(source, [(1, "Cart")]) fails MissingVariable {
    name: "FILE",
    offset: 10,
    line: 1,
    column: 11,
  }
}

test "a bare name is plain text unless it's supplied, and a value is never read as a snippet" {
  expansion = filled(`$USER $USER_ID \$USER $1`, supplied: [("USER", `${1:x}$HOME`), ("HOME", "h")])
  expect outline(expansion) == `${1:x}$HOME $USER_ID $USER  [(1, 27, 27)] []`
}

test "a name has ASCII letters, digits and underscores, and begins with no digit" {
  for code in 1..256 {
    c = try Char.of(u32(code))
    if c is '$' | '\\' | '{' { continue }
    can_begin = c is 'a'..='z' | 'A'..='Z' | '_'
    after = filled("$a{c}", supplied: [("a", "short"), ("a{c}", "long")]).text
    expect after == if can_begin or c.is_digit() { "long" } else { "short{c}" }
    expect (filled("${c}", supplied: [("{c}", "x")]).text == "x") == can_begin
  }
}

expect filled(`$name $NAME \\$NAME $$NAME`, supplied: [("NAME", "x")]).text == `$name x \x $x`
expect filled(`${title}`) fails MissingVariable { name: "title", offset: 0, .. }
expect filled(`<$A${A}>`, supplied: [("A", "")]).text == "<>"
expect filled(`${A | trim | upper } ${A }`, supplied: [("A", " a")]).text == "A  a"

test "a variable is indented as an entered value would be there" {
  source = each("\t@", "a\n  @", "\t$\{2:a\n\t\t@\nb}\n $2", "\t$\{2:@}\n$\{2|upper}")
  (variable, blank) = each(("$A", "$1"), (`${A}`, "$1"), ("$\{A\n|title}", "$\{1\n|title}"))
  value = "x\r\n\n y"
  expect filled(source.replace("@", variable), [], "> ", [("A", value)]).text
    == filled(source.replace("@", blank), [(1, value)], "> ").text
}

test "a margin goes on through the opening of each default and fallback that it's inside" {
  expansion = filled("\t$\{A: $\{1: f($B)}} $2", [(2, "p\nq")], "> ", [("B", "x\ny")])
  expect outline(expansion) == "\t  f(x\n> \t  y) p\n> \tq [(1, 2, 14), (2, 15, 21)] []"
  expect expansion.blanks.map(blank => blank.indentation) == ["> \t ", "> \t"]
}

test "so does the margin of a line that begins inside an opening" {
  expect filled("\t$\{A\n\t| trim :  $1}", [(1, "a\nb")]).text == "\t  a\n\t  b"
}

test "the first missing variable is reported, whatever has been entered" {
  source = "$C $\{1:é\n é$\{2:$\{B|upper}}} $\{A} $\{B}"
  entered: [(Int, Str)] = [(each(1, 2, 3), each("x", "x".repeat(100)))]
  expect filled(source, entered, supplied: [("b", "")], max_size: 50) fails MissingVariable {
    name: "B",
    line: 2,
    column: 7,
    ..,
  }
}

test "an invalid snippet is refused as invalid first" {
  expect filled(`${B} ${1:$1}`) fails InvalidSnippet { problem: :circle([1]), .. }
  expect filled(`${B} ${1`) fails InvalidSnippet { problem: :unclosed, offset: 5, .. }
}

fn with_a(source: Str) -> Expansion { filled(source, supplied: [("A", "a")]) }

test "a malformed variable is refused" {
  expect with_a(`${A/x/y/}`) fails InvalidSnippet { problem: :unexpected('/'), offset: 3, .. }
  expect with_a(`${A|x,y|}`) fails InvalidSnippet { problem: :unknown_transform("x"), .. }
  expect with_a(`${Aé}`) fails InvalidSnippet { problem: :unexpected('é'), offset: 3, .. }
  expect with_a(`a ${A`) fails InvalidSnippet { problem: :unclosed, offset: 2, .. }
  expect with_a(`${A :x}`) fails InvalidSnippet { problem: :unexpected(':'), offset: 4, .. }
  expect with_a(`${A|:x}`) fails InvalidSnippet { problem: :unexpected(':'), offset: 4, .. }
  expect with_a(`${1|upper:x}`) fails InvalidSnippet { problem: :unexpected(':'), .. }
}

test "a mistyped blank or variable is refused as either" {
  unclosed = filled(each(`${A`, `${1:x`)).text catch e { "{e}" }
  expect unclosed == "line 1, column 1: this blank or variable is never closed"

  unexpected = filled(each(`${A x}`, `${1 x}`)).text catch e { "{e}" }
  expect unexpected == "line 1, column 5: didn't expect 'x' in a blank or variable"
}

test "max_size counts a supplied value as it does an entered one" {
  value = "x".repeat(600)
  expect filled(`${A}${A}`, supplied: [("A", value)], max_size: 1000) fails TooLarge {
    max_size: 1000,
  }

  (source, cost) = each(("$A", 1200), (`${A}`, 1200), (`${A|upper}`, 1800))
  expect filled(source, supplied: [("A", value)], max_size: cost).text.size == 600
  expect filled(source, supplied: [("A", value)], max_size: cost - 1) fails TooLarge { .. }
}

test "max_size doesn't count a variable that isn't shown, or a bare name twice" {
  supplied: [(Str, Str)] = [("A", "x".repeat(600))]
  expect filled(`${1:${A|upper}}`, [(1, "")], supplied: supplied, max_size: 0).text == ""
  expect filled("$HOME", supplied: supplied, max_size: 5).text == "$HOME"
}

test "a fallback shows if its variable wasn't supplied, or is empty once it's transformed" {
  source = `Hi ${NAME|first_word:${1:dear customer}}, $0`
  named: [(Str, Str)] = [("NAME", "Zoë Lee")]
  expect outline(filled(source, supplied: named)) == "Hi Zoë,  [(0, 9, 9)] []"
  expect outline(filled(source, [(1, "all")], supplied: named)) == "Hi Zoë,  [(0, 9, 9)] []"

  unnamed = "Hi dear customer,  [(1, 3, 16), (0, 18, 18)] []"
  expect outline(filled(source)) == unnamed
  expect outline(filled(source, supplied: [("NAME", "  ")])) == unnamed
}

expect filled(`${A:x} ${A:y} <${A:}> ${A | upper :z}`).text == "x y <> z"
expect filled(`${A:x}|${A|trim:y}|${A|trim}`, supplied: [("A", " ")]).text == " |y|"
expect filled(`${A:\}$B\$} }`, supplied: [("A", "")]).text == `}$B$ }`

test "a selection is indented as the blank in its fallback would be" {
  source = "try \{\n\t$\{SEL:$1}\n}$0"
  text = "try \{\n  \ta\n  \tb\n  }"
  expect outline(filled(source, [], "  ", [("SEL", "a\nb")])) == "{text} [(0, 19, 19)] []"
  expect outline(filled(source, [(1, "a\nb")], "  ")) == "{text} [(1, 9, 15), (0, 19, 19)] []"
}

test "an unused fallback has gone as an overwritten default has" {
  a: [(Str, Str)] = [("A", "a")]
  expect outline(filled(`${A:$1} ${B:$1}`, [(1, "xy")], supplied: a)) == "a xy [(1, 2, 4)] []"
  expect outline(filled(`${A:${1:x}} $1`, supplied: a)) == "a x [] [(1, 2, 3)]"
  expect outline(filled(`${A:${1:x}} ${1:x}`, supplied: a)) == "a x [(1, 2, 3)] []"
  expect outline(filled(`${A:${B:${1:$2}}} $1`, [(2, "y")], supplied: a)) == "a y [] [(1, 2, 3)]"
}

test "a fallback is one level of nesting" {
  expect outline(filled(`${B:$1} $1`, [(1, "x")], supplied: [("A", "a")]))
    == "x x [(1, 2, 3)] [(1, 0, 1)]"
  expect outline(filled(`${B:$1} ${2:$1}`, [(1, "x")])) == "x x [(1, 0, 1), (2, 2, 3)] [(1, 2, 3)]"
}

test "a variable that only an unused fallback needs may be missing" {
  source = `Hi ${NICK:${FIRST}}!`
  expect filled(source, supplied: [("NICK", "Al")]).text == "Hi Al!"
  expect filled(source, supplied: [("FIRST", "")]).text == "Hi !"
  expect filled(source) fails MissingVariable { name: "FIRST", line: 1, column: 11, .. }
  expect filled(`${A:${B:${C}}}`, supplied: [("A", "a")]).text == "a"
}

test "a default needs its variables, even if it has gone or is overwritten" {
  expect filled(`${A:${1:${B}}}`, supplied: [("A", "a")]) fails MissingVariable {
    name: "B",
    line: 1,
    column: 9,
    ..,
  }

  expect filled(`${1:${A|trim:${B}}}`, [(1, "x")], supplied: [("A", " ")]) fails MissingVariable {
    name: "B",
    ..,
  }
}

test "a circle through a fallback is refused, even if that's unused" {
  expect with_a(`${1:${A:$1}}`) fails InvalidSnippet { problem: :circle([1]), .. }
}

test "the innermost default or fallback that's never closed is reported" {
  expect filled(each(`${A:${1:x`, `${1:${A:x`)) fails InvalidSnippet {
    problem: :unclosed,
    offset: 4,
    ..,
  }

  expect filled(each(`${A:${1:x}`, `${1:${A:x}`)) fails InvalidSnippet {
    problem: :unclosed,
    offset: 0,
    ..,
  }
}

test "a fallback is indented like a default" {
  source = each(
    "\t@a\n\n\t\tb\r\n\r\n\t}",
    "\t\t@a\n\n\t$2}",
    "\t\t@\n\n\t\t$\{B:\n\tb}}",
    "\t\t@\n\n\t\t$\{3:\n\tb}}",
    "\t$\{3:\n\t\t@a\n\n\t\tb}\n\n\t}\n$3",
  )

  entered: [(Int, Str)] = [(2, "x\ny")]
  expect filled(source.replace("@", `${A:`) + "$2", entered, ">").text
    == filled(source.replace("@", `${1:`) + "$2", entered, ">").text
}

test "max_size counts just what a variable with a fallback shows, and transforms it once" {
  supplied: [(Str, Str)] = [("A", "x".repeat(600))]
  (source, cost) = each((`${A:$A${A|upper:}}`, 1200), (`${A|upper:$A}`, 1800))
  expect filled(source, supplied: supplied, max_size: cost).text.size == 600
  expect filled(source, supplied: supplied, max_size: cost - 1) fails TooLarge { .. }
}

test "a long margin isn't compared or copied without limit for fallbacks and variables" {
  set_time_limit(30s)  // Each case takes under a second, and would take minutes.
  margin = " ".repeat(20_000_000)
  source = each(
    "{margin}$\{B:" + "\n".repeat(200_000) + "{margin}}",
    "{margin}$\{1:\n{margin}" + "$A".repeat(200_000) + `}`,
    margin + `${B:`.repeat(200_000) + "\n{margin}" + `}`.repeat(200_000),
    margin + `${B: `.repeat(200_000) + `}`.repeat(200_000),
    margin + `${B: $A}`.repeat(200_000),
    `${B:` + margin + "$A".repeat(200_000) + `}`,
  )

  expect filled(source, supplied: [("A", "\n")], max_size: 1_000_000) fails TooLarge { .. }
}

test "fallbacks nest to any depth" {
  source = `${A:`.repeat(100_000) + `${1:x}` + `}`.repeat(100_000)
  expect outline(filled(source)) == "x [(1, 0, 1)] []"
  expect outline(filled(source, supplied: [("A", "a")])) == "a [] []"
}

test "the names that a snippet mentions are listed once each, in the order first written" {
  expect variable_names(`$B ${1:${A:${C}}} \$D ${B|upper}`) == ["B", "A", "C"]
  expect variable_names(`${1:x}`).is_empty()
  expect variable_names(`${2:$b} ${1:$B} ${2:$b} ${1|replace('$C', '${D}')}`) == ["b", "B"]
}

test "asking for the names refuses an invalid snippet" {
  expect variable_names(`${1:${A:$1}}`) fails InvalidSnippet { problem: :circle([1]), .. }
  expect variable_names(`$A ${B:`) fails InvalidSnippet { problem: :unclosed, offset: 3, .. }
}

test "a snippet can mention any number of names" {
  names = List.filled_by(200_000, n => "N{n}")
  expect variable_names("$" + (names + names).join("$")) == names
}

test "selected lines keep their shape if their own indentation is removed first, as in README.md" {
  selection =
    "    if ready:\n      send()".split('\n').map(line => line.trim_prefix("    ")).join("\n")
  expect filled("try \{\n  $\{SELECTION:$1}\n}$0", [], "    ", [("SELECTION", selection)]).text
    == "try \{\n      if ready:\n        send()\n    }"
}

test "choosing a fallback can use up max_size before a later variable is found missing" {
  source = `${A|upper:x} ${B}`
  expect filled(source, supplied: [("A", "abc")], max_size: 2) fails TooLarge { max_size: 2 }
  expect filled(source, supplied: [("A", "abc")], max_size: 3) fails MissingVariable {
    name: "B",
    line: 1,
    column: 14,
    ..,
  }
}

test "a default's margin goes through a fallback's opening, and its copy has none of it" {
  source = "$\{1:\t$\{A|trim: $\{2:a\n\t b}}}\n$2"
  expect outline(filled(source, supplied: [("A", " ")]))
    == "\t a\n\t b\na\nb [(1, 0, 7), (2, 2, 7)] [(2, 8, 11)]"
  expect outline(filled(source, supplied: [("A", " p\nq ")]))
    == "\tp\n\tq\na\nb [(1, 0, 5)] [(2, 6, 9)]"
}
