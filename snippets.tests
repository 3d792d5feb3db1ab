import ./tests/helpers { filled, outline, spans }

test "a value typed once appears in every copy" {
  expansion = filled(`Hi $1, bye ${1}!`, [(1, "Ann")])
  expect expansion.text == "Hi Ann, bye Ann!"
  expect spans(expansion.blanks) == [(1, 3, 6)]
  expect spans(expansion.copies) == [(1, 12, 15)]
}

test "a blank with no value is empty, and still has a position" {
  expansion = filled("($1)")
  expect expansion.text == "()" and spans(expansion.blanks) == [(1, 1, 1)]
}

test "positions count bytes" {
  expect spans(filled("é$1→$2", [(1, "🙂"), (2, "x")]).blanks) == [(1, 2, 6), (2, 9, 10)]
}

expect filled("") == Expansion { text: "", blanks: [], copies: [], values: Map() }
expect filled("$0 $10 $2 $1 $02").order() == [1, 2, 10, 0]
expect filled("$1", [(2, "x")]) fails UnknownBlank { number: 2 }

test "a value is never read as a snippet" {
  expect filled("$1$2", [(1, `$2 \$ ${`), (2, "x")]).text == `$2 \$ ${x`
}

test "marks that can't be a blank are plain text" {
  expect filled(`\$1 \} \\$1`, [(1, "x")]).text == `$1 } \x`
  expect filled(`$HOME { } C:\Users $ \`).text == `$HOME { } C:\Users $ \`
}

test "a backslash escapes only three marks, and a $ begins only two kinds of blank" {
  for byte in 1..128 {
    c = Char(u8(byte))
    shown = if c == '\n' { "\n>" } else { "{c}" }
    if c is not '$' | '}' | '\\' { expect filled("\\{c}", [], ">").text == "\\{shown}" }
    if c is not '0'..='9' | '{' { expect filled("${c}", [], ">").text == "${shown}" }
  }
}

test "a blank's number ends at the first character that isn't a digit" {
  for byte in 1..128 {
    c = Char(u8(byte))
    if c is not '0'..='9' | '$' { expect filled("$1{c}2", [(1, "x")]).text == "x{c}2" }
  }
}

test "a malformed blank is refused, with its position" {
  expect filled(`${-HOME}`) fails InvalidSnippet { problem: :expected_number, offset: 2, .. }
  expect filled(`${ 1}`) fails InvalidSnippet { problem: :expected_number, offset: 2, .. }
  expect filled(`${1 :a}`) fails InvalidSnippet { problem: :unexpected(':'), offset: 4, .. }
  expect filled(`${1:${2:a`) fails InvalidSnippet { problem: :unclosed, offset: 4, .. }
  expect filled(`a ${1`) fails InvalidSnippet { problem: :unclosed, offset: 2, .. }
  expect filled(`${1/a/b/}`) fails InvalidSnippet { problem: :unexpected('/'), offset: 3, .. }
  expect filled("$99999999999999999999") fails InvalidSnippet { problem: :number_too_large, .. }
}

test "a refusal gives the line and column" {
  message = filled("a\né $\{1").text catch e { "{e}" }
  expect message == "line 2, column 3: this blank or variable is never closed"
}

test "each refusal says what's wrong" {
  (source, expected) = each(
    (
      `${?}`,
      `line 1, column 3: expected a blank's number or a variable's name`
        + ` (write \$ for a plain dollar sign)`,
    ),
    (`${x}`, "line 1, column 1: the variable x wasn't supplied"),
    ("$99999999999999999999", "line 1, column 2: this blank's number is too large"),
    (`${1/}`, "line 1, column 4: didn't expect '/' in a blank or variable"),
    (`${1|uper}`, "line 1, column 5: no transformation is called 'uper'"),
    (`${1|replace('', '')}`, "line 1, column 5: the text to replace is empty"),
    (`${1:a}${1:b}`, "line 1, column 7: blank 1 already has a different default"),
    (`$2`, "the snippet has no blank 1"),
    (`$1`, "expanding the snippet takes more than max_size, 2 bytes"),
  )

  message = expand(source, "", Map.of_pairs([(1, "abc")]), max_size: 2).text catch e { "{e}" }
  expect message == expected
}

const letter = `${1:Dear ${2:Dr. ${3:Who}}}, $4 ($1)`

test "nested defaults are filled in, and a copy has no blanks of its own" {
  expansion = filled(letter, [(3, "No")])
  expect expansion.text == "Dear Dr. No,  (Dear Dr. No)"
  expect spans(expansion.blanks) == [(1, 0, 11), (2, 5, 11), (3, 9, 11), (4, 13, 13)]
  expect spans(expansion.copies) == [(1, 15, 26)]
}

test "overwriting a default removes the blanks nested in it, at any depth" {
  expect filled(letter, [(2, "Ann")]).order() == [1, 2, 4]
  expect filled(letter, [(1, "Hi"), (3, "No")]).order() == [1, 4]
  expect filled(letter, [(1, "Dear Dr. Who")]).order() == [1, 4]

  emptied = filled(letter, [(1, "")])
  expect emptied.text == ",  ()" and emptied.order() == [1, 4]
}

test "a copy outlives its blank" {
  source = `${1:a ${2:b}} $2`
  expect filled(source, [(1, "x")]).text == "x b"

  expansion = filled(source, [(1, "x"), (2, "y")])
  expect expansion.text == "x y" and expansion.order() == [1]
  expect spans(expansion.copies) == [(2, 2, 3)] and expansion.values[2] == "y"
}

test "a default follows the blank that it refers to, until it's overwritten" {
  source = `$1 ${1:<$2>} ${2:a}`
  expect filled(source).text == "<a> <a> a"
  expect filled(source, [(2, "b")]).text == "<b> <b> b"
  expect spans(filled(source).copies) == [(1, 0, 3), (2, 5, 6)]

  overwritten = filled(source, [(1, "x"), (2, "b")])
  expect overwritten.text == "x x b" and overwritten.order() == [1, 2]
}

test "a blank with no default is visited where it's least deeply nested" {
  expect spans(filled(`${1:$2} $2`, [(1, "x")]).blanks) == [(1, 0, 1), (2, 2, 2)]
  expect filled(`${1:$2}`, [(1, "x")]).order() == [1]
  expect filled(`${1:${2:${3:$4} $4}}`, [(3, "x")]).order() == [1, 2, 3, 4]
}

test "a blank that has gone with a default is visited where it still shows" {
  source = `${1:$2} ${3:$2}`
  moved = filled(source, [(1, "a"), (2, "b")])
  expect moved.text == "a b" and moved.copies.is_empty()
  expect spans(moved.blanks) == [(1, 0, 1), (2, 2, 3), (3, 2, 3)]

  gone = filled(source, [(1, "a"), (2, "b"), (3, "c")])
  expect gone.text == "a c" and gone.order() == [1, 3]

  kept = filled(source, [(2, "b")])
  expect kept.text == "b b" and spans(kept.copies) == [(2, 2, 3)]
  expect spans(kept.blanks) == [(1, 0, 1), (2, 0, 1), (3, 2, 3)]
}

test "an untransformed copy takes a blank's place, then the least nested, then the first" {
  entered: [(Int, Str)] = [(1, "a"), (2, "b")]
  only = filled(`${1:$2} ${2|upper}`, entered)
  expect only.text == "a B" and only.copies.is_empty()
  expect spans(only.blanks) == [(1, 0, 1), (2, 2, 3)]

  plain = filled(`${1:$2} ${2|upper} ${3:$2}`, entered)
  expect plain.text == "a B b" and spans(plain.copies) == [(2, 2, 3)]
  expect spans(plain.blanks) == [(1, 0, 1), (2, 4, 5), (3, 4, 5)]

  shallow = filled(`${1:$2} ${3:${4:$2}} ${6:$2} ${5:$2}`, entered)
  expect spans(shallow.blanks)[1] == (2, 4, 5) and spans(shallow.copies) == [(2, 2, 3), (2, 6, 7)]
}

test "only a repeat of its default takes the place of a blank that has one" {
  repeated = filled(`for (${1:int ${2:i} = 0}; ${2:i} < n; ${2:i}++)`, [(1, "")])
  expect repeated.text == "for (; i < n; i++)"
  expect spans(repeated.blanks) == [(1, 5, 5), (2, 7, 8)]
  expect spans(repeated.copies) == [(2, 14, 15)]

  copied = filled(`${1:Hi ${2:name}} and $2`, [(1, "Hello")])
  expect copied.text == "Hello and name"
  expect spans(copied.blanks) == [(1, 0, 5)] and spans(copied.copies) == [(2, 10, 14)]

  expect filled(`${1:${2:}} $2`, [(1, "a")]).order() == [1]
  expect spans(filled(`${1:${2:}} $2 ${2:}`, [(1, "a")]).blanks) == [(1, 0, 1), (2, 3, 3)]
}

test "what's inside a repeat has no places, even if the repeat is visited" {
  expansion = filled(`${1:${2:a ${3:b}}} ${2:a ${3:b}}`, [(1, "z")])
  expect expansion.text == "z a b" and expansion.copies.is_empty()
  expect spans(expansion.blanks) == [(1, 0, 1), (2, 2, 5)]

  outside = filled(`${1:${2:a ${3:b}}} ${2:a ${3:b}} ${3:b}`, [(1, "z")])
  expect spans(outside.blanks) == [(1, 0, 1), (2, 2, 5), (3, 6, 7)]
}

test "a default can be repeated, but not contradicted" {
  expansion = filled(`${1:i${2:j}} ${1:i${2:j}}`)
  expect expansion.text == "ij ij" and spans(expansion.copies) == [(1, 3, 5)]

  source = each(`${1:i} ${1:j}`, `${1:i} ${1:ii}`, `${1:i} ${1:}`, `${1:iii${1:i}}`)
  expect filled(source) fails InvalidSnippet { problem: :two_defaults(1), offset: 7, .. }
}

expect filled(`${1:{\}}`).values[1] == `{}`
expect filled(`${1:${2:a}`) fails InvalidSnippet { problem: :unclosed, offset: 0, .. }

test "a circle is refused, even if a value would break it" {
  expect filled(`${1:$1}`) fails InvalidSnippet { problem: :circle([1]), .. }
  expect filled(`${1:${2:$1}}`, [(1, "x")]) fails InvalidSnippet { problem: :circle([1, 2]), .. }

  message = filled(`${4:$1} ${3:$1} ${1:$2} ${2:$3}`).text catch e { "{e}" }
  expect message
    == "line 1, column 9: defaults depend on each other in a circle: $3 -> $1 -> $2 -> $3"
}

test "a chain of defaults can be of any length, and so can a circle" {
  chain = List.filled_by(20_000, n => "$\{{n}:${n + 1}}").join("")
  expect filled(chain + `${20000:x}`).text == "x".repeat(20_001)
  expect filled(chain + `${20000:$7}`) fails InvalidSnippet { problem: :circle([7, 8, ..]), .. }
}

test "two routes to the same blank aren't a circle" {
  expect filled(`${1:$2$3} ${2:$4} ${3:$4} ${4:x}`).text == "xx x x x"
}

test "defaults nest to any depth" {
  depth = 20_000
  var source = ""
  for number in 1..=depth { source.add("$\{{number}:") }
  expansion = filled(source + "x" + `}`.repeat(depth))
  expect expansion.text == "x" and expansion.blanks.size == depth
}

test "each copy has its own transformations, and positions follow their sizes" {
  expansion = filled(`${1|upper} $1 ${1 | trim | replace('ŉ', "n") | snake }`, [(1, "ŉ x ")])
  expect expansion.text == "ʼN X  ŉ x  n_x"
  expect spans(expansion.blanks) == [(1, 7, 12)]
  expect spans(expansion.copies) == [(1, 0, 6), (1, 13, 16)]
  expect expansion.copies[0].transforms == [:style(:upper)]
}

test "transformed copies work in defaults, and of defaults" {
  source = `${1:user id} ${2:get${1|pascal}} ${2|kebab}`
  expect filled(source).text == "user id getUserId get-user-id"
  expect filled(source, [(1, "age")]).text == "age getAge get-age"
  expect filled(source, [(1, "age"), (2, "howOld")]).text == "age howOld how-old"
  expect filled(`${1:${1|upper}}`) fails InvalidSnippet { problem: :circle([1]), .. }
}

test "a blank that's only ever transformed is visited there" {
  expansion = filled(`${1|title} ${1|upper}`, [(1, "ann")])
  expect expansion.text == "Ann ANN" and spans(expansion.blanks) == [(1, 0, 3)]
}

test "quoted text can hold any character" {
  expect filled(`${1|replace('\n', "\t}|$2'\"\\\d")}`, [(1, "a\nb")]).text == "a\t}|$2'\"\\\\db"
}

test "a line break in the text to find matches a whole LF or CR LF" {
  expect filled(`${1|replace('\n', ', ')}`, [(1, "1 High St\r\nLeeds")]).text == "1 High St, Leeds"

  (written, eol) = (each(`\n`, "\n", "\r\n"), each("\n", "\r\n"))
  expect filled("$\{1|replace('a{written}b', '-')}", [(1, "<a{eol}b>")]).text == "<->"
  expect filled("$\{1:a{eol}b} $\{1|replace('{written}', '-')}").text == "a{eol}b a-b"
}

test "a replacement's line breaks are written like the first one in its match" {
  written = each(`\n`, "\n", "\r\n")
  expect filled("$\{1|replace('\\n', ',{written}')}", [(1, "a\r\nb\nc")]).text == "a,\r\nb,\nc"

  source = `${1|replace('\n\n', '\n')}`
  expect filled(source, [(1, "a\r\n\r\nb")]).text == "a\r\nb"
  expect filled(source, [(1, "a\r\n\nb\n\r\nc")]).text == "a\r\nb\nc"
}

test "a text to find with no line break is replaced just as it's written" {
  expect filled(`${1|replace(', ', '\n')}`, [(1, "a, b\r\nc")]).text == "a\nb\r\nc"
  expect filled("$\{1|replace(', ', '\r\n')}", [(1, "a, b\nc")]).text == "a\r\nb\nc"
  expect filled("$\{1|replace('\r', '')}", [(1, "a\r\nb")]).text == "a\nb"
}

test "a lone CR is no line break, and has no escape" {
  expect filled(`${1|replace('\n', '-')}`, [(1, "a\rb\r\r\nc")]).text == "a\rb\r-c"
  expect filled(`${1|replace('\r', '-')}`, [(1, "C:\\repo\r")]).text == "C:-epo\r"
  expect filled("$\{1|replace('\n\r', '-')}", [(1, "\n\r\n\ra")]).text == "\n-a"
}

test "quoted text takes the same escapes as the rest of a snippet" {
  expect filled(`${1|replace('\$', '\}')}`, [(1, `a$`)]).text == `a}`
}

test "a chain is refused if any of its characters is missing, or a name has a capital" {
  source = `${1|replace('a','')|upper}`
  expect filled(source, [(1, "ab")]).text == "B"
  for at in 2..source.size {
    expect filled(source[..at] + source[at + 1..]) fails InvalidSnippet { .. }
  }

  name = each("Upper", "Replace", "replaces")
  expect filled("$\{1|{name}('a','')}") fails InvalidSnippet { problem: :unknown_transform(_), .. }
}

test "a malformed transformation is refused" {
  expect filled(`${1|uper}`) fails InvalidSnippet {
    problem: :unknown_transform("uper"),
    offset: 4,
    ..,
  }

  expect filled(`${1|upper,lower|}`) fails InvalidSnippet { problem: :unexpected(','), .. }
  expect filled(`${1|upper|}`) fails InvalidSnippet { problem: :unexpected('}'), .. }
  expect filled(`${1|upper:a}`) fails InvalidSnippet { problem: :unexpected(':'), .. }
  expect filled(`${1|replace(a, b)}`) fails InvalidSnippet { problem: :unexpected('a'), .. }
  expect filled(`${1|replace('', 'b')}`) fails InvalidSnippet { problem: :nothing_to_replace, .. }
  expect filled(`${1|replace('a', 'b)}`) fails InvalidSnippet { problem: :unclosed, offset: 0, .. }
}

test "a multi-line value lines up with its blank's line, and with each copy's" {
  expansion = filled("if:\n\t$1\n$\{1|upper}", [(1, "a\n b")], "  ")
  expect expansion.text == "if:\n  \ta\n  \t b\n  A\n   B"
  expect spans(expansion.blanks) == [(1, 7, 14)] and spans(expansion.copies) == [(1, 17, 23)]
  expect expansion.blanks[0].indentation == "  \t" and expansion.values[1] == "a\n b"
}

test "the first line's margin counts, and empty lines and CR LF are indented too" {
  expect filled(" - $1.", [(1, "a\r\n\nb\n")], ">").text == " - a\r\n> \n> b\n> ."
}

test "only spaces and tabs make a margin" {
  other = each("\r", "\u{c}", "\u{a0}", ">")
  expect filled(" {other} $1", [(1, "a\nb")]).text == " {other} a\n b"
}

test "a transformation sees the value without its indentation" {
  expect filled("$1\n\t$\{1|replace('\\n', ',')}", [(1, "a\nb")], " ").text == "a\n b\n \ta,b"
  expect filled("\t$\{1|replace(',', '\\n')}", [(1, "a,b")], " ").text == "\ta\n \tb"
}

test "a multi-line default comes out as written, and its copies fit their own lines" {
  expansion = filled("\t$\{1:if:\n\t\t$2\n\tend}\n$1", [(2, "a\nb")], " ")
  expect expansion.values[1] == "if:\n\ta\n\tb\nend"
  expect expansion.text == "\tif:\n \t\ta\n \t\tb\n \tend\n if:\n \ta\n \tb\n end"
  expect spans(expansion.blanks) == [(1, 1, 20), (2, 8, 14)]
}

test "a default may have lines that are less indented than its first" {
  expect filled("if:\n\ta$\{1:$\{2:\nelse:\n\t$3}}", [(3, "b\nc")]).text
    == "if:\n\ta\nelse:\n\tb\n\tc"
}

test "a value gets its line's margin, whatever the default that it overwrites" {
  expansion = filled("\t$\{1:a\nb}", [(1, "x\ny")], ">")
  expect expansion.text == "\tx\n>\ty" and expansion.blanks[0].indentation == ">\t"
  expect filled("\t$\{1:$\{2:a\n}}", [(2, "x\ny")]).text == "\tx\n\ty"
}

test "a repeated default is indented like any other copy" {
  expect filled("$\{1:a}\n\t$\{1:a}", [(1, "x\ny")]).text == "x\ny\n\tx\n\ty"
}

test "a value's later lines get the spaces that are written just inside a default" {
  source = "if a:\n$\{1:    $\{2:pass}}"
  expansion = filled(source, [(2, "a()\nb()")])
  expect expansion.text == "if a:\n    a()\n    b()"
  expect spans(expansion.blanks) == [(1, 6, 21), (2, 10, 21)]
  expect expansion.blanks.map(blank => blank.indentation) == ["", "    "]
  expect expansion.values[1] == "    a()\n    b()"
  expect filled(source, [(1, "a()\nb()")]).text == "if a:\na()\nb()"
}

test "a margin stops at text, and at a default that's closed" {
  expect filled(`x${1:  $2}`, [(2, "p\nq")]).text == "x  p\nq"
  expect filled(`${1: ${3: } ${4: $2}}`, [(2, "p\nq")]).text == "    p\n q"
}

test "a default begins with the spaces that are just inside the one around it" {
  expansion = filled("$\{1:  $\{2:a\n  b}}\n$2")
  expect expansion.text == "  a\n  b\na\nb" and expansion.values[2] == "a\nb"
  expect spans(expansion.blanks) == [(1, 0, 7), (2, 2, 7)]
  expect spans(expansion.copies) == [(2, 8, 11)]
}

test "a line that begins inside a repeated default or a chain has its own margin" {
  value: [(Int, Str)] = [(2, "x\ny")]
  expect filled("$\{1:a\n\tb}\n$\{1:a\n\tb} $2", value).text == "a\n\tb\na\n\tb x\n\ty"
  expect filled("$\{1:a\nb}\n\t$\{3:$\{1:a\nb} $2}", value).text == "a\nb\n\ta\n\tb x\ny"
  expect filled("$\{1\n\t|upper} $2", value).text == " x\n\ty"
}

test "an empty line doesn't take away a default's margin" {
  eol = each("\n", "\r\n")
  expect filled("\t$\{1:a{eol}{eol}\tb}").values[1] == "a{eol}{eol}b"
}

test "nor does a line of spaces, which is empty unless it has all of that margin" {
  stray = filled("    $\{1:a\n \n    b}\n    $1")
  expect stray.text == "    a\n    \n    b\n    a\n    \n    b" and stray.values[1] == "a\n\nb"
  expect spans(stray.blanks) == [(1, 4, 16)] and spans(stray.copies) == [(1, 21, 33)]

  mixed = filled("  $\{1:a\r\n\t\r\n   \r\n  b}")
  expect mixed.text == "  a\r\n  \r\n   \r\n  b" and spans(mixed.blanks) == [(1, 2, 17)]
  expect mixed.values[1] == "a\r\n\r\n \r\nb"
}

test "a line that holds a closing brace has its say in the margin" {
  expect filled("  $\{1:a\n }").text == "  a\n "
}

test "a line that begins with a lone CR isn't empty" {
  expect filled("\t$\{1:a\n\rb\n\tc}").text == "\ta\n\rb\n\tc"
}

expect filled("\t\t$\{1:a\n\t\n\t\tb}").text == "\t\ta\n\t\t\n\t\tb"

expect filled("\t$\{1:a \\\n\tb}").values[1] == "a \\\nb"

test "the limits that README.md gives" {
  expect filled(`${1:{}} end`, [(1, "Q")]).text == `Q} end`
  expect filled(`${1:{\}} end`, [(1, "Q")]).text == "Q end"
  expect filled(`C:\Users\${1:name}`).text == `C:\Users${1:name}`
  expect filled(`C:\Users\\${1:name}`).text == `C:\Users\name`
  expect filled("a\r\n$1\r\n", [(1, "x\ny")]).text == "a\r\nx\ny\r\n"
  expect filled(`${1|snake}`, [(1, "2FA")]).text == "2_fa"
}

test "max_size stops each way in which a short snippet can become huge" {
  doubling = List.filled_by(80, n => "$\{{n + 1}:${n}${n}}").join("")
  source = each(
    `${0:x}` + doubling,
    `${1:x}${1` + `|replace('x', 'xx')`.repeat(80) + `}`,
    `${1:x}${1` + `|replace('x', 'xx')`.repeat(15) + `|upper`.repeat(100) + `|replace('X', '')}`,
    `${1:` + "\n".repeat(2000) + "}\n" + " ".repeat(2000) + "$1",
    " ".repeat(2000) + "$1".repeat(2000),
  )

  expect expand(source, max_size: 1_000_000) fails TooLarge { max_size: 1_000_000 }
}

test "max_size counts the caller's indentation" {
  source = each("\n".repeat(2000), "$1".repeat(2000))
  expect expand(source, " ".repeat(2000), max_size: 1_000_000) fails TooLarge { .. }
}

test "a long margin isn't compared or copied again for each blank on its line" {
  set_time_limit(30s)  // Each case takes under a second, and would take minutes.
  margin = " ".repeat(20_000_000)
  nested = List.filled_by(200_000, n => "$\{{n}:").join("")
  source = each(
    margin + "$2".repeat(200_000),
    "{margin}$\{1:\n{margin}" + "$2".repeat(200_000) + `}`,
    "{margin}{nested}\n{margin}" + `}`.repeat(200_000),
  )

  expect expand(source, max_size: 1_000_000) fails TooLarge { .. }
}

test "a text to find that has many lines isn't tried again at each line of a value" {
  set_time_limit(30s)  // This takes under a second, and would take minutes.
  source = `${1|replace('` + "\n".repeat(200_000) + `x', '-')}`
  value = "\r\n".repeat(600_000) + "x"
  expect expand(source, "", Map.of_pairs([(1, value)])).text == "\r\n".repeat(400_000) + "-"
}

test "max_size counts a replacement only where it's made" {
  long = "x".repeat(1000)
  expect expand("$\{1:{long}.}$\{1|replace('.', '{long}')}", max_size: 10_000).text.size == 3001
}

test "max_size counts the CRs that a replacement writes, and only those" {
  // The last replacement leaves nothing to indent or to put in the text.
  source = `${1|replace('\n', '` + "\n".repeat(100) + `')|replace('\n', '')}`
  (value, cost) = each(("\n\n", 2 + 200 + 200), ("\n\r\n", 3 + 300 + 300))
  entered = Map.of_pairs([(1, "{value}")])
  expect expand(source, "", entered, max_size: cost).text == ""
  expect expand(source, "", entered, max_size: cost - 1) fails TooLarge { .. }
}

test "text that just fits max_size is accepted" {
  expect expand("hello", max_size: 5).text == "hello"
  expect expand("hello", max_size: 4) fails TooLarge { .. }
}

test "text that just fits max_size is accepted at an indented insertion point" {
  expect expand("hello", "    ", max_size: 5).text == "hello"
  expect expand("a\nb", "> ", max_size: 5).text == "a\n> b"
  expect expand("a\nb", "> ", max_size: 4) fails TooLarge { .. }
}

test "max_size counts a default's value, and the margin of a fallback's empty line" {
  expect expand(`${1:hello}`, max_size: 10).text == "hello"
  expect expand(`${1:hello}`, max_size: 9) fails TooLarge { max_size: 9 }
  expect expand("  $\{A:a\n\n  b}", max_size: 12).text == "  a\n  \n  b"
  expect expand("  $\{A:a\n\n  b}", max_size: 11) fails TooLarge { max_size: 11 }
}

test "a blank's number can be as large as an Int, and no larger" {
  expect filled("$0 $9223372036854775807 $1").order() == [1, 9223372036854775807, 0]
  message = filled("a $9223372036854775808").text catch e { "{e}" }
  expect message == "line 1, column 4: this blank's number is too large"
}

test "a price or a shell's default is read as notation, unless it's escaped" {
  expect outline(filled("It costs $5.00")) == "It costs .00 [(5, 9, 9)] []"
  expect filled(`${HOME:-x}`).text == "-x"
  expect filled(`${HOME:-x}`, supplied: [("HOME", "h")]).text == "h"
  expect filled(`\${HOME:-x}`).text == `${HOME:-x}`
}
