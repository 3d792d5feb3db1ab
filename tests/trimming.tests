import snippets { Expansion, InvalidSnippet, MissingVariable, TooLarge, UnknownBlank, expand }
import ./helpers { filled, outline }

fn trimmed(
  source: Str,
  entered: [(Int, Str)] = [],
  indentation: Str = "",
  supplied: [(Str, Str)] = [],
) -> Expansion {
  filled(source, entered, indentation, supplied, trim_line_ends: true)
}

test "an empty line stays empty, but only if trimming is asked for" {
  source = "def $\{1:f}():\n\ta()\n\n\t$0"
  expect outline(trimmed(source, [], "  "))
    == "def f():\n  \ta()\n\n  \t [(1, 4, 5), (0, 20, 20)] []"
  expect outline(expand(source, "  ")) == "def f():\n  \ta()\n  \n  \t [(1, 4, 5), (0, 22, 22)] []"
}

test "an empty line keeps the rest of the indentation, and positions are in the trimmed text" {
  expect outline(trimmed("Hi $\{1:Ann},\n\nBye, $\{1|upper}", [(1, "Zoë")], "> "))
    == "Hi Zoë,\n>\n> Bye, ZOË [(1, 3, 7)] [(1, 18, 22)]"
}

test "line breaks, other kinds of space and the last line are left alone" {
  expect trimmed("a \t\r\n \r\nb ").text == "a\r\n\r\nb "
  expect trimmed("a\n", [], "  ").text == "a\n  "
  expect trimmed("a\u{a0}\nb \rc").text == "a\u{a0}\nb \rc"
  expect trimmed("a \u{c}\n").text == "a \u{c}\n"
  expect trimmed(" \n").text == "\n"
  expect trimmed("").text == ""
}

test "an empty blank or copy counts as text" {
  source = "if \{\n\t$1  \n} // $1 \n$0"
  expect outline(trimmed(source)) == "if \{\n\t\n} // \n [(1, 6, 6), (0, 13, 13)] [(1, 12, 12)]"
  expect outline(trimmed(source, [(1, "go")]))
    == "if \{\n\tgo\n} // go\n [(1, 6, 8), (0, 17, 17)] [(1, 14, 16)]"
}

test "a variable that shows nothing doesn't count as text" {
  source = "Ann $\{TITLE:}\n$1"
  expect outline(trimmed(source)) == "Ann\n [(1, 4, 4)] []"
  expect outline(trimmed(source, supplied: [("TITLE", "PhD")])) == "Ann PhD\n [(1, 8, 8)] []"
  expect trimmed("Ann $TITLE \n", supplied: [("TITLE", "")]).text == "Ann\n"
}

test "the size limit is counted before trimming" {
  expect expand("a   \nb", max_size: 6, trim_line_ends: true).text == "a\nb"
  expect expand("a   \nb", max_size: 5, trim_line_ends: true) fails TooLarge { max_size: 5 }
}

test "the other refusals are the same, in the same order" {
  trims = each(false, true)
  entered: Map<Int, Text> = Map.of_pairs([(2, "x")])
  expect expand("a \n$\{A} $\{1", "", entered, 0, Map(), trims) fails InvalidSnippet {
    offset: 8,
    ..,
  }

  expect expand("a \n$\{A} $1", "", entered, 0, Map(), trims) fails MissingVariable {
    offset: 3,
    ..,
  }

  expect expand("a \n$1", "", entered, 0, Map(), trims) fails UnknownBlank { number: 2 }
}

test "a blank and its copies still show the whole value" {
  expect outline(trimmed("$1 \n$1.", [(1, "Ann ")])) == "Ann \nAnn . [(1, 0, 4)] [(1, 5, 9)]"
  expect outline(trimmed("$\{1:a \nb\t} \n")) == "a \nb\t\n [(1, 0, 5)] []"
  expect outline(trimmed("\t$1 \n", [(1, " ")])) == "\t \n [(1, 1, 2)] []"
}

test "every line of a value is still indented" {
  expect trimmed("$1\n\n", [(1, "a\n\nb\n")], "> ").text == "a\n> \n> b\n> \n>\n> "
}

test "the spaces before a value that begins with a line break go, unless an empty blank is there" {
  ending = each("\n", "\r\n")
  expect outline(trimmed("a $1", [(1, ending)])) == "a{ending} [(1, 1, {1 + ending.size})] []"
  expect trimmed("a $\{1:$2{ending}} $1").text == "a {ending}{ending}"
}

test "a lone CR keeps the spaces before it" {
  expect trimmed("a \r \n").text == "a \r\n"
  expect outline(trimmed("a \r$1\n")) == "a \r\n [(1, 3, 3)] []"
}

test "a blank that isn't in the text keeps no spaces" {
  expect trimmed("a $\{A:$1}\n", supplied: [("A", "\n")]).text == "a\n\n"
  expect trimmed("a $\{1:$2}\n", [(1, "\n")]).text == "a\n\n"
}

test "a variable still shows exactly what was supplied, with every line indented" {
  source = each("$A \n$1", "$\{A} \n$1", "$\{A:x} \n$1", "$\{B:$A }\n$1", "$\{2:$A} \n$1")
  expect trimmed(source, supplied: [("A", "-- ")]).text == "-- \n"
  expect trimmed(" \n" + source, [], "> ", [("A", "a \n\nb")]).text == "\n> a \n> \n> b\n> "
}

test "a fallback is trimmed, unless it's part of a default" {
  expect trimmed("$\{A:a \n\nb }\n", [], "> ").text == "a\n>\n> b\n> "
  expect trimmed("$\{1:$\{A:a }}\n").text == "a \n"
}

test "the README's letter" {
  letter = "Thanks,\n\nAnn $\{TITLE:}\nSales"
  expect expand(letter, "> ").text == "Thanks,\n> \n> Ann \n> Sales"
  expect trimmed(letter, [], "> ").text == "Thanks,\n>\n> Ann\n> Sales"
}

test "a copy that's visited keeps its indentation in the trimmed text" {
  expansion = trimmed("$\{A:$1} \n\t$\{1|upper} \n$0", [(1, "x\ny")], "> ", [("A", "a")])
  expect outline(expansion) == "a\n> \tX\n> \tY\n>  [(1, 5, 11), (0, 14, 14)] []"
  expect expansion.blanks[0].indentation == "> \t"
}

test "a line of only spaces is trimmed in a fallback, but not in a default" {
  (fallback, default) = ("  $\{A:a\n \n  b}", "  $\{1:a\n \n  b}")
  expect trimmed(fallback).text == "  a\n\n  b"
  expect outline(trimmed(default)) == "  a\n  \n  b [(1, 2, 10)] []"
  expect filled(each(fallback, default)).text == "  a\n  \n  b"
}
