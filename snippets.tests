fn filled(source: Str, entered: [(Int, Str)] = []) -> Expansion {
  expand(source, Map.of(entered, ((number, value)) => (number, "{value}")))
}

fn spans(places: [Place]) -> List<(Int, Int, Int)> {
  places.map(place => (place.number, place.start, place.end))
}

test "a value typed once appears in every copy" {
  expansion = filled(`Hi $1, bye ${1}!`, [(1, "Ann")])
  expect expansion.text == "Hi Ann, bye Ann!"
  expect spans(expansion.blanks) == [(1, 3, 6)]
  expect spans(expansion.copies) == [(1, 12, 15)]
}

test "a blank with no value is empty, and still has a position" {
  expansion = filled("($1)")
  expect expansion.text == "()" and spans(expansion.blanks) == [(1, 1, 1)]
}

test "positions count bytes" {
  expect spans(filled("é$1→$2", [(1, "🙂"), (2, "x")]).blanks) == [(1, 2, 6), (2, 9, 10)]
}

expect filled("") == Expansion { text: "", blanks: [], copies: [] }
expect filled("$0 $10 $2 $1 $02").order() == [1, 2, 10, 0]
expect filled("$1", [(2, "x")]) fails UnknownBlank { number: 2 }

test "a value is never read as a snippet" {
  expect filled("$1$2", [(1, `$2 \$ ${`), (2, "x")]).text == `$2 \$ ${x`
}

test "marks that can't be a blank are plain text" {
  expect filled(`\$1 \} \\$1`, [(1, "x")]).text == `$1 } \x`
  expect filled(`$HOME { } C:\Users $ \`).text == `$HOME { } C:\Users $ \`
}

test "a malformed blank is refused, with its position" {
  expect filled(`${HOME}`) fails InvalidSnippet { problem: :expected_number, offset: 2, .. }
  expect filled(`a ${1`) fails InvalidSnippet { problem: :unclosed, offset: 2, .. }
  expect filled(`${1/a/b/}`) fails InvalidSnippet { problem: :unexpected('/'), offset: 3, .. }
  expect filled("$99999999999999999999") fails InvalidSnippet { problem: :number_too_large, .. }
}

test "a refusal gives the line and column" {
  message = filled("a\né $\{1").text catch e { "{e}" }
  expect message == "line 2, column 3: this blank is never closed"
}
