// Splits a snippet's source into plain text and the marks of its blanks and variables.
import scan { Scanner }
import ./errors { InvalidSnippet, invalid }
import ./lines { space_bytes }
import ./syntax { Slot, Variable }
import ./transforms { Style, Transform }

// A line break comes with the spaces and tabs that follow it.
// `open` is a "${1:", which begins a default, and `close` is any "}" that might end one.
// A variable that has a fallback ends at its colon, and a `close` ends the fallback.
pub type Token = text(Str) | line_break(Str) | slot(Slot) | open(Slot) | variable(Variable) | close

const digits = ascii_set("0123456789")
const name_bytes = ascii_set_where(c => c is 'a'..='z' | 'A'..='Z' | '0'..='9' | '_')
const special = ascii_set("$\\}\n")

// Consumes one token, which is at least one byte unless the input has ended.
pub fn read_token(edit input: Scanner) -> Token {
  claim has_moved_on(input, old input)
  claim (old input).is_at_end() or input.offset() > old input.offset()
  claim if succeeds and result is :slot(slot) | :open(slot) {
    slot.offset == old input.offset() and slot.offset < input.offset()
  }

  claim if succeeds and result is :open(slot) { slot.transforms.is_empty() }
  claim if succeeds and result is :variable(variable) { variable.offset == old input.offset() }

  offset = input.offset()
  if input.eat(`\`) { return :text(read_escape(edit input)) }
  if input.eat(`}`) { return :close }
  if input.eat("\n") { return :line_break(input.eat_while(space_bytes)) }
  if not input.eat("$") { return :text(input.eat_until_one_of(special)) }
  if input.eat(`{`) { return read_braced(edit input, offset) }
  if read_name(edit input) is some(name) {
    return :variable(Variable { name, notation: :bare, offset })
  }

  if input.peek_byte() is not some('0'..='9') { return :text("$") }

  :slot(Slot { number: read_number(edit input), offset })
}

// Reads what follows a backslash. One that escapes nothing is plain text, as in C:\Users.
fn read_escape(edit input: Scanner) -> Str {
  if input.eat("$") { return "$" }
  if input.eat(`}`) { return `}` }
  _ = input.eat(`\`)
  `\`
}

// Reads what follows the "${" at the given offset.
fn read_braced(edit input: Scanner, offset: Size) -> Token {
  claim has_moved_on(input, old input)
  claim if succeeds and result is :slot(slot) | :open(slot) { slot.offset == offset }
  claim if succeeds and result is :open(slot) { slot.transforms.is_empty() }
  claim if succeeds and result is :variable(variable) { variable.offset == offset }

  if read_name(edit input) is some(name) {
    return :variable(read_variable(edit input, name, offset))
  }

  number = read_number(edit input)
  if input.eat(":") { return :open(Slot { number, offset }) }

  transforms = read_chain(edit input, offset)
  expect_mark(edit input, `}`, offset)
  :slot(Slot { number, offset, transforms })
}

// Consumes a variable's name, if one comes next.
fn read_name(edit input: Scanner) -> Str? {
  if input.peek_byte() is not some('a'..='z' | 'A'..='Z' | '_') { return none }
  input.eat_while(name_bytes)
}

// Reads what follows the "${NAME" at the given offset.
fn read_variable(edit input: Scanner, name: Str, offset: Size) -> Variable {
  claim has_moved_on(input, old input)
  claim if succeeds { result.offset == offset }

  if input.eat(":") { return Variable { name, notation: :with_fallback, offset } }

  transforms = read_chain(edit input, offset)
  if not transforms.is_empty() and input.eat_token(":") {
    return Variable { name, notation: :with_fallback, offset, transforms }
  }

  expect_mark(edit input, `}`, offset)
  Variable { name, notation: :braced, offset, transforms }
}

// From here on, `opened_at` is the offset of the blank or the variable that's being read.
fn read_chain(edit input: Scanner, opened_at: Size) -> List<Transform> {
  claim has_moved_on(input, old input)

  var transforms = List<Transform>()
  while input.eat_token("|") { transforms.push(read_transform(edit input, opened_at)) }
  transforms
}

fn read_transform(edit input: Scanner, opened_at: Size) -> Transform {
  claim has_moved_on(input, old input)

  _ = input.skip_to_token()
  offset = input.offset()
  name = input.eat_while(name_bytes)
  if name.is_empty() { fail stuck(input, opened_at) }
  if Style.from_name(name) is some(style) { return :style(style) }
  if name != "replace" { fail invalid(input.text, offset, :unknown_transform(name)) }

  expect_mark(edit input, "(", opened_at)
  part = read_quoted(edit input, opened_at)
  expect_mark(edit input, ",", opened_at)
  replacement = read_quoted(edit input, opened_at)
  expect_mark(edit input, ")", opened_at)

  // Some languages take empty text to match everywhere and some nowhere, so don't guess.
  if part.is_empty() { fail invalid(input.text, offset, :nothing_to_replace) }
  :replace(part, replacement)
}

fn read_quoted(edit input: Scanner, opened_at: Size) -> Text {
  claim has_moved_on(input, old input)

  quote = if input.skip_to_token() == '"' { `"` } else { "'" }
  expect_mark(edit input, quote, opened_at)
  var text = ""
  while not input.eat(quote) {
    c = input.next() else fail stuck(input, opened_at)
    if c == '\\' { text.add(read_quoted_escape(edit input)) } else { text.push_char(c) }
  }

  text
}

fn read_quoted_escape(edit input: Scanner) -> Str {
  if input.eat("n") { return "\n" }
  if input.eat("t") { return "\t" }
  if input.eat("'") { return "'" }
  if input.eat(`"`) { return `"` }
  read_escape(edit input)
}

fn expect_mark(edit input: Scanner, mark: Str, opened_at: Size) {
  if not input.eat_token(mark) { fail stuck(input, opened_at) }
}

// Says why a blank or a variable can't go on with what comes next.
fn stuck(input: Scanner, opened_at: Size) -> InvalidSnippet {
  found = input.peek() else return invalid(input.text, opened_at, :unclosed)
  invalid(input.text, input.offset(), :unexpected(found))
}

fn read_number(edit input: Scanner) -> Int {
  offset = input.offset()
  written = input.eat_while(digits)
  if written.is_empty() { fail invalid(input.text, offset, :expected_number) }
  written.to_int() else fail invalid(input.text, offset, :number_too_large)
}

spec fn has_moved_on(input: Scanner, before: Scanner) -> Bool {
  input.text == before.text and input.offset() >= before.offset()
}
