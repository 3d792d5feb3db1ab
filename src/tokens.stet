// Splits a snippet's source into plain text and the marks of its blanks.
import scan { Scanner }
import ./errors { invalid }
import ./syntax { Slot }

// `open` is a "${1:", which begins a default, and `close` is any "}" that might end one.
pub type Token = text(Str) | slot(Slot) | open(Slot) | close

const digits = ascii_set("0123456789")
const special = ascii_set(`$\}`)

// Consumes one token, which is at least one byte unless the input has ended.
pub fn read_token(edit input: Scanner) -> Token {
  offset = input.offset()
  if input.eat(`\`) { return :text(read_escape(edit input)) }
  if input.eat(`}`) { return :close }
  if not input.eat("$") { return :text(input.eat_until_one_of(special)) }
  if input.eat(`{`) { return read_braced(edit input, offset) }
  if input.peek_byte() is not some('0'..='9') { return :text("$") }

  :slot(Slot { number: read_number(edit input), offset })
}

// Reads what follows a backslash. One that escapes nothing is plain text, as in C:\Users.
fn read_escape(edit input: Scanner) -> Str {
  if input.eat("$") { return "$" }
  if input.eat(`}`) { return `}` }
  _ = input.eat(`\`)
  `\`
}

// Reads what follows the "${" at the given offset.
fn read_braced(edit input: Scanner, offset: Size) -> Token {
  number = read_number(edit input)
  if input.eat(":") { return :open(Slot { number, offset }) }
  if input.eat(`}`) { return :slot(Slot { number, offset }) }

  found = input.peek() else fail invalid(input.text, offset, :unclosed)
  fail invalid(input.text, input.offset(), :unexpected(found))
}

fn read_number(edit input: Scanner) -> Int {
  offset = input.offset()
  written = input.eat_while(digits)
  if written.is_empty() { fail invalid(input.text, offset, :expected_number) }
  written.to_int() else fail invalid(input.text, offset, :number_too_large)
}
