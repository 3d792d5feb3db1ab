// The reasons for refusing a snippet, or the values that came with it.
import scan

pub type Problem =
  | expected_number
  | number_too_large
  | unclosed
  | unexpected(Char)
  | unknown_transform(Text)
  | nothing_to_replace
  | two_defaults(Int)
  | circle(List<Int>)  // Each blank's default mentions the next, and the last mentions the first.

// The offset is in bytes. Lines and columns are counted from 1.
pub data InvalidSnippet { problem: Problem, offset: Size, line: Int, column: Int }

// A value was given for a number that the snippet doesn't have, and so would have been lost.
pub data UnknownBlank { number: Int }

// A variable that's needed has no fallback, and wasn't supplied. The position is that of its $.
pub data MissingVariable { name: Text, offset: Size, line: Int, column: Int }

pub data TooLarge { max_size: Size }

pub fn invalid(source: Str, offset: Size, take problem: Problem) -> InvalidSnippet {
  position = scan.position(source, offset)
  InvalidSnippet { problem, offset, line: position.line, column: position.column }
}

pub fn missing(source: Str, offset: Size, name: Str) -> MissingVariable {
  position = scan.position(source, offset)
  MissingVariable { name, offset, line: position.line, column: position.column }
}

Problem is Shown {
  fn text(self) -> Text {
    match self {
      :expected_number =>
        `expected a blank's number or a variable's name (write \$ for a plain dollar sign)`
      :number_too_large => "this blank's number is too large"
      :unclosed => "this blank or variable is never closed"
      :unexpected(found) => "didn't expect '{found}' in a blank or variable"
      :unknown_transform(name) => "no transformation is called '{name}'"
      :nothing_to_replace => "the text to replace is empty"
      :two_defaults(number) => "blank {number} already has a different default"
      :circle(numbers) => "defaults depend on each other in a circle: {chain(numbers)}"
    }
  }
}

fn chain(circle: [Int]) -> Text {
  (circle + circle.first_items(1)).map(number => "${number}").join(" -> ")
}

InvalidSnippet is Shown {
  fn text(self) -> Text { "line {@line}, column {@column}: {@problem}" }
}

UnknownBlank is Shown {
  fn text(self) -> Text { "the snippet has no blank {@number}" }
}

MissingVariable is Shown {
  fn text(self) -> Text {
    "line {@line}, column {@column}: the variable {@name} wasn't supplied"
  }
}

TooLarge is Shown {
  fn text(self) -> Text {
    "expanding the snippet takes more than max_size, {@max_size} bytes"
  }
}
