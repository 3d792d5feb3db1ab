// Indents text that's inserted partway through a line.
import ./budget { Budget }

// Adds the indentation after each line break, even before an empty line, where a blank may be.
pub fn indented(text: Str, indentation: Str, edit budget: Budget) -> Text {
  claim if succeeds { result == with_indentation(text, indentation) }

  // It costs just its own size, and so is only refused if it doesn't fit.
  claim fails == (with_indentation(text, indentation).size > old budget.left)
  claim budget.left <= old budget.left
    and if succeeds { result.size == old budget.left - budget.left }

  proof replacing_indents(text, indentation)
  budget.spend(text.size)
  line_breaks = text.count("\n")

  // A single line doesn't pay for the indentation, which may be long, and so mustn't copy it.
  if line_breaks == 0 { return text }
  budget.spend(indentation.size, times: line_breaks)
  text.replace("\n", "\n{indentation}")
}

// Returns the size that `indented` would give, without building it.
pub fn indented_size(text: Str, indentation: Str) -> Size {
  proved require with_indentation(text, indentation).size <= Size.max_items()
  claim result == with_indentation(text, indentation).size

  proof replacing_indents(text, indentation)
  text.size + text.count("\n") * indentation.size
}

// What indenting means, one byte at a time.
pub spec fn with_indentation(text: [u8], indentation: [u8]) -> [u8] {
  text.flat_map(byte => if byte == '\n' { [byte] + indentation } else { [byte] })
}

// What's left of a line's margin inside a default that has a margin of its own. Only a line of
// just spaces can lack some of that, and then it's taken as empty.
pub spec fn without_margin(margin: [u8], outer: [u8]) -> [u8] {
  if outer.is_prefix_of(margin) { margin[outer.size..] } else { [] }
}

// This is why a nested place has one indentation, made of all those around it.
pub proof fn indenting_twice(text: [u8], inner: [u8], outer: [u8]) {
  require not inner.has('\n')
  claim with_indentation(with_indentation(text, inner), outer)
    == with_indentation(text, outer + inner)

  if text.size > 0 { indenting_twice(text[..text.size - 1], inner, outer) }
}

proof fn replacing_indents(text: [u8], indentation: [u8]) {
  decreases text.size
  claim text.replace("\n", "\n" + indentation) == with_indentation(text, indentation)
  claim with_indentation(text, indentation).size
    == text.size + text.count_occurrences("\n") * indentation.size

  if text.find_bytes("\n") is some(at) {
    replacing_indents(text[at + 1..], indentation)
    prove every i in 0..at { text[i] != '\n' } by { prove not appears_at(text, "\n", i) }
  }
}
