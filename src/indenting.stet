// Indents text that's inserted partway through a line.
import ./budget { Budget }

// Adds the indentation after each line break, even before an empty line, where a blank may be.
pub fn indented(text: Str, indentation: Str, edit budget: Budget) -> Text {
  budget.spend(text.size)
  budget.spend(indentation.size, times: text.count("\n") + 1)
  text.replace("\n", "\n{indentation}")
}

// Returns the size that `indented` would give, without building it.
pub fn indented_size(text: Str, indentation: Str) -> Size {
  text.size + text.count("\n") * indentation.size
}
