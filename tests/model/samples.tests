// A random snippet is made as a tree, and written out as it's made, so the model shares no parser
// with the package. varied.tests and crowded.tests each make their own kind.
import random
import snippets { Transform }

// A line is known by the offset at which it starts in the source, and a mark by that of its $.
pub type Node = text(Text) | line(Int) | mark(Mark) | variable(Variable)

// A default that's repeated is a copy, so its mark has no default of its own.
pub data Mark {
  offset: Int,
  number: Int,
  depth: Int,
  transforms: List<Transform> = [],
  default: List<Node>? = none,
  closed_at: Int = 0,
  is_repeat: Bool = false,
}

pub data Variable {
  offset: Int,
  name: Text,
  is_bare: Bool = false,
  transforms: List<Transform> = [],
  fallback: List<Node>? = none,
  closed_at: Int = 0,
}

// The "${1:" or "${A|trim:" of a default or a fallback, and where its closing brace is.
pub data Opening { start: Int, end: Int, closed_at: Int }

pub const highest_number = 6

// A snippet, and the other arguments to expand it with.
pub data Sample {
  rng: random.Rng,
  has_variables: Bool,
  source: Text = "",
  body: List<Node> = [],
  marks: List<Mark> = [],
  variables: List<Variable> = [],
  openings: List<Opening> = [],
  defaulted: Set<Int> = Set(),
  indentation: Text = "",
  entered: Map<Int, Text> = Map(),
  supplied: Map<Text, Text> = Map(),
}

// The numbers of its blanks, in rising order.
pub fn Sample.numbers(self) -> List<Int> { Set.of(@marks.map(mark => mark.number)).keys().sorted() }

pub fn Sample.add_text(edit self, text: Str) -> Node {
  @source.add(text)
  :text(text)
}

pub fn Sample.add_repeat(edit self, original: Mark, depth: Int) -> Mark {
  offset = @source.size
  @source.add(copy @source[original.offset..original.closed_at + 1])
  mark = Mark {
    offset,
    number: original.number,
    depth,
    closed_at: @source.size - 1,
    is_repeat: true,
  }

  @marks.push(mark)
  mark
}

// The spaces and tabs that begin the line which has this offset.
pub fn margin_at(source: Str, offset: Int) -> Text {
  line = source[(source.bytes[..offset].find_last('\n') else -1) + 1..]
  line[..line.bytes.find_where(byte => byte is not ' ' | '\t') else line.size]
}
