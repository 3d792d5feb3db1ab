// Compares the package with a slow, recursive model, on random snippets. Each snippet is made as a
// tree and written out as it's made, so the model shares no parser with the package.
import random
import snippets { InvalidSnippet, Place, expand }
import unicode

type Node = text(Text) | mark(Mark)

// The margin leaves out that of the marks around this one. Ids rise in the order of the source.
data Mark { id: Int, number: Int, depth: Int, margin: Text, change: Change, default: List<Node>? }

table Change | written: Str {
  same       | ""
  shout      | "|upper"
  break_up   | `|replace('a', '\n')|trim`
}

const highest_number = 6
const values: List<Text> = ["", "a", "ß a", "a\n b\n", "\r\n\n", `$1}`]

type Sample {
  rng: random.Rng,
  source: Text = "",
  line_margin: Text = "",
  marks: List<Mark> = [],
  defaulted: Set<Int> = Set(),
}

fn Sample.add_nodes(edit self, depth: Int, outer_margin: Str) -> List<Node> {
  var nodes = List<Node>()
  for _ in 0..@rng.below(if depth == 0 { 9 } else { 4 }) {
    match @rng.below(5) {
      0 => {
        (text, written) = [("é a", "é a"), ("$1", `\$1`), (`\}`, `\\\}`)][@rng.below(3)]
        @source.add(written)
        nodes.push(:text(text))
      }
      1 => {
        margin = ["", "\t", "  "][@rng.below(3)]
        @line_margin = outer_margin + margin
        @source.add("\n{@line_margin}.")
        nodes.push(:text("\n{margin}."))
      }
      else => nodes.push(:mark(@add_mark(depth, outer_margin)))
    }
  }

  nodes
}

fn Sample.add_mark(edit self, depth: Int, outer_margin: Str) -> Mark {
  margin: Text = @line_margin[outer_margin.size..]
  number = @rng.below(highest_number + 1)
  var mark = Mark { id: @source.size, number, depth, margin, change: :same, default: none }
  @source.add("$\{{number}")
  if @rng.below(2) == 0 and not @defaulted.has(number) {
    @defaulted.add(number)
    @source.add(":")
    mark.default = @add_nodes(depth + 1, outer_margin + margin)
  } else {
    mark.change = Change.all[@rng.below(3)]
    @source.add(mark.change.written)
  }

  @source.add(`}`)
  @marks.push(mark)
  mark
}

type Model {
  marks: List<Mark>,
  entered: Map<Int, Text>,
  text: Text = "",
  blanks: List<(Int, Int, Int)> = [],
  copies: List<(Int, Int, Int)> = [],
}

fn Model.home(self, number: Int) -> Mark {
  @marks
      .filter(mark => mark.number == number)
      .min_by(mark => (mark.default is none, mark.change != :same, mark.depth, mark.id))
    else panic("the number is in the snippet")
}

fn Model.mentions(self, number: Int) -> List<Int> {
  (@home(number).default else []).filter_map(node => if node is :mark(mark) {
    mark.number
  } else {
    none
  })
}

// Without a circle, no chain of defaults is longer than the count of blanks.
fn Model.has_chain(self, number: Int, length: Int) -> Bool {
  length == 0 or @mentions(number).any(next => @has_chain(next, length - 1))
}

fn Model.value(self, number: Int) -> Text {
  if @entered.get(number) is some(value) { return value }
  var alone = Model { marks: @marks, entered: @entered }
  alone.write(@home(number).default else [], "")
  alone.text
}

fn Model.write(edit self, nodes: [Node], indentation: Str) {
  for node in nodes {
    match node {
      :text(text) => @write_text(text, indentation)
      :mark(mark) => @write_mark(mark, indentation + mark.margin)
    }
  }
}

fn Model.write_mark(edit self, mark: Mark, indentation: Str) {
  start = @text.size
  copy_index = @copies.size
  if mark.default is some(nodes) and not @entered.has(mark.number) {
    @write(nodes, indentation)
  } else {
    @write_text(changed(@value(mark.number), mark.change), indentation)
  }

  span = (mark.number, start, @text.size)
  if @home(mark.number).id == mark.id {
    @blanks.push(span)
  } else {
    @copies.insert(copy_index, span)
  }
}

fn Model.write_text(edit self, text: Str, indentation: Str) {
  for c in text.chars {
    @text.push_char(c)
    if c == '\n' { @text.add(indentation) }
  }
}

fn changed(value: Str, change: Change) -> Text {
  match change {
    :same => value
    :shout => unicode.upper(value)
    :break_up => value.replace("a", "\n").trim()
  }
}

fn spans(places: [Place]) -> List<(Int, Int, Int)> {
  places.map(place => (place.number, place.start, place.end))
}

type Outcome = circle | some_removed | all_visited

fn compare(seed: Int) -> Outcome {
  var sample = Sample { rng: random.new(seed) }
  body = sample.add_nodes(0, "")
  numbers = Set.of(sample.marks.map(mark => mark.number)).keys().sorted()
  indentation = ["", "  ", "> "][sample.rng.below(3)]
  var entered = Map<Int, Text>()
  for number in numbers {
    if sample.rng.below(3) == 0 { entered[number] = values[sample.rng.below(values.size)] }
  }

  var model = Model { marks: sample.marks, entered }
  if numbers.any(number => model.has_chain(number, numbers.size)) {
    circle = refused_circle(sample.source, entered)
    expect not circle.is_empty()
    for at, number in circle {
      expect model.mentions(number).has(circle[(at + 1) % circle.size])
    }

    return :circle
  }

  model.write(body, indentation)
  expansion = expand(sample.source, indentation, entered)
  expect expansion.text == model.text
  expect spans(expansion.blanks)
    == model.blanks.filter(span => span.0 > 0).sorted() + model.blanks.filter(span => span.0 == 0)
  expect spans(expansion.copies) == model.copies
  expect expansion.values == Map.of(numbers, number => (number, model.value(number)))
  if model.blanks.size < numbers.size { :some_removed } else { :all_visited }
}

fn refused_circle(source: Str, entered: Map<Int, Text>) -> List<Int> {
  _ = expand(source, "", entered) catch InvalidSnippet { problem: :circle(circle), .. } {
    return circle
  }

  []
}

test "random snippets expand as the model says" {
  outcomes = List.filled_by(3000, seed => compare(seed))
  for outcome in Outcome.all {
    expect outcomes.count(each_one => each_one == outcome) >= 100
  }
}
