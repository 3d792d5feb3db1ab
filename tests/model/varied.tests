// Makes snippets that have a little of everything: lines, margins, chains, repeats and circles.
import random
import snippets { Style, Transform }
import ../transforming { written }
import ./samples { Mark, Node, Opening, Sample, Variable, highest_number, margin_at }

const values: List<Text> = ["", "a", "ß a", "a\n b\n", "\r\n\n", `$1}`, " aB-cD\nE a "]
const names: List<Text> = ["A", "a", "_b2"]
const margins: List<Text> = ["", "\t", "  "]

pub fn varied_sample(seed: Int, has_variables: Bool) -> Sample {
  var sample = Sample { rng: random.new(seed), has_variables }
  sample.body = sample.add_nodes(0)
  sample.add_arguments()
  sample
}

fn Sample.add_arguments(edit self) {
  @indentation = ["", "  ", "> "][@rng.below(3)]
  for number in @numbers() {
    if @rng.below(3) == 0 { @entered[number] = values[@rng.below(values.size)] }
  }

  for name in names {
    if @has_variables and @rng.below(3) > 0 {
      @supplied[name] = @rng.choice(values + ["", " \n"]) else panic("there are values")
    }
  }
}

fn Sample.add_nodes(edit self, depth: Int) -> List<Node> {
  var nodes = List<Node>()
  if depth == 0 { nodes.push(@add_text(@next_margin())) }
  for _ in 0..@rng.below(if depth == 0 { 9 } else { 5 }) {
    match @rng.below(11) {
      0 | 1 => {
        (text, escaped) = [("é a", "é a"), ("$1", `\$1`), (`\}`, `\\\}`)][@rng.below(3)]
        @source.add(escaped)
        nodes.push(:text(text))
      }
      2 | 3 | 4 => {
        if @rng.below(4) == 0 { nodes.push(@add_text("\r")) }
        @source.add("\n")
        nodes.push(:line(@source.size))
        @source.add(@next_margin())
      }
      5 | 6 if @has_variables => nodes.extend([:variable(@add_variable(depth)), @add_spaces()])
      else => nodes.extend([:mark(@add_mark(depth)), @add_spaces()])
    }
  }

  nodes
}

fn Sample.add_spaces(edit self) -> Node { @add_text(["", "", " ", "\t "][@rng.below(4)]) }

// Adds what's inside the default or the fallback that begins at `start`, from its colon on.
fn Sample.add_inside(edit self, start: Int, depth: Int) -> List<Node> {
  @source.add(":")
  end = @source.size
  var nodes: List<Node> = [@add_spaces()]
  if @rng.below(4) == 0 { nodes.extend(@add_blank_line()) }
  nodes.extend(@add_nodes(depth + 1))
  @openings.push(Opening { start, end, closed_at: @source.size })
  nodes
}

// A new line is indented more than the last one, or less, or the same, or in another way.
fn Sample.next_margin(edit self) -> Text {
  last = margin_at(@source, max(@source.size - 1, 0))
  kept = if @rng.below(2) == 0 { @rng.below(last.size + 1) } else { last.size }
  last[..kept] + margins[@rng.below(margins.size)]
}

fn Sample.add_mark(edit self, depth: Int) -> Mark {
  closed = @marks.filter(mark => mark.default is not none)
  if @rng.below(4) == 0 and @rng.choice(closed) is some(original) {
    return @add_repeat(original, depth)
  }

  number = @rng.below(highest_number + 1)
  var mark = Mark { offset: @source.size, number, depth }
  @source.add("$\{{number}")
  if @rng.below(2) == 0 and not @defaulted.has(number) {
    @defaulted.add(number)
    mark.default = @add_inside(mark.offset, depth)
  } else {
    mark.transforms = @add_chain()
  }

  mark.closed_at = @source.size
  @source.add(`}`)
  @marks.push(mark)
  mark
}

fn Sample.add_variable(edit self, depth: Int) -> Variable {
  var variable = Variable { offset: @source.size, name: names[@rng.below(names.size)] }
  variable.is_bare = @rng.below(5) == 0
  if variable.is_bare {
    @source.add("${variable.name}")
  } else {
    @source.add("$\{{variable.name}")
    variable.transforms = @add_chain()
    if @rng.below(4) > 0 { variable.fallback = @add_inside(variable.offset, depth) }

    variable.closed_at = @source.size
    @source.add(`}`)
  }

  @variables.push(variable)
  variable
}

// The line after it has the margin of the line before it, so that there's a margin to share.
fn Sample.add_blank_line(edit self) -> List<Node> {
  start = @source.size + 1
  spaces = ["", "", " ", "\t"][@rng.below(4)]
  @source.add("\n{spaces}\n" + margin_at(@source, @source.size))
  [:line(start), :line(start + spaces.size + 1)]
}

fn Sample.add_chain(edit self) -> List<Transform> {
  var transforms = List<Transform>()
  for _ in 0..@rng.below(3) {
    if @rng.below(8) == 0 { @source.add("\n" + margins[@rng.below(margins.size)]) }
    transform = @next_transform()
    @source.add(written(transform))
    transforms.push(transform)
  }

  transforms
}

fn Sample.next_transform(edit self) -> Transform {
  match @rng.below(8) {
    0 | 1 => :replace("a", "\n")
    2 => :replace("\n", [",", ",\n"][@rng.below(2)])
    else => :style(Style.all[@rng.below(Style.all.size)])
  }
}
