// A slow, recursive model of the package, which works from a sample's tree.
import snippets { Place, Transform }
import ../transforming { changed }
import ./samples { Mark, Node, Opening, Sample, Variable, margin_at }

// A Model writes out either the whole text, or one blank's value. A value leaves out the margin
// that its lines share, which is then `left_out`.
pub data Model {
  source: Text,
  marks: List<Mark>,
  openings: List<Opening>,
  entered: Map<Int, Text>,
  supplied: Map<Text, Text>,
  indentation: Text = "",
  left_out: Text = "",
  text: Text = "",
  shown: List<(Mark, Place)> = [],     // In the order of the text.
  supplied_at: List<(Int, Int)> = [],  // Where each variable's value starts and ends.
}

// A model that has written nothing yet.
pub fn Model.new(sample: Sample) -> Model {
  Model {
    source: sample.source,
    marks: sample.marks,
    openings: sample.openings,
    entered: sample.entered,
    supplied: sample.supplied,
    indentation: sample.indentation,
  }
}

// The margin of the mark or the variable at an offset. It goes along the line, and steps over the
// openings that the offset is inside.
pub fn Model.margin_of(self, offset: Int) -> Text {
  around = @openings.filter(opening => opening.end <= offset < opening.closed_at)
  var margin = "", at = (@source.bytes[..offset].find_last('\n') else -1) + 1
  loop {
    if @source[at] is ' ' | '\t' {
      margin.push_char(Char(@source[at]))
      at += 1
    } else {
      at = around.first_where(opening => opening.start <= at < opening.end)?.end else return margin
    }
  }
}

pub fn Model.shared_margin(self, mark: Mark) -> Text {
  @margin_between(mark.offset, mark.closed_at)
}

// The leading space that the lines of a default or a fallback share, apart from blank ones. It
// counts the margin that it begins with.
pub fn Model.margin_between(self, offset: Int, closed_at: Int) -> Text {
  var margin = @margin_of(offset)
  for at in offset..closed_at {
    if @source[at] != '\n' or is_blank_line(@source, at + 1) { continue }
    while not @source[at + 1..].starts_with(margin) { _ = margin.pop() }
  }

  margin
}

pub fn Model.home(self, number: Int) -> Mark {
  @marks
      .filter(mark => mark.number == number)
      .min_by(mark => (mark.default is none, mark.transforms.size > 0, mark.depth, mark.offset))
    else panic("the number is in the snippet")
}

// Whether it's the best of its blank's marks that are in the text and can be visited.
pub fn Model.is_visited(self, mark: Mark) -> Bool {
  has_default = @home(mark.number).default is not none
  best = @shown
    .map(((other, _)) => other)
    .filter(other => other.number == mark.number)
    .filter(other => not has_default or other.default is not none or other.is_repeat)
    .min_by(other => (other.is_repeat, other.transforms.size > 0, other.depth, other.offset))
  best?.offset == mark.offset
}

pub fn Model.places(self, are_visited: Bool) -> List<Place> {
  @shown.filter(((mark, _)) => @is_visited(mark) == are_visited).map(((_, place)) => place)
}

pub fn Model.mentions(self, number: Int) -> List<Int> { numbers_in(@home(number).default else []) }

pub fn numbers_in(nodes: [Node]) -> List<Int> {
  var numbers = List<Int>()
  for node in nodes {
    if node is :mark(mark) { numbers.push(mark.number) }
    if node is :variable(variable) { numbers.extend(numbers_in(variable.fallback else [])) }
  }

  numbers
}

fn all_changed(value: Text, transforms: [Transform]) -> Text {
  var shown = value
  for transform in transforms { shown = changed(shown, transform) }
  shown
}

pub fn Model.used_fallback(self, variable: Variable) -> List<Node>? {
  value = @supplied.get(variable.name) else return variable.fallback
  if all_changed(value, variable.transforms) == "" { variable.fallback } else { none }
}

// The variables that some nodes need and lack, leaving out what the defaults among them do.
fn Model.missing_from(self, nodes: [Node]) -> List<Variable> {
  var missing = List<Variable>()
  for node in nodes {
    :variable(variable) = node else continue
    if @used_fallback(variable) is some(fallback) {
      missing.extend(@missing_from(fallback))
    } else if not variable.is_bare and not @supplied.has(variable.name) {
      missing.push(variable)
    }
  }

  missing
}

pub fn Model.first_missing(self, body: [Node]) -> Variable? {
  in_defaults = @marks.flat_map(mark => @missing_from(mark.default else []))
  (@missing_from(body) + in_defaults).min_by(variable => variable.offset)
}

// Without a circle, no chain of defaults is longer than the count of blanks.
pub fn Model.has_circle(self, numbers: [Int]) -> Bool {
  numbers.any(number => @has_chain(number, numbers.size))
}

fn Model.has_chain(self, number: Int, length: Int) -> Bool {
  length == 0 or @mentions(number).any(next => @has_chain(next, length - 1))
}

pub fn Model.value(self, number: Int) -> Text {
  if @entered.get(number) is some(value) { return value }
  home = @home(number)
  left_out = @shared_margin(home)
  var alone = Model {
    source: @source,
    marks: @marks,
    openings: @openings,
    entered: @entered,
    supplied: @supplied,
    left_out,
  }

  alone.write(home.default else [], left_out)
  alone.text
}

fn Model.indented(self, margin: Str) -> Text {
  @indentation + (margin.strip_prefix(@left_out) else panic("every line has what's left out"))
}

// Whether the line that starts here holds nothing but spaces and tabs.
fn is_blank_line(source: Str, start: Int) -> Bool {
  rest = source[start + margin_at(source, start).size..]
  rest.starts_with("\n") or rest.starts_with("\r\n")
}

// Whether a line is blank, and doesn't begin with all of a margin.
pub fn Model.is_short(self, start: Int, shared: Str) -> Bool {
  is_blank_line(@source, start) and not @source[start..].starts_with(shared)
}

// A blank line that lacks it gets `shared`, which is the margin of the default or fallback that the
// nodes are in.
pub fn Model.write(edit self, nodes: [Node], shared: Str) {
  for node in nodes {
    match node {
      :text(text) => @text.add(text)
      :line(start) if @is_short(start, shared) => @text.add("\n" + @indented(shared))
      :line(start) => @text.add("\n" + @indented(margin_at(@source, start)))
      :mark(mark) => @write_mark(mark)
      :variable(variable) => @write_variable(variable)
    }
  }
}

fn Model.write_variable(edit self, variable: Variable) {
  if @used_fallback(variable) is some(nodes) {
    @write(nodes, @margin_between(variable.offset, variable.closed_at))
  } else if @supplied.get(variable.name) is some(value) {
    start = @text.size
    @write_value(all_changed(value, variable.transforms), @indented(@margin_of(variable.offset)))

    @supplied_at.push((start, @text.size))
  } else {
    @text.add("${variable.name}")
  }
}

fn Model.write_value(edit self, value: Str, indentation: Str) {
  for c in value.chars {
    @text.push_char(c)
    if c == '\n' { @text.add(indentation) }
  }
}

fn Model.write_mark(edit self, mark: Mark) {
  start = @text.size
  index = @shown.size
  var indentation = @indented(@margin_of(mark.offset))
  if mark.default is some(nodes) and not @entered.has(mark.number) {
    indentation = @indented(@shared_margin(mark))
    @write(nodes, @shared_margin(mark))
  } else {
    @write_value(all_changed(@value(mark.number), mark.transforms), indentation)
  }

  place = Place {
    number: mark.number,
    start,
    end: @text.size,
    transforms: mark.transforms,
    indentation,
  }

  @shown.insert(index, (mark, place))
}

pub fn Model.has_empty_place_at(self, position: Int) -> Bool {
  @shown.any(((_, place)) => place.start == position and place.end == position)
}

pub fn Model.is_in_value(self, at: Int) -> Bool {
  @shown.any(((_, place)) => place.start <= at < place.end)
    or @supplied_at.any(((start, end)) => start <= at < end)
}

// Goes back from each line break until it meets something that counts as text.
pub fn Model.trailing_spaces(self) -> List<Int> {
  var spaces = List<Int>()
  for line_feed, byte in @text.bytes {
    if byte != '\n' { continue }
    var end = line_feed
    if @text.get(end - 1) == '\r' and not @has_empty_place_at(end) { end -= 1 }
    while @text.get(end - 1) is some(' ' | '\t')
        and not @has_empty_place_at(end)
        and not @is_in_value(end - 1) {
      end -= 1
      spaces.push(end)
    }
  }

  spaces
}

pub fn Model.trim(edit self) {
  spaces = @trailing_spaces().sorted()
  for at in reverse spaces {
    @text = @text[..at] + @text[at + 1..]
    for edit entry in @shown {
      if entry.1.start > at { entry.1.start -= 1 }
      if entry.1.end > at { entry.1.end -= 1 }
    }
  }
}

// The text, with each mark's or variable's value as it is after each of its transformations and its
// indentation, the indentation that a mark's place reports, and that of a fallback's lines.
pub fn Model.ample_size(self, variables: [Variable]) -> Size {
  var size = @text.size
  for mark in @marks {
    margin = @margin_of(mark.offset)
    size += size_of_copies(@value(mark.number), mark.transforms, margin)
      + margin.size
      + @indentation.size
  }

  for variable in variables {
    margin = @margin_of(variable.offset)
    size += size_of_copies(@supplied.get(variable.name) else "", variable.transforms, margin)
    size += (variable.fallback else []).count(node => node is :line(_)) * margin.size
  }

  size
}

fn size_of_copies(value: Text, transforms: [Transform], margin: Str) -> Size {
  var size = 0, shown = value
  for transform in transforms {
    next = changed(shown, transform)
    size += shown.size + next.size
    shown = next
  }

  size + shown.size + shown.count("\n") * margin.size
}
