// Compares the package with a slow, recursive model, on random snippets. Each snippet is made as a
// tree and written out as it's made, so the model shares no parser with the package.
import random
import snippets {
  Expansion, InvalidSnippet, MissingVariable, Place, Style, TooLarge, Transform, expand,
  variable_names,
}
import ./transforming { changed, written }

// A line is known by the offset at which it starts in the source, and a mark by that of its $.
type Node = text(Text) | line(Int) | mark(Mark) | variable(Variable)

// A default that's repeated is a copy, so its mark has no default of its own.
data Mark {
  offset: Int,
  number: Int,
  depth: Int,
  transforms: List<Transform> = [],
  default: List<Node>? = none,
  closed_at: Int = 0,
  is_repeat: Bool = false,
}

data Variable {
  offset: Int,
  name: Text,
  is_bare: Bool = false,
  transforms: List<Transform> = [],
  fallback: List<Node>? = none,
  closed_at: Int = 0,
}

// The "${1:" or "${A|trim:" of a default or a fallback, and where its closing brace is.
data Opening { start: Int, end: Int, closed_at: Int }

const names: List<Text> = ["A", "a", "_b2"]
const highest_number = 6
const values: List<Text> = ["", "a", "ß a", "a\n b\n", "\r\n\n", `$1}`, " aB-cD\nE a "]
const margins: List<Text> = ["", "\t", "  "]

type Sample {
  rng: random.Rng,
  has_variables: Bool,
  source: Text = "",
  marks: List<Mark> = [],
  variables: List<Variable> = [],
  openings: List<Opening> = [],
  defaulted: Set<Int> = Set(),
}

fn Sample.add_nodes(edit self, depth: Int) -> List<Node> {
  var nodes = List<Node>()
  if depth == 0 { nodes.push(@add_text(@next_margin())) }
  for _ in 0..@rng.below(if depth == 0 { 9 } else { 5 }) {
    match @rng.below(11) {
      0 | 1 => {
        (text, escaped) = [("é a", "é a"), ("$1", `\$1`), (`\}`, `\\\}`)][@rng.below(3)]
        @source.add(escaped)
        nodes.push(:text(text))
      }
      2 | 3 | 4 => {
        if @rng.below(4) == 0 { nodes.push(@add_text("\r")) }
        @source.add("\n")
        nodes.push(:line(@source.size))
        @source.add(@next_margin())
      }
      5 | 6 if @has_variables => nodes.extend([:variable(@add_variable(depth)), @add_spaces()])
      else => nodes.extend([:mark(@add_mark(depth)), @add_spaces()])
    }
  }

  nodes
}

fn Sample.add_text(edit self, text: Str) -> Node {
  @source.add(text)
  :text(text)
}

fn Sample.add_spaces(edit self) -> Node { @add_text(["", "", " ", "\t "][@rng.below(4)]) }

// Adds what's inside the default or the fallback that begins at `start`, from its colon on.
fn Sample.add_inside(edit self, start: Int, depth: Int) -> List<Node> {
  @source.add(":")
  end = @source.size
  var nodes: List<Node> = [@add_spaces()]
  if @rng.below(4) == 0 { nodes.extend(@add_blank_line()) }
  nodes.extend(@add_nodes(depth + 1))
  @openings.push(Opening { start, end, closed_at: @source.size })
  nodes
}

// A new line is indented more than the last one, or less, or the same, or in another way.
fn Sample.next_margin(edit self) -> Text {
  last = margin_at(@source, max(@source.size - 1, 0))
  kept = if @rng.below(2) == 0 { @rng.below(last.size + 1) } else { last.size }
  last[..kept] + margins[@rng.below(margins.size)]
}

fn Sample.add_mark(edit self, depth: Int) -> Mark {
  closed = @marks.filter(mark => mark.default is not none)
  if @rng.below(4) == 0 and @rng.choice(closed) is some(original) {
    return @add_repeat(original, depth)
  }

  number = @rng.below(highest_number + 1)
  var mark = Mark { offset: @source.size, number, depth }
  @source.add("$\{{number}")
  if @rng.below(2) == 0 and not @defaulted.has(number) {
    @defaulted.add(number)
    mark.default = @add_inside(mark.offset, depth)
  } else {
    mark.transforms = @add_chain()
  }

  mark.closed_at = @source.size
  @source.add(`}`)
  @marks.push(mark)
  mark
}

fn Sample.add_variable(edit self, depth: Int) -> Variable {
  var variable = Variable { offset: @source.size, name: names[@rng.below(names.size)] }
  variable.is_bare = @rng.below(5) == 0
  if variable.is_bare {
    @source.add("${variable.name}")
  } else {
    @source.add("$\{{variable.name}")
    variable.transforms = @add_chain()
    if @rng.below(4) > 0 { variable.fallback = @add_inside(variable.offset, depth) }

    variable.closed_at = @source.size
    @source.add(`}`)
  }

  @variables.push(variable)
  variable
}

// The line after it has the margin of the line before it, so that there's a margin to share.
fn Sample.add_blank_line(edit self) -> List<Node> {
  start = @source.size + 1
  spaces = ["", "", " ", "\t"][@rng.below(4)]
  @source.add("\n{spaces}\n" + margin_at(@source, @source.size))
  [:line(start), :line(start + spaces.size + 1)]
}

fn Sample.add_chain(edit self) -> List<Transform> {
  var transforms = List<Transform>()
  for _ in 0..@rng.below(3) {
    if @rng.below(8) == 0 { @source.add("\n" + margins[@rng.below(margins.size)]) }
    transform = @next_transform()
    @source.add(written(transform))
    transforms.push(transform)
  }

  transforms
}

fn Sample.add_repeat(edit self, original: Mark, depth: Int) -> Mark {
  offset = @source.size
  @source.add(copy @source[original.offset..original.closed_at + 1])
  mark = Mark {
    offset,
    number: original.number,
    depth,
    closed_at: @source.size - 1,
    is_repeat: true,
  }

  @marks.push(mark)
  mark
}

fn Sample.next_transform(edit self) -> Transform {
  match @rng.below(8) {
    0 | 1 => :replace("a", "\n")
    2 => :replace("\n", [",", ",\n"][@rng.below(2)])
    else => :style(Style.all[@rng.below(Style.all.size)])
  }
}

// The spaces and tabs that begin the line which has this offset.
fn margin_at(source: Str, offset: Int) -> Text {
  line = source[(source.bytes[..offset].find_last('\n') else -1) + 1..]
  line[..line.bytes.find_where(byte => byte is not ' ' | '\t') else line.size]
}

// Whether the line that starts here holds nothing but spaces and tabs.
fn is_blank_line(source: Str, start: Int) -> Bool {
  rest = source[start + margin_at(source, start).size..]
  rest.starts_with("\n") or rest.starts_with("\r\n")
}

// A Model writes out either the whole text, or one blank's value. A value leaves out the margin
// that its lines share, which is then `left_out`.
type Model {
  source: Text,
  marks: List<Mark>,
  openings: List<Opening> = [],
  entered: Map<Int, Text>,
  supplied: Map<Text, Text>,
  indentation: Text = "",
  left_out: Text = "",
  text: Text = "",
  shown: List<(Mark, Place)> = [],     // In the order of the text.
  supplied_at: List<(Int, Int)> = [],  // Where each variable's value starts and ends.
}

// The margin of the mark or the variable at an offset. It goes along the line, and steps over the
// openings that the offset is inside.
fn Model.margin_of(self, offset: Int) -> Text {
  around = @openings.filter(opening => opening.end <= offset < opening.closed_at)
  var margin = "", at = (@source.bytes[..offset].find_last('\n') else -1) + 1
  loop {
    if @source[at] is ' ' | '\t' {
      margin.push_char(Char(@source[at]))
      at += 1
    } else {
      at = around.first_where(opening => opening.start <= at < opening.end)?.end else return margin
    }
  }
}

fn Model.shared_margin(self, mark: Mark) -> Text { @margin_between(mark.offset, mark.closed_at) }

// The leading space that the lines of a default or a fallback share, apart from blank ones. It
// counts the margin that it begins with.
fn Model.margin_between(self, offset: Int, closed_at: Int) -> Text {
  var margin = @margin_of(offset)
  for at in offset..closed_at {
    if @source[at] != '\n' or is_blank_line(@source, at + 1) { continue }
    while not @source[at + 1..].starts_with(margin) { _ = margin.pop() }
  }

  margin
}

fn Model.home(self, number: Int) -> Mark {
  @marks
      .filter(mark => mark.number == number)
      .min_by(mark => (mark.default is none, mark.transforms.size > 0, mark.depth, mark.offset))
    else panic("the number is in the snippet")
}

// Whether it's the best of its blank's marks that are in the text and can be visited.
fn Model.is_visited(self, mark: Mark) -> Bool {
  has_default = @home(mark.number).default is not none
  best = @shown
    .map(((other, _)) => other)
    .filter(other => other.number == mark.number)
    .filter(other => not has_default or other.default is not none or other.is_repeat)
    .min_by(other => (other.is_repeat, other.transforms.size > 0, other.depth, other.offset))
  best?.offset == mark.offset
}

fn Model.places(self, are_visited: Bool) -> List<Place> {
  @shown.filter(((mark, _)) => @is_visited(mark) == are_visited).map(((_, place)) => place)
}

fn Model.mentions(self, number: Int) -> List<Int> { numbers_in(@home(number).default else []) }

fn numbers_in(nodes: [Node]) -> List<Int> {
  var numbers = List<Int>()
  for node in nodes {
    if node is :mark(mark) { numbers.push(mark.number) }
    if node is :variable(variable) { numbers.extend(numbers_in(variable.fallback else [])) }
  }

  numbers
}

fn all_changed(value: Text, transforms: [Transform]) -> Text {
  var shown = value
  for transform in transforms { shown = changed(shown, transform) }
  shown
}

fn Model.used_fallback(self, variable: Variable) -> List<Node>? {
  value = @supplied.get(variable.name) else return variable.fallback
  if all_changed(value, variable.transforms) == "" { variable.fallback } else { none }
}

// The variables that some nodes need and lack, leaving out what the defaults among them do.
fn Model.missing_from(self, nodes: [Node]) -> List<Variable> {
  var missing = List<Variable>()
  for node in nodes {
    :variable(variable) = node else continue
    if @used_fallback(variable) is some(fallback) {
      missing.extend(@missing_from(fallback))
    } else if not variable.is_bare and not @supplied.has(variable.name) {
      missing.push(variable)
    }
  }

  missing
}

fn Model.first_missing(self, body: [Node]) -> Variable? {
  in_defaults = @marks.flat_map(mark => @missing_from(mark.default else []))
  (@missing_from(body) + in_defaults).min_by(variable => variable.offset)
}

// Without a circle, no chain of defaults is longer than the count of blanks.
fn Model.has_chain(self, number: Int, length: Int) -> Bool {
  length == 0 or @mentions(number).any(next => @has_chain(next, length - 1))
}

fn Model.value(self, number: Int) -> Text {
  if @entered.get(number) is some(value) { return value }
  home = @home(number)
  left_out = @shared_margin(home)
  var alone = Model {
    source: @source,
    marks: @marks,
    openings: @openings,
    entered: @entered,
    supplied: @supplied,
    left_out,
  }

  alone.write(home.default else [], left_out)
  alone.text
}

fn Model.indented(self, margin: Str) -> Text {
  @indentation + (margin.strip_prefix(@left_out) else panic("every line has what's left out"))
}

// Whether a line is blank, and doesn't begin with all of a margin.
fn Model.is_short(self, start: Int, shared: Str) -> Bool {
  is_blank_line(@source, start) and not @source[start..].starts_with(shared)
}

// A blank line that lacks it gets `shared`, which is the margin of the default or fallback that the
// nodes are in.
fn Model.write(edit self, nodes: [Node], shared: Str) {
  for node in nodes {
    match node {
      :text(text) => @text.add(text)
      :line(start) if @is_short(start, shared) => @text.add("\n" + @indented(shared))
      :line(start) => @text.add("\n" + @indented(margin_at(@source, start)))
      :mark(mark) => @write_mark(mark)
      :variable(variable) => @write_variable(variable)
    }
  }
}

fn Model.write_variable(edit self, variable: Variable) {
  if @used_fallback(variable) is some(nodes) {
    @write(nodes, @margin_between(variable.offset, variable.closed_at))
  } else if @supplied.get(variable.name) is some(value) {
    start = @text.size
    @write_value(all_changed(value, variable.transforms), @indented(@margin_of(variable.offset)))

    @supplied_at.push((start, @text.size))
  } else {
    @text.add("${variable.name}")
  }
}

fn Model.write_value(edit self, value: Str, indentation: Str) {
  for c in value.chars {
    @text.push_char(c)
    if c == '\n' { @text.add(indentation) }
  }
}

fn Model.write_mark(edit self, mark: Mark) {
  start = @text.size
  index = @shown.size
  var indentation = @indented(@margin_of(mark.offset))
  if mark.default is some(nodes) and not @entered.has(mark.number) {
    indentation = @indented(@shared_margin(mark))
    @write(nodes, @shared_margin(mark))
  } else {
    @write_value(all_changed(@value(mark.number), mark.transforms), indentation)
  }

  place = Place {
    number: mark.number,
    start,
    end: @text.size,
    transforms: mark.transforms,
    indentation,
  }

  @shown.insert(index, (mark, place))
}

fn Model.has_empty_place_at(self, position: Int) -> Bool {
  @shown.any(((_, place)) => place.start == position and place.end == position)
}

fn Model.is_in_value(self, at: Int) -> Bool {
  @shown.any(((_, place)) => place.start <= at < place.end)
    or @supplied_at.any(((start, end)) => start <= at < end)
}

// Goes back from each line break until it meets something that counts as text.
fn Model.trailing_spaces(self) -> List<Int> {
  var spaces = List<Int>()
  for line_feed, byte in @text.bytes {
    if byte != '\n' { continue }
    var end = line_feed
    if @text.get(end - 1) == '\r' and not @has_empty_place_at(end) { end -= 1 }
    while @text.get(end - 1) is some(' ' | '\t')
        and not @has_empty_place_at(end)
        and not @is_in_value(end - 1) {
      end -= 1
      spaces.push(end)
    }
  }

  spaces
}

fn Model.trim(edit self) {
  spaces = @trailing_spaces().sorted()
  for at in reverse spaces {
    @text = @text[..at] + @text[at + 1..]
    for edit entry in @shown {
      if entry.1.start > at { entry.1.start -= 1 }
      if entry.1.end > at { entry.1.end -= 1 }
    }
  }
}

// The text, with each mark's or variable's value as it is after each of its transformations and its
// indentation, the indentation that a mark's place reports, and that of a fallback's lines.
fn Model.ample_size(self, variables: [Variable]) -> Size {
  var size = @text.size
  for mark in @marks {
    margin = @margin_of(mark.offset)
    size += size_of_copies(@value(mark.number), mark.transforms, margin)
      + margin.size
      + @indentation.size
  }

  for variable in variables {
    margin = @margin_of(variable.offset)
    size += size_of_copies(@supplied.get(variable.name) else "", variable.transforms, margin)
    size += (variable.fallback else []).count(node => node is :line(_)) * margin.size
  }

  size
}

fn size_of_copies(value: Text, transforms: [Transform], margin: Str) -> Size {
  var size = 0, shown = value
  for transform in transforms {
    next = changed(shown, transform)
    size += shown.size + next.size
    shown = next
  }

  size + shown.size + shown.count("\n") * margin.size
}

// What a snippet turned out to try. The test needs plenty of each.
type Feature =
  | circle
  | some_removed
  | all_visited
  | outdented_default_kept
  | outdented_default_overwritten
  | margin_inside_opening
  | stray_space_in_default
  | repeat_with_margin
  | lines_in_repeat
  | lines_in_chain
  | trimmed
  | space_kept_for_empty_place
  | space_kept_in_value
  | missing
  | missing_but_unneeded
  | emptied_by_chain
  | blank_in_used_fallback
  | blank_in_unused_fallback
  | empty_line_in_fallback
  | stray_space_in_fallback

const variable_features: List<Feature> = [
  :missing,
  :missing_but_unneeded,
  :emptied_by_chain,
  :blank_in_used_fallback,
  :blank_in_unused_fallback,
  :empty_line_in_fallback,
  :stray_space_in_fallback,
]

fn Model.features(self, count_of_blanks: Int) -> List<Feature> {
  blanks = @places(are_visited: true)
  var features: List<Feature> = [
    if blanks.size < count_of_blanks { :some_removed } else { :all_visited },
  ]

  for place in blanks {
    home = @home(place.number)
    if @margin_of(home.offset) != margin_at(@source, home.offset) {
      features.push(:margin_inside_opening)
    }

    if @shared_margin(home) != @margin_of(home.offset) {
      is_kept = not @entered.has(home.number)
      features.push(if is_kept { :outdented_default_kept } else { :outdented_default_overwritten })
    }
  }

  if not @trailing_spaces().is_empty() { features.push(:trimmed) }
  for at, byte in @text.bytes {
    if byte is not ' ' | '\t' or @text.get(at + 1) != '\n' { continue }
    if @has_empty_place_at(at + 1) { features.push(:space_kept_for_empty_place) }
    if @is_in_value(at) { features.push(:space_kept_in_value) }
  }

  for mark in @marks {
    for node in mark.default else [] {
      if node is :line(start)
          and @is_short(start, @shared_margin(mark))
          and margin_at(@source, start) != "" {
        features.push(:stray_space_in_default)
      }
    }
  }

  for mark in @marks.filter(mark => mark.default is none) {
    if mark.is_repeat and margin_at(@source, mark.offset) != "" {
      features.push(:repeat_with_margin)
    }

    if margin_at(@source, mark.closed_at) != margin_at(@source, mark.offset) {
      features.push(if mark.is_repeat { :lines_in_repeat } else { :lines_in_chain })
    }
  }

  features
}

fn Model.features_of(self, variable: Variable) -> List<Feature> {
  supplied = @supplied.get(variable.name)
  nodes = variable.fallback else {
    return if supplied is none and not variable.is_bare { [:missing_but_unneeded] } else { [] }
  }

  var features = List<Feature>()
  is_used = @used_fallback(variable) is not none
  if is_used and supplied is some(value) and value != "" { features.push(:emptied_by_chain) }
  if not numbers_in(nodes).is_empty() {
    features.push(if is_used { :blank_in_used_fallback } else { :blank_in_unused_fallback })
  }

  shared = @margin_between(variable.offset, variable.closed_at)
  for node in nodes {
    if is_used and node is :line(start) and @is_short(start, shared) {
      is_empty = margin_at(@source, start) == ""
      features.push(if is_empty { :empty_line_in_fallback } else { :stray_space_in_fallback })
    }
  }

  features
}

fn compare(seed: Int, has_variables: Bool) -> List<Feature> {
  var sample = Sample { rng: random.new(seed), has_variables }
  body = sample.add_nodes(0)
  numbers = Set.of(sample.marks.map(mark => mark.number)).keys().sorted()
  indentation = ["", "  ", "> "][sample.rng.below(3)]
  var entered = Map<Int, Text>()
  for number in numbers {
    if sample.rng.below(3) == 0 { entered[number] = values[sample.rng.below(values.size)] }
  }

  var supplied = Map<Text, Text>()
  for name in names {
    if has_variables and sample.rng.below(3) > 0 {
      supplied[name] = sample.rng.choice(values + ["", " \n"]) else panic("there are values")
    }
  }

  var model = Model {
    source: sample.source,
    marks: sample.marks,
    openings: sample.openings,
    entered,
    supplied,
    indentation,
  }

  if numbers.any(number => model.has_chain(number, numbers.size)) {
    circle = refused_circle(model)
    expect not circle.is_empty()
    for at, number in circle {
      expect model.mentions(number).has(circle[(at + 1) % circle.size])
    }

    expect variable_names(sample.source) fails InvalidSnippet { problem: :circle(_), .. }
    return [:circle]
  }

  in_order = sample.variables.sorted_by(variable => variable.offset)
  expect variable_names(sample.source) == Set.of(in_order.map(variable => variable.name)).keys()
  if model.first_missing(body) is some(variable) {
    expect refused_variable(model) == (variable.name, variable.offset)
    return [:missing]
  }

  model.write(body, "")
  expansion = expand(sample.source, indentation, entered, variables: supplied)
  expect (sample.source, expansion.text) == (sample.source, model.text)
  expect_places(expansion, model)
  expect expansion.values == Map.of(numbers, number => (number, model.value(number)))

  // A limit never changes an answer, and one that's ample is never reported as too small.
  limited =
    expand(sample.source, indentation, entered, model.ample_size(sample.variables), supplied)
  expect limited == expansion
  tight = sample.rng.below(2 * expansion.text.size + 1)
  fitting = within(tight, model)
  if fitting is some(whole) { expect whole == expansion and whole.text.size <= tight }
  features = model.features(numbers.size)
    + sample.variables.flat_map(variable => model.features_of(variable))

  model.trim()
  trimmed = expand(sample.source, indentation, entered, variables: supplied, trim_line_ends: true)
  expect (sample.source, trimmed.text) == (sample.source, model.text)
  expect_places(trimmed, model)
  expect trimmed.values == expansion.values
  expect within(tight, model, trim_line_ends: true) == fitting.map(_ => trimmed)
  features
}

fn expect_places(expansion: Expansion, model: Model) {
  blanks = model.places(are_visited: true)
  expect expansion.blanks
    == blanks.filter(place => place.number > 0).sorted_by(place => place.number)
      + blanks.filter(place => place.number == 0)
  expect expansion.copies == model.places(are_visited: false)
}

fn within(max_size: Size, model: Model, trim_line_ends: Bool = false) -> Expansion? {
  expand(
    model.source, model.indentation, model.entered, max_size, model.supplied, trim_line_ends,
  ) catch TooLarge(refusal) {
    expect refusal.max_size == max_size
    return none
  }
}

fn refused_circle(model: Model) -> List<Int> {
  _ = expand(model.source, "", model.entered, variables: model.supplied) catch InvalidSnippet {
    problem: :circle(circle),
    ..,
  } {
    return circle
  }

  []
}

fn refused_variable(model: Model) -> (Text, Int)? {
  _ = expand(
    model.source,
    "",
    model.entered,
    variables: model.supplied,
  ) catch MissingVariable(refusal) {
    return (refusal.name, refusal.offset)
  }

  none
}

test "random snippets expand as the model says" {
  tried = List.filled_by(5000, seed => compare(seed, has_variables: false))
  for feature in Feature.all.filter(feature => not variable_features.has(feature)) {
    expect tried.count(features => features.has(feature)) >= 100
  }
}

test "so do those with variables" {
  set_time_limit(120s)
  tried = List.filled_by(40_000, seed => compare(seed, has_variables: true))
  for feature in Feature.all { expect tried.count(features => features.has(feature)) >= 100 }
}

test "so do snippets from other seeds" (seed: Int) {
  expect not compare(seed, has_variables: each(false, true)).is_empty()
}

// Adds marks for blanks below a number, so that there's no circle. Few numbers make for many
// appearances of each, at different depths.
fn Sample.add_crowded(edit self, depth: Int, below: Int) -> List<Node> {
  var nodes = List<Node>()
  for _ in 0..(if below == 0 { 0 } else if depth == 0 { 6 } else { 3 }) {
    if @has_variables and depth < 3 and @rng.below(4) == 0 {
      nodes.push(:variable(@add_crowded_fallback(depth, below)))
      continue
    }

    number = max(@rng.below(below), if depth == 0 { @rng.below(below) } else { 0 })
    original = @marks.first_where(mark => mark.number == number and mark.default is not none)
    if original is some(mark) and @rng.below(2) == 0 {
      nodes.push(:mark(@add_repeat(copy mark, depth)))
      continue
    }

    var mark = Mark { offset: @source.size, number, depth }
    @source.add("$\{{number}")
    if original is none and number > 1 and @rng.below(4) > 0 {
      @source.add(":")
      mark.default = [@add_text("x")] + @add_crowded(depth + 1, number)
    } else if @rng.below(2) == 0 {
      mark.transforms.push(:style(:upper))
      @source.add("|upper")
    }

    mark.closed_at = @source.size
    @source.add(`}`)
    @marks.push(mark)
    nodes.push(:mark(mark))
  }

  nodes
}

fn Sample.add_crowded_fallback(edit self, depth: Int, below: Int) -> Variable {
  offset = @source.size
  name = ["A", "B"][@rng.below(2)]
  @source.add("$\{{name}:")
  fallback = @add_crowded(depth + 1, below)
  @source.add(`}`)
  Variable { offset, name, fallback, closed_at: @source.size - 1 }
}

// What became of a blank that still shows, once its home had gone with a default or a fallback.
type Outcome = left_order | at_repeat | at_first_copy | at_untransformed | at_less_nested

fn Model.outcome(self, number: Int) -> Outcome? {
  marks = @shown.map(((mark, _)) => mark).filter(mark => mark.number == number)
  first = try marks.first()
  if marks.has(@home(number)) { return none }
  visited = marks.first_where(mark => @is_visited(mark)) else return Outcome.left_order
  if visited.is_repeat { return Outcome.at_repeat }
  if visited == first { return Outcome.at_first_copy }
  if visited.transforms == first.transforms {
    Outcome.at_less_nested
  } else {
    Outcome.at_untransformed
  }
}

test "whichever defaults are overwritten, each blank is visited at the best place that's left" {
  set_time_limit(120s)

  // A's fallbacks aren't used, and B's are.
  has_variables = each(false, true)
  supplied: Map<Text, Text> = Map.of_pairs([("A", "a")])
  var outcomes = List<Outcome>()
  for seed in 0..200 {
    var sample = Sample { rng: random.new(seed), has_variables }
    body = sample.add_crowded(0, below: highest_number + 1)
    defaults = sample.marks.filter(mark => mark.default is not none)
    for choice in 0..(1 << defaults.size) {
      var entered = Map<Int, Text>()
      for bit, mark in defaults {
        if (choice >> bit) % 2 == 1 { entered[mark.number] = "v" }
      }

      var model = Model { source: sample.source, marks: sample.marks, entered, supplied }
      model.write(body, "")
      expect_places(expand(sample.source, "", entered, variables: supplied), model)
      outcomes.extend(
        Set.of(sample.marks.map(mark => mark.number)).filter_map(number => model.outcome(number))
      )
    }
  }

  for outcome in Outcome.all { expect outcomes.count(each => each == outcome) >= 50 }
}
