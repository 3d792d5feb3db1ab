// Removes the spaces and tabs at the ends of lines, and finds where the places are afterwards.
import ./filling { Filled, parts_join }
import ./form { Form }
import ./indenting { indented_size, with_indentation }
import ./layout { part_appears }
import ./places { Place }
import ./reporting { Expansion, places_match }

// A part of the text that shows a value, and so is never trimmed. Even an empty one counts as text.
pub data Span { start: Size, end: Size }

type Trimmed { text: Text, cuts: List<Cut>, whole: ProofOnly<Str>, spans: ProofOnly<[Span]> }

// A run of bytes that was removed, by where it ended, and how many had been removed by then.
type Cut { end: Size, removed: Size }

// Trims the text around its blanks, its copies and the variables, and moves the places to match.
pub fn trimmed(take whole: Expansion, variables: [Span]) -> Expansion {
  proved require places_match(whole) and are_inside(variables, whole.text.size)
  claim is_trimmed_around(result, old whole, variables) and places_match(result)
  claim result.order() == (old whole).order()
  claim result.copies.map(place => place.number) == (old whole.copies).map(place => place.number)
  claim result.text.size <= (old whole.text).size
  claim without_spaces(result.text) == without_spaces(old whole.text)

  spans = whole.blanks.map(span_of) + whole.copies.map(span_of) + variables
  kept = trim(whole.text, spans)
  proof only_spaces_go(whole.text, spans, whole.text.size)
  blanks = whole.blanks.map(place => kept.moved(place))
  copies = whole.copies.map(place => kept.moved(place))
  prove every i, place in blanks { place.matches(kept.text, whole.values) } by {
    span_is_kept(whole.text, spans, span_of(whole.blanks[i]))
  }

  prove every i, place in copies { place.matches(kept.text, whole.values) } by {
    span_is_kept(whole.text, spans, span_of(whole.copies[i]))
  }

  Expansion { text: kept.text, blanks, copies, values: whole.values }
}

fn span_of(place: Place) -> Span { Span { start: place.start, end: place.end } }

// Finds the variables that show something in the body. Any that are in a default are inside a place
// already.
pub fn variable_spans(form: Form, filled: Filled) -> List<Span> {
  spec text = with_indentation(filled.body.join(""), form.indentation)
  proved require filled.is_current(form) and text.size <= Size.max_items()
  claim are_variables_before(result, form, filled.values, form.snippet.body.size)
  claim are_inside(result, text.size)

  parts = filled.body
  var spans = List<Span>(), start = 0
  for index, piece in form.snippet.body {
    invariant start == with_indentation(parts[..index].join(""), form.indentation).size

    proof part_appears(text, parts, index, form.indentation, 0)
    proof parts_join(form, none, parts, index, filled.values)
    end = start + indented_size(parts[index], form.indentation)
    if piece is :variable(_) and start < end { spans.push(Span { start, end }) }
    start = end
  }

  spans
}

fn trim(text: Str, spans: [Span]) -> Trimmed {
  proved require are_inside(spans, text.size)
  claim result.text == kept_before(text, spans, text.size)
  claim result.whole == text and result.spans == spans
  claim are_cuts(result.cuts, text, spans, text.size)

  is_in_span = covered_bytes(text.size, spans)
  empty_spans = empty_positions(spans)

  // The bytes before `done` have been copied or cut. Those from `run` on go if the line ends next.
  var kept = "", cuts = List<Cut>(), done = 0, run = 0
  for at, byte in text.bytes {
    invariant 0 <= done <= run <= at and kept.size <= done and text.is_boundary(done)
    invariant kept + text.bytes[done..run] == kept_before(text, spans, run)
    invariant every i in run..at { is_loose(text, spans, i) }
    invariant not is_trimmed(text, spans, run - 1) and are_cuts(cuts, text, spans, run)

    if byte is ' ' | '\t' and not is_in_span[at] and not empty_spans.has(at + 1) { continue }
    proof run_goes_or_stays(text, spans, run, at)
    if run < at and ends_line(text, empty_spans, at) {
      kept.add(text[done..run])
      cuts.push(Cut { end: at, removed: at - kept.size })
      done = at
    }

    run = at + 1
  }

  proof run_goes_or_stays(text, spans, run, text.size)
  kept.add(text[done..])
  Trimmed { text: kept, cuts, whole: proof_only(text), spans: proof_only(spans) }
}

fn ends_line(text: [u8], empty_spans: Set<Size>, at: Size) -> Bool {
  text[at] == '\n' or (text[at..].starts_with("\r\n") and not empty_spans.has(at + 1))
}

fn empty_positions(spans: [Span]) -> Set<Size> {
  claim every at: Size { result.has(at) == has_empty_at(spans, at) }

  Set.of(spans.filter(span => span.start == span.end).map(span => span.start))
}

// Marks each byte just once, however deeply the spans are nested.
fn covered_bytes(size: Size, spans: [Span]) -> List<Bool> {
  proved require size <= Size.max_items() and are_inside(spans, size)
  claim result.size == size and every at in 0..size { result[at] == covers(spans, at) }

  in_order = spans.sorted_by(span => span.start)
  var is_covered = List.filled(size, false), reached = 0
  for index, span in in_order {
    invariant every at in 0..size { is_covered[at] == covers(in_order[..index], at) }
    invariant reached == 0 or any done in in_order[..index] { done.end == reached }

    for at in max(span.start, reached)..span.end { is_covered[at] = true }
    reached = max(reached, span.end)
  }

  is_covered
}

fn Trimmed.moved(self, place: Place) -> Place {
  proved require are_cuts(@cuts, @whole, @spans, @whole.size)
  proved require are_inside(@spans, @whole.size) and @spans.has(span_of(place))
  claim is_moved(result, place, @whole, @spans)

  Place { ..place, start: @position_of(place.start), end: @position_of(place.end) }
}

fn Trimmed.position_of(self, position: Size) -> Size {
  proved require are_cuts(@cuts, @whole, @spans, @whole.size)
  proved require position <= @whole.size and not is_inside_cut(@whole, @spans, position)
  claim result == kept_before(@whole, @spans, position).size

  count = @cuts.partition_point(cut => cut.end <= position)
  spec last_end = if count == 0 { 0 } else { @cuts[count - 1].end }
  proof nothing_goes_between_cuts(@whole, @spans, @cuts, last_end, position)
  if count == 0 { position } else { position - @cuts[count - 1].removed }
}

// Whether an expansion is what trimming leaves of `whole`.
pub spec fn is_trimmed_from(expansion: Expansion, whole: Expansion, form: Form) -> Bool {
  any variables: List<Span> {
    are_variables_before(variables, form, whole.values, form.snippet.body.size)
      and is_trimmed_around(expansion, whole, variables)
  }
}

// Whether it has the same values and places as `whole`, in the same order, with its text trimmed
// around those places and the variables.
pub spec fn is_trimmed_around(expansion: Expansion, whole: Expansion, variables: [Span]) -> Bool {
  spans = whole.blanks.map(span_of) + whole.copies.map(span_of) + variables
  expansion.text == kept_before(whole.text, spans, whole.text.size)
    and identical(expansion.values, whole.values)
    and expansion.blanks.size == whole.blanks.size
    and expansion.copies.size == whole.copies.size
    and (every i, place in expansion.blanks { is_moved(place, whole.blanks[i], whole.text, spans) })
    and every i, place in expansion.copies { is_moved(place, whole.copies[i], whole.text, spans) }
}

// What trimming means, one byte at a time: what's left of the text before a position.
spec fn kept_before(text: [u8], spans: [Span], end: Int) -> [u8] {
  decreases max(end, 0)

  byte = text.get(end - 1) else return []
  kept_before(text, spans, end - 1) + if is_trimmed(text, spans, end - 1) { [] } else { [byte] }
}

spec fn is_trimmed(text: [u8], spans: [Span], at: Int) -> Bool {
  decreases max(text.size - at, 0)

  is_loose(text, spans, at)
    and (is_line_end(text, spans, at + 1) or is_trimmed(text, spans, at + 1))
}

// Whether a byte is a space or a tab that's in no span, and doesn't have an empty one right after.
spec fn is_loose(text: [u8], spans: [Span], at: Int) -> Bool {
  text.get(at) is some(' ' | '\t') and not covers(spans, at) and not has_empty_at(spans, at + 1)
}

spec fn is_line_end(text: [u8], spans: [Span], at: Int) -> Bool {
  text.get(at) == '\n'
    or (text.get(at) == '\r' and text.get(at + 1) == '\n' and not has_empty_at(spans, at + 1))
}

spec fn covers(spans: [Span], at: Int) -> Bool {
  any span in spans { span.start <= at < span.end }
}

spec fn has_empty_at(spans: [Span], at: Int) -> Bool {
  any span in spans { span.start == at and span.end == at }
}

pub spec fn are_inside(spans: [Span], size: Int) -> Bool {
  every span in spans { span.start <= span.end <= size }
}

// Whether a place is the same as it was, apart from being counted in the trimmed text.
spec fn is_moved(place: Place, was: Place, text: [u8], spans: [Span]) -> Bool {
  place == Place { ..was, start: place.start, end: place.end }
    and place.start == kept_before(text, spans, was.start).size
    and place.end == kept_before(text, spans, was.end).size
}

// Whether the spans are just those of the variables that show something, among the body's first
// `count` pieces.
pub spec fn are_variables_before(
  spans: [Span],
  form: Form,
  values: Map<Int, Text>,
  count: Int,
) -> Bool {
  decreases max(count, 0)

  piece = form.snippet.body.get(count - 1) else return spans.is_empty()
  start = start_of_piece(form, values, count - 1)
  end = start_of_piece(form, values, count)
  if piece is :variable(_) and start < end {
    spans.last() is some(span)
      and span.start == start
      and span.end == end
      and are_variables_before(spans[..spans.size - 1], form, values, count - 1)
  } else {
    are_variables_before(spans, form, values, count - 1)
  }
}

spec fn start_of_piece(form: Form, values: Map<Int, Text>, index: Int) -> Int {
  with_indentation(form.filled_up_to(none, index, values), form.indentation).size
}

// Whether the cuts are in order and counted right, and there's one for each run that's trimmed and
// ends by `end`.
spec fn are_cuts(cuts: [Cut], text: [u8], spans: [Span], end: Int) -> Bool {
  (every j, cut in cuts {
    cut.end <= end
      and cut.end - cut.removed == kept_before(text, spans, cut.end).size
      and every i in 0..j { cuts[i].end <= cut.end }
  })
    and every at in 0..=end {
      if is_trimmed(text, spans, at - 1) and not is_trimmed(text, spans, at) {
        any cut in cuts { cut.end == at }
      }
    }
}

spec fn is_inside_cut(text: [u8], spans: [Span], position: Int) -> Bool {
  is_trimmed(text, spans, position - 1) and is_trimmed(text, spans, position)
}

// A run of spaces and tabs goes whole if its line ends next, and otherwise stays whole.
proof fn run_goes_or_stays(text: [u8], spans: [Span], start: Int, end: Int) {
  require 0 <= start <= end <= text.size and not is_loose(text, spans, end)
  require every at in start..end { is_loose(text, spans, at) }
  decreases end - start

  spec goes = is_line_end(text, spans, end)
  claim every at in start..end { is_trimmed(text, spans, at) == goes }
  claim kept_before(text, spans, end)
    == kept_before(text, spans, start) + if goes { [] } else { text[start..end] }

  if start < end { run_goes_or_stays(text, spans, start + 1, end) }
}

proof fn nothing_goes_between_cuts(text: [u8], spans: [Span], cuts: [Cut], start: Int, end: Int) {
  require 0 <= start <= end <= text.size and are_cuts(cuts, text, spans, text.size)
  require not is_inside_cut(text, spans, end)
  require every cut in cuts { cut.end <= start or end < cut.end }
  decreases end - start
  claim kept_before(text, spans, end).size == kept_before(text, spans, start).size + end - start

  if start < end { nothing_goes_between_cuts(text, spans, cuts, start, end - 1) }
}

// No value is harmed: what a span held is in the trimmed text, between its new positions.
proof fn span_is_kept(text: [u8], spans: [Span], span: Span) {
  require are_inside(spans, text.size) and spans.has(span)

  spec start = kept_before(text, spans, span.start).size
  spec end = kept_before(text, spans, span.end).size
  spec kept = kept_before(text, spans, text.size)
  claim start <= end <= kept.size and kept[start..end] == text[span.start..span.end]
  claim not is_inside_cut(text, spans, span.start) and not is_inside_cut(text, spans, span.end)

  covered_text_is_kept(text, spans, span.start, span.end)
  kept_text_grows(text, spans, span.end, text.size)
}

proof fn covered_text_is_kept(text: [u8], spans: [Span], start: Int, end: Int) {
  require 0 <= start <= end <= text.size and every at in start..end { covers(spans, at) }
  decreases end - start
  claim kept_before(text, spans, end) == kept_before(text, spans, start) + text[start..end]

  if start < end { covered_text_is_kept(text, spans, start, end - 1) }
}

proof fn kept_text_grows(text: [u8], spans: [Span], start: Int, end: Int) {
  require 0 <= start <= end <= text.size
  decreases end - start
  claim kept_before(text, spans, start).is_prefix_of(kept_before(text, spans, end))

  if start < end { kept_text_grows(text, spans, start, end - 1) }
}

proof fn only_spaces_go(text: [u8], spans: [Span], end: Int) {
  require 0 <= end <= text.size
  decreases end
  claim kept_before(text, spans, end).size <= end
  claim without_spaces(kept_before(text, spans, end)) == without_spaces(text[..end])

  if end > 0 { only_spaces_go(text, spans, end - 1) }
}

pub spec fn without_spaces(text: [u8]) -> [u8] { text.filter(byte => byte is not ' ' | '\t') }
