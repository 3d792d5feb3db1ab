// Removes the spaces and tabs at the ends of lines, and finds where the places are afterwards.
import ./form { Form }
import ./indenting { indented_size }
import ./places { Place }

// A part of the text that shows a value, and so is never trimmed. Even an empty one counts as text.
pub data Span { start: Size, end: Size }

pub data Trimmed { text: Text, cuts: List<Cut> }

// A run of bytes that was removed, by where it ended, and how many had been removed by then.
pub data Cut { end: Size, removed: Size }

pub fn spans_of(places: [Place]) -> List<Span> {
  places.map(place => Span { start: place.start, end: place.end })
}

// Finds the variables that show something in the body, whose pieces' texts are `parts`. Any that
// are in a default are inside a place already.
pub fn variable_spans(form: Form, parts: [Text]) -> List<Span> {
  var spans = List<Span>(), start = 0
  for index, piece in form.snippet.body {
    end = start + indented_size(parts[index], form.indentation)
    if piece is :variable(_) and start < end { spans.push(Span { start, end }) }
    start = end
  }

  spans
}

pub fn trim(text: Str, spans: [Span]) -> Trimmed {
  is_in_span = covered_bytes(text.size, spans)
  empty_spans = Set.of(spans.filter(span => span.start == span.end).map(span => span.start))

  // The bytes before `done` have been copied or cut. Those from `run` on go if the line ends next.
  var kept = "", cuts = List<Cut>(), done = 0, run = 0
  for at, byte in text.bytes {
    if byte is ' ' | '\t' and not is_in_span[at] and not empty_spans.has(at + 1) { continue }
    if run < at and ends_line(text, empty_spans, at) {
      kept.add(text[done..run])
      cuts.push(Cut { end: at, removed: at - kept.size })
      done = at
    }

    run = at + 1
  }

  kept.add(text[done..])
  Trimmed { text: kept, cuts }
}

fn ends_line(text: [u8], empty_spans: Set<Size>, at: Size) -> Bool {
  text[at] == '\n' or (text[at..].starts_with("\r\n") and not empty_spans.has(at + 1))
}

// Marks each byte just once, however deeply the spans are nested.
fn covered_bytes(size: Size, spans: [Span]) -> List<Bool> {
  var is_covered = List.filled(size, false), reached = 0
  for span in spans.sorted_by(span => span.start) {
    for at in max(span.start, reached)..span.end { is_covered[at] = true }
    reached = max(reached, span.end)
  }

  is_covered
}

pub fn Trimmed.moved(self, place: Place) -> Place {
  Place { ..place, start: @position_of(place.start), end: @position_of(place.end) }
}

// Where a position that isn't inside a cut has moved to.
fn Trimmed.position_of(self, position: Size) -> Size {
  count = @cuts.partition_point(cut => cut.end <= position)
  if count == 0 { position } else { position - @cuts[count - 1].removed }
}
