// Keeps the spaces and tabs of a snippet's margins. margins.stet says what those are.
import ./lines { are_spaces }

// A margin may not be in one piece in the source, so a snippet's are kept together here. Those on
// one line overlap, since a copy for each could take time that `max_size` doesn't limit.
pub type MarginStore { text: Text = "" }
  claim are_spaces(@text)

// Where one of them is.
pub data Margin { start: Size = 0, size: Size = 0 }

pub fn MarginStore.new() -> MarginStore { MarginStore {} }

pub fn MarginStore.get(self, margin: Margin) -> Str {
  proved require @has(margin)
  claim result == @bytes_of(margin)

  @text[margin.start..margin.start + margin.size]
}

// What a margin has after `outer`, which it begins with. That's cut off by its size, since
// comparing a long one for each slot would take time that `max_size` doesn't limit.
pub fn MarginStore.beyond(self, margin: Margin, outer: Margin) -> Str {
  proved require @starts_with(margin, outer)
  claim result == @bytes_of(margin)[outer.size..]

  @get(margin)[outer.size..]
}

// The first part of a margin, as far as some spaces begin the same way.
pub fn MarginStore.shared(self, margin: Margin, spaces: Str) -> Margin {
  proved require @has(margin)
  claim @starts_with(margin, result) and @bytes_of(result).is_prefix_of(spaces)

  Margin { ..margin, size: @get(margin).common_prefix(spaces).size }
}

// Stores a margin that doesn't begin with another.
pub fn MarginStore.add(edit self, spaces: Str) -> Margin {
  proved require are_spaces(spaces)
  claim @keeps(old self) and @has(result) and @bytes_of(result) == spaces

  @extend(Margin { start: @text.size }, spaces)
}

// Returns a margin with more spaces after it. The latest margin grows where it is.
pub fn MarginStore.extend(edit self, margin: Margin, spaces: Str) -> Margin {
  proved require @has(margin) and are_spaces(spaces)
  claim @keeps(old self) and @has(result)
  claim @bytes_of(result) == (old self).bytes_of(margin) + spaces

  if margin.start + margin.size < @text.size { @text.add(copy @get(margin)) }
  start = @text.size - margin.size
  @text.add(spaces)
  Margin { start, size: @text.size - start }
}

pub spec fn MarginStore.has(self, margin: Margin) -> Bool {
  margin.start + margin.size <= @text.size
}

pub spec fn MarginStore.bytes_of(self, margin: Margin) -> [u8] {
  opaque

  claim if @has(margin) { result.size == margin.size }

  if @has(margin) { @text.bytes[margin.start..margin.start + margin.size] } else { [] }
}

pub spec fn MarginStore.holds(self, margin: Margin, spaces: [u8]) -> Bool {
  @has(margin) and @bytes_of(margin) == spaces
}

pub spec fn MarginStore.starts_with(self, margin: Margin, first: Margin) -> Bool {
  @has(margin) and @has(first) and @bytes_of(first).is_prefix_of(@bytes_of(margin))
}

pub spec fn MarginStore.keeps(self, before: MarginStore) -> Bool {
  every margin: Margin {
    if before.has(margin) { @holds(margin, before.bytes_of(margin)) }
  }
}
