// Puts blanks in an order in which their defaults can be worked out.
//
// The search is written out here because `graph.dependency_order` has no claims to prove from.
import ./errors { InvalidSnippet, invalid }
import ./syntax { Address, Blank, Snippet }

// A blank that's waiting for those that its default mentions, from this piece on.
type Waiting { number: Int, next_piece: Size = 0 }

// A depth-first search. The path is a list and not the call stack, so it can be of any length.
type Search {
  order: List<Int> = [],
  path: List<Waiting> = [],
  // True for those in the order, and false for those on the path.
  is_sorted: Map<Int, Bool> = Map(),
}

// Returns the blanks' numbers, each after all those that its default mentions. If there's no such
// order, it fails with one of the circles, whose first blank is the one that's written first.
pub fn dependency_order(source: Str, snippet: Snippet) -> List<Int> {
  proved require snippet.is_linked()
  claim if succeeds { is_dependency_order(snippet.blanks, result) }
  claim fails == has_circle(snippet.blanks)
  claim if fails InvalidSnippet { problem, .. } {
    problem is :circle(circle) and is_circle(snippet.blanks, circle)
  }

  proof linked_blanks_mention_each_other(snippet)
  blanks = snippet.blanks
  var search = Search {}
  for number, _ in blanks {
    invariant search.is_right(blanks) and search.path.is_empty()

    if search.is_sorted.has(number) { continue }
    search.start(number)
    while not search.path.is_empty() {
      decreases (search.count_unstarted(blanks), search.path.size, search.count_pieces_left(blanks))
      invariant search.is_right(blanks) and search.is_sorted.has(number)

      if search.step(blanks) is some(circle) { fail refusal(source, blanks, circle) }
    }
  }

  proof order_rules_out_circles(blanks, search.order)
  search.order
}

// Follows one piece of the last default on the path, and returns a circle if that closes one.
fn Search.step(edit self, blanks: Map<Int, Blank>) -> List<Int>? {
  proved require mention_only_each_other(blanks) and @is_right(blanks) and not @path.is_empty()
  claim @is_right(blanks)
  claim every number, _ in old @is_sorted { @is_sorted.has(number) }
  claim if result is some(circle) { is_circle(blanks, circle) }
  claim if result is none {
    (@count_unstarted(blanks), @path.size, @count_pieces_left(blanks))
      < ((old self).count_unstarted(blanks), old @path.size, (old self).count_pieces_left(blanks))
  }

  last = @path.size - 1
  Waiting { number, next_piece } = @path[last]
  default = blanks[number].default
  if next_piece == default.size {
    @path.truncate(last)
    @order.push(number)
    @is_sorted[number] = true
  } else if default[next_piece] is :slot(slot) and @is_sorted.get(slot.number) != true {
    prove mentions(blanks, number, slot.number)
    if @is_sorted.has(slot.number) {
      at = @path.find_where(each => each.number == slot.number) else panic("it's on the path")
      return @path[at..].map(each => each.number)
    }

    @start(slot.number)
  } else {
    @path[last].next_piece += 1
  }

  none
}

fn Search.start(edit self, number: Int) {
  @is_sorted[number] = false
  @path.push(Waiting { number })
}

fn refusal(source: Str, blanks: Map<Int, Blank>, circle: [Int]) -> InvalidSnippet {
  proved require is_circle(blanks, circle)
  claim result.problem is :circle(turned) and is_circle(blanks, turned)

  first = circle.find_min_by(number => blanks[number].home) else panic("a circle has a blank")
  invalid(source, blanks[circle[first]].home, :circle(circle[first..] + circle[..first]))
}

pub spec fn has_circle(blanks: Map<Int, Blank>) -> Bool {
  any circle: List<Int> { is_circle(blanks, circle) }
}

// Whether each blank's default mentions the next, and the last one's mentions the first.
pub spec fn is_circle(blanks: Map<Int, Blank>, circle: [Int]) -> Bool {
  circle.size > 0
    and mentions(blanks, circle[circle.size - 1], circle[0])
    and every i in 1..circle.size { mentions(blanks, circle[i - 1], circle[i]) }
}

// Whether one blank's default has another blank in it, or a copy of it.
pub spec fn mentions(blanks: Map<Int, Blank>, number: Int, other: Int) -> Bool {
  blanks.get(number) is some(blank)
    and any piece in blank.default { piece is :slot(slot) and slot.number == other }
}

spec fn mention_only_each_other(blanks: Map<Int, Blank>) -> Bool {
  every _, blank in blanks {
    every piece in blank.default {
      if piece is :slot(slot) { blanks.has(slot.number) }
    }
  }
}

// Whether the order has each blank once, and after all those that its default mentions.
pub spec fn is_dependency_order(blanks: Map<Int, Blank>, order: [Int]) -> Bool {
  begins_dependency_order(blanks, order) and every number, _ in blanks { order.has(number) }
}

spec fn begins_dependency_order(blanks: Map<Int, Blank>, order: [Int]) -> Bool {
  order.all_distinct(number => number) and every i, number in order {
    blanks.get(number) is some(blank) and every piece in blank.default {
      if piece is :slot(slot) { order[..i].has(slot.number) }
    }
  }
}

spec fn Search.is_right(self, blanks: Map<Int, Blank>) -> Bool {
  begins_dependency_order(blanks, @order)
    and (every number: Int { @order.has(number) == (@is_sorted.get(number) == true) })
    and (every number, is_sorted in @is_sorted {
      is_sorted or @path.any(each => each.number == number)
    })
    and @path.all_distinct(each => each.number)
    and (every i in 1..@path.size { mentions(blanks, @path[i - 1].number, @path[i].number) })
    and every each in @path {
      @is_sorted.get(each.number) == false and each.has_passed_only(@order, blanks)
    }
}

spec fn Search.count_unstarted(self, blanks: Map<Int, Blank>) -> Int {
  blanks.keys().count(number => not @is_sorted.has(number))
}

spec fn Search.count_pieces_left(self, blanks: Map<Int, Blank>) -> Int {
  last = @path.last() else return 0
  blank = blanks.get(last.number) else return 0
  blank.default.size - last.next_piece
}

// Whether all that its default mentions before the next piece is in the order.
spec fn Waiting.has_passed_only(self, order: [Int], blanks: Map<Int, Blank>) -> Bool {
  blank = blanks.get(@number) else return false
  @next_piece <= blank.default.size and every i in 0..@next_piece {
    if blank.default[i] is :slot(slot) { order.has(slot.number) }
  }
}

proof fn order_rules_out_circles(blanks: Map<Int, Blank>, order: [Int]) {
  require is_dependency_order(blanks, order)
  claim not has_circle(blanks)

  prove every circle: List<Int> { not is_circle(blanks, circle) } by {
    if is_circle(blanks, circle) { none_is_in_circle(blanks, order, circle, order.size) }
  }
}

// The first blank of a circle to be in the order would have to come after the next in the circle.
proof fn none_is_in_circle(blanks: Map<Int, Blank>, order: [Int], circle: [Int], count: Int) {
  require begins_dependency_order(blanks, order)
  require is_circle(blanks, circle) and 0 <= count <= order.size
  decreases count
  claim every number in circle { not order[..count].has(number) }

  if count > 0 { none_is_in_circle(blanks, order, circle, count - 1) }
}

// Every slot has a blank, and so a default can only mention blanks that exist.
proof fn linked_blanks_mention_each_other(snippet: Snippet) {
  require snippet.is_linked()
  claim mention_only_each_other(snippet.blanks)

  prove every number, blank in snippet.blanks {
    every index, piece in blank.default {
      if piece is :slot(slot) {
        identical(snippet.slot_at(Address { owner: number, index }), some(slot))
          and snippet.blanks.has(slot.number)
      }
    }
  }
}

// A blank's parent mentions it, and so comes after it.
pub proof fn parents_come_later(snippet: Snippet, order: [Int]) {
  require snippet.is_linked() and is_dependency_order(snippet.blanks, order)
  claim every i, number in order {
    if snippet.blanks[number].parent is some(parent) { order[i + 1..].has(parent) }
  }
}
