// Puts blanks in an order in which their defaults can be worked out.
import graph
import ./errors { invalid }
import ./syntax { Blank }

// Returns the blanks, each after all those that its default mentions. If there's no such order,
// it fails with one of the circles, whose first blank is the one that's written first.
pub fn in_dependency_order(source: Str, take blanks: Map<Int, Blank>) -> Map<Int, Blank> {
  var mentions = List<(Int, Int)>()
  for number, blank in blanks {
    for piece in blank.default {
      if piece is :slot(slot) { mentions.push((number, slot.number)) }
    }
  }

  match graph.dependency_order(blanks.keys(), mentions) {
    :sorted(numbers) => Map.of(numbers, number => (number, blanks[number]))
    :cycle(circle) => {
      first = circle.find_min_by(number => blanks[number].home) else panic("a circle has a blank")
      fail invalid(source, blanks[circle[first]].home, :circle(circle[first..] + circle[..first]))
    }
  }
}
