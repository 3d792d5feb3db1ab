// Decides which blanks are visited, and in what order.
import ./syntax { Blank }

// Returns the blanks that haven't gone with an overwritten default, each after its parent.
pub fn visited_blanks(blanks: Map<Int, Blank>, entered: Map<Int, Text>) -> List<Int> {
  var is_visited = Map<Int, Bool>(), visited = List<Int>()

  // A default mentions the blanks nested in it, so going backwards reaches a parent first.
  for number in blanks.keys().reversed() {
    is_visited[number] = match blanks[number].parent {
      some(parent) => is_visited[parent] and not entered.has(parent)
      none => true
    }

    if is_visited[number] { visited.push(number) }
  }

  visited
}

// Blanks are visited by rising number, but blank 0 is where the cursor ends up.
pub fn visiting_order(numbers: [Int]) -> List<Int> {
  numbers.sorted_by(number => (number == 0, number))
}
