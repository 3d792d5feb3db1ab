// Decides which blanks are visited, and in what order.
import ./dependencies { is_dependency_order, parents_come_later }
import ./syntax { Blank, Snippet }

// Returns the blanks that haven't gone with an overwritten default, each after its parent.
pub fn visited_blanks(snippet: Snippet, numbers: [Int], entered: Map<Int, Text>) -> List<Int> {
  proved require snippet.is_linked() and is_dependency_order(snippet.blanks, numbers)
  claim every number in result { snippet.blanks.has(number) }
  claim every number, blank in snippet.blanks {
    result.has(number) == is_reached(blank, result, entered)
  }

  claim result.all_distinct(number => number)
  claim snippet.has_parents_first(result)

  var is_visited = Map<Int, Bool>(), visited = List<Int>()

  // A default mentions the blanks nested in it, so going backwards reaches a parent first.
  proof parents_come_later(snippet, numbers)
  for index, number in reverse numbers {
    invariant every done, _ in is_visited { snippet.blanks.has(done) }
    invariant every i in 0..numbers.size { is_visited.has(numbers[i]) == (i >= index) }
    invariant every done in visited { is_visited.has(done) }
    invariant every done, answer in is_visited { answer == visited.has(done) }
    invariant every done, answer in is_visited {
      answer == is_reached(snippet.blanks[done], visited, entered)
        and if snippet.blanks[done].parent is some(parent) { is_visited.has(parent) }
    }

    invariant visited.all_distinct(done => done)
    invariant snippet.has_parents_first(visited)

    is_visited[number] = match snippet.blanks[number].parent {
      some(parent) => is_visited[parent] and not entered.has(parent)
      none => true
    }

    if is_visited[number] { visited.push(number) }
  }

  visited
}

// Whether a blank is in no default, or in one that's visited and hasn't been overwritten.
pub spec fn is_reached(blank: Blank, visited: [Int], entered: Map<Int, Text>) -> Bool {
  if blank.parent is some(parent) { visited.has(parent) and not entered.has(parent) } else { true }
}

// Blanks are visited by rising number, but blank 0 is where the cursor ends up.
pub fn visiting_order(numbers: [Int]) -> List<Int> {
  claim is_permutation(result, numbers)
  claim if numbers.all_distinct(number => number) { is_in_visiting_order(result) }

  numbers.sorted_by(number => (number == 0, number))
}

// Whether the numbers rise, apart from a 0 at the end. None of them can then appear twice.
pub spec fn is_in_visiting_order(numbers: [Int]) -> Bool {
  every j in 0..numbers.size {
    every i in 0..j {
      numbers[i] != 0 and (numbers[j] == 0 or numbers[i] < numbers[j])
    }
  }
}
