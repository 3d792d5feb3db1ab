// Decides which blanks are visited, where, and in what order.
import ./dependencies { is_dependency_order, parents_come_later }
import ./form { Form }
import ./places { PlacedCopy, Place, are_in_written_order }
import ./syntax { Blank, Rank }
import ./variables { Choices }

// Returns the blanks whose homes haven't gone with an overwritten default or an unused fallback,
// each after its parent.
pub fn blanks_at_home(form: Form, choices: Choices, numbers: [Int]) -> List<Int> {
  proved require choices.are_right(form)
  proved require form.snippet.is_linked() and is_dependency_order(form.snippet.blanks, numbers)
  claim every number in result { form.snippet.blanks.has(number) }
  claim every number, blank in form.snippet.blanks {
    result.has(number) == is_reached(blank, result, form)
  }

  claim result.all_distinct(number => number)
  claim form.snippet.has_parents_first(result)

  var is_at_home = Map<Int, Bool>(), at_home = List<Int>()

  // A default mentions the blanks nested in it, so going backwards reaches a parent first.
  proof parents_come_later(form.snippet, numbers)
  for index, number in reverse numbers {
    invariant every done, _ in is_at_home { form.snippet.blanks.has(done) }
    invariant every i in 0..numbers.size { is_at_home.has(numbers[i]) == (i >= index) }
    invariant every done in at_home { is_at_home.has(done) }
    invariant every done, answer in is_at_home { answer == at_home.has(done) }
    invariant every done, answer in is_at_home {
      answer == is_reached(form.snippet.blanks[done], at_home, form)
        and if form.snippet.blanks[done].parent is some(parent) { is_at_home.has(parent) }
    }

    invariant at_home.all_distinct(done => done)
    invariant form.snippet.has_parents_first(at_home)

    blank = form.snippet.blanks[number]
    is_at_home[number] = choices.is_in_use(blank.within) and match blank.parent {
      some(parent) => is_at_home[parent] and not form.entered.has(parent)
      none => true
    }

    if is_at_home[number] { at_home.push(number) }
  }

  at_home
}

// Whether a blank's home is in no unused fallback, and either in no default or in one that's
// reached and hasn't been overwritten.
pub spec fn is_reached(blank: Blank, at_home: [Int], form: Form) -> Bool {
  form.is_in_use(blank.within)
    and if blank.parent is some(parent) { at_home.has(parent) and not form.entered.has(parent) }
}

// Sorts the places in the text into those that are visited, in order, and the rest.
pub fn blanks_and_copies(
  homes: Map<Int, Place>,
  copies: [PlacedCopy],
) -> (List<Place>, List<Place>) {
  proved require every number, home in homes { home.number == number }
  proved require are_in_written_order(copies)
  claim are_visited(result.0, homes, copies)
  claim result.1 == unvisited(homes, copies)
  claim is_in_visiting_order(result.0.map(blank => blank.number))
  claim every place in result.1 {
    any entry in copies {
      entry.place == place
        and if entry.can_stand_in { result.0.map(blank => blank.number).has(place.number) }
    }
  }

  stand_ins = find_stand_ins(homes, copies)
  prove every entry in copies {
    (stand_ins.get(entry.place.number)?.offset == entry.offset) == stands_in(entry, homes, copies)
  }

  prove (homes.keys() + stand_ins.keys()).all_distinct(number => number)
  order = visiting_order(homes.keys() + stand_ins.keys())
  prove every number: Int {
    order.has(number) == (homes.has(number) or stand_ins.has(number))
  }

  blanks = order.map(number => stand_ins.get(number)?.place else homes[number])
  prove blanks.map(blank => blank.number) == order
  rest = copies.filter_map(entry => {
    if stand_ins.get(entry.place.number)?.offset == entry.offset { none } else { entry.place }
  })

  prove rest == unvisited(homes, copies)
  (blanks, rest)
}

// Finds, by blank number, the copy that's visited in place of each home that has gone, if any can
// be.
fn find_stand_ins(homes: Map<Int, Place>, copies: [PlacedCopy]) -> Map<Int, read PlacedCopy> {
  from copies

  proved require are_in_written_order(copies)
  claim every number, chosen in result {
    any entry in copies { identical(entry, chosen) }
      and chosen.place.number == number
      and stands_in(chosen, homes, copies)
  }

  claim every entry in copies {
    if entry.can_stand_in {
      homes.has(entry.place.number) or result.has(entry.place.number)
    }
  }

  var stand_ins = Map<Int, read PlacedCopy>()
  for index, entry in copies {
    invariant every number, chosen in stand_ins {
      any done in copies[..index] { identical(done, chosen) }
        and chosen.place.number == number
        and stands_in(chosen, homes, copies[..index])
    }

    invariant every done in copies[..index] {
      if done.can_stand_in {
        homes.has(done.place.number) or stand_ins.has(done.place.number)
      }
    }

    number = entry.place.number
    if homes.has(number) or not entry.can_stand_in { continue }
    if stand_ins.get(number) is some(best) and rank_of(best) <= rank_of(entry) { continue }
    stand_ins[number] = entry
  }

  stand_ins
}

fn rank_of(entry: PlacedCopy) -> Rank { Rank(entry.place.transforms, entry.depth) }

// Whether the blanks are just the homes, and the copies that stand in for those that have gone.
pub spec fn are_visited(blanks: [Place], homes: Map<Int, Place>, copies: [PlacedCopy]) -> Bool {
  (every _, home in homes { blanks.has(home) })
    and (every entry in copies {
      if stands_in(entry, homes, copies) { blanks.has(entry.place) }
    })
    and every blank in blanks {
      homes.get(blank.number) == blank
        or any entry in copies { stands_in(entry, homes, copies) and entry.place == blank }
    }
}

pub spec fn unvisited(homes: Map<Int, Place>, copies: [PlacedCopy]) -> [Place] {
  copies.filter_map(entry => if stands_in(entry, homes, copies) { none } else { entry.place })
}

// Whether a copy's home has gone, and it's the one that's preferred of those that can be visited.
spec fn stands_in(entry: PlacedCopy, homes: Map<Int, Place>, copies: [PlacedCopy]) -> Bool {
  not homes.has(entry.place.number) and entry.can_stand_in and every other in copies {
    if other.place.number == entry.place.number and other.can_stand_in {
      (entry.place.transforms.size > 0, entry.depth, entry.offset)
        <= (other.place.transforms.size > 0, other.depth, other.offset)
    }
  }
}

// Blanks are visited by rising number, but blank 0 is where the cursor ends up.
fn visiting_order(numbers: [Int]) -> List<Int> {
  claim is_permutation(result, numbers)
  claim if numbers.all_distinct(number => number) { is_in_visiting_order(result) }

  numbers.sorted_by(number => (number == 0, number))
}

// Whether the numbers rise, apart from a 0 at the end. None of them can then appear twice.
pub spec fn is_in_visiting_order(numbers: [Int]) -> Bool {
  every j in 0..numbers.size {
    every i in 0..j {
      numbers[i] != 0 and (numbers[j] == 0 or numbers[i] < numbers[j])
    }
  }
}
