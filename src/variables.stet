// Decides which fallbacks are used, and checks that a snippet has the variables that it needs.
import ./budget { Budget }
import ./errors { MissingVariable, TooLarge, missing }
import ./form { Form }
import ./syntax { Variable, Within, are_in_source_order }
import ./transforms { transformed, under }

// Variables are known by their indexes in the snippet's list.
pub data Choices {
  fallbacks: Set<Size> = Set(),  // Those whose fallbacks are used, as are all around them.

  // The values that had to be transformed to tell, so that they're only paid for once.
  transformed: Map<Size, Text> = Map(),
}

// Whether what's written there is part of its body or default.
pub fn Choices.is_in_use(self, within: Within) -> Bool {
  if within is some(index) { @fallbacks.has(index) } else { true }
}

// Fails with the first variable that's missing, if there is one.
pub fn choose_fallbacks(form: Form, edit budget: Budget) -> Choices
    fails MissingVariable | TooLarge {
  proved require are_in_source_order(form.snippet.variables)
  claim budget.left <= old budget.left
  claim if succeeds { result.are_right(form) }
  claim if fails MissingVariable { name, offset, .. } { is_first_missing(form, name, offset) }
  claim if fails TooLarge(_) { has_chain_and_fallback(form.snippet.variables) }

  var choices = Choices {}

  // A variable is written before those in its fallback, so it has been decided by then.
  for index, variable in form.snippet.variables {
    invariant budget.left <= old budget.left
    invariant every other: Size {
      choices.fallbacks.has(other) == (other < index and form.is_in_use(other))
    }

    invariant choices.are_transformed(form)
    invariant every i in 0..index { not form.lacks(form.snippet.variables[i]) }

    prove choices.is_in_use(variable.within) == form.is_in_use(variable.within)
    prove form.is_in_use(index) == (form.falls_back(variable) and form.is_in_use(variable.within))
    if not choices.is_in_use(variable.within) { continue }
    supplied = form.supplied.get(variable.name)
    match variable.notation {
      :bare => {}
      :braced => if supplied is none { fail missing(form.source, variable.offset, variable.name) }
      :with_fallback => {
        if supplied is some(value) and not variable.transforms.is_empty() {
          shown = transformed(value, variable.transforms, edit budget)
          if shown.is_empty() {
            choices.fallbacks.add(index)
          } else {
            choices.transformed[index] = shown
          }
        } else if supplied is none | some("") {
          choices.fallbacks.add(index)
        }
      }
    }
  }

  choices
}

// Returns each name once, in the order in which they first appear.
pub fn names_of(variables: [Variable]) -> List<Text> {
  claim result == first_mentions(variables)

  var names = List<Text>(), seen = Set<Str>()
  for variable in variables {
    invariant every name: Str { seen.has(name) == names.has(name) }

    if seen.has(variable.name) { continue }
    seen.add(variable.name)
    names.push(variable.name)
  }

  names
}

pub spec fn Choices.are_right(self, form: Form) -> Bool {
  (every index: Size { @fallbacks.has(index) == form.is_in_use(index) })
    and @are_transformed(form)
    and not form.lacks_any()
}

spec fn Choices.are_transformed(self, form: Form) -> Bool {
  every index, shown in @transformed {
    form.snippet.variables.get(index) is some(variable)
      and form.supplied.get(variable.name) is some(value)
      and shown == under(value, variable.transforms)
  }
}

pub spec fn is_first_missing(form: Form, name: [u8], offset: Int) -> Bool {
  (any variable in form.snippet.variables {
    form.lacks(variable) and variable.name == name and variable.offset == offset
  })
    and every other in form.snippet.variables {
      if form.lacks(other) { offset <= other.offset }
    }
}

// Only such a variable takes any of `max_size` to tell whether its fallback is used.
pub spec fn has_chain_and_fallback(variables: [Variable]) -> Bool {
  any variable in variables {
    variable.notation == :with_fallback and variable.transforms.size > 0
  }
}

pub spec fn first_mentions(variables: [Variable]) -> [Text] {
  last = variables.last() else return []
  before = first_mentions(variables[..variables.size - 1])
  if before.has(last.name) { before } else { before + [last.name] }
}
