// Decides which fallbacks are used, and checks that a snippet has the variables that it needs.
import ./budget { Budget }
import ./errors { missing }
import ./form { Form }
import ./syntax { Variable, Within }
import ./transforms { transformed }

// Variables are known by their indexes in the snippet's list.
pub data Choices {
  fallbacks: Set<Size> = Set(),  // Those whose fallbacks are used, as are all around them.

  // The values that had to be transformed to tell, so that they're only paid for once.
  transformed: Map<Size, Text> = Map(),
}

// Whether what's written there is part of its body or default.
pub fn Choices.is_in_use(self, within: Within) -> Bool {
  if within is some(index) { @fallbacks.has(index) } else { true }
}

// Fails with the first variable that's missing, if there is one.
pub fn choose_fallbacks(form: Form, edit budget: Budget) -> Choices {
  var choices = Choices {}

  // A variable is written before those in its fallback, so it has been decided by then.
  for index, variable in form.snippet.variables {
    if not choices.is_in_use(variable.within) { continue }
    supplied = form.supplied.get(variable.name)
    match variable.notation {
      :bare => {}
      :braced => if supplied is none { fail missing(form.source, variable.offset, variable.name) }
      :with_fallback => {
        if supplied is some(value) and not variable.transforms.is_empty() {
          shown = transformed(value, variable.transforms, edit budget)
          if shown.is_empty() {
            choices.fallbacks.add(index)
          } else {
            choices.transformed[index] = shown
          }
        } else if supplied is none | some("") {
          choices.fallbacks.add(index)
        }
      }
    }
  }

  choices
}

// Returns each name once, in the order in which they first appear.
pub fn names_of(variables: [Variable]) -> List<Text> {
  var names = List<Text>(), seen = Set<Str>()
  for variable in variables {
    if seen.has(variable.name) { continue }
    seen.add(variable.name)
    names.push(variable.name)
  }

  names
}
