// Compares the package with the model, on random snippets.
import snippets { Expansion, InvalidSnippet, MissingVariable, TooLarge, expand, variable_names }
import ./crowded { crowded_sample }
import ./features {
  Feature, Outcome, features_of, features_of_variable, outcome_of, variable_features,
}
import ./model { Model }
import ./varied { names, varied_sample }

const values: List<Text> = ["", "a", "ß a", "a\n b\n", "\r\n\n", `$1}`, " aB-cD\nE a "]

fn compare(seed: Int, has_variables: Bool) -> List<Feature> {
  var sample = varied_sample(seed, has_variables)
  numbers = sample.numbers()
  indentation = ["", "  ", "> "][sample.rng.below(3)]
  var entered = Map<Int, Text>()
  for number in numbers {
    if sample.rng.below(3) == 0 { entered[number] = values[sample.rng.below(values.size)] }
  }

  var supplied = Map<Text, Text>()
  for name in names {
    if has_variables and sample.rng.below(3) > 0 {
      supplied[name] = sample.rng.choice(values + ["", " \n"]) else panic("there are values")
    }
  }

  var model = Model {
    source: sample.source,
    marks: sample.marks,
    openings: sample.openings,
    entered,
    supplied,
    indentation,
  }

  if numbers.any(number => model.has_chain(number, numbers.size)) {
    circle = refused_circle(model)
    expect not circle.is_empty()
    for at, number in circle {
      expect model.mentions(number).has(circle[(at + 1) % circle.size])
    }

    expect variable_names(sample.source) fails InvalidSnippet { problem: :circle(_), .. }
    return [:circle]
  }

  in_order = sample.variables.sorted_by(variable => variable.offset)
  expect variable_names(sample.source) == Set.of(in_order.map(variable => variable.name)).keys()
  if model.first_missing(sample.body) is some(variable) {
    expect refused_variable(model) == (variable.name, variable.offset)
    return [:missing]
  }

  model.write(sample.body, "")
  expansion = expand(sample.source, indentation, entered, variables: supplied)
  expect (sample.source, expansion.text) == (sample.source, model.text)
  expect_places(expansion, model)
  expect expansion.values == Map.of(numbers, number => (number, model.value(number)))

  // A limit never changes an answer, and one that's ample is never reported as too small.
  limited =
    expand(sample.source, indentation, entered, model.ample_size(sample.variables), supplied)
  expect limited == expansion
  tight = sample.rng.below(2 * expansion.text.size + 1)
  fitting = within(tight, model)
  if fitting is some(whole) { expect whole == expansion and whole.text.size <= tight }
  features = features_of(model, numbers.size)
    + sample.variables.flat_map(variable => features_of_variable(model, variable))

  model.trim()
  trimmed = expand(sample.source, indentation, entered, variables: supplied, trim_line_ends: true)
  expect (sample.source, trimmed.text) == (sample.source, model.text)
  expect_places(trimmed, model)
  expect trimmed.values == expansion.values
  expect within(tight, model, trim_line_ends: true) == fitting.map(_ => trimmed)
  features
}

fn expect_places(expansion: Expansion, model: Model) {
  blanks = model.places(are_visited: true)
  expect expansion.blanks
    == blanks.filter(place => place.number > 0).sorted_by(place => place.number)
      + blanks.filter(place => place.number == 0)
  expect expansion.copies == model.places(are_visited: false)
}

fn within(max_size: Size, model: Model, trim_line_ends: Bool = false) -> Expansion? {
  expand(
    model.source, model.indentation, model.entered, max_size, model.supplied, trim_line_ends,
  ) catch TooLarge(refusal) {
    expect refusal.max_size == max_size
    return none
  }
}

fn refused_circle(model: Model) -> List<Int> {
  _ = expand(model.source, "", model.entered, variables: model.supplied) catch InvalidSnippet {
    problem: :circle(circle),
    ..,
  } {
    return circle
  }

  []
}

fn refused_variable(model: Model) -> (Text, Int)? {
  _ = expand(
    model.source,
    "",
    model.entered,
    variables: model.supplied,
  ) catch MissingVariable(refusal) {
    return (refusal.name, refusal.offset)
  }

  none
}

test "random snippets expand as the model says" {
  tried = List.filled_by(5000, seed => compare(seed, has_variables: false))
  for feature in Feature.all.filter(feature => not variable_features.has(feature)) {
    expect tried.count(features => features.has(feature)) >= 100
  }
}

test "so do those with variables" {
  set_time_limit(120s)
  tried = List.filled_by(40_000, seed => compare(seed, has_variables: true))
  for feature in Feature.all { expect tried.count(features => features.has(feature)) >= 100 }
}

test "so do snippets from other seeds" (seed: Int) {
  expect not compare(seed, has_variables: each(false, true)).is_empty()
}

test "whichever defaults are overwritten, each blank is visited at the best place that's left" {
  set_time_limit(120s)

  // A's fallbacks aren't used, and B's are.
  has_variables = each(false, true)
  supplied: Map<Text, Text> = Map.of_pairs([("A", "a")])
  var outcomes = List<Outcome>()
  for seed in 0..200 {
    sample = crowded_sample(seed, has_variables)
    defaults = sample.marks.filter(mark => mark.default is not none)
    for choice in 0..(1 << defaults.size) {
      var entered = Map<Int, Text>()
      for bit, mark in defaults {
        if (choice >> bit) % 2 == 1 { entered[mark.number] = "v" }
      }

      var model = Model { source: sample.source, marks: sample.marks, entered, supplied }
      model.write(sample.body, "")
      expect_places(expand(sample.source, "", entered, variables: supplied), model)
      outcomes.extend(sample.numbers().filter_map(number => outcome_of(model, number)))
    }
  }

  for outcome in Outcome.all { expect outcomes.count(each => each == outcome) >= 50 }
}
