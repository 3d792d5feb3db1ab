// Compares the package with the model, on random snippets.
import snippets { Expansion, InvalidSnippet, MissingVariable, TooLarge, expand, variable_names }
import system
import ./crowded { crowded_sample }
import ./features { Feature, Outcome, features_of, outcome_of, variable_features }
import ./model { Model }
import ./samples { Sample, Variable }
import ./varied { varied_sample }

test "random snippets expand as the model says" {
  tried = List.filled_by(5000, seed => compare(seed, has_variables: false))
  for feature in Feature.all.filter(feature => not variable_features.has(feature)) {
    expect tried.count(features => features.has(feature)) >= 100
  }
}

test "so do those with variables" {
  set_time_limit(120s)
  tried = List.filled_by(40_000, seed => compare(seed, has_variables: true))
  for feature in Feature.all { expect tried.count(features => features.has(feature)) >= 100 }
}

test "so do snippets from other seeds" (seed: Int) {
  expect not compare(seed, has_variables: each(false, true)).is_empty()
}

test "whichever defaults are overwritten, each blank is visited at the best place that's left" {
  set_time_limit(120s)

  has_variables = each(false, true)
  var outcomes = List<Outcome>()
  for seed in 0..200 {
    var sample = crowded_sample(seed, has_variables)
    sample.supplied["A"] = "a"  // So A's fallbacks aren't used, and B's are.
    defaulted = sample.marks.filter(mark => mark.default is not none).map(mark => mark.number)
    for choice in 0..(1 << defaulted.size) {
      sample.entered = Map()
      for bit, number in defaulted {
        if (choice >> bit) % 2 == 1 { sample.entered[number] = "v" }
      }

      var model = Model.new(sample)
      model.write(sample.body, "")
      expect_text_and_places(expanded(sample), model)
      outcomes.extend(sample.numbers().filter_map(number => outcome_of(model, number)))
    }
  }

  for outcome in Outcome.all { expect outcomes.count(each => each == outcome) >= 50 }
}

// Makes every comparison that applies to a seed's sample, and returns what that turned out to try.
fn compare(seed: Int, has_variables: Bool) -> List<Feature> {
  var sample = varied_sample(seed, has_variables)
  var model = Model.new(sample)
  if model.has_circle(sample.numbers()) {
    expect_circle(sample, model)
    return [:circle]
  }

  expect_names(sample)
  if model.first_missing(sample.body) is some(variable) {
    expect_missing(sample, variable)
    return [:missing]
  }

  model.write(sample.body, "")
  features = features_of(sample, model)
  tight_size = sample.rng.below(2 * model.text.size + 1)
  expect_expansion(sample, model)
  expect_limits(sample, model.ample_size(sample.variables), tight_size)

  model.trim()
  expect_expansion(sample, model, trim_line_ends: true)
  features
}

fn expect_circle(sample: Sample, model: Model) {
  expect variable_names(sample.source) fails InvalidSnippet { problem: :circle(_), .. }
  _ = expanded(sample) catch InvalidSnippet { problem: :circle(circle), .. } {
    expect not circle.is_empty()
    for at, number in circle {
      expect model.mentions(number).has(circle[(at + 1) % circle.size])
    }

    return
  }

  panic("the circle wasn't refused")
}

fn expect_names(sample: Sample) {
  in_order = sample.variables.sorted_by(variable => variable.offset)
  expect variable_names(sample.source) == Set.of(in_order.map(variable => variable.name)).keys()
}

fn expect_missing(sample: Sample, variable: Variable) {
  _ = expanded(sample) catch MissingVariable(refusal) {
    expect (refusal.name, refusal.offset) == (variable.name, variable.offset)
    return
  }

  panic("the missing variable wasn't refused")
}

fn expect_expansion(sample: Sample, model: Model, trim_line_ends: Bool = false) {
  expansion = expanded(sample, trim_line_ends: trim_line_ends)
  expect_text_and_places(expansion, model)
  expect expansion.values == Map.of(sample.numbers(), number => (number, model.value(number)))
}

fn expect_text_and_places(expansion: Expansion, model: Model) {
  expect (model.source, expansion.text) == (model.source, model.text)

  blanks = model.places(are_visited: true)
  expect expansion.blanks
    == blanks.filter(place => place.number > 0).sorted_by(place => place.number)
      + blanks.filter(place => place.number == 0)
  expect expansion.copies == model.places(are_visited: false)
}

// A limit never changes an answer, and one that's ample is never reported as too small. Trimming
// doesn't change what fits.
fn expect_limits(sample: Sample, ample_size: Size, tight_size: Size) {
  whole = expanded(sample)
  expect expanded(sample, ample_size) == whole

  fitting = if_it_fits(sample, tight_size)
  if fitting is some(expansion) { expect expansion == whole and whole.text.size <= tight_size }
  expect if_it_fits(sample, tight_size, trim_line_ends: true)
    == fitting.map(_ => expanded(sample, trim_line_ends: true))
}

fn if_it_fits(sample: Sample, max_size: Size, trim_line_ends: Bool = false) -> Expansion? {
  expanded(sample, max_size, trim_line_ends) catch TooLarge(refusal) {
    expect refusal.max_size == max_size
    return none
  }
}

fn expanded(
  sample: Sample,
  max_size: Size = system.default_decode_limit,
  trim_line_ends: Bool = false,
) -> Expansion {
  Sample { source, indentation, entered, supplied, .. } = sample
  expand(source, indentation, entered, max_size, supplied, trim_line_ends)
}
