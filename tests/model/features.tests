// Says what a sample turned out to try, so that the tests can make sure of meeting plenty of each.
import ./model { Model, numbers_in }
import ./samples { Sample, Variable, margin_at }

pub type Feature =
  | circle
  | some_removed
  | all_visited
  | outdented_default_kept
  | outdented_default_overwritten
  | margin_inside_opening
  | stray_space_in_default
  | repeat_with_margin
  | lines_in_repeat
  | lines_in_chain
  | trimmed
  | space_kept_for_empty_place
  | space_kept_in_value
  | missing
  | missing_but_unneeded
  | emptied_by_chain
  | blank_in_used_fallback
  | blank_in_unused_fallback
  | empty_line_in_fallback
  | stray_space_in_fallback

pub const variable_features: List<Feature> = [
  :missing,
  :missing_but_unneeded,
  :emptied_by_chain,
  :blank_in_used_fallback,
  :blank_in_unused_fallback,
  :empty_line_in_fallback,
  :stray_space_in_fallback,
]

// The model has to have written the sample, and not trimmed it.
pub fn features_of(sample: Sample, model: Model) -> List<Feature> {
  features_of_blanks(model, sample.numbers().size)
    + sample.variables.flat_map(variable => features_of_variable(model, variable))
}

fn features_of_blanks(model: Model, count_of_blanks: Int) -> List<Feature> {
  blanks = model.places(are_visited: true)
  var features: List<Feature> = [
    if blanks.size < count_of_blanks { :some_removed } else { :all_visited },
  ]

  for place in blanks {
    home = model.home(place.number)
    if model.margin_of(home.offset) != margin_at(model.source, home.offset) {
      features.push(:margin_inside_opening)
    }

    if model.shared_margin(home) != model.margin_of(home.offset) {
      is_kept = not model.entered.has(home.number)
      features.push(if is_kept { :outdented_default_kept } else { :outdented_default_overwritten })
    }
  }

  if not model.trailing_spaces().is_empty() { features.push(:trimmed) }
  for at, byte in model.text.bytes {
    if byte is not ' ' | '\t' or model.text.get(at + 1) != '\n' { continue }
    if model.has_empty_place_at(at + 1) { features.push(:space_kept_for_empty_place) }
    if model.is_in_value(at) { features.push(:space_kept_in_value) }
  }

  for mark in model.marks {
    for node in mark.default else [] {
      if node is :line(start)
          and model.is_short(start, model.shared_margin(mark))
          and margin_at(model.source, start) != "" {
        features.push(:stray_space_in_default)
      }
    }
  }

  for mark in model.marks.filter(mark => mark.default is none) {
    if mark.is_repeat and margin_at(model.source, mark.offset) != "" {
      features.push(:repeat_with_margin)
    }

    if margin_at(model.source, mark.closed_at) != margin_at(model.source, mark.offset) {
      features.push(if mark.is_repeat { :lines_in_repeat } else { :lines_in_chain })
    }
  }

  features
}

fn features_of_variable(model: Model, variable: Variable) -> List<Feature> {
  supplied = model.supplied.get(variable.name)
  nodes = variable.fallback else {
    return if supplied is none and not variable.is_bare { [:missing_but_unneeded] } else { [] }
  }

  var features = List<Feature>()
  is_used = model.used_fallback(variable) is not none
  if is_used and supplied is some(value) and value != "" { features.push(:emptied_by_chain) }
  if not numbers_in(nodes).is_empty() {
    features.push(if is_used { :blank_in_used_fallback } else { :blank_in_unused_fallback })
  }

  shared = model.margin_between(variable.offset, variable.closed_at)
  for node in nodes {
    if is_used and node is :line(start) and model.is_short(start, shared) {
      is_empty = margin_at(model.source, start) == ""
      features.push(if is_empty { :empty_line_in_fallback } else { :stray_space_in_fallback })
    }
  }

  features
}

// What became of a blank that still shows, once its home had gone with a default or a fallback.
pub type Outcome = left_order | at_repeat | at_first_copy | at_untransformed | at_less_nested

pub fn outcome_of(model: Model, number: Int) -> Outcome? {
  marks = model.shown.map(((mark, _)) => mark).filter(mark => mark.number == number)
  first = try marks.first()
  if marks.has(model.home(number)) { return none }
  visited = marks.first_where(mark => model.is_visited(mark)) else return Outcome.left_order
  if visited.is_repeat { return Outcome.at_repeat }
  if visited == first { return Outcome.at_first_copy }
  if visited.transforms == first.transforms {
    Outcome.at_less_nested
  } else {
    Outcome.at_untransformed
  }
}
