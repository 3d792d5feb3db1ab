// Makes snippets that are crowded with copies, to try the choice of where a blank is visited.
import random
import ./samples { Mark, Node, Sample, Variable, highest_number }

pub fn crowded_sample(seed: Int, has_variables: Bool) -> Sample {
  var sample = Sample { rng: random.new(seed), has_variables }
  sample.body = sample.add_crowded(0, below: highest_number + 1)
  sample
}

// Adds marks for blanks below a number, so that there's no circle. Few numbers make for many
// appearances of each, at different depths.
fn Sample.add_crowded(edit self, depth: Int, below: Int) -> List<Node> {
  var nodes = List<Node>()
  for _ in 0..(if below == 0 { 0 } else if depth == 0 { 6 } else { 3 }) {
    if @has_variables and depth < 3 and @rng.below(4) == 0 {
      nodes.push(:variable(@add_crowded_fallback(depth, below)))
      continue
    }

    number = max(@rng.below(below), if depth == 0 { @rng.below(below) } else { 0 })
    original = @marks.first_where(mark => mark.number == number and mark.default is not none)
    if original is some(mark) and @rng.below(2) == 0 {
      nodes.push(:mark(@add_repeat(copy mark, depth)))
      continue
    }

    var mark = Mark { offset: @source.size, number, depth }
    @source.add("$\{{number}")
    if original is none and number > 1 and @rng.below(4) > 0 {
      @source.add(":")
      mark.default = [@add_text("x")] + @add_crowded(depth + 1, number)
    } else if @rng.below(2) == 0 {
      mark.transforms.push(:style(:upper))
      @source.add("|upper")
    }

    mark.closed_at = @source.size
    @source.add(`}`)
    @marks.push(mark)
    nodes.push(:mark(mark))
  }

  nodes
}

fn Sample.add_crowded_fallback(edit self, depth: Int, below: Int) -> Variable {
  offset = @source.size
  name = ["A", "B"][@rng.below(2)]
  @source.add("$\{{name}:")
  fallback = @add_crowded(depth + 1, below)
  @source.add(`}`)
  Variable { offset, name, fallback, closed_at: @source.size - 1 }
}
