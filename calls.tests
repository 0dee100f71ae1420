// Makes the library's two calls for tests, and checks what has to hold of any answer. With a
// design, these call `repair_with_design`, and with none they call `repair`.

import ./color { Color, Weights, wcag_weights }
import ./design { Design }
import ./nudge { Refusal, default_max_steps, repair, repair_with_design }
import ./pair { Pair }
import ./samples { on, rgb }
import ./listing { Reason }

fn call(
  edit palette: [Color],
  pairs: [Pair],
  design: Design?,
  weights: Weights,
  max_steps: Size,
  headroom: F64,
) -> List<Size> {
  require design is not none or headroom == 0.0

  match design {
    some(kept) => repair_with_design(edit palette, pairs, kept, weights, max_steps, headroom)
    none => repair(edit palette, pairs, weights, max_steps)
  }
}

// Returns the repaired palette, and checks that it passes and that its changes were reported.
pub fn repaired(
  given: [Color],
  pairs: [Pair],
  design: Design? = none,
  headroom: F64 = 0.0,
  weights: Weights = wcag_weights,
) -> List<Color> {
  var palette = copy given
  changed = call(edit palette, pairs, design, weights, default_max_steps, headroom)
  for at, color in palette { expect changed.has(at) == (color != given[at]) }
  expect pairs.all(pair => pair.passes(palette, weights))
  palette
}

// Returns each listed pair with its contrast and its reason, and checks that a refusal changed
// nothing. A repair lists none.
pub fn unmet(
  given: [Color],
  pairs: [Pair],
  design: Design? = none,
  max_steps: Size = default_max_steps,
  headroom: F64 = 0.0,
  weights: Weights = wcag_weights,
) -> List<(Int, Text, Reason)> {
  var palette = copy given
  _ = call(
    edit palette,
    pairs,
    design,
    weights,
    max_steps,
    headroom,
  ) catch Refusal.unsatisfied(listed) {
    expect palette == given
    expect listed.all(each => each.contrast == pairs[each.pair].contrast(given, weights))
    return listed.map(each => (Int(each.pair), each.contrast.to_fixed(2), each.reason))
  }

  []
}

// Repairs black and white, which pass as they are, so only a mistake can be refused.
pub fn review(design: Design, pairs: [Pair] = [on(0, 1)], headroom: F64 = 0.0) {
  _ = repaired([rgb(0x000000), rgb(0xffffff)], pairs, design, headroom)
}
