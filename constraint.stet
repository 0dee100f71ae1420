// What a search has to satisfy, and all that it needs to know about each kind.

import ./color { Color, Weights }
import ./pair { Pair, Side, passing_has_a_side, wider_bounds_pass }
import ./rules { are_shares_of_one, has_known_colors, is_readable }
import ./spacing { Gap, wider_bounds_keep_a_gap }

part proofs/constraint

pub type Constraint = pair(Pair) | gap(Gap)

// The colors in it, perhaps with repeats.
pub fn Constraint.layers(self) -> List<Size> {
  match self {
    :pair(pair) => [pair.text] + pair.backgrounds
    :gap(gap) => gap.lighter + gap.darker
  }
}

// How many steps it takes to test it on one palette.
pub fn Constraint.cost(self) -> Size {
  match self {
    :pair(pair) => pair.backgrounds.size
    :gap(gap) => max(gap.lighter.size, gap.darker.size)
  }
}

pub fn Constraint.contrast(self, palette: [Color], weights: Weights) -> F64 {
  proved require @fits(palette.size)

  match self {
    :pair(pair) => pair.contrast(palette, weights)
    :gap(gap) => gap.contrast(palette, weights)
  }
}

pub fn Constraint.passes(self, palette: [Color], weights: Weights) -> Bool {
  proved require @fits(palette.size)
  claim if are_shares_of_one(weights) { result == @holds(palette, weights) }

  match self {
    :pair(pair) => pair.passes(palette, weights)
    :gap(gap) => gap.could_pass(palette, palette, weights)
  }
}

// If this is false, no palette between the two passes. Only a pair has a choice of side.
pub inline fn Constraint.could_pass(
  self,
  side: Side,
  darkest: [Color],
  lightest: [Color],
  weights: Weights,
) -> Bool {
  proved require @fits(darkest.size), lightest.size == darkest.size
  claim result == @passes_between(side, darkest, lightest, weights)

  match self {
    :pair(pair) => pair.could_pass(side, darkest, lightest, weights)
    :gap(gap) => gap.could_pass(darkest, lightest, weights)
  }
}

pub fn Constraint.translucent_text(self, palette: [Color]) -> Size? {
  if self is :pair(pair) and not palette[pair.text].is_opaque() { pair.text } else { none }
}
