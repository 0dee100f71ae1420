// What a search has to satisfy, and all that it needs to know about each kind.

import ./color { Color, Weights }
import ./pair { Pair, Side, passing_has_a_side, wider_bounds_pass }
import ./rules { are_shares_of_one, has_known_colors, is_readable }

part proofs/constraint

pub type Constraint = pair(Pair)

// The colors in it, perhaps with repeats.
pub fn Constraint.layers(self) -> List<Size> {
  match self {
    :pair(pair) => [pair.text] + pair.backgrounds
  }
}

// How many steps it takes to test it on one palette.
pub fn Constraint.cost(self) -> Size {
  match self {
    :pair(pair) => pair.backgrounds.size
  }
}

pub fn Constraint.passes(self, palette: [Color], weights: Weights) -> Bool {
  proved require @fits(palette.size)
  claim if are_shares_of_one(weights) { result == @holds(palette, weights) }

  match self {
    :pair(pair) => pair.passes(palette, weights)
  }
}

// If this is false, no palette between the two passes.
pub inline fn Constraint.could_pass(
  self,
  side: Side,
  darkest: [Color],
  lightest: [Color],
  weights: Weights,
) -> Bool {
  proved require @fits(darkest.size), lightest.size == darkest.size
  claim result == @passes_between(side, darkest, lightest, weights)

  match self {
    :pair(pair) => pair.could_pass(side, darkest, lightest, weights)
  }
}

pub fn Constraint.translucent_text(self, palette: [Color]) -> Size? {
  if self is :pair(pair) and not palette[pair.text].is_opaque() { pair.text } else { none }
}

pub fn Constraint.has_lighter_text(self, palette: [Color], weights: Weights) -> Bool {
  proved require @fits(palette.size)

  :pair(pair) = self
  brightness = pair.brightness(palette, weights)
  brightness.text > brightness.background
}
