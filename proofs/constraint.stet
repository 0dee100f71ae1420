// The words for a constraint of any kind, and the two facts about bounds that a search relies on.

part of constraint

pub spec fn Constraint.has(self, color: Size) -> Bool {
  match self {
    :pair(pair) => color == pair.text or pair.backgrounds.has(color)
    :gap(gap) => gap.has(color)
  }
}

pub spec fn Constraint.fits(self, color_count: Int) -> Bool {
  match self {
    :pair(pair) => has_known_colors(pair, color_count)
    :gap(gap) => gap.fits(color_count)
  }
}

pub spec fn Constraint.holds(self, palette: [Color], weights: Weights) -> Bool {
  opaque
  match self {
    :pair(pair) => is_readable(pair, palette, weights)
    :gap(gap) => gap.holds(palette, weights)
  }
}

pub spec fn Constraint.passes_between(
  self,
  side: Side,
  dark: [Color],
  light: [Color],
  weights: Weights,
) -> Bool {
  opaque
  match self {
    :pair(pair) => pair.passes_between(side, dark, light, weights)
    :gap(gap) => gap.passes_between(dark, light, weights)
  }
}

pub spec fn Constraint.is_as_light_in(self, light: [Color], dark: [Color]) -> Bool {
  match self {
    :pair(pair) => pair.is_as_light_in(light, dark)
    :gap(gap) => gap.is_as_light_in(light, dark)
  }
}

pub proof fn wider_bounds_hold(
  constraint: Constraint,
  side: Side,
  darkest: [Color],
  dark: [Color],
  light: [Color],
  lightest: [Color],
  weights: Weights,
) {
  require are_shares_of_one(weights)
  require constraint.is_as_light_in(dark, darkest), constraint.is_as_light_in(lightest, light)
  claim if constraint.passes_between(side, dark, light, weights) {
    constraint.passes_between(side, darkest, lightest, weights)
  }

  match constraint {
    :pair(pair) => wider_bounds_pass(pair, side, darkest, dark, light, lightest, weights)
    :gap(gap) => wider_bounds_keep_a_gap(gap, darkest, dark, light, lightest, weights)
  }
}

pub proof fn holding_has_a_side(constraint: Constraint, palette: [Color], weights: Weights) {
  require are_shares_of_one(weights)
  claim constraint.holds(palette, weights)
    == constraint.passes_between(:either, palette, palette, weights)
  claim constraint.holds(palette, weights)
    == (constraint.passes_between(:lighter, palette, palette, weights)
      or constraint.passes_between(:darker, palette, palette, weights))

  if constraint is :pair(pair) { passing_has_a_side(pair, palette, weights) }
}
