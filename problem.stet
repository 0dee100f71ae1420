// What a search is given, and never changes: each color's shades, and the constraints.

import ./color { Color, Weights }
import ./constraint { Constraint, holding_has_a_side, wider_bounds_hold }
import ./design { Design }
import ./pair { Headroom, Pair, unseen_layers_are_ignored }
import ./rules {
  are_shares_of_one, could_affect, has_headroom, has_known_colors, is_apart, is_readable,
  is_well_formed, is_free, keeps_spacings, leaves_unlinked_colors,
}
import ./shades { are_ever_lighter }
import ./spacing { Gap, has_same_opacities }

part proofs/problem

pub type Problem {
  pub readonly weights: Weights,
  pub readonly headroom: Headroom,
  pub readonly given: [Color],
  pub readonly shades: [List<Color>],
  // Where each color as it was given is among its shades.
  pub readonly homes: List<Size>,
  // Each different pair once, at its position in `Distinct.pairs` and with its goal as its ratio.
  // The gaps follow.
  pub readonly constraints: List<Constraint>,
  // For each constraint, the colors in it that can change.
  pub readonly colors_of: List<List<Size>>,
  // The contrast that each constraint has as given.
  pub readonly contrasts: List<F64>,
  // For each pair, how many levels of its backgrounds have a gap of their own. A gap has 0.
  pub readonly spaced_levels: List<Size>,
}
  claim are_shares_of_one(@weights)
  claim @shades.size == @given.size
    and @homes.size == @given.size
    and @colors_of.size == @constraints.size
    and @contrasts.size == @constraints.size
    and @spaced_levels.size == @constraints.size
  claim every color in 0..@given.size {
    are_ever_lighter(@shades[color])
      and @homes[color] < @shades[color].size
      and @shades[color][@homes[color]] == @given[color]
  }
  claim every constraint in @constraints { constraint.fits(@given.size) and constraint.cost() > 0 }
  claim every colors in @colors_of {
    every color in colors { color < @given.size }
  }
  claim every constraint in 0..@constraints.size {
    are_changeable_colors(@colors_of[constraint], @constraints[constraint], @shades)
  }

// Each color is among its shades, and they're in order.
pub spec fn are_shades_for(shades: [List<Color>], palette: [Color]) -> Bool {
  shades.size == palette.size and every color in 0..palette.size {
    shades[color].has(palette[color]) and are_ever_lighter(shades[color])
  }
}

pub spec fn are_gaps_for(gaps: [Gap], palette: [Color], weights: Weights) -> Bool {
  every gap in gaps { gap.suits(palette, weights) }
}

pub fn Problem.new(
  palette: [Color],
  shades: [List<Color>],
  pairs: [Pair],
  gaps: [Gap],
  weights: Weights,
  headroom: Headroom = 0.0,
) -> Problem {
  proved require is_well_formed(palette, pairs, weights), are_shades_for(shades, palette)
  proved require are_gaps_for(gaps, palette, weights)
  claim never panics
  claim result.stands_for(palette, shades, pairs, gaps, weights)
  claim identical(result.headroom, headroom)

  homes = List.filled_by(palette.size, color => {
    Size(shades[color].find(palette[color]) else panic("a color is one of its own shades"))
  })

  // An unseen layer would be searched for nothing.
  goals = pairs.map(pair => {
    Constraint.pair(Pair {
      ..pair.visible(palette),
      min_ratio: pair.goal(palette, weights, headroom),
    })
  })

  constraints = goals + gaps.map(gap => Constraint.gap(gap))
  Problem {
    weights,
    headroom,
    given: palette,
    shades,
    homes,
    colors_of: constraints.map(constraint => changeable_colors(constraint, shades)),
    contrasts: constraints.map(constraint => constraint.contrast(palette, weights)),
    spaced_levels: count_spaced_levels(constraints, gaps),
    constraints,
  }
}

// A level is a tint and all that's beneath it. Its two top layers and its depth tell it from the
// others well enough, since the count only decides which searches are worth their time.
fn count_spaced_levels(constraints: [Constraint], gaps: [Gap]) -> List<Size> {
  claim never panics
  claim result.size == constraints.size

  var spaced = Set<(Size, Size, Int)>()
  for gap in gaps {
    level = if gap.lighter.size >= gap.darker.size { gap.lighter[..] } else { gap.darker[..] }
    if level is [tint, beneath, ..] { spaced.add((tint, beneath, level.size)) }
  }

  constraints.map(constraint => {
    :pair(Pair { backgrounds, .. }) = constraint else return 0
    var count: Size = 0
    for at in 1..backgrounds.size {
      if spaced.has((backgrounds[at - 1], backgrounds[at], backgrounds.size - at + 1)) {
        count += 1
      }
    }

    count
  })
}

pub fn Problem.has_gaps(self) -> Bool { @constraints.last() is some(:gap(_)) }

pub spec fn Problem.stands_for(
  self,
  palette: [Color],
  shades: [List<Color>],
  pairs: [Pair],
  gaps: [Gap],
  weights: Weights,
) -> Bool {
  @given == palette
    and @shades == shades
    and identical(@weights, weights)
    and @constraints.size == pairs.size + gaps.size
    and (every at in pairs.size..@constraints.size {
      @constraints[at] is :gap(gap) and identical(gap, gaps[at - pairs.size])
    })
    and every at in 0..pairs.size {
      @constraints[at] is :pair(seen) and seen.stands_for(pairs[at], palette, weights, @headroom)
    }
}

fn changeable_colors(constraint: Constraint, shades: [List<Color>]) -> List<Size> {
  proved require constraint.fits(shades.size)
  claim never panics
  claim are_changeable_colors(result, constraint, shades)
  claim every color in result { color < shades.size }

  Set.of(constraint.layers()).keys().filter(color => shades[color].size > 1)
}

spec fn are_changeable_colors(
  colors: [Size],
  constraint: Constraint,
  shades: [List<Color>],
) -> Bool {
  opaque
  has_no_repeats(colors) and every color: Size {
    if color < shades.size {
      colors.has(color) == (constraint.has(color) and shades[color].size > 1)
    }
  }
}

pub spec fn has_no_repeats(colors: [Size]) -> Bool {
  every later in 0..colors.size {
    every earlier in 0..later { colors[earlier] != colors[later] }
  }
}

pub spec fn is_made_of(palette: [Color], shades: [List<Color>]) -> Bool {
  opaque

  claim if result { palette.size == shades.size }

  palette.size == shades.size
    and every color in 0..palette.size { shades[color].has(palette[color]) }
}

pub spec fn Problem.can_become(self, palette: [Color]) -> Bool { is_made_of(palette, @shades) }

pub spec fn Problem.passes(self, constraint: Int, palette: [Color]) -> Bool {
  0 <= constraint < @constraints.size and @constraints[constraint].holds(palette, @weights)
}

pub spec fn Problem.is_repair(self, constraints: [Size], palette: [Color]) -> Bool {
  @can_become(palette) and every constraint in constraints { @passes(constraint, palette) }
}

// A color is in a constraint, and can change.
pub spec fn Problem.depends_on(self, constraint: Int, color: Int) -> Bool {
  0 <= constraint < @colors_of.size
    and 0 <= color < @given.size
    and @colors_of[constraint].has(color)
}

// Where a palette's color is among the given color's shades.
pub spec fn Problem.rank(self, color: Int, palette: [Color]) -> Int {
  opaque

  claim if @can_become(palette) and 0 <= color < palette.size {
    0 <= result < @shades[color].size and @shades[color][result] == palette[color]
  }

  claim if 0 <= color < min(palette.size, @shades.size) {
    every at, shade in @shades[color] {
      if shade == palette[color] { at == result }
    }
  } by {
    unfold are_ever_lighter(@shades[color])
  }

  if not (0 <= color < min(palette.size, @shades.size)) { return -1 }
  @shades[color].find(palette[color]) else -1
}

pub spec fn Problem.depends_on_any(self, constraint: Size, colors: [Size]) -> Bool {
  any color in colors { @depends_on(constraint, color) }
}

pub spec fn Problem.depends_only_on(self, constraint: Size, colors: [Size]) -> Bool {
  constraint < @colors_of.size and every color in @colors_of[constraint] { colors.has(color) }
}

// None of these constraints links one of these colors to any other color.
pub spec fn Problem.is_closed(self, colors: [Size], constraints: [Size]) -> Bool {
  every constraint in constraints {
    if @depends_on_any(constraint, colors) { @depends_only_on(constraint, colors) }
  }
}

// A chain of constraints links this color to one that fails as given.
pub spec fn Problem.may_move(self, color: Int) -> Bool {
  opaque

  claim if result { 0 <= color < @given.size }

  0 <= color < @given.size and every group: List<Size> {
    if @is_apart(group) { not group.has(color) }
  }
}

spec fn Problem.is_apart(self, group: [Size]) -> Bool {
  opaque
  every constraint in 0..@constraints.size {
    if @depends_on_any(constraint, group) {
      @passes(constraint, @given) and @depends_only_on(constraint, group)
    }
  }
}

pub spec fn Problem.may_move_all(self, colors: [Size]) -> Bool {
  every color in colors { @may_move(color) }
}

pub spec fn Problem.is_movable(self, constraint: Size) -> Bool {
  constraint < @constraints.size and @may_move_all(@colors_of[constraint])
}
