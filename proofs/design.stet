// Why some shades and some gaps can stand in for a design.

part of design

spec fn are_allowed(shades: [Color], color: Int, given: Color, limits: [Limit]) -> Bool {
  are_ever_lighter(shades) and every shade: Color {
    shades.has(shade)
      == (is_shade_of(shade, given) and every limit in limits {
        limit.color != color or is_within_limit(shade, given, limit.max_change)
      })
  }
}

// A color that's locked, or limited to no change, has no other shade.
pub spec fn Design.locks(self, shades: [List<Color>], given: [Color]) -> Bool {
  every color: Size {
    color >= shades.size or shades[color].size == 1 or is_free(color, given, self)
  }
}

// The gaps hold just when the kept sides and the spacings do.
pub spec fn Design.is_kept_by(
  self,
  gaps: [Gap],
  given: [Color],
  pairs: [Pair],
  weights: Weights,
) -> Bool {
  opaque
  every palette: List<Color> {
    if has_same_opacities(palette, given) {
      keeps_spacings(palette, given, pairs, self, weights)
        == every gap in gaps { gap.holds(palette, weights) }
    }
  }
}

// The gaps link no colors that the pairs and the spacings don't.
pub spec fn Design.links_all_of(
  self,
  gaps: [Gap],
  given: [Color],
  pairs: [Pair],
  weights: Weights,
) -> Bool {
  opaque
  every group: List<Size> {
    if is_apart(group, given, pairs, self, weights) {
      every gap in gaps {
        if (any color in group { gap.has(color) and is_free(color, given, self) }) {
          every color: Size {
            if gap.has(color) and is_free(color, given, self) { group.has(color) }
          }
        }
      }
    }
  }
}

spec fn is_side_of(spacing: Spacing, pair: Pair) -> Bool {
  spacing.first == [pair.text] + pair.backgrounds
    and spacing.second == pair.backgrounds
    and identical(spacing.min_ratio, 1.0)
}

// These are the design's spacings, and one for each kept side.
spec fn Design.amounts_to(self, spacings: [Spacing], pairs: [Pair]) -> Bool {
  (every own in @spacings {
    any each in spacings { identical(each, own) }
  })
    and (every at in @kept_sides {
      at < pairs.size and any each in spacings { is_side_of(each, pairs[at]) }
    })
    and every each in spacings {
      (any own in @spacings { identical(each, own) })
        or any at in @kept_sides { at < pairs.size and is_side_of(each, pairs[at]) }
    }
}

proof fn sides_are_spacings(
  design: Design,
  spacings: [Spacing],
  given: [Color],
  pairs: [Pair],
  weights: Weights,
) {
  require is_well_formed(given, pairs, weights),
    is_sound_design(design, given, pairs),
    design.amounts_to(spacings, pairs)
  claim every each in spacings { is_sound_spacing(each, given) }
  claim every palette: List<Color> {
    keeps_spacings(palette, given, pairs, design, weights) == every each in spacings {
      stay_apart(each.first, each.second, each.min_ratio, palette, given, weights)
    }
  }

  claim every group: List<Size> {
    if is_apart(group, given, pairs, design, weights) {
      every each in spacings {
        if (any color in group { is_linked_by(color, each, given, design, weights) }) {
          every color: Size {
            if is_linked_by(color, each, given, design, weights) { group.has(color) }
          }
        }
      }
    }
  }
}

proof fn gaps_stand_for(
  design: Design,
  gaps: [Gap],
  spacings: [Spacing],
  given: [Color],
  pairs: [Pair],
  weights: Weights,
) {
  require is_well_formed(given, pairs, weights),
    is_sound_design(design, given, pairs),
    design.amounts_to(spacings, pairs)
  require every gap in gaps {
    any each in spacings { each.asks_for(gap, given, weights) }
  }

  require every each in spacings {
    each.asks_for(none, given, weights) or any gap in gaps { each.asks_for(gap, given, weights) }
  }

  claim are_gaps_for(gaps, given, weights)
  claim design.is_kept_by(gaps, given, pairs, weights)
  claim design.links_all_of(gaps, given, pairs, weights)

  sides_are_spacings(design, spacings, given, pairs, weights)
  prove every each in spacings {
    every gap: Gap? {
      if each.asks_for(gap, given, weights) { each.is_kept_by(gap, given, weights) }
    }
  } by {
    gap_is_its_spacing(each, gap, given, weights)
  }
}

pub proof fn given_keeps_its_design(
  design: Design,
  given: [Color],
  pairs: [Pair],
  weights: Weights,
) {
  require are_shares_of_one(weights), is_sound_design(design, given, pairs)
  claim keeps_limits(given, given, design) and keeps_spacings(given, given, pairs, design, weights)

  prove every pixel: Pixel { 0.0 <= luminance(pixel, weights) <= 4.0 } by {
    brighter_pixel(pixel, pixel, weights)
  }
}
