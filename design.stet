// What a theme's author wants a repair to keep.

import ./color { Color, Pixel, Weights, is_valid_ratio }
import ./pair { Pair, are_within, brighter_pixel, is_any_opaque }
import ./problem { are_gaps_for, are_shades_for, is_made_of }
import ./rules {
  are_shades_of, are_shares_of_one, has_known_layers, is_apart, is_free, is_linked_by, is_shade_of,
  is_sound_design, is_sound_spacing, is_usable_ratio, is_well_formed, is_within_limit, keeps_limits,
  keeps_spacings, luminance, stay_apart,
}
import ./shades { are_ever_lighter, shades_of }
import ./spacing { Gap, Spacing, gap_is_its_spacing, has_same_opacities }

part proofs/design

// The given palette always keeps its own design.
pub data Design {
  limits: List<Limit> = [],
  // The positions of the pairs whose text mustn't cross its background.
  kept_sides: List<Size> = [],
  spacings: List<Spacing> = [],
}

// The most that any of a color's red, green and blue may change. A limit of 0 acts as a lock.
pub data Limit { color: Size, max_change: u8 }

// Why a design is malformed. Each case has a position in one of the design's lists, from 0.
pub type DesignMistake =
  | unknown_limit_color(limit: Size)
  | unknown_pair(kept_side: Size)
  | bad_spacing_ratio(spacing: Size)
  | unknown_spacing_color(spacing: Size)
  | no_opaque_layer(spacing: Size)

DesignMistake is Shown {
  fn text(self) -> Text {
    match self {
      :unknown_limit_color(limit) => "limit {limit} names a color that isn't in the palette"
      :unknown_pair(kept_side) => "kept side {kept_side} names a pair that doesn't exist"
      :bad_spacing_ratio(spacing) => "spacing {spacing} needs a finite ratio of at least 1"
      :unknown_spacing_color(spacing) => "spacing {spacing} names a color that isn't in the palette"
      :no_opaque_layer(spacing) => "a surface of spacing {spacing} has no opaque layer"
    }
  }
}

// Limits come first, then kept sides, and then each spacing in turn: its ratio, both surfaces'
// positions, and their opaque layers.
pub spec fn DesignMistake.is_first_in(
  self,
  design: Design,
  palette: [Color],
  pairs: [Pair],
) -> Bool {
  limit = design.limits.find_where(each => each.color >= palette.size)
  side = design.kept_sides.find_where(pair => pair >= pairs.size)
  spacing = design.spacings.find_where(each => not is_sound_spacing(each, palette))
  if limit is some(first) { return self is :unknown_limit_color(at) and at == first }
  if side is some(first) { return self is :unknown_pair(at) and at == first }

  first = spacing else return false
  if not is_usable_ratio(design.spacings[first].min_ratio) {
    self is :bad_spacing_ratio(at) and at == first
  } else if not has_known_layers(design.spacings[first], palette.size) {
    self is :unknown_spacing_color(at) and at == first
  } else {
    self is :no_opaque_layer(at) and at == first
  }
}

pub fn Design.find_mistake(self, palette: [Color], pairs: [Pair]) -> DesignMistake? {
  claim (result is none) == is_sound_design(self, palette, pairs)
  claim if result is some(mistake) { mistake.is_first_in(self, palette, pairs) }

  for at, limit in @limits {
    if limit.color >= palette.size { return :unknown_limit_color(at) }
  }

  for at, pair in @kept_sides {
    if pair >= pairs.size { return :unknown_pair(at) }
  }

  for at, spacing in @spacings {
    Spacing { first, second, min_ratio } = spacing
    if not is_valid_ratio(min_ratio) { return :bad_spacing_ratio(at) }
    if not (are_within(first, palette) and are_within(second, palette)) {
      return :unknown_spacing_color(at)
    }

    if not (is_any_opaque(first, palette) and is_any_opaque(second, palette)) {
      return :no_opaque_layer(at)
    }
  }

  none
}

// Returns each color's shades that are within all of its limits.
pub fn Design.allowed_shades(self, palette: [Color]) -> List<List<Color>> {
  proved require every limit in @limits { limit.color < palette.size }
  claim never panics
  claim are_shades_for(result, palette) and @locks(result, palette)
  claim every other: List<Color> {
    is_made_of(other, result)
      == (are_shades_of(other, palette) and keeps_limits(other, palette, self))
  }

  var shades = palette.map(color => shades_of(color))
  for at, limit in @limits {
    invariant every color in 0..palette.size {
      are_allowed(shades[color], color, palette[color], @limits[..at])
    }

    keep_within(edit shades[limit.color], palette[limit.color], limit.max_change)
  }

  shades
}

fn keep_within(edit shades: List<Color>, given: Color, max_change: u8) {
  claim if are_ever_lighter(old shades) { are_ever_lighter(shades) }
  claim every shade: Color {
    shades.has(shade) == ((old shades).has(shade) and is_within_limit(shade, given, max_change))
  }

  shades.retain(shade => shade.largest_change(given) <= max_change)
}

// Returns what the kept sides and the spacings ask of a repair.
pub fn Design.gaps(self, palette: [Color], pairs: [Pair], weights: Weights) -> List<Gap> {
  proved require is_well_formed(palette, pairs, weights), is_sound_design(self, palette, pairs)
  claim never panics
  claim are_gaps_for(result, palette, weights)
  claim @is_kept_by(result, palette, pairs, weights)
    and @links_all_of(result, palette, pairs, weights)

  // A pair that's named many times mustn't have its layers copied each time.
  sides = Set.of(@kept_sides).keys().map(pair => side_spacing(pairs[pair]))
  spacings = sides + @spacings
  proof sides_are_spacings(self, spacings, palette, pairs, weights)
  gaps = spacings.filter_map(spacing => spacing.gap(palette, weights))
  proof gaps_stand_for(self, gaps, spacings, palette, pairs, weights)
  gaps
}

fn side_spacing(pair: Pair) -> Spacing {
  claim is_side_of(result, pair)

  Spacing { first: [pair.text] + pair.backgrounds, second: pair.backgrounds, min_ratio: 1.0 }
}
