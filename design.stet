// What a theme's author wants a repair to keep.

import ./color { Color, Weights, is_valid_ratio }
import ./pair { Pair, are_within, is_any_opaque }
import ./shades { shades_of }
import ./spacing { Gap, Spacing }

// The given palette always keeps its own design.
pub data Design {
  limits: List<Limit> = [],
  // The positions of the pairs whose text mustn't cross its background.
  kept_sides: List<Size> = [],
  spacings: List<Spacing> = [],
}

// The most that any of a color's red, green and blue may change. A limit of 0 acts as a lock.
pub data Limit { color: Size, max_change: u8 }

// Why a design is malformed. Each case has a position in one of the design's lists, from 0.
pub type DesignMistake =
  | unknown_limit_color(limit: Size)
  | unknown_pair(kept_side: Size)
  | bad_spacing_ratio(spacing: Size)
  | unknown_spacing_color(spacing: Size)
  | no_opaque_layer(spacing: Size)

DesignMistake is Shown {
  fn text(self) -> Text {
    match self {
      :unknown_limit_color(limit) => "limit {limit} names a color that isn't in the palette"
      :unknown_pair(kept_side) => "kept side {kept_side} names a pair that doesn't exist"
      :bad_spacing_ratio(spacing) => "spacing {spacing} needs a finite ratio of at least 1"
      :unknown_spacing_color(spacing) => "spacing {spacing} names a color that isn't in the palette"
      :no_opaque_layer(spacing) => "a surface of spacing {spacing} has no opaque layer"
    }
  }
}

pub fn Design.find_mistake(self, palette: [Color], pairs: [Pair]) -> DesignMistake? {
  for at, limit in @limits {
    if limit.color >= palette.size { return :unknown_limit_color(at) }
  }

  for at, pair in @kept_sides {
    if pair >= pairs.size { return :unknown_pair(at) }
  }

  for at, spacing in @spacings {
    Spacing { first, second, min_ratio } = spacing
    if not is_valid_ratio(min_ratio) { return :bad_spacing_ratio(at) }
    if not (are_within(first, palette) and are_within(second, palette)) {
      return :unknown_spacing_color(at)
    }

    if not (is_any_opaque(first, palette) and is_any_opaque(second, palette)) {
      return :no_opaque_layer(at)
    }
  }

  none
}

// Returns each color's shades that are within all of its limits.
pub fn Design.allowed_shades(self, palette: [Color]) -> List<List<Color>> {
  var shades = palette.map(color => shades_of(color))
  for limit in @limits {
    given = palette[limit.color]
    shades[limit.color].retain(shade => shade.largest_change(given) <= limit.max_change)
  }

  shades
}

// Returns what the kept sides and the spacings ask of a repair.
pub fn Design.gaps(self, palette: [Color], pairs: [Pair], weights: Weights) -> List<Gap> {
  // A pair that's named many times mustn't have its layers copied each time.
  sides = Set.of(@kept_sides).keys().map(pair => side_spacing(pairs[pair]))
  (sides + @spacings).filter_map(spacing => spacing.gap(palette, weights))
}

fn side_spacing(pair: Pair) -> Spacing {
  Spacing { first: [pair.text] + pair.backgrounds, second: pair.backgrounds, min_ratio: 1.0 }
}
