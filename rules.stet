// What the claims mean by their words. It's written from SPEC.md, NOTES.md and WCAG 2, and calls
// none of the library's code, so that one slip can't change both. Keep it that way.

import ./color { Color, Weights }
import ./pair { Pair }

pub spec fn is_well_formed(palette: [Color], pairs: [Pair], weights: Weights) -> Bool {
  are_shares_of_one(weights) and every pair in pairs {
    has_usable_ratio(pair)
      and has_known_colors(pair, palette.size)
      and has_opaque_background(pair, palette)
  }
}

pub spec fn are_shares_of_one(weights: Weights) -> Bool {
  Weights { red, green, blue } = weights
  red >= 0.0 and green >= 0.0 and blue >= 0.0 and (red + green + blue - 1.0).abs() <= 0.01
}

pub spec fn has_usable_ratio(pair: Pair) -> Bool {
  pair.min_ratio.is_finite() and pair.min_ratio >= 1.0
}

pub spec fn has_known_colors(pair: Pair, color_count: Int) -> Bool {
  pair.text < color_count and every layer in pair.backgrounds { layer < color_count }
}

pub spec fn has_opaque_background(pair: Pair, palette: [Color]) -> Bool {
  any layer in pair.backgrounds { layer < palette.size and palette[layer].alpha == 255 }
}
