// What the claims mean by their words. It's written from SPEC.md, NOTES.md and WCAG 2, and calls
// none of the library's code, so that one slip can't change both. Keep it that way.

import ./color { Color, Pixel, Weights }
import ./pair { Pair }

pub spec fn is_well_formed(palette: [Color], pairs: [Pair], weights: Weights) -> Bool {
  are_shares_of_one(weights) and every pair in pairs {
    has_usable_ratio(pair)
      and has_known_colors(pair, palette.size)
      and has_opaque_background(pair, palette)
  }
}

pub spec fn are_shares_of_one(weights: Weights) -> Bool {
  Weights { red, green, blue } = weights
  red >= 0.0 and green >= 0.0 and blue >= 0.0 and (red + green + blue - 1.0).abs() <= 0.01
}

pub spec fn has_usable_ratio(pair: Pair) -> Bool {
  pair.min_ratio.is_finite() and pair.min_ratio >= 1.0
}

pub spec fn has_known_colors(pair: Pair, color_count: Int) -> Bool {
  pair.text < color_count and every layer in pair.backgrounds { layer < color_count }
}

pub spec fn has_opaque_background(pair: Pair, palette: [Color]) -> Bool {
  any layer in pair.backgrounds { layer < palette.size and palette[layer].alpha == 255 }
}

// A pair has the contrast that it asks for.
pub spec fn is_readable(pair: Pair, palette: [Color], weights: Weights) -> Bool {
  opaque
  contrast_of(pair, palette, weights) >= pair.min_ratio
}

pub spec fn contrast_of(pair: Pair, palette: [Color], weights: Weights) -> F64 {
  opaque
  text = luminance(flattened([pair.text] + pair.backgrounds, palette), weights)
  background = luminance(flattened(pair.backgrounds, palette), weights)
  (lighter, darker) = if text < background { (background, text) } else { (text, background) }
  (lighter + 0.05) / (darker + 0.05)
}

// What some layers show, looking down from the nearest one as far as the first that's opaque.
pub spec fn flattened(layers: [Size], palette: [Color]) -> Pixel {
  // No well-formed pair gets here.
  if layers.size == 0 or layers[0] >= palette.size { return Pixel { red: 0, green: 0, blue: 0 } }

  Color { red, green, blue, alpha, .. } = palette[layers[0]]
  if alpha == 255 { return Pixel { red, green, blue } }

  below = flattened(layers[1..], palette)
  Pixel {
    red: mixed(red, below.red, alpha),
    green: mixed(green, below.green, alpha),
    blue: mixed(blue, below.blue, alpha),
  }
}

// Goes `alpha` 255ths of the way from `below` to `top`, and rounds to the nearest.
pub spec fn mixed(top: u8, below: u8, alpha: u8) -> u8 {
  opaque
  in_255ths = 255 * Int(below) + (Int(top) - below) * alpha
  u8((2 * in_255ths + 255) / 510)
}

pub spec fn luminance(pixel: Pixel, weights: Weights) -> F64 {
  opaque
  weights.red * linear[pixel.red]
    + weights.green * linear[pixel.green]
    + weights.blue * linear[pixel.blue]
}

// sRGB's curve, as WCAG 2 gives it.
pub const linear: List<F64> = List.filled_by(256, value => {
  encoded = F64(value) / 255.0
  if encoded <= 0.04045 { encoded / 12.92 } else { ((encoded + 0.055) / 1.055).pow(2.4) }
})
