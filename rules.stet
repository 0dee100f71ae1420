// What the claims mean by their words. It's written from SPEC.md, README.md, NOTES.md and WCAG 2,
// and calls none of the library's code, so that one slip can't change both. Keep it that way.

import ./color { Color, Pixel, Weights }
import ./design { Design }
import ./listing { Unmet }
import ./pair { Pair }
import ./spacing { Spacing }

pub spec fn is_well_formed(palette: [Color], pairs: [Pair], weights: Weights) -> Bool {
  are_shares_of_one(weights) and every pair in pairs {
    has_usable_ratio(pair)
      and has_known_colors(pair, palette.size)
      and has_opaque_background(pair, palette)
  }
}

// The sum may miss 1 by 0.01, and by what rounding decimals to floats adds to that.
pub spec fn are_shares_of_one(weights: Weights) -> Bool {
  Weights { red, green, blue } = weights
  red >= 0.0 and green >= 0.0 and blue >= 0.0 and (red + green + blue - 1.0).abs() <= 0.01 + 1e-12
}

pub spec fn has_usable_ratio(pair: Pair) -> Bool { is_usable_ratio(pair.min_ratio) }
pub spec fn is_usable_ratio(ratio: F64) -> Bool { ratio.is_finite() and ratio >= 1.0 }

pub spec fn has_known_colors(pair: Pair, color_count: Int) -> Bool {
  pair.text < color_count and every layer in pair.backgrounds { layer < color_count }
}

pub spec fn has_opaque_background(pair: Pair, palette: [Color]) -> Bool {
  has_opaque_layer(pair.backgrounds, palette)
}

pub spec fn has_opaque_layer(layers: [Size], palette: [Color]) -> Bool {
  any layer in layers { layer < palette.size and palette[layer].alpha == 255 }
}

// A pair has the contrast that it asks for.
pub spec fn is_readable(pair: Pair, palette: [Color], weights: Weights) -> Bool {
  opaque
  contrast_of(pair, palette, weights) >= pair.min_ratio
}

pub spec fn is_usable_headroom(headroom: F64) -> Bool { 0.0 <= headroom <= 1.0 }

// A pair has its ratio and the headroom on top of that. If it passes as given, the contrast that it
// had there is enough too.
pub spec fn has_headroom(
  pair: Pair,
  palette: [Color],
  given: [Color],
  weights: Weights,
  headroom: F64,
) -> Bool {
  opaque

  claim if result { is_readable(pair, palette, weights) }
  claim if headroom == 0.0 or palette == given { result == is_readable(pair, palette, weights) }

  (has, had) = (contrast_of(pair, palette, weights), contrast_of(pair, given, weights))
  is_readable(pair, palette, weights)
    and (has >= pair.min_ratio + headroom or (is_readable(pair, given, weights) and has >= had))
}

pub spec fn contrast_of(pair: Pair, palette: [Color], weights: Weights) -> F64 {
  opaque
  text = luminance(flattened([pair.text] + pair.backgrounds, palette), weights)
  background = luminance(flattened(pair.backgrounds, palette), weights)
  (lighter, darker) = if text < background { (background, text) } else { (text, background) }
  (lighter + 0.05) / (darker + 0.05)
}

// What some layers show, looking down from the nearest one as far as the first that's opaque.
pub spec fn flattened(layers: [Size], palette: [Color]) -> Pixel {
  // No well-formed pair gets here.
  if layers.size == 0 or layers[0] >= palette.size { return Pixel { red: 0, green: 0, blue: 0 } }

  Color { red, green, blue, alpha, .. } = palette[layers[0]]
  if alpha == 255 { return Pixel { red, green, blue } }

  below = flattened(layers[1..], palette)
  Pixel {
    red: mixed(red, below.red, alpha),
    green: mixed(green, below.green, alpha),
    blue: mixed(blue, below.blue, alpha),
  }
}

// The layers that are neither clear nor covered.
pub spec fn seen_layers(layers: [Size], palette: [Color]) -> [Size] {
  claim every layer in result { layer < palette.size }
  claim if (every layer in layers { layer < palette.size })
      and (any layer in layers { palette[layer].alpha == 255 }) {
    result.size > 0
  }

  if layers.size == 0 or layers[0] >= palette.size { return [] }
  match palette[layers[0]].alpha {
    0 => seen_layers(layers[1..], palette)
    255 => [layers[0]]
    else => [layers[0]] + seen_layers(layers[1..], palette)
  }
}

// Goes `alpha` 255ths of the way from `below` to `top`, and rounds to the nearest.
pub spec fn mixed(top: u8, below: u8, alpha: u8) -> u8 {
  opaque
  in_255ths = 255 * Int(below) + (Int(top) - below) * alpha
  u8((2 * in_255ths + 255) / 510)
}

pub spec fn luminance(pixel: Pixel, weights: Weights) -> F64 {
  opaque
  weights.red * linear[pixel.red]
    + weights.green * linear[pixel.green]
    + weights.blue * linear[pixel.blue]
}

// sRGB's curve, as WCAG 2 gives it.
pub const linear: List<F64> = List.filled_by(256, value => {
  encoded = F64(value) / 255.0
  if encoded <= 0.04045 { encoded / 12.92 } else { ((encoded + 0.055) / 1.055).pow(2.4) }
})

pub spec fn are_shades_of(palette: [Color], given: [Color]) -> Bool {
  palette.size == given.size and every at in 0..given.size { is_shade_of(palette[at], given[at]) }
}

// All that a repair may do to a color.
pub spec fn is_shade_of(shade: Color, color: Color) -> Bool {
  opaque
  shade == color
    or (not color.is_locked
      and not shade.is_locked
      and shade.alpha == color.alpha
      and is_shift_of(shade, color)
      and keeps_hue(shade, color))
}

// Red may get darker or lighter, but not duller.
const pure_red = Color { red: 0xff, green: 0, blue: 0 }
claim is_shade_of(Color { red: 0x80, green: 0, blue: 0 }, pure_red)
claim is_shade_of(Color { red: 0xff, green: 0x80, blue: 0x80 }, pure_red)
claim not is_shade_of(Color { red: 0x81, green: 0x7f, blue: 0x7f }, pure_red)

// The channels are as far apart as they were, so the color is as vivid. They're only closer where
// it has run into black or white, and then they keep their proportions.
pub spec fn is_shift_of(shade: Color, color: Color) -> Bool {
  opaque
  has_no_room = bottom(shade) == 0 or top(shade) == 255
  (spread(shade) == spread(color) or (spread(shade) < spread(color) and has_no_room))
    and is_in_proportion(shade.red, shade, color.red, color)
    and is_in_proportion(shade.green, shade, color.green, color)
    and is_in_proportion(shade.blue, shade, color.blue, color)
}

// A channel is within half a unit of its place between the other two. A tie goes up.
pub spec fn is_in_proportion(now: u8, shade: Color, was: u8, color: Color) -> Bool {
  error = (now - bottom(shade)) * spread(color) - (was - bottom(color)) * spread(shade)
  spread(color) == 0 or -spread(color) < 2 * error <= spread(color)
}

// Both are gray, or neither is and their hues are within 2 degrees around the circle.
pub spec fn keeps_hue(shade: Color, color: Color) -> Bool {
  opaque
  if spread(shade) == 0 { return spread(color) == 0 }
  if spread(color) == 0 { return false }

  degree = spread(shade) * spread(color)
  turn = 60 * (sixths(shade) * spread(color) - sixths(color) * spread(shade))
  -2 * degree <= turn <= 2 * degree or turn >= 358 * degree or turn <= -358 * degree
}

// How many sixths of the circle a hue is from red, times the color's spread.
pub spec fn sixths(color: Color) -> Int {
  opaque

  claim 0 <= result <= 6 * spread(color)

  (red, green, blue) = (Int(color.red), Int(color.green), Int(color.blue))
  if red >= green >= blue { return green - blue }
  if green >= red >= blue { return spread(color) + green - red }
  if green >= blue >= red { return 2 * spread(color) + blue - red }
  if blue >= green >= red { return 3 * spread(color) + blue - green }
  if blue >= red >= green { return 4 * spread(color) + red - green }
  5 * spread(color) + red - blue
}

pub spec fn spread(color: Color) -> Int { top(color) - bottom(color) }
pub spec fn top(color: Color) -> Int { max(max(color.red, color.green), color.blue) }
pub spec fn bottom(color: Color) -> Int { min(min(color.red, color.green), color.blue) }

pub spec fn is_sound_design(design: Design, palette: [Color], pairs: [Pair]) -> Bool {
  (every limit in design.limits { limit.color < palette.size })
    and (every pair in design.kept_sides { pair < pairs.size })
    and every spacing in design.spacings { is_sound_spacing(spacing, palette) }
}

pub spec fn is_sound_spacing(spacing: Spacing, palette: [Color]) -> Bool {
  is_usable_ratio(spacing.min_ratio)
    and has_known_layers(spacing, palette.size)
    and has_opaque_layer(spacing.first, palette)
    and has_opaque_layer(spacing.second, palette)
}

pub spec fn has_known_layers(spacing: Spacing, color_count: Int) -> Bool {
  (every layer in spacing.first { layer < color_count })
    and every layer in spacing.second { layer < color_count }
}

pub spec fn keeps_design(
  palette: [Color],
  given: [Color],
  pairs: [Pair],
  design: Design,
  weights: Weights,
) -> Bool {
  keeps_limits(palette, given, design) and keeps_spacings(palette, given, pairs, design, weights)
}

pub spec fn keeps_limits(palette: [Color], given: [Color], design: Design) -> Bool {
  every limit in design.limits {
    limit.color < min(palette.size, given.size)
      and is_within_limit(palette[limit.color], given[limit.color], limit.max_change)
  }
}

pub spec fn is_within_limit(shade: Color, color: Color, max_change: Int) -> Bool {
  -max_change <= Int(shade.red) - color.red <= max_change
    and -max_change <= Int(shade.green) - color.green <= max_change
    and -max_change <= Int(shade.blue) - color.blue <= max_change
}

// A kept side counts as a spacing of 1 between the flattened text and the flattened background.
pub spec fn keeps_spacings(
  palette: [Color],
  given: [Color],
  pairs: [Pair],
  design: Design,
  weights: Weights,
) -> Bool {
  opaque
  (every each in design.spacings {
    stay_apart(each.first, each.second, each.min_ratio, palette, given, weights)
  })
    and every at in design.kept_sides {
      at < pairs.size and keeps_side(pairs[at], palette, given, weights)
    }
}

pub spec fn keeps_side(pair: Pair, palette: [Color], given: [Color], weights: Weights) -> Bool {
  stay_apart([pair.text] + pair.backgrounds, pair.backgrounds, 1.0, palette, given, weights)
}

pub spec fn stay_apart(
  a: [Size],
  b: [Size],
  min_ratio: F64,
  palette: [Color],
  given: [Color],
  weights: Weights,
) -> Bool {
  opaque
  stays_above(a, b, min_ratio, palette, given, weights)
    and stays_above(b, a, min_ratio, palette, given, weights)
}

// If surface `a` is the brighter as given, it doesn't become the darker, and the two keep either
// the ratio or the contrast that they had.
pub spec fn stays_above(
  a: [Size],
  b: [Size],
  min_ratio: F64,
  palette: [Color],
  given: [Color],
  weights: Weights,
) -> Bool {
  (was_a, was_b) = (brightness_of(a, given, weights), brightness_of(b, given, weights))
  (now_a, now_b) = (brightness_of(a, palette, weights), brightness_of(b, palette, weights))
  (had, has) = ((was_a + 0.05) / (was_b + 0.05), (now_a + 0.05) / (now_b + 0.05))
  not (was_a > was_b) or (now_a >= now_b and (has >= min_ratio or has >= had))
}

pub spec fn brightness_of(layers: [Size], palette: [Color], weights: Weights) -> F64 {
  luminance(flattened(layers, palette), weights)
}

// No chain of pairs and spacings links any of these colors to a failing pair: each pair that one of
// them could affect passes, and they share no pair or spacing with a color outside the group. A
// kept side links no more than its pair does.
pub spec fn is_apart(
  group: [Size],
  palette: [Color],
  pairs: [Pair],
  design: Design,
  weights: Weights,
) -> Bool {
  opaque
  (every pair in pairs {
    if (any color in group { could_affect(color, pair, palette, design) }) {
      is_readable(pair, palette, weights) and every color: Size {
        if could_affect(color, pair, palette, design) { group.has(color) }
      }
    }
  })
    and every spacing in design.spacings {
      if (any color in group { is_linked_by(color, spacing, palette, design, weights) }) {
        every color: Size {
          if is_linked_by(color, spacing, palette, design, weights) { group.has(color) }
        }
      }
    }
}

pub spec fn could_affect(color: Size, pair: Pair, palette: [Color], design: Design) -> Bool {
  is_free(color, palette, design)
    and (color == pair.text or seen_layers(pair.backgrounds, palette).has(color))
}

pub spec fn is_linked_by(
  color: Size,
  spacing: Spacing,
  palette: [Color],
  design: Design,
  weights: Weights,
) -> Bool {
  is_free(color, palette, design)
    and brightness_of(spacing.first, palette, weights)
      != brightness_of(spacing.second, palette, weights)
    and (seen_layers(spacing.first, palette).has(color)
      or seen_layers(spacing.second, palette).has(color))
}

// A limit of 0 acts as a lock.
pub spec fn is_free(color: Size, palette: [Color], design: Design) -> Bool {
  color < palette.size
    and not palette[color].is_locked
    and every limit in design.limits { limit.color != color or limit.max_change > 0 }
}

pub spec fn leaves_unlinked_colors(
  palette: [Color],
  given: [Color],
  pairs: [Pair],
  design: Design,
  weights: Weights,
) -> Bool {
  every group: List<Size> {
    if is_apart(group, given, pairs, design, weights) {
      every color in group { palette.get(color) == given.get(color) }
    }
  }
}

// Some pairs are listed, each once and in order, and each with the contrast by which it fails.
pub spec fn are_failing(unmet: [Unmet], palette: [Color], pairs: [Pair], weights: Weights) -> Bool {
  unmet.size > 0
    and (every at in 1..unmet.size { unmet[at - 1].pair < unmet[at].pair })
    and every each in unmet {
      each.pair < pairs.size
        and not is_readable(pairs[each.pair], palette, weights)
        and identical(each.contrast, contrast_of(pairs[each.pair], palette, weights))
    }
}

pub spec fn is_listed(pair: Int, unmet: [Unmet]) -> Bool {
  any each in unmet { each.pair == pair }
}

pub spec fn passes_unlisted(
  palette: [Color],
  unmet: [Unmet],
  pairs: [Pair],
  weights: Weights,
) -> Bool {
  every at, pair in pairs { is_listed(at, unmet) or is_readable(pair, palette, weights) }
}

// A palette fails each pair that's listed as impossible.
pub spec fn fails_impossible(
  palette: [Color],
  unmet: [Unmet],
  pairs: [Pair],
  weights: Weights,
) -> Bool {
  every each in unmet {
    if each.reason == :impossible {
      each.pair < pairs.size and not is_readable(pairs[each.pair], palette, weights)
    }
  }
}

pub spec fn rescues_unlisted(
  palette: [Color],
  given: [Color],
  unmet: [Unmet],
  pairs: [Pair],
  weights: Weights,
  headroom: F64,
) -> Bool {
  every at, pair in pairs {
    is_listed(at, unmet) or has_headroom(pair, palette, given, weights, headroom)
  }
}

// A palette falls short on each listed pair that the search decided.
pub spec fn falls_short(
  palette: [Color],
  given: [Color],
  unmet: [Unmet],
  pairs: [Pair],
  weights: Weights,
  headroom: F64,
) -> Bool {
  every each in unmet {
    if each.reason != :out_of_steps {
      each.pair < pairs.size
        and not has_headroom(pairs[each.pair], palette, given, weights, headroom)
    }
  }
}

// What a caller asked for. Its methods are the promises that a refusal makes about other palettes.
//
// Each counts only the palettes for which `is_allowed` holds. For a caller, those are the ones that
// the request `allows`. The planner makes the same promises of whichever shades it's given.
pub spec data Request {
  given: [Color],
  pairs: [Pair],
  design: Design,
  weights: Weights,
  headroom: F64,
}

pub spec fn Request.allows(self, palette: [Color]) -> Bool {
  are_shades_of(palette, @given) and keeps_design(palette, @given, @pairs, @design, @weights)
}

// All of the promises at once.
pub spec fn Request.is_truly_refused(
  self,
  unmet: [Unmet],
  is_allowed: fn([Color]) -> Bool,
) -> Bool {
  are_failing(unmet, @given, @pairs, @weights)
    and @can_rescue_unlisted(unmet, is_allowed)
    and @cannot_pass_impossible(unmet, is_allowed)
    and @cannot_rescue_decided(unmet, is_allowed)
    and @can_pass_without_headroom(unmet, is_allowed)
}

// Some palette passes all of the pairs that aren't listed, with the headroom.
pub spec fn Request.can_rescue_unlisted(
  self,
  unmet: [Unmet],
  is_allowed: fn([Color]) -> Bool,
) -> Bool {
  any other: List<Color> {
    is_allowed(other)
      and passes_unlisted(other, unmet, @pairs, @weights)
      and rescues_unlisted(other, @given, unmet, @pairs, @weights, @headroom)
  }
}

// No palette passes the unlisted pairs and one that's called impossible, even with no headroom.
pub spec fn Request.cannot_pass_impossible(
  self,
  unmet: [Unmet],
  is_allowed: fn([Color]) -> Bool,
) -> Bool {
  every other: List<Color> {
    if is_allowed(other) and passes_unlisted(other, unmet, @pairs, @weights) {
      fails_impossible(other, unmet, @pairs, @weights)
    }
  }
}

// No palette gives the headroom to the unlisted pairs and to a listed one that the search decided.
pub spec fn Request.cannot_rescue_decided(
  self,
  unmet: [Unmet],
  is_allowed: fn([Color]) -> Bool,
) -> Bool {
  every other: List<Color> {
    if is_allowed(other) and rescues_unlisted(other, @given, unmet, @pairs, @weights, @headroom) {
      falls_short(other, @given, unmet, @pairs, @weights, @headroom)
    }
  }
}

// A pair is only said to lack headroom if the caller asked for some, and some palette passes it
// along with the unlisted pairs.
pub spec fn Request.can_pass_without_headroom(
  self,
  unmet: [Unmet],
  is_allowed: fn([Color]) -> Bool,
) -> Bool {
  every each in unmet {
    if each.reason == :no_headroom {
      @headroom > 0.0 and each.pair < @pairs.size and any other: List<Color> {
        is_allowed(other)
          and passes_unlisted(other, unmet, @pairs, @weights)
          and is_readable(@pairs[each.pair], other, @weights)
      }
    }
  }
}
