// Surfaces that have to stay apart, and in the order of brightness that they were given in.

import ./color { Color, Weights, ratio }
import ./pair {
  flatten, is_as_light, lighter_layers_are_brighter, ratio_grows, unseen_layers_add_nothing,
  visible_layers,
}
import ./rules { are_shares_of_one, brightness_of, is_sound_spacing, seen_layers, stay_apart }

part proofs/spacing

// Two surfaces, in either order. Each is a list of layers, like a pair's backgrounds. The one
// that's brighter as given never becomes the darker.
pub data Spacing {
  first: List<Size>,
  second: List<Size>,
  // Their contrast stays at least this, or what they had as given if that's less.
  min_ratio: F64,
}

// What a spacing asks of a repair, now that the given palette is known.
pub data Gap { lighter: List<Size>, darker: List<Size>, min_ratio: F64 }

// Returns none if the surfaces are equally bright, since the spacing then asks nothing.
pub fn Spacing.gap(self, given: [Color], weights: Weights) -> Gap? {
  proved require is_sound_spacing(self, given), are_shares_of_one(weights)
  claim never panics
  claim @asks_for(result, given, weights)

  first = weights.brightness(flatten(@first, given))
  second = weights.brightness(flatten(@second, given))
  if first == second { return none }

  (lighter, darker, contrast) = if first > second {
    (@first[..], @second[..], ratio(first, second))
  } else {
    (@second[..], @first[..], ratio(second, first))
  }

  Gap {
    lighter: visible_layers(lighter, given),
    darker: visible_layers(darker, given),
    min_ratio: if contrast < @min_ratio { contrast } else { @min_ratio },
  }
}

pub fn Gap.contrast(self, palette: [Color], weights: Weights) -> F64 {
  proved require @fits(palette.size)

  ratio(
    weights.brightness(flatten(@lighter, palette)),
    weights.brightness(flatten(@darker, palette)),
  )
}

// Judges a gap on all the palettes between two, by the widest that those allow.
pub fn Gap.could_pass(self, darkest: [Color], lightest: [Color], weights: Weights) -> Bool {
  proved require @fits(darkest.size), lightest.size == darkest.size
  claim result == @passes_between(darkest, lightest, weights)

  lighter = weights.brightness(flatten(@lighter, lightest))
  darker = weights.brightness(flatten(@darker, darkest))

  // A ratio can round up to 1 when the surfaces have only just crossed.
  lighter >= darker and ratio(lighter, darker) >= @min_ratio
}
