// Why the darkest and lightest shades bound a pair's contrast, with every rounding counted, and why
// the layers that can't be seen don't matter.

part of pair

// Each of the pair's colors is at least as light in the first palette as in the second.
pub spec fn Pair.is_as_light_in(self, light: [Color], dark: [Color]) -> Bool {
  is_as_light(@text, light, dark)
    and every layer in @backgrounds { is_as_light(layer, light, dark) }
}

pub spec fn is_as_light(layer: Size, light: [Color], dark: [Color]) -> Bool {
  layer < light.size and layer < dark.size and light[layer].is_as_light_as(dark[layer])
}

pub proof fn wider_bounds_pass(
  pair: Pair,
  side: Side,
  darkest: [Color],
  dark: [Color],
  light: [Color],
  lightest: [Color],
  weights: Weights,
) {
  require are_shares_of_one(weights)
  require pair.is_as_light_in(dark, darkest), pair.is_as_light_in(lightest, light)
  claim if pair.passes_between(side, dark, light, weights) {
    pair.passes_between(side, darkest, lightest, weights)
  }

  text = [pair.text] + pair.backgrounds
  lighter_layers_are_brighter(text, dark, darkest, weights)
  lighter_layers_are_brighter(text, lightest, light, weights)
  lighter_layers_are_brighter(pair.backgrounds, dark, darkest, weights)
  lighter_layers_are_brighter(pair.backgrounds, lightest, light, weights)
  ratio_grows(
    brightness_of(text, light, weights),
    brightness_of(text, lightest, weights),
    brightness_of(pair.backgrounds, dark, weights),
    brightness_of(pair.backgrounds, darkest, weights),
  )
  ratio_grows(
    brightness_of(pair.backgrounds, light, weights),
    brightness_of(pair.backgrounds, lightest, weights),
    brightness_of(text, dark, weights),
    brightness_of(text, darkest, weights),
  )
}

// On one palette the bounds are exact, and a pair that passes does so on one side or the other.
pub proof fn passing_has_a_side(pair: Pair, palette: [Color], weights: Weights) {
  require are_shares_of_one(weights)
  claim is_readable(pair, palette, weights)
    == pair.passes_between(:either, palette, palette, weights)
  claim is_readable(pair, palette, weights)
    == (pair.passes_between(:lighter, palette, palette, weights)
      or pair.passes_between(:darker, palette, palette, weights))

  text = brightness_of([pair.text] + pair.backgrounds, palette, weights)
  background = brightness_of(pair.backgrounds, palette, weights)
  brighter_pixel(flattened([pair.text] + pair.backgrounds, palette), black, weights)
  brighter_pixel(flattened(pair.backgrounds, palette), black, weights)
  if text < background {
    ratio_grows(text, background, background, text)
  } else {
    ratio_grows(background, text, text, background)
  }
}

pub spec fn Pair.wanted_ratio(self, given: [Color], weights: Weights, headroom: F64) -> F64 {
  if headroom == 0.0 { return @min_ratio }

  (had, roomy) = (contrast_of(self, given, weights), @min_ratio + headroom)
  if @min_ratio <= had < roomy { had } else { roomy }
}

// This is the visible part of a pair, with its goal as its ratio.
pub spec fn Pair.stands_for(
  self,
  pair: Pair,
  given: [Color],
  weights: Weights,
  headroom: F64,
) -> Bool {
  @text == pair.text
    and @backgrounds == seen_layers(pair.backgrounds, given)
    and identical(@min_ratio, pair.wanted_ratio(given, weights, headroom))
}

pub proof fn unseen_layers_are_ignored(
  seen: Pair,
  pair: Pair,
  given: [Color],
  palette: [Color],
  weights: Weights,
  headroom: Headroom,
) {
  require seen.stands_for(pair, given, weights, headroom)
  require palette.size == given.size,
    every at in 0..given.size { palette[at].alpha == given[at].alpha }
  claim is_readable(seen, palette, weights) == has_headroom(pair, palette, given, weights, headroom)

  unseen_layers_add_nothing(pair.backgrounds, given, palette)
  prove flattened([seen.text] + seen.backgrounds, palette)
    == flattened([pair.text] + pair.backgrounds, palette)
}

pub proof fn unseen_layers_add_nothing(layers: [Size], given: [Color], palette: [Color]) {
  require palette.size == given.size,
    every at in 0..given.size { palette[at].alpha == given[at].alpha }
  claim flattened(seen_layers(layers, given), palette) == flattened(layers, palette)

  if layers.size > 0 { unseen_layers_add_nothing(layers[1..], given, palette) }
}

pub proof fn lighter_layers_are_brighter(
  layers: [Size],
  light: [Color],
  dark: [Color],
  weights: Weights,
) {
  require are_shares_of_one(weights), every layer in layers { is_as_light(layer, light, dark) }
  claim 0.0 <= brightness_of(layers, dark, weights) <= brightness_of(layers, light, weights) <= 4.0

  lighter_layers_show_lighter(layers, light, dark)
  brighter_pixel(flattened(layers, light), flattened(layers, dark), weights)
}

proof fn lighter_layers_show_lighter(layers: [Size], light: [Color], dark: [Color]) {
  require every layer in layers { is_as_light(layer, light, dark) }
  claim has_no_lower_channel(flattened(layers, light), flattened(layers, dark))

  if layers.size > 0 {
    lighter_layers_show_lighter(layers[1..], light, dark)
    (high, low) = (light[layers[0]], dark[layers[0]])
    (high_below, low_below) = (flattened(layers[1..], light), flattened(layers[1..], dark))
    mix_grows(high.red, high_below.red, low.red, low_below.red, high.alpha)
    mix_grows(high.green, high_below.green, low.green, low_below.green, high.alpha)
    mix_grows(high.blue, high_below.blue, low.blue, low_below.blue, high.alpha)
  }
}

spec fn has_no_lower_channel(light: Pixel, dark: Pixel) -> Bool {
  light.red >= dark.red and light.green >= dark.green and light.blue >= dark.blue
}

proof fn mix_grows(high: u8, high_below: u8, low: u8, low_below: u8, alpha: u8) {
  require high >= low, high_below >= low_below
  claim mixed(high, high_below, alpha) >= mixed(low, low_below, alpha)
}

pub proof fn brighter_pixel(light: Pixel, dark: Pixel, weights: Weights) {
  require are_shares_of_one(weights), has_no_lower_channel(light, dark)
  claim 0.0 <= luminance(dark, weights) <= luminance(light, weights) <= 4.0

  curve_rises(light.red, dark.red)
  curve_rises(light.green, dark.green)
  curve_rises(light.blue, dark.blue)
}

proof fn curve_rises(high: u8, low: u8) {
  require high >= low
  decreases high
  claim 0.0 <= linear[low] <= linear[high] <= 1.0

  if high > low {
    curve_rises(high - 1, low)
    prove linear[high - 1] <= linear[high]
  }
}

pub proof fn ratio_grows(light: F64, lightest: F64, dark: F64, darkest: F64) {
  require 0.0 <= light <= lightest <= 4.0, 0.0 <= darkest <= dark <= 4.0
  claim ratio(light, dark) <= ratio(lightest, darkest)
}
