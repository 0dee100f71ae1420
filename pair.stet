// The pairs that appear together, and what it means for one to pass.

import ./color { Color, Pixel, Weights, black, ratio }
import ./rules {
  are_shares_of_one, brightness_of, contrast_of, flattened, has_headroom, has_known_colors,
  is_readable, luminance, seen_layers, mixed, linear,
}

part proofs/pair

// Text on a background. Colors are named by their positions in the palette.
pub data Pair {
  text: Size,
  // What's behind the text, nearest first. One has to be opaque, and it hides any that follow it.
  backgrounds: List<Size>,
  // The least contrast that passes, such as 4.5.
  min_ratio: F64,
}

// How much a repair adds to a pair's ratio. One that passes as given needs no more than it had.
pub type Headroom = F64 where 0.0 <= it <= 1.0

// Whether a pair's text is to be lighter or darker than its background.
pub type Side = either | lighter | darker

pub data Brightness { text: F64, background: F64 }

pub fn Pair.is_within(self, palette: [Color]) -> Bool {
  @text < palette.size and are_within(@backgrounds, palette)
}

pub fn are_within(layers: [Size], palette: [Color]) -> Bool {
  layers.all(layer => layer < palette.size)
}

pub fn is_any_opaque(layers: [Size], palette: [Color]) -> Bool {
  proved require every layer in layers { layer < palette.size }

  layers.any(layer => palette[layer].is_opaque())
}

// What some layers show, with the nearest first.
pub inline fn flatten(layers: [Size], palette: [Color]) -> Pixel {
  proved require every layer in layers { layer < palette.size }
  claim never panics
  claim result == flattened(layers, palette)

  var pixel = black  // The opaque layer covers this.
  for layer in reverse layers { pixel = palette[layer].over(pixel) }

  pixel
}

// How bright the text and its background are, with both flattened to eight bits.
pub inline fn Pair.brightness(self, palette: [Color], weights: Weights) -> Brightness {
  proved require has_known_colors(self, palette.size)
  claim never panics
  claim identical(result.text, luminance(flattened([@text] + @backgrounds, palette), weights))
  claim identical(result.background, luminance(flattened(@backgrounds, palette), weights))

  background = flatten(@backgrounds, palette)
  Brightness {
    text: weights.brightness(palette[@text].over(background)),
    background: weights.brightness(background),
  }
}

pub fn Pair.has_lighter_text(self, palette: [Color], weights: Weights) -> Bool {
  proved require has_known_colors(self, palette.size)

  Brightness { text, background } = @brightness(palette, weights)
  text > background
}

pub fn Pair.contrast(self, palette: [Color], weights: Weights) -> F64 {
  proved require has_known_colors(self, palette.size)
  claim if are_shares_of_one(weights) { identical(result, contrast_of(self, palette, weights)) }

  Brightness { text, background } = @brightness(palette, weights)
  if text >= background { ratio(text, background) } else { ratio(background, text) }
}

pub fn Pair.passes(self, palette: [Color], weights: Weights) -> Bool {
  proved require has_known_colors(self, palette.size)
  claim if are_shares_of_one(weights) { result == is_readable(self, palette, weights) }

  @contrast(palette, weights) >= @min_ratio
}

// The contrast that a repair has to give this pair.
pub fn Pair.goal(self, given: [Color], weights: Weights, headroom: Headroom) -> F64 {
  proved require has_known_colors(self, given.size), are_shares_of_one(weights)
  claim identical(result, @wanted_ratio(given, weights, headroom))

  if headroom == 0.0 { return @min_ratio }

  (had, roomy) = (@contrast(given, weights), @min_ratio + headroom)
  if @min_ratio <= had < roomy { had } else { roomy }
}

// The pair would pass on this side if its lighter part came from one palette, and its darker part
// from another.
pub spec fn Pair.passes_between(
  self,
  side: Side,
  dark: [Color],
  light: [Color],
  weights: Weights,
) -> Bool {
  opaque
  text = [@text] + @backgrounds
  (side != :darker
      and ratio(brightness_of(text, light, weights), brightness_of(@backgrounds, dark, weights))
        >= @min_ratio)
    or (side != :lighter
      and ratio(brightness_of(@backgrounds, light, weights), brightness_of(text, dark, weights))
        >= @min_ratio)
}

// Judges a pair on all the palettes between two, by the most contrast that those allow. By
// `wider_bounds_pass`, it never rules out one that passes.
pub inline fn Pair.could_pass(
  self,
  side: Side,
  darkest: [Color],
  lightest: [Color],
  weights: Weights,
) -> Bool {
  proved require has_known_colors(self, darkest.size), lightest.size == darkest.size
  claim result == @passes_between(side, darkest, lightest, weights)

  least = @brightness(darkest, weights)
  most = @brightness(lightest, weights)
  (side != :darker and ratio(most.text, least.background) >= @min_ratio)
    or (side != :lighter and ratio(most.background, least.text) >= @min_ratio)
}

// Returns the same pair without the backgrounds that can't be seen.
pub fn Pair.visible(self, palette: [Color]) -> Pair {
  proved require has_known_colors(self, palette.size)
  claim never panics
  claim result.is_visible_part_of(self, palette)

  Pair { ..self, backgrounds: visible_layers(@backgrounds, palette) }
}

pub fn visible_layers(layers: [Size], palette: [Color]) -> List<Size> {
  proved require every layer in layers { layer < palette.size }
  claim never panics
  claim result == seen_layers(layers, palette)

  var visible = List<Size>()
  for at, layer in layers {
    invariant visible + seen_layers(layers[at..], palette) == seen_layers(layers, palette)

    if palette[layer].alpha > 0 { visible.push(layer) }
    if palette[layer].is_opaque() { break }
  }

  visible
}

pub spec fn Pair.is_visible_part_of(self, pair: Pair, palette: [Color]) -> Bool {
  @text == pair.text
    and identical(@min_ratio, pair.min_ratio)
    and @backgrounds == seen_layers(pair.backgrounds, palette)
}
