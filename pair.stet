// The pairs that appear together, and what it means for one to pass.

import ./color { Color, Weights, black, ratio }
import ./rules { are_shares_of_one, contrast_of, flattened, is_readable, luminance }

// Text on a background. Colors are named by their positions in the palette.
pub data Pair {
  text: Size,
  // What's behind the text, nearest first. One has to be opaque, and it hides any that follow it.
  backgrounds: List<Size>,
  // The least contrast that passes, such as 4.5.
  min_ratio: F64,
}

pub data Brightness { text: F64, background: F64 }

pub fn Pair.is_within(self, palette: [Color]) -> Bool {
  @text < palette.size and @backgrounds.all(layer => layer < palette.size)
}

// How bright the text and its background are, with both flattened to eight bits.
pub fn Pair.brightness(self, palette: [Color], weights: Weights) -> Brightness {
  claim identical(result.text, luminance(flattened([@text] + @backgrounds, palette), weights))
  claim identical(result.background, luminance(flattened(@backgrounds, palette), weights))

  var background = black  // The opaque layer covers this.
  for at, layer in reverse @backgrounds {
    invariant background == flattened(@backgrounds[at..], palette)

    background = palette[layer].over(background)
  }

  Brightness {
    text: weights.brightness(palette[@text].over(background)),
    background: weights.brightness(background),
  }
}

pub fn Pair.contrast(self, palette: [Color], weights: Weights) -> F64 {
  claim if are_shares_of_one(weights) { identical(result, contrast_of(self, palette, weights)) }

  Brightness { text, background } = @brightness(palette, weights)
  if text >= background { ratio(text, background) } else { ratio(background, text) }
}

pub fn Pair.passes(self, palette: [Color], weights: Weights) -> Bool {
  claim if are_shares_of_one(weights) { result == is_readable(self, palette, weights) }

  @contrast(palette, weights) >= @min_ratio
}

// Returns the same pair without the backgrounds that can't be seen.
pub fn Pair.visible(self, palette: [Color]) -> Pair {
  opaque = @backgrounds.find_where(layer => palette[layer].is_opaque())
    else panic("a pair with no opaque background was let in")
  Pair { ..self, backgrounds: @backgrounds[..opaque + 1].filter(layer => palette[layer].alpha > 0) }
}
