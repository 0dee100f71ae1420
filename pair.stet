// The pairs that appear together, and what it means for one to pass.

import ./color { Color, Weights, black, ratio }

// Text on a background. Colors are named by their positions in the palette.
pub data Pair {
  text: Size,
  // What's behind the text, nearest first. One has to be opaque, and it hides any that follow it.
  backgrounds: List<Size>,
  // The least contrast that passes, such as 4.5.
  min_ratio: F64,
}

pub data Brightness { text: F64, background: F64 }

pub fn Pair.is_within(self, palette: [Color]) -> Bool {
  @text < palette.size and @backgrounds.all(layer => layer < palette.size)
}

// How bright the text and its background are, with both flattened to eight bits.
pub fn Pair.brightness(self, palette: [Color], weights: Weights) -> Brightness {
  var background = black  // The opaque layer covers this.
  for layer in reverse @backgrounds { background = palette[layer].over(background) }

  Brightness {
    text: weights.brightness(palette[@text].over(background)),
    background: weights.brightness(background),
  }
}

pub fn Pair.contrast(self, palette: [Color], weights: Weights) -> F64 {
  Brightness { text, background } = @brightness(palette, weights)
  if text >= background { ratio(text, background) } else { ratio(background, text) }
}

pub fn Pair.passes(self, palette: [Color], weights: Weights) -> Bool {
  @contrast(palette, weights) >= @min_ratio
}

// Returns the same pair without the backgrounds that can't be seen.
pub fn Pair.visible(self, palette: [Color]) -> Pair {
  opaque = @backgrounds.find_where(layer => palette[layer].is_opaque())
    else panic("a pair with no opaque background was let in")
  Pair { ..self, backgrounds: @backgrounds[..opaque + 1].filter(layer => palette[layer].alpha > 0) }
}
