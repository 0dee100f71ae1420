// The pairs that appear together, and what it means for one to pass.

import ./color { Color, Weights, black, ratio }

// Text on a background. Colors are named by their positions in the palette.
pub data Pair {
  text: Size,
  // What's behind the text, nearest first. One has to be opaque, and it hides any that follow it.
  backgrounds: List<Size>,
  // The least contrast that passes, such as 4.5.
  min_ratio: F64,
}

pub fn Pair.is_within(self, palette: [Color]) -> Bool {
  @text < palette.size and @backgrounds.all(layer => layer < palette.size)
}

// The contrast between the text and its background, with both flattened to eight bits.
pub fn Pair.contrast(self, palette: [Color], weights: Weights) -> F64 {
  var background = black  // The opaque layer covers this.
  for layer in reverse @backgrounds { background = palette[layer].over(background) }

  behind = weights.brightness(background)
  text = weights.brightness(palette[@text].over(background))
  if text >= behind { ratio(text, behind) } else { ratio(behind, text) }
}

pub fn Pair.passes(self, palette: [Color], weights: Weights) -> Bool {
  @contrast(palette, weights) >= @min_ratio
}
