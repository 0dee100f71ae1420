// Colors, and how bright they look. The formulas are WCAG 2's, with the caller's weights.

import colors
import ./rules { are_shares_of_one, luminance, mixed }

// An sRGB color, as a stylesheet has it. An alpha of 255 is opaque, and the other channels aren't
// premultiplied by it. A locked color is never changed.
pub data Color { red: u8, green: u8, blue: u8, alpha: u8 = 255, is_locked: Bool = false }

// What a pixel shows once its layers are flattened.
pub data Pixel { red: u8, green: u8, blue: u8 }

// How much each channel's light adds to brightness. None may be negative, and they add up to 1.
pub data Weights { red: F64, green: F64, blue: F64 }

// The weights that WCAG 2 uses.
export const wcag_weights = Weights { red: 0.2126, green: 0.7152, blue: 0.0722 }

pub const black = Pixel { red: 0, green: 0, blue: 0 }

pub fn Color.is_opaque(self) -> Bool { @alpha == 255 }

// No channel is lower, and the opacity is the same.
pub spec fn Color.is_as_light_as(self, other: Color) -> Bool {
  @red >= other.red and @green >= other.green and @blue >= other.blue and @alpha == other.alpha
}

pub fn Color.squared_distance(self, other: Color) -> Int {
  claim 0 <= result <= 3 * 255 * 255

  (red, green, blue) = (Int(@red) - other.red, Int(@green) - other.green, Int(@blue) - other.blue)
  red * red + green * green + blue * blue
}

pub fn Color.largest_change(self, other: Color) -> Int {
  (red, green, blue) = (Int(@red) - other.red, Int(@green) - other.green, Int(@blue) - other.blue)
  max(red.abs(), max(green.abs(), blue.abs()))
}

// Paints this color on a pixel. Like a browser, it blends the encoded values and rounds each layer.
pub fn Color.over(self, below: Pixel) -> Pixel {
  Pixel {
    red: blend(@red, below.red, @alpha),
    green: blend(@green, below.green, @alpha),
    blue: blend(@blue, below.blue, @alpha),
  }
}

fn blend(top: u8, below: u8, alpha: u8) -> u8 {
  // The result is the whole number that's nearest to the exact mix.
  claim (255 * Int(result) - Int(top) * alpha - Int(below) * (255 - alpha)).abs() <= 127
  claim result == mixed(top, below, alpha)

  u8((Int(top) * alpha + Int(below) * (255 - alpha) + 127) / 255)
}

// Published weights are rounded, so their sum may miss 1 by 0.01. As floats, it may miss by a hair
// more.
const weight_tolerance = 0.01 + 1e-12

// Weights on another scale, such as percentages, would inflate every ratio and approve unreadable
// text.
pub fn Weights.is_valid(self) -> Bool {
  @red >= 0.0
    and @green >= 0.0
    and @blue >= 0.0
    and (@red + @green + @blue - 1.0).abs() <= weight_tolerance
}

// The light that each value of a channel gives, from 0 to 1.
const light: List<F64> = List.filled_by(256, value => colors.srgb_to_linear(F64(value) / 255.0))

pub fn Weights.brightness(self, pixel: Pixel) -> F64 {
  claim identical(result, luminance(pixel, self))
  claim if are_shares_of_one(self) { 0.0 <= result <= 4.0 }

  @red * light[pixel.red] + @green * light[pixel.green] + @blue * light[pixel.blue]
}

// The contrast ratio of two brightnesses. It's below 1 if `lighter` is really the darker one.
pub fn ratio(lighter: F64, darker: F64) -> F64 { (lighter + 0.05) / (darker + 0.05) }

pub fn is_valid_ratio(min_ratio: F64) -> Bool { min_ratio.is_finite() and min_ratio >= 1.0 }
