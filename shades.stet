// The lighter and darker shades that a color may become.

import ./color { Color }

// The most that a hue may drift by rounding to eight bits, in degrees.
const max_hue_drift = 2

// Returns every shade of a color, itself included, from the darkest to the lightest. No channel
// ever falls along the list, so with any weights and under any layers, a later shade is at least as
// bright as an earlier one. The search depends on that.
pub fn shades_of(color: Color) -> List<Color> {
  claim every shade in result { is_shade_of(shade, color) }

  if color.is_locked { return [color] }

  var shades = List<Color>()
  for amount in -highest(color)..256 - lowest(color) {
    shade = if amount == 0 { color } else { shifted(color, amount) }
    if amount == 0 or has_same_hue(shade, color) { shades.push(shade) }
  }

  shades
}

// What a repair may do to a color.
pub spec fn is_shade_of(shade: Color, color: Color) -> Bool {
  shade == color
    or (not color.is_locked
      and not shade.is_locked
      and shade.alpha == color.alpha
      and has_same_hue(shade, color))
}

// Adds the same amount to each channel, which keeps the color as vivid as it was. Once one channel
// has no more room, the others close in on it and keep their proportions.
fn shifted(color: Color, amount: Int) -> Color {
  low = (lowest(color) + amount).clamp(0, 255)
  high = (highest(color) + amount).clamp(0, 255)
  Color {
    ..color,
    red: rescaled(color.red, color, low, high),
    green: rescaled(color.green, color, low, high),
    blue: rescaled(color.blue, color, low, high),
  }
}

// Returns the value that lies between `low` and `high` as `channel` does among the color's own.
fn rescaled(channel: u8, color: Color, low: Int, high: Int) -> u8 {
  range = chroma(color)
  if range == 0 { return u8(low) }
  u8(low + ((channel - lowest(color)) * (high - low) + range / 2) / range)
}

// A gray has no hue, so it only matches another gray.
fn has_same_hue(a: Color, b: Color) -> Bool {
  if chroma(a) == 0 or chroma(b) == 0 { return chroma(a) == chroma(b) }

  // Both hues are brought to a common denominator, so that this is exact.
  degree = chroma(a) * chroma(b)
  drift = (hue_times_chroma(a) * chroma(b) - hue_times_chroma(b) * chroma(a)).abs()
  min(drift, 360 * degree - drift) <= max_hue_drift * degree
}

// HSL's hue in degrees, from -60 to 300, before it's divided by the chroma.
fn hue_times_chroma(color: Color) -> Int {
  (red, green, blue) = (Int(color.red), Int(color.green), Int(color.blue))
  if red == highest(color) { return 60 * (green - blue) }
  if green == highest(color) { return 60 * (blue - red) + 120 * chroma(color) }
  60 * (red - green) + 240 * chroma(color)
}

fn chroma(color: Color) -> Int { highest(color) - lowest(color) }
fn highest(color: Color) -> Int { max(color.red, max(color.green, color.blue)) }
fn lowest(color: Color) -> Int { min(color.red, min(color.green, color.blue)) }
