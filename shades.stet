// The lighter and darker shades that a color may become.

import ./color { Color }
import ./rules {
  bottom, is_in_proportion, is_shade_of, is_shift_of, keeps_hue, sixths, spread, top,
}

part proofs/shades

// The most that a hue may drift by rounding to eight bits, in degrees.
const max_hue_drift = 2

// Returns every shade of a color, itself included, from the darkest to the lightest. No channel
// ever falls along the list, so with any weights and under any layers, a later shade is at least as
// bright as an earlier one. The search depends on that.
pub fn shades_of(color: Color) -> List<Color> {
  claim never panics
  claim every shade in result { is_shade_of(shade, color) }
  claim every shade: Color {
    if is_shade_of(shade, color) { result.has(shade) }
  }

  claim result.has(color) and are_ever_lighter(result)

  if color.is_locked { return [color] }

  var shades = List<Color>()
  for amount in -highest(color)..256 - lowest(color) {
    invariant every each in shades { is_shade_of(each, color) and amount_of(each, color) < amount }
    invariant every each: Color {
      if is_shade_of(each, color) and amount_of(each, color) < amount { shades.has(each) }
    }

    shade = if amount == 0 { color } else { shifted(color, amount) }
    prove every each: Color {
      if is_shade_of(each, color) and amount_of(each, color) <= amount {
        shade.is_as_light_as(each) and (amount_of(each, color) < amount or each == shade)
      }
    } by {
      // Each earlier shade is darker, and two with the same amount are each as light as the other.
      larger_shift_is_lighter(shade, each, color)
      if amount_of(each, color) == amount { larger_shift_is_lighter(each, shade, color) }
    }

    if amount == 0 or has_same_hue(shade, color) { shades.push(shade) }
  }

  shades
}

pub spec fn are_ever_lighter(shades: [Color]) -> Bool {
  opaque
  every later in 0..shades.size {
    every earlier in 0..later {
      shades[later] != shades[earlier] and shades[later].is_as_light_as(shades[earlier])
    }
  }
}

// Adds the same amount to each channel, which keeps the color as vivid as it was. Once one channel
// has no more room, the others close in on it and keep their proportions.
fn shifted(color: Color, amount: Int) -> Color {
  require -highest(color) <= amount < 256 - lowest(color)
  claim bottom(result) == max(bottom(color) + amount, 0)
    and top(result) == min(top(color) + amount, 255)
  claim is_shift_of(result, color)
  claim result.alpha == color.alpha and result.is_locked == color.is_locked

  low = (lowest(color) + amount).clamp(0, 255)
  high = (highest(color) + amount).clamp(0, 255)
  Color {
    ..color,
    red: rescaled(color.red, color, low, high),
    green: rescaled(color.green, color, low, high),
    blue: rescaled(color.blue, color, low, high),
  }
}

// Returns the value that lies between `low` and `high` as `channel` does among the color's own.
fn rescaled(channel: u8, color: Color, low: Int, high: Int) -> u8 {
  require lowest(color) <= channel <= highest(color), 0 <= low <= high <= 255
  spec error = (result - low) * spread(color) - (channel - bottom(color)) * (high - low)
  claim spread(color) == 0 or -spread(color) < 2 * error <= spread(color)
  claim low <= result <= high
  claim if channel == bottom(color) { result == low }
  claim if channel == top(color) and spread(color) > 0 { result == high }

  range = chroma(color)
  if range == 0 { return u8(low) }
  u8(low + ((channel - lowest(color)) * (high - low) + range / 2) / range)
}

// A gray has no hue, so it only matches another gray.
fn has_same_hue(a: Color, b: Color) -> Bool {
  claim result == keeps_hue(a, b)

  if chroma(a) == 0 or chroma(b) == 0 { return chroma(a) == chroma(b) }

  // Both hues are brought to a common denominator, so that this is exact.
  degree = chroma(a) * chroma(b)
  drift = (hue_times_chroma(a) * chroma(b) - hue_times_chroma(b) * chroma(a)).abs()
  proof drift_is_turn(a, b, hue_times_chroma(a), hue_times_chroma(b))
  min(drift, 360 * degree - drift) <= max_hue_drift * degree
}

// HSL's hue in degrees, from -60 to 300, before it's divided by the chroma.
fn hue_times_chroma(color: Color) -> Int {
  claim result == 60 * sixths(color) or result == 60 * sixths(color) - 360 * spread(color)
  claim -60 * spread(color) <= result <= 300 * spread(color)

  (red, green, blue) = (Int(color.red), Int(color.green), Int(color.blue))
  if red == highest(color) { return 60 * (green - blue) }
  if green == highest(color) { return 60 * (blue - red) + 120 * chroma(color) }
  60 * (red - green) + 240 * chroma(color)
}

fn chroma(color: Color) -> Int { highest(color) - lowest(color) }
fn highest(color: Color) -> Int { max(color.red, max(color.green, color.blue)) }
fn lowest(color: Color) -> Int { min(color.red, min(color.green, color.blue)) }
