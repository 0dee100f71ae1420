// Why a color's shades are in order, and why none is missing.

part of shades

// The amount that was added to a color's channels, read from one that had room for it.
spec fn amount_of(shade: Color, color: Color) -> Int {
  if bottom(shade) == 0 { top(shade) - top(color) } else { bottom(shade) - bottom(color) }
}

proof fn larger_shift_is_lighter(light: Color, dark: Color, color: Color) {
  require is_shift_of(light, color), is_shift_of(dark, color), light.alpha == dark.alpha
  require amount_of(light, color) >= amount_of(dark, color)
  claim light.is_as_light_as(dark)

  if spread(color) > 0 {
    channel_follows_ends(light.red, light, dark.red, dark, color.red, color)
    channel_follows_ends(light.green, light, dark.green, dark, color.green, color)
    channel_follows_ends(light.blue, light, dark.blue, dark, color.blue, color)
  }
}

proof fn channel_follows_ends(high: u8, light: Color, low: u8, dark: Color, was: u8, color: Color) {
  require is_in_proportion(high, light, was, color), is_in_proportion(low, dark, was, color)
  require bottom(light) >= bottom(dark), top(light) >= top(dark)
  require spread(color) > 0, bottom(color) <= was <= top(color)
  claim high >= low

  // Before rounding, a channel is a weighted mean of the two ends, and neither end falls.
  prove (top(color) - was) * (bottom(light) - bottom(dark)) >= 0
    and (was - bottom(color)) * (top(light) - top(dark)) >= 0
}

// The code cuts the circle of hues at magenta, and the rule cuts it at red.
proof fn drift_is_turn(a: Color, b: Color, hue_a: Int, hue_b: Int) {
  require hue_a == 60 * sixths(a) or hue_a == 60 * sixths(a) - 360 * spread(a)
  require hue_b == 60 * sixths(b) or hue_b == 60 * sixths(b) - 360 * spread(b)
  require -60 * spread(a) <= hue_a <= 300 * spread(a), -60 * spread(b) <= hue_b <= 300 * spread(b)

  spec circle = 360 * (spread(a) * spread(b))
  spec drift = hue_a * spread(b) - hue_b * spread(a)
  spec turn = 60 * (sixths(a) * spread(b) - sixths(b) * spread(a))
  claim drift == turn or drift == turn + circle or drift == turn - circle
  claim -circle <= drift <= circle
  claim -circle <= turn <= circle
}
