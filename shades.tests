import ./samples { locked, rgb }

test shifted {
  rgb(0x336699), 0x11  => rgb(0x4477aa)
  rgb(0x336699), -0x33 => rgb(0x003366)
  rgb(0x336699), -0x55 => rgb(0x002244)
  rgb(0x336699), 0x88  => rgb(0xbbddff)
  rgb(0x808080), -0x80 => rgb(0x000000)
}

test "a locked color has no other shade" {
  expect shades_of(locked(0x336699)) == [locked(0x336699)]
}

test "a gray may become any gray" {
  expect shades_of(rgb(0x777777, 9)) == List.filled_by(256, value => rgb(u32(value) * 0x010101, 9))
}

test "a color stops just short of black and white" {
  shades = shades_of(rgb(0xff0000))
  expect shades.size == 509 and shades[0] == rgb(0x010000) and shades[508] == rgb(0xfffefe)
}

test "a shade whose rounding would bend the hue is left out" {
  shades = shades_of(rgb(0xff8000))
  expect shades.has(rgb(0x020100)) and not shades.has(rgb(0x030200))
}

test "hues are compared around the circle" { expect shades_of(rgb(0xfe00ff)).has(rgb(0x100010)) }

// HSL's hue as a textbook gives it, or none for a gray.
fn plain_hue(color: Color) -> F64? {
  (r, g, b) = (F64(color.red), F64(color.green), F64(color.blue))
  top = max(r, max(g, b))
  range = top - min(r, min(g, b))
  if range == 0.0 { return none }

  sixths = if top == b {
    (r - g) / range + 4.0
  } else if top == g {
    (b - r) / range + 2.0
  } else {
    (g - b) / range
  }

  (60.0 * sixths).floor_mod(360.0)
}

fn check_shades(color: Color) {
  shades = shades_of(color)
  expect shades.count(shade => shade == color) == 1
  expect color.is_locked or (highest(shades[0]) <= 15 and lowest(shades[shades.size - 1]) >= 240)
  for at, shade in shades {
    expect shade.alpha == color.alpha
    if plain_hue(color) is some(hue) {
      drift = ((plain_hue(shade) else panic("a color became gray")) - hue).abs()
      expect min(drift, 360.0 - drift) <= 2.0 + 1e-9
    } else {
      expect plain_hue(shade) is none
    }

    if at > 0 {
      darker = shades[at - 1]
      expect darker != shade
      expect darker.red <= shade.red and darker.green <= shade.green and darker.blue <= shade.blue
    }
  }
}

test "shades run from near black to near white, keep their hue, and never fall" (color: Color) {
  check_shades(color)
}

test "the same holds at the edges of the color cube" {
  values: [u8; 7] = [0, 1, 2, 100, 128, 254, 255]
  for red in values {
    for green in values {
      for blue in values { check_shades(Color { red, green, blue }) }
    }
  }
}

test "a shade is as vivid as its color, unless it has run into black or white" (color: Color) {
  for shade in shades_of(color) {
    expect chroma(shade) <= chroma(color)
    if lowest(shade) > 0 and highest(shade) < 255 {
      amount = Int(shade.red) - color.red
      expect Int(shade.green) - color.green == amount and Int(shade.blue) - color.blue == amount
    }
  }
}
