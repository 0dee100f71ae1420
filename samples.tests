// Short ways for tests to write colors, pairs and spacings.

import ./color { Color }
import ./pair { Pair }
import ./spacing { Spacing }

pub fn rgb(hex: u32, alpha: u8 = 255) -> Color {
  Color { red: u8.wrap(hex >> 16), green: u8.wrap(hex >> 8), blue: u8.wrap(hex), alpha }
}

pub fn locked(hex: u32, alpha: u8 = 255) -> Color { Color { ..rgb(hex, alpha), is_locked: true } }

pub fn on(text: Size, background: Size, min_ratio: F64 = 4.5) -> Pair {
  Pair { text, backgrounds: [background], min_ratio }
}

pub fn apart(first: [Size], second: [Size], min_ratio: F64) -> Spacing {
  Spacing { first, second, min_ratio }
}
