// Short ways for tests to write colors, pairs, designs and boards, and to compare palettes.

import ./board { Board }
import ./color { Color, wcag_weights }
import ./design { Limit }
import ./pair { Pair }
import ./problem { Problem }
import ./shades { shades_of }
import ./spacing { Spacing }

pub fn rgb(hex: u32, alpha: u8 = 255) -> Color {
  Color { red: u8.wrap(hex >> 16), green: u8.wrap(hex >> 8), blue: u8.wrap(hex), alpha }
}

pub fn locked(hex: u32, alpha: u8 = 255) -> Color { Color { ..rgb(hex, alpha), is_locked: true } }

pub fn on(text: Size, background: Size, min_ratio: F64 = 4.5) -> Pair {
  Pair { text, backgrounds: [background], min_ratio }
}

pub fn limit(color: Size, max_change: u8) -> Limit { Limit { color, max_change } }

pub fn apart(first: [Size], second: [Size], min_ratio: F64) -> Spacing {
  Spacing { first, second, min_ratio }
}

// The sum of the squared changes to the channels. The model in plan.tests relies on this, so it
// doesn't use the library's own formula.
pub fn distance(palette: [Color], given: [Color]) -> Int {
  var total = 0
  for at, was in given {
    total += (Int(was.red) - palette[at].red).pow(2)
    total += (Int(was.green) - palette[at].green).pow(2)
    total += (Int(was.blue) - palette[at].blue).pow(2)
  }

  total
}

// Runs a test on a board for these pairs, on which each color has all of its shades and every pair
// is enforced.
pub fn with_board<T: Owned>(palette: [Color], pairs: [Pair], run: fn(edit Board) -> T) -> T {
  shades = palette.map(color => shades_of(color))
  var board = Board.new(Problem.new(palette, shades, pairs, [], wcag_weights))
  for pair in 0..pairs.size { board.enforce(pair) }

  run(edit board)
}
