// Nested panels, as a caller sees them.

import ./calls { repaired, unmet }
import ./color { Color }
import ./design { Design }
import ./pair { Pair }
import ./samples { apart, distance, locked, on, rgb }

// Text on tints that are nested on a page, all of one ink. Each level is spaced from the one
// beneath.
fn stack(
  page: u32,
  tints: Size,
  tint_alpha: u8,
  text_alpha: u8,
  ink: u32 = 0xffffff,
) -> (List<Color>, Pair, Design) {
  layers = List.filled_by(tints + 1, at => Size(tints - at))
  (
    [rgb(page)] + List.filled(tints, rgb(ink, tint_alpha)) + [rgb(ink, text_alpha)],
    Pair { text: tints + 1, backgrounds: layers, min_ratio: 4.5 },
    Design { spacings: List.filled_by(tints, at => apart(layers[at..], layers[at + 1..], 1.1)) },
  )
}

test "nested panels are repaired, at most twice as far as they have to be" {
  ((given, pair, design), nearest) =
    each((stack(0x121212, 5, 15, 138), 14_685), (stack(0x232323, 6, 13, 153), 3111))
  expect distance(repaired(given, [pair], design), given) <= 2 * nearest
}

test "nested panels aren't turned inside out" {
  (given, pair, design) = stack(0x252525, 6, 19, 179)
  expect distance(repaired(given, [pair], design), given) <= 2 * 8199
}

test "a stack of black tints may only need a lighter page" {
  (given, pair, design) = stack(0xf0f0f0, 4, 13, 148, ink: 0x000000)
  palette = repaired(given, [pair], design)
  expect palette[0] == rgb(0xf4f4f4) and palette[1..] == given[1..]
}

test "a stack is repaired beside colors that have nothing to do with it" {
  var (given, pair, design) = stack(0x121212, 5, 15, 138)
  given.extend([rgb(0x999999), locked(0xffffff), rgb(0x123456)])
  palette = repaired(given, [pair, on(7, 8)], design)
  tints = [0xffffff, 0xe6e6e6, 0xe1e1e1, 0xdbdbdb, 0xd4d4d4].map(hex => rgb(u32(hex), 15))
  expect palette[0] == rgb(0x030303) and palette[1..6] == tints and palette[6] == given[6]
  expect palette[7] == rgb(0x767676) and palette[8..] == given[8..]
}

test "nested panels make room for other text, and for their page's" {
  var (given, pair, design) = stack(0x121212, 5, 15, 138)
  given.extend([rgb(0x3498db), rgb(0x666666)])
  pairs = [pair, Pair { ..pair, text: 7 }, on(8, 0)]

  // The faint text needs the stack as dark as it would alone, and the others then shift to suit.
  palette = repaired(given, pairs, design)
  expect palette[..7] == repaired(given, [pair], design)[..7]
  expect palette[8] == rgb(0x767676)
}

test "nested panels are left as they were if the steps run out partway up" {
  (given, pair, design) = stack(0x121212, 5, 15, 138)
  listed = unmet(given, [pair], design, each(1000, 30_000, 100_000))
  expect listed == [(0, "3.68", :out_of_steps)]
  expect unmet(given, [pair], design, 1_000_000) == []
}
