// Nested panels, as a caller sees them.

import ./calls { repaired, unmet }
import ./color { Color }
import ./design { Design }
import ./pair { Pair }
import ./samples { apart, distance, on, rgb }

// White text on white tints that are nested on a page. Each level is spaced from the one beneath.
fn stack(page: u32, tints: Size, tint_alpha: u8, text_alpha: u8) -> (List<Color>, Pair, Design) {
  layers = List.filled_by(tints + 1, at => Size(tints - at))
  (
    [rgb(page)] + List.filled(tints, rgb(0xffffff, tint_alpha)) + [rgb(0xffffff, text_alpha)],
    Pair { text: tints + 1, backgrounds: layers, min_ratio: 4.5 },
    Design { spacings: List.filled_by(tints, at => apart(layers[at..], layers[at + 1..], 1.1)) },
  )
}

test "nested panels are repaired, at most twice as far as they have to be" {
  ((given, pair, design), nearest) =
    each((stack(0x121212, 5, 15, 138), 14_685), (stack(0x232323, 6, 13, 153), 3111))
  expect distance(repaired(given, [pair], design), given) <= 2 * nearest
}

test "nested panels aren't turned inside out" {
  (given, pair, design) = stack(0x252525, 6, 19, 179)
  expect distance(repaired(given, [pair], design), given) <= 2 * 8199
}

test "nested panels make room for other text, and for their page's" {
  var (given, pair, design) = stack(0x121212, 5, 15, 138)
  given.extend([rgb(0x3498db), rgb(0x666666)])
  pairs = [pair, Pair { ..pair, text: 7 }, on(8, 0)]

  // The faint text needs the stack as dark as it would alone, and the others then shift to suit.
  palette = repaired(given, pairs, design)
  expect palette[..7] == repaired(given, [pair], design)[..7]
  expect palette[8] == rgb(0x767676)
}

test "nested panels are left as they were if the steps run out partway up" {
  (given, pair, design) = stack(0x121212, 5, 15, 138)
  listed = unmet(given, [pair], design, each(1000, 30_000, 100_000))
  expect listed == [(0, "3.68", :out_of_steps)]
  expect unmet(given, [pair], design, 1_000_000) == []
}
