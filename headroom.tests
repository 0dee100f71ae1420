// What a headroom adds to a repair, and to the reasons for a refusal.

import ./calls { repaired, review, unmet }
import ./color { Color, wcag_weights }
import ./design { Design, DesignMistake }
import ./nudge { BadHeadroom, Refusal }
import ./pair { Pair }
import ./samples { apart, limit, locked, on, rgb }

test "a failing pair is repaired to its ratio plus the headroom" {
  (headroom, text) =
    each((0.0, rgb(0x767676)), (-0.0, rgb(0x767676)), (0.3, rgb(0x727272)), (1.0, rgb(0x686868)))
  expect repaired([rgb(0x999999), locked(0xffffff)], [on(0, 1)], Design {}, headroom)[0] == text
}

test "a link on a tint has its headroom once it's flattened" {
  given = [rgb(0x4dabf7), locked(0x000000, 13), locked(0xffffff)]
  pairs = [Pair { ..on(0, 2), backgrounds: [1, 2] }]
  expect repaired(given, pairs, Design {}, 0.0)[0] == rgb(0x1371bd)
  expect repaired(given, pairs, Design {}, 0.3)[0] == rgb(0x0e6cb8)
}

test "a pair that passes as given needs no more than it had" {
  given = [rgb(0xaaaaaa), rgb(0x999999), rgb(0x767676), locked(0xffffff)]
  expect repaired(given, [on(0, 3, 3.0), on(1, 3, 7.0), on(2, 3)], Design {}, 0.3)
    == [rgb(0x8d8d8d), rgb(0x565656), rgb(0x767676), locked(0xffffff)]
  expect repaired(given, [on(2, 3)], Design {}, 1.0) == given
}

test "a pair that passes as given makes room only down to its headroom" {
  // The text on the page has to become #727272, and the black label on that then has only 4.37.
  given = [rgb(0x999999), locked(0xffffff), locked(0x000000)]
  expect repaired(given, [on(0, 1), on(2, 0, 4.0)], Design {}, 0.3)[0] == rgb(0x727272)
  expect unmet(given, [on(0, 1), on(2, 0, 4.3)], Design {}, headroom: 0.3)
    == [(0, "2.85", :no_headroom)]
}

// A white label on a gray button fails. The text is on a faint tint on that button, and passes.
fn tinted_button(text: Color) -> (List<Color>, List<Pair>) {
  (
    [locked(0xffffff), rgb(0xbbbbbb), text, locked(0x000000, 13)],
    [on(0, 1, 3.0), Pair { ..on(2, 1), backgrounds: [3, 1] }],
  )
}

test "a pair that passes as given keeps its headroom, or else the contrast that it had" {
  (text, headroom, expected, contrast) = each(
    (rgb(0x333333), 0.3, [rgb(0x8d8d8d), rgb(0x191919)], "4.83"),
    (rgb(0x333333), 0.0, [rgb(0x949494), rgb(0x262626)], "4.50"),
    (rgb(0x434343), 0.3, [rgb(0x8d8d8d), rgb(0x1d1d1d)], "4.63"),
  )
  (given, pairs) = tinted_button(text)
  palette = repaired(given, pairs, Design {}, headroom)
  expect palette[1..3] == expected
    and pairs[1].contrast(palette, wcag_weights).to_fixed(2) == contrast
}

test "a failing pair has no headroom if it could only pass by wearing a good pair down" {
  (given, pairs) = tinted_button(locked(0x1f1f1f))
  expect repaired(given, pairs, Design {}, 0.1)[1] == rgb(0x929292)
  expect unmet(given, pairs, Design {}, headroom: 0.3) == [(0, "1.92", :no_headroom)]
}

test "spacings get no headroom" {
  given = [rgb(0x777777), rgb(0x999999), rgb(0xbbbbbb), locked(0xffffff)]
  design = Design { spacings: [apart([0], [1], 1.25), apart([2], [1], 1.25)] }
  expect repaired(given, [on(0, 3), on(1, 3), on(2, 3)], design, 0.3)
    == [rgb(0x535353), rgb(0x626262), rgb(0x727272), locked(0xffffff)]
}

test "a pair that can't even reach its ratio is still impossible with a headroom" {
  given = [rgb(0xffffff), locked(0xff7a00)]
  expect unmet(given, [on(0, 1)], Design { kept_sides: [0] }, headroom: 0.3)
    == [(0, "2.61", :impossible)]
  expect unmet(given, [on(0, 1, each(22.0, F64.max_value()))], Design {}, headroom: 1.0)
    == [(0, "2.61", :impossible)]

  // Two locks take no search.
  expect unmet([locked(0xffffff), locked(0xff7a00)], [on(0, 1)], Design {}, 0, 0.3)
    == [(0, "2.61", :impossible)]
}

test "a pair that could reach its ratio but not its headroom isn't called impossible" {
  given = [rgb(0xbbbbbb), locked(0xffffff)]
  expect unmet(given, [on(0, 1)], Design { limits: [limit(0, 68)] }, headroom: 0.3)
    == [(0, "1.92", :impossible)]
  expect unmet(given, [on(0, 1)], Design { limits: [limit(0, each(69, 72))] }, headroom: 0.3)
    == [(0, "1.92", :no_headroom)]
  expect unmet(given, [on(0, 1)], Design { limits: [limit(0, 73)] }, headroom: 0.3) == []
  expect unmet(given, [on(0, 1, 21.0)], Design {}, headroom: 0.3) == [(0, "1.92", :no_headroom)]
}

test "nor is a pair that only another pair's headroom is in the way of" {
  // A black label would have 6.9 on a button with 3 on the page, but has 5.2 on one with 4.
  given = [rgb(0xaaaaaa), locked(0xffffff), rgb(0x555555)]
  (button, label, design) = (on(0, 1, 3.0), on(2, 0, 5.5), Design { kept_sides: [1] })
  expect unmet(given, [button, Pair { ..label, min_ratio: 6.5 }], design) == []
  expect unmet(given, [button, label], design, headroom: 1.0) == [(1, "3.21", :no_headroom)]
}

test "each listed pair is judged without the others that are listed" {
  // On white this gray could just reach 4.5, and on black it could just reach 7, but not both.
  given = [rgb(0x868686), locked(0xffffff), locked(0x000000)]
  expect unmet(given, [on(0, 1), on(0, 2, 7.0)], Design { limits: [limit(0, 16)] }, headroom: 0.3)
    == [(0, "3.64", :no_headroom), (1, "5.77", :no_headroom)]
}

test "telling a lack of headroom from an impossible pair counts toward the limit on steps" {
  // It takes few steps to see that 21.3 is out of reach, and more to find black on white.
  given = [rgb(0x999999), rgb(0xbbbbbb)]
  expect unmet(given, [on(0, 1, 21.3)], Design {}, 100) == [(0, "1.48", :impossible)]
  expect unmet(given, [on(0, 1, 21.0)], Design {}, 100, 0.3) == [(0, "1.48", :out_of_steps)]
  expect unmet(given, [on(0, 1, 21.0)], Design {}, 10_000, 0.3) == [(0, "1.48", :no_headroom)]
}

test "a bad headroom is refused, after every other mistake" {
  headroom = each(-0.1, 1.5, F64.infinity(), F64.nan(), -1e-300, 1.0 + F64.epsilon())
  expect review(Design {}, headroom: headroom) fails BadHeadroom {}
  expect review(
    Design { limits: [limit(2, 9)] },
    headroom: headroom,
  ) fails DesignMistake.unknown_limit_color(0)
  expect review(
    Design { spacings: [apart([], [1], 1.0)] },
    headroom: headroom,
  ) fails DesignMistake.no_opaque_layer(0)
  expect review(Design {}, [on(0, 1, 0.5)], headroom) fails Refusal.bad_ratio(0)
  expect "{BadHeadroom {}}" == "the headroom has to be a number from 0 to 1"
}
