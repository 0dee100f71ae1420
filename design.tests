// Limits, kept sides and spacings, and the mistakes that a design can have.

import ./calls { repaired, review, unmet }
import ./nudge { Refusal }
import ./samples { apart, distance, limit, locked, on, rgb }

test "a color may change by as much as its limit, and all of its limits hold" {
  given = [rgb(0xbbbbbb), locked(0xffffff)]
  expect repaired(given, [on(0, 1)], Design { limits: [limit(0, each(69, 255))] })[0]
    == rgb(0x767676)

  limits = each([limit(0, 69), limit(0, 68)], [limit(0, 68), limit(0, 69)])
  expect unmet(given, [on(0, 1)], Design { limits }) == [(0, "1.92", :impossible)]
}

test "a limit is on the channel that changes most" {
  shades = Design { limits: [limit(0, 16)] }.allowed_shades([rgb(0xff8000, 9)])[0]
  expect shades.first() == rgb(0xef7800, 9) and shades.last() == rgb(0xff8810, 9)
}

test "a background makes up for what a limit denies its text" {
  given = [rgb(0x707070), rgb(0xc0c0c0)]
  expect repaired(given, [on(0, 1)], Design { limits: [limit(0, 4)] })[0] == rgb(0x6c6c6c)
}

test "a limit of 0 acts as a lock" {
  expect repaired([rgb(0x000000), rgb(0x555555)], [on(0, 1)], Design { limits: [limit(0, 0)] })
    == [rgb(0x000000), rgb(0x757575)]

  // As with two locks, this takes no search.
  expect unmet([rgb(0xbbbbbb), locked(0xffffff)], [on(0, 1)], Design { limits: [limit(0, 0)] }, 0)
    == [(0, "1.92", :impossible)]
}

test "a limit doesn't unlock a color" {
  expect unmet([locked(0xbbbbbb), locked(0xffffff)], [on(0, 1)], Design { limits: [limit(0, 255)] })
    == [(0, "1.92", :impossible)]
}

test "body, muted and hint text stay apart, as far as their limits allow" {
  given = [rgb(0x777777), rgb(0x999999), rgb(0xbbbbbb), locked(0xffffff)]
  pairs = [on(0, 3), on(1, 3), on(2, 3)]
  spacings = [apart([0], [1], 1.25), apart([2], [1], 1.25)]
  expected = [rgb(0x575757), rgb(0x666666), rgb(0x767676), locked(0xffffff)]
  expect repaired(given, pairs, Design { spacings }) == expected
  expect repaired(given, pairs, Design { limits: [limit(2, 69)], spacings }) == expected
  expect unmet(given, pairs, Design { limits: [limit(2, 69), limit(2, 68)], spacings })
    == [(2, "1.92", :impossible)]
}

test "a border that's in no pair moves to keep the contrast that it had with the text" {
  (text, page) = (rgb(0x999999), locked(0xffffff))
  design = Design { spacings: [each(apart([0], [2], 3.0), apart([2], [0], 3.0))] }
  expect repaired([text, page, rgb(0x888888)], [on(0, 1)], design)
    == [rgb(0x767676), page, rgb(0x676767)]
  expect unmet([text, page, locked(0x888888)], [on(0, 1)], design) == [(0, "2.85", :impossible)]
  expect repaired([text, page, text], [on(0, 1)], design) == [rgb(0x767676), page, text]
  expect repaired([text, page, rgb(0x888888)], [on(0, 1, 2.0)], design)
    == [text, page, rgb(0x888888)]
}

test "a tint stays apart from the page that it's on" {
  given = [locked(0x6c6c6c), rgb(0x000000, 26), locked(0xffffff)]
  pairs = [Pair { ..on(0, 2), backgrounds: [1, 2] }]
  expect repaired(given, pairs, Design { spacings: [apart([1, 2], [2], 1.15)] })[1]
    == rgb(0x545454, 26)
  expect unmet(given, pairs, Design { spacings: [apart([1, 2], [2], 1.2)] })
    == [(0, "4.17", :impossible)]
}

test "Solarized Light keeps its panels" {
  (page, panel) = (6, 7)
  given = [0x657b83, 0x93a1a1, 0xb58900, 0x268bd2, 0x2aa198, 0x859900, 0xfdf6e3, 0xeee8d5].map(
    hex => rgb(u32(hex))
  )
  pairs = List.filled_by(6, text => on(text, page)) + List.filled_by(6, text => on(text, panel))
  palette = repaired(given, pairs, Design { spacings: [apart([page], [panel], 1.1)] })
  expect palette[page..] == [rgb(0xfffefb), rgb(0xf9f3e0)]
  expect distance(palette, given) == 18_209
}

test "a spacing's clear and covered layers stay as they are" {
  given = [rgb(0x999999), locked(0xffffff), rgb(0x888888), rgb(0x808080, 0), rgb(0x808080)]
  palette = repaired(given, [on(0, 1)], Design { spacings: [apart([0, 4], [3, 2, 4], 3.0)] })
  expect palette[2] == rgb(0x676767) and palette[3..] == given[3..]
}

test "a spacing on a stack of tints doesn't use up the steps" {
  given = [
    rgb(0x0e0005, 128),
    rgb(0xc4d0cd, 28),
    rgb(0xe9ebec, 47),
    rgb(0x0d010e, 87),
    rgb(0xf4e6f5),
  ]
  pairs = [Pair { text: 0, backgrounds: [1, 2, 3, 4], min_ratio: 4.4 }]
  expect unmet(given, pairs, Design { spacings: [apart([1, 2, 3, 4], [2, 3, 4], 1.0)] }) == []
}

test "a page gives way for the tints on it" {
  (page, text, other) = (0, 3, 4)
  given = [
    rgb(0x201039),
    rgb(0xf6e2e6, 25),
    rgb(0xa0d5c3, 39),
    rgb(0xb5a5a8, 180),
    locked(0xd4d6bd),
  ]
  pairs = [on(text, page), Pair { ..on(text, page), backgrounds: [2, 1, page] }]
  palette = repaired(given, pairs, Design {
    limits: [limit(text, 33)],
    kept_sides: [0, 1],
    spacings: [apart([1, page], [2, 1, page], 1.05), apart([text, 2, 1, page], [other], 1.05)],
  })

  // Shifting just these two is a repair. Darkening the tints instead is four times as far.
  known = distance([rgb(0x0e0025), rgb(0xd6c6c9)], [given[page], given[text]])
  expect distance(palette, given) <= known
}

test "spacings count toward the limit on steps" {
  given = [rgb(0x999999), locked(0xffffff), rgb(0x888888)]
  spacing = apart([0], [2], 3.0)
  expect unmet(given, [on(0, 1)], Design { spacings: [spacing] }, 5000) == []
  expect unmet(given, [on(0, 1)], Design { spacings: List.filled(5000, spacing) }, 5000)
    == [(0, "2.85", :out_of_steps)]
}

test "a label can't cross its button if its side is kept" {
  given = [rgb(0xffffff), locked(0xff7a00)]
  expect repaired(given, [on(0, 1)], Design {})[0] == rgb(0x373737)
  expect unmet(given, [on(0, 1)], Design { kept_sides: [0] }) == [(0, "2.61", :impossible)]
}

test "a kept side stops a locked heading from turning the page dark" {
  given = [rgb(0x333333), rgb(0xffffff), locked(0xff7a00)]
  pairs = [on(0, 1), on(2, 1, 3.0)]
  expect repaired(given, pairs, Design {})[1].red < 0x60
  expect unmet(given, pairs, Design { kept_sides: [0] }) == [(1, "2.61", :impossible)]
}

test "text may cross if only another pair's side is kept, or if it was on neither side" {
  given = [rgb(0xffffff), locked(0xff7a00), rgb(0x555555), rgb(0xff7a00)]
  pairs = [on(0, 1), on(2, 1), on(3, 1)]
  expect repaired(given, pairs, Design { kept_sides: [1, 2, 1] })
    == repaired(given, pairs, Design {})
}

test "a listed pair's side is still kept" {
  // The second pair would pass if the label turned dark.
  given = [rgb(0xffffff), locked(0xff7a00), locked(0xeeeeee)]
  expect unmet(given, [on(0, 1), on(0, 2)], Design { kept_sides: [0] })
    == [(0, "2.61", :impossible), (1, "1.16", :impossible)]
}

test "a limit on an unknown color is refused, after any mistake in the pairs" {
  design = Design { limits: [limit(1, 9), limit(2, 9), limit(3, 9)] }
  expect review(design) fails DesignMistake.unknown_limit_color(1)
  expect review(design, [on(0, 1), on(0, 1, 0.5)]) fails Refusal.bad_ratio(1)
}

test "a spacing's ratio is checked first, then both surfaces' positions, and then their layers" {
  good = apart([0], [1], 22.0)
  for ratio in [0.99, -2.0, F64.nan(), F64.infinity()] {
    expect review(Design {
      spacings: [good, apart([], [2], ratio)],
    }) fails DesignMistake.bad_spacing_ratio(1)
  }

  for bad in [apart([], [2], 1.0), apart([0, 2], [], 1.0)] {
    expect review(Design { spacings: [good, bad] }) fails DesignMistake.unknown_spacing_color(1)
  }

  for bad in [apart([], [1], 1.0), apart([1], [], 1.0)] {
    expect review(Design {
      spacings: [good, bad, apart([0], [1], 0.5)],
    }) fails DesignMistake.no_opaque_layer(1)
  }

  tinted = [rgb(0x000000, 254), rgb(0xffffff)]
  expect repaired(tinted, [], Design { spacings: [good] }) fails DesignMistake.no_opaque_layer(0)
}

test "limits are checked first, then kept sides, and then spacings" {
  var design = Design { limits: [limit(2, 9)], kept_sides: [1], spacings: [apart([], [2], 0.5)] }
  expect review(design) fails DesignMistake.unknown_limit_color(0)
  design.limits = []
  expect review(design) fails DesignMistake.unknown_pair(0)
  design.kept_sides = [0, 0, 5, 1]
  expect review(design) fails DesignMistake.unknown_pair(2)
  design.kept_sides = []
  expect review(design) fails DesignMistake.bad_spacing_ratio(0)
  design.spacings[0].min_ratio = 1.0
  expect review(design) fails DesignMistake.unknown_spacing_color(0)
  design.spacings[0].second = [1]
  expect review(design) fails DesignMistake.no_opaque_layer(0)
}

test "a mistake's message names its list and its position" {
  expect "{DesignMistake.unknown_limit_color(1)}"
    == "limit 1 names a color that isn't in the palette"
  expect "{DesignMistake.unknown_pair(2)}" == "kept side 2 names a pair that doesn't exist"
  expect "{DesignMistake.no_opaque_layer(3)}" == "a surface of spacing 3 has no opaque layer"
}
