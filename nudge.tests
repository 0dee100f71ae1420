import ./calls { repaired, unmet }
import ./color { wcag_weights }
import ./samples { distance, locked, on, rgb }
import ./shades { shades_of }

test "pale text is darkened just enough, and other colors are left alone" {
  expect repaired([rgb(0x999999), locked(0xffffff), rgb(0x123456)], [on(0, 1)])
    == [rgb(0x767676), locked(0xffffff), rgb(0x123456)]
}

test "a palette that passes comes back as it was, even with no steps to spend" {
  var palette = [rgb(0x767676), rgb(0xffffff), rgb(0xabcdef, 0)]
  expect repair(edit palette, [on(0, 1)], wcag_weights, 0).is_empty()
  expect palette == [rgb(0x767676), rgb(0xffffff), rgb(0xabcdef, 0)]
  expect repaired([], []).is_empty()
}

test "the background gives way to locked brand text" {
  expect repaired([locked(0x000000), rgb(0x555555)], [on(0, 1)])
    == [locked(0x000000), rgb(0x757575)]
}

test "a repair carries through a pair that passed" {
  // The link is darkened for the page, and then the dark label on the link has to become light.
  palette = repaired([rgb(0x66aaff), locked(0xffffff), rgb(0x222222)], [on(0, 1, 7.0), on(2, 0)])
  expect palette[0].blue < 0xff and palette[2].red > 0x80
}

test "a locked color and an unseen layer link nothing to a failing pair" {
  given = [rgb(0x999999), locked(0xffffff), rgb(0x333333), rgb(0x808080, 0), rgb(0x808080)]
  palette = repaired(given, [Pair { ..on(0, 1), backgrounds: [3, 1, 4] }, on(2, 1)])
  expect palette[0] == rgb(0x767676) and palette[1..] == given[1..]
}

test "clear text stays as it is when its background shifts" {
  given = [rgb(0x999999), rgb(0xcccccc), rgb(0x808080, 0)]
  palette = repaired(given, [on(0, 1), on(2, 1, 1.0)])
  expect palette[1] != given[1] and palette[2] == given[2]
}

test "translucent text is judged as it's seen" {
  // At 60%, #1b1b1b on white shows as #767676.
  expect repaired([rgb(0x444444, 153), locked(0xffffff)], [on(0, 1)])[0] == rgb(0x1b1b1b, 153)
}

test "other weights call for another repair" {
  given = [rgb(0x0000ff), locked(0xffffff)]
  expect repaired(given, [on(0, 1)]) == given
  expect repaired(given, [on(0, 1)], weights: Weights { red: 0.0, green: 0.0, blue: 1.0 })[0]
    == rgb(0x000076)
}

test "weights that were rounded to two places are accepted" {
  weights = each(
    Weights { red: 0.21, green: 0.71, blue: 0.07 },
    Weights { red: 0.33, green: 0.33, blue: 0.33 },
  )
  given = [rgb(0x000000), rgb(0xffffff)]
  expect repaired(given, [on(0, 1)], weights: weights) == given
}

test "a pair of locked colors is listed, and the pair that could be repaired isn't touched" {
  palette = [rgb(0x999999), locked(0xffffff), locked(0xeeeeee)]
  expect unmet(palette, [on(0, 1), on(2, 1)]) == [(1, "1.16", :impossible)]
}

test "of two pairs that conflict, the one that passes as given is kept, or else the first" {
  (white, black) = (locked(0xffffff), locked(0x000000))
  pairs = [on(0, 1, 7.0), on(0, 2, 7.0)]
  expect unmet([rgb(0xcccccc), white, black], pairs) == [(0, "1.61", :impossible)]
  expect unmet([rgb(0x777777), white, black], pairs) == [(1, "4.69", :impossible)]
}

test "a pair that one shift repairs is kept before an earlier one that takes two" {
  // The first pair needs color 0 dark and color 1 light, and the second needs color 0 light.
  palette = [rgb(0x666666), rgb(0x777777), locked(0x000000)]
  expect unmet(palette, [on(0, 1, 10.0), on(1, 2)]).is_empty()
  expect unmet(palette, [on(0, 1, 10.0), on(0, 2), on(1, 2)]) == [(0, "1.28", :impossible)]
}

test "a hue isn't given up to reach a ratio" {
  expect unmet([rgb(0x808080), locked(0xffffff)], [on(0, 1, 21.0)]).is_empty()
  expect unmet([rgb(0x8080ff), locked(0xffffff)], [on(0, 1, 21.0)]) == [(0, "3.26", :impossible)]
  expect unmet([rgb(0x808080), rgb(0xffffff)], [on(0, 1, 22.0)]) == [(0, "3.95", :impossible)]
}

test "a ratio that's missed only by float rounding is impossible" {
  (given, pairs) = ([rgb(0x999999), locked(0xffffff)], [on(0, 1, 21.0)])
  video = Weights { red: 0.299, green: 0.587, blue: 0.114 }
  design: Design? = each(none, some(Design {}))
  expect repaired(given, pairs, design) == [rgb(0x000000), locked(0xffffff)]
  expect unmet(given, pairs, design, weights: video) == [(0, "2.85", :impossible)]
}

test "a search that's cut short says so" {
  expect unmet([rgb(0x999999), rgb(0xffffff)], [on(0, 1)], max_steps: each(0, 5))
    == [(0, "2.85", :out_of_steps)]
}

test "the largest limit on steps works like any other" {
  expect unmet([rgb(0x999999), rgb(0xffffff)], [on(0, 1)], max_steps: 1 << 56).is_empty()
}

test "mistakes in the arguments are refused" {
  var palette = [rgb(0x000000), rgb(0xffffff), rgb(0xffffff, 254)]
  expect repair(edit palette, [], Weights {
    red: 299.0,
    green: 587.0,
    blue: 114.0,
  }) fails :bad_weights

  for ratio in [0.99, -4.5, F64.nan(), F64.infinity()] {
    expect repair(edit palette, [on(0, 1), on(0, 1, ratio)], wcag_weights) fails :bad_ratio(1)
  }

  expect repair(edit palette, [on(3, 1)], wcag_weights) fails :unknown_color(0)
  expect repair(edit palette, [on(0, 3)], wcag_weights) fails :unknown_color(0)
  expect repair(edit palette, [on(0, 2)], wcag_weights) fails :no_opaque_background(0)
  expect repair(
    edit palette,
    [Pair { ..on(0, 1), backgrounds: [] }],
    wcag_weights,
  ) fails :no_opaque_background(0)
}

test "of several mistakes, the first is named" {
  var palette = [rgb(0x000000), rgb(0xffffff), rgb(0xffffff, 254)]
  pairs = [on(0, 1), on(3, 2, 0.5), on(0, 2)]
  expect repair(edit palette, pairs, Weights { ..wcag_weights, red: 1.0 }) fails :bad_weights
  expect repair(edit palette, pairs, wcag_weights) fails :bad_ratio(1)
  expect repair(edit palette, [on(0, 1), on(3, 2)], wcag_weights) fails :unknown_color(1)
  expect repair(
    edit palette,
    [on(0, 1), on(0, 2), on(0, 1, 0.5)],
    wcag_weights,
  ) fails :no_opaque_background(1)
}

test "text and background share the shift when both are free" {
  given = [rgb(0x707070), rgb(0xc0c0c0)]
  palette = repaired(given, [on(0, 1)])
  expect palette[0].red < 0x70 and palette[1].red > 0xc0

  // No two grays that pass are nearer.
  found = distance(palette, given)
  for text in 0..256 {
    for background in 0..256 {
      grays = [rgb(u32(text) * 0x010101), rgb(u32(background) * 0x010101)]
      if distance(grays, given) < found { expect not on(0, 1).passes(grays, wcag_weights) }
    }
  }
}

// The other comparison, in plan.tests, gives each color only a few shades.
test "with all of their shades, two colors get the nearest repair" {
  given = [
    each(rgb(0x4dabf7), rgb(0xff0000), rgb(0x805040, 200)),
    each(rgb(0xf0e8d8), rgb(0x306050)),
  ]
  palette = repaired(given, [on(0, 1)])
  found = distance(palette, given)
  backgrounds = shades_of(given[1])
  for text in shades_of(given[0]) {
    for background in backgrounds {
      if distance([text, background], given) < found {
        expect not on(0, 1).passes([text, background], wcag_weights)
      }
    }
  }
}

test "a background gives more when more text is on it" {
  (text, background) = (rgb(0x707070), rgb(0xc0c0c0))
  alone = repaired([background, text], [on(1, 0)])
  crowded = repaired([background, text, text, text], [on(1, 0), on(2, 0), on(3, 0)])
  expect crowded[0].red > alone[0].red and crowded[1].red > alone[1].red
}

test "text crosses its background when that's the nearer repair" {
  expect repaired([rgb(0x818181), locked(0x808080)], [on(0, 1, 3.0)])[0] == rgb(0x373737)
}

test "one dark badge doesn't turn a light theme dark" {
  (page, card, tint, link, badge, body, byline) = (0, 1, 2, 3, 4, 5, 6)
  given = [
    rgb(0xffffff),
    rgb(0xf1f3f5),
    rgb(0x1c7ed6, 30),
    rgb(0x12407a),
    rgb(0x0b2545),
    rgb(0x222222),
    rgb(0x4a4038),
  ]

  // Only the first of these fails.
  var pairs: List<Pair> = [on(link, badge), on(link, page, 7.0), on(link, card, 7.0)]
  for text in [body, byline] {
    pairs.extend([on(text, page), Pair { ..on(text, page), backgrounds: [tint, page] }])
  }

  palette = repaired(given, pairs)
  expect (palette[link], palette[badge]) == (rgb(0x001632), rgb(0x6781a1))
  expect palette[..link] == given[..link] and palette[body..] == given[body..]
}

test "text that's too faint to be dark becomes light, even on several tints" {
  // At half opacity, black on white only has 4 to 1, but white on black has 5.3.
  palette = [
    rgb(0x000000, 128),
    rgb(0x3366cc, 30),
    rgb(0x808080, 60),
    rgb(0x805080, 100),
    rgb(0xffffff),
  ]
  expect unmet(palette, [Pair { ..on(0, 4), backgrounds: [1, 2, 3, 4] }]) == []
}

test "a refusal names the pairs in its message" {
  listed = [1, 4].map(pair => Unmet { pair, contrast: 1.0, reason: :impossible })
  expect "{Refusal.unsatisfied(listed)}" == "couldn't satisfy these pairs: [1, 4]"
}
