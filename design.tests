import ./color { wcag_weights }
import ./nudge { Refusal, default_max_steps, repair_with_design }
import ./pair { Pair }
import ./plan { Reason }
import ./samples { locked, on, rgb }

fn limit(color: Size, max_change: u8) -> Limit { Limit { color, max_change } }

fn repaired(given: [Color], pairs: [Pair], design: Design) -> List<Color> {
  var palette = copy given
  changed = repair_with_design(edit palette, pairs, design, wcag_weights)
  for at, color in palette { expect changed.has(at) == (color != given[at]) }
  expect pairs.all(pair => pair.passes(palette, wcag_weights))
  palette
}

// Returns each listed pair with its contrast and its reason, and checks that nothing was changed.
fn unmet(
  given: [Color],
  pairs: [Pair],
  design: Design,
  max_steps: Size = default_max_steps,
) -> List<(Int, Text, Reason)> {
  var palette = copy given
  _ = repair_with_design(
    edit palette,
    pairs,
    design,
    wcag_weights,
    max_steps,
  ) catch Refusal.unsatisfied(listed) {
    expect palette == given
    return listed.map(each => (Int(each.pair), each.contrast.to_fixed(2), each.reason))
  }

  []
}

test "a color may change by as much as its limit, and all of its limits hold" {
  given = [rgb(0xbbbbbb), locked(0xffffff)]
  expect repaired(given, [on(0, 1)], Design { limits: [limit(0, each(69, 255))] })[0]
    == rgb(0x767676)

  limits = each([limit(0, 69), limit(0, 68)], [limit(0, 68), limit(0, 69)])
  expect unmet(given, [on(0, 1)], Design { limits }) == [(0, "1.92", :impossible)]
}

test "a limit is on the channel that changes most" {
  shades = Design { limits: [limit(0, 16)] }.allowed_shades([rgb(0xff8000, 9)])[0]
  expect shades.first() == rgb(0xef7800, 9) and shades.last() == rgb(0xff8810, 9)
}

test "a background makes up for what a limit denies its text" {
  given = [rgb(0x707070), rgb(0xc0c0c0)]
  expect repaired(given, [on(0, 1)], Design { limits: [limit(0, 4)] })[0] == rgb(0x6c6c6c)
}

test "a limit of 0 acts as a lock" {
  expect repaired([rgb(0x000000), rgb(0x555555)], [on(0, 1)], Design { limits: [limit(0, 0)] })
    == [rgb(0x000000), rgb(0x757575)]

  // As with two locks, this takes no search.
  expect unmet([rgb(0xbbbbbb), locked(0xffffff)], [on(0, 1)], Design { limits: [limit(0, 0)] }, 0)
    == [(0, "1.92", :impossible)]
}

test "a limit doesn't unlock a color" {
  expect unmet([locked(0xbbbbbb), locked(0xffffff)], [on(0, 1)], Design { limits: [limit(0, 255)] })
    == [(0, "1.92", :impossible)]
}

// Repairs black and white, which pass as they are.
fn review(design: Design, pairs: [Pair] = [on(0, 1)]) {
  _ = repaired([rgb(0x000000), rgb(0xffffff)], pairs, design)
}

test "a limit on an unknown color is refused, after any mistake in the pairs" {
  design = Design { limits: [limit(1, 9), limit(2, 9), limit(3, 9)] }
  expect review(design) fails DesignMistake.unknown_limit_color(1)
  expect review(design, [on(0, 1), on(0, 1, 0.5)]) fails Refusal.bad_ratio(1)
}
