// Compares the search with trying every palette. Each color gets only a few of its shades, so that
// there are few enough palettes to try.

import random
import ./color { wcag_weights }
import ./design { Limit }
import ./nudge { Refusal, repair_with_design }
import ./pair { flatten }
import ./samples { apart, distance }
import ./shades { shades_of }

data Puzzle {
  palette: List<Color>,
  shades: List<List<Color>>,
  pairs: List<Pair>,
  design: Design = Design {},
  weights: Weights,
  headroom: Headroom = 0.0,
}

// Four colors, any of which may be locked. The last two may be translucent, and a color may be in
// a pair more than once.
fn random_puzzle(seed: u64) -> Puzzle {
  var rng = random.new(seed), palette = List<Color>(), pairs = List<Pair>()
  for at in 0..4 {
    palette.push(Color {
      red: u8(rng.below(256)),
      green: u8(rng.below(256)),
      blue: u8(rng.below(256)),
      alpha: if at < 2 { 255 } else { u8([0, 60, 128, 200, 230, 255, 255][rng.below(7)]) },
      is_locked: rng.below(5) == 0,
    })
  }

  for _ in 0..=rng.below(4) {
    page = rng.below(2)
    backgrounds = List.filled_by(rng.below(3), _ => Size(2 + rng.below(2))) + [page]
    min_ratio = [1.0, 1.3, 2.0, 3.0, 3.0, 4.5, 7.0][rng.below(7)]
    pairs.push(Pair { text: (page + 1 + rng.below(3)) % 4, backgrounds, min_ratio })
  }

  weights = [wcag_weights, Weights { red: 0.5, green: 0.0, blue: 0.5 }][rng.below(2)]
  Puzzle { shades: palette.map(color => few_shades(color)), palette, pairs, weights }
}

// The same, with up to two limits, some kept sides and up to three spacings.
fn designed_puzzle(seed: u64) -> Puzzle {
  var rng = random.new(~seed), puzzle = random_puzzle(seed)
  for _ in 0..rng.below(3) {
    puzzle.design.limits.push(Limit { color: rng.below(4), max_change: u8(40 * rng.below(6)) })
  }

  for pair in 0..puzzle.pairs.size {
    if rng.below(3) == 0 { puzzle.design.kept_sides.push(pair) }
  }

  for _ in 0..rng.below(4) {
    (first, second) = (random_surface(edit rng), random_surface(edit rng))
    puzzle.design.spacings.push(apart(first, second, [1.0, 1.1, 1.5, 22.0][rng.below(4)]))
  }

  puzzle
}

// Either of those, with a headroom.
fn roomy_puzzle(seed: u64) -> Puzzle {
  puzzle = if seed % 2 == 0 { random_puzzle(seed) } else { designed_puzzle(seed) }
  Puzzle { ..puzzle, headroom: [0.1, 0.5, 1.0][Int(seed % 3)] }
}

fn random_surface(edit rng: random.Rng) -> List<Size> {
  List.filled_by(rng.below(3), _ => Size(rng.below(4))) + [rng.below(2)]
}

fn few_shades(color: Color) -> List<Color> {
  var few = List<Color>()
  for at, shade in shades_of(color) {
    if at % 48 == 0 or shade == color { few.push(shade) }
  }

  few
}

// This is written from README.md, and doesn't use the design's own code.
fn Puzzle.keeps_design(self, other: [Color]) -> Bool {
  for limit in @design.limits {
    (was, now) = (@palette[limit.color], other[limit.color])
    changes = [Int(now.red) - was.red, Int(now.green) - was.green, Int(now.blue) - was.blue]
    if changes.any(change => change.abs() > limit.max_change) { return false }
  }

  for at in @design.kept_sides {
    pair = @pairs[at]
    if not @keeps_apart([pair.text] + pair.backgrounds, pair.backgrounds, 1.0, other) {
      return false
    }
  }

  @design.spacings.all(each => @keeps_apart(each.first, each.second, each.min_ratio, other))
}

fn Puzzle.keeps_apart(self, a: [Size], b: [Size], min_ratio: F64, other: [Color]) -> Bool {
  @stays_above(a, b, min_ratio, other) and @stays_above(b, a, min_ratio, other)
}

fn Puzzle.stays_above(self, a: [Size], b: [Size], min_ratio: F64, other: [Color]) -> Bool {
  (was_a, was_b) = (@brightness(a, @palette), @brightness(b, @palette))
  (now_a, now_b) = (@brightness(a, other), @brightness(b, other))
  (had, has) = ((was_a + 0.05) / (was_b + 0.05), (now_a + 0.05) / (now_b + 0.05))
  was_a <= was_b or (now_a >= now_b and has >= min(min_ratio, had))
}

fn Puzzle.brightness(self, surface: [Size], palette: [Color]) -> F64 {
  @weights.brightness(flatten(surface, palette))
}

// Returns these pairs with the headroom added. One that passes as given needs no more than it had.
fn Puzzle.raised(self, pairs: [Pair]) -> List<Pair> {
  pairs.map(pair => {
    (had, roomy) = (pair.contrast(@palette, @weights), pair.min_ratio + @headroom)
    Pair { ..pair, min_ratio: if had >= pair.min_ratio { min(roomy, had) } else { roomy } }
  })
}

// Returns how far away the nearest palette that passes these pairs and keeps the design is.
fn Puzzle.least_distance(self, pairs: [Pair]) -> Int? {
  var distances = List<Int>()
  for a in @shades[0] {
    for b in @shades[1] {
      for c in @shades[2] {
        for d in @shades[3] {
          if pairs.all(pair => pair.passes([a, b, c, d], @weights))
              and @keeps_design([a, b, c, d]) {
            distances.push(distance([a, b, c, d], @palette))
          }
        }
      }
    }
  }

  distances.min()
}

fn Puzzle.plan(self, max_steps: Size) -> Plan {
  var shades = @design.allowed_shades(@palette)
  for at, few in @shades { shades[at].retain(shade => few.has(shade)) }

  plan(@palette, shades, @pairs, @design, @weights, max_steps, @headroom)
}

// Checks that a repair passes, or else that what's listed is true of the pairs.
fn Puzzle.check(self, answer: Plan) {
  match answer {
    :use_shades(repaired) => {
      expect @raised(@pairs).all(pair => pair.passes(repaired, @weights))
      expect @keeps_design(repaired)
      for at, shades in @shades { expect shades.has(repaired[at]) }
    }
    :unmet(unmet) => {
      var kept = List<Pair>()
      for at, pair in @pairs {
        if not unmet.any(each => each.pair == at) { kept.push(pair) }
      }

      expect not unmet.is_empty() and @least_distance(@raised(kept)) is not none
      for each in unmet {
        expect not @pairs[each.pair].passes(@palette, @weights)
        together = kept + [@pairs[each.pair]]
        if each.reason == :impossible { expect @least_distance(together) is none }
        if each.reason == :no_headroom {
          expect @least_distance(together) is not none
            and @least_distance(@raised(together)) is none
        }
      }
    }
  }
}

fn check_is_solved(puzzle: Puzzle) {
  answer = puzzle.plan(1_000_000)
  puzzle.check(answer)
  match answer {
    :use_shades(repaired) => expect puzzle.least_distance(puzzle.raised(puzzle.pairs))
      == distance(repaired, puzzle.palette)
    :unmet(unmet) => expect unmet.all(each => each.reason != :out_of_steps)
  }
}

test "a small palette gets the nearest repair, or the pairs that rule one out" (seed: u64) {
  set_time_limit(120s)
  check_is_solved(each(random_puzzle(seed), designed_puzzle(seed), roomy_puzzle(seed)))
}

// With these weights #040301 is brighter than #050300, but only in a float's last place.
test "text that would cross only by rounding has still crossed" {
  check_is_solved(designed_puzzle(4294902000))
}

test "wherever the steps run out, the answer is true" (seed: u64) {
  set_time_limit(120s)
  puzzle = each(random_puzzle(seed), designed_puzzle(seed), roomy_puzzle(seed))
  for max_steps in [0, 10, 30, 100, 200, 400, 800, 1600] { puzzle.check(puzzle.plan(max_steps)) }
}

// Returns the palette that a caller is left with, and why each pair is listed, if it is.
fn Puzzle.answer(self, max_steps: Size) -> (List<Color>, List<Reason?>) {
  var palette = copy @palette, reasons: List<Reason?> = List.filled(@pairs.size, none)
  _ = repair_with_design(
    edit palette,
    @pairs,
    @design,
    @weights,
    max_steps,
    @headroom,
  ) catch Refusal.unsatisfied(unmet) {
    for each in unmet { reasons[each.pair] = each.reason }
  }

  (palette, reasons)
}

test "sending a pair again changes no answer, wherever the steps run out" (seed: u64) {
  set_time_limit(120s)
  once = each(random_puzzle(seed), designed_puzzle(seed), roomy_puzzle(seed))

  // Each copy comes somewhere after its first, and has its side kept if the first has.
  var rng = random.new(seed), sources = List.filled_by(once.pairs.size, at => Size(at))
  for _ in 0..=rng.below(20) {
    at = rng.below(sources.size)
    sources.insert(at + 1 + rng.below(sources.size - at), sources[at])
  }

  var again = Puzzle { ..once, pairs: sources.map(source => once.pairs[source]) }
  again.design.kept_sides = List
    .filled_by(sources.size, at => Size(at))
    .filter(at => once.design.kept_sides.has(sources[at]))

  for max_steps in [0, 100, 400, 1600, 6400, 25_600] {
    (palette, reasons) = once.answer(max_steps)
    expect again.answer(max_steps) == (palette, sources.map(source => reasons[source]))
  }
}
