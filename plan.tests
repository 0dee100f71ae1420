// Compares the search with trying every palette. Each color gets only a few of its shades, so that
// there are few enough palettes to try.

import ./pair { flatten }
import ./puzzles { Puzzle, designed_puzzle, each_puzzle }
import ./samples { distance }

// This is written from README.md, and doesn't use the design's own code.
fn Puzzle.keeps_design(self, other: [Color]) -> Bool {
  for limit in @design.limits {
    (was, now) = (@palette[limit.color], other[limit.color])
    changes = [Int(now.red) - was.red, Int(now.green) - was.green, Int(now.blue) - was.blue]
    if changes.any(change => change.abs() > limit.max_change) { return false }
  }

  for at in @design.kept_sides {
    pair = @pairs[at]
    if not @keeps_apart([pair.text] + pair.backgrounds, pair.backgrounds, 1.0, other) {
      return false
    }
  }

  @design.spacings.all(each => @keeps_apart(each.first, each.second, each.min_ratio, other))
}

fn Puzzle.keeps_apart(self, a: [Size], b: [Size], min_ratio: F64, other: [Color]) -> Bool {
  @stays_above(a, b, min_ratio, other) and @stays_above(b, a, min_ratio, other)
}

fn Puzzle.stays_above(self, a: [Size], b: [Size], min_ratio: F64, other: [Color]) -> Bool {
  (was_a, was_b) = (@brightness(a, @palette), @brightness(b, @palette))
  (now_a, now_b) = (@brightness(a, other), @brightness(b, other))
  (had, has) = ((was_a + 0.05) / (was_b + 0.05), (now_a + 0.05) / (now_b + 0.05))
  was_a <= was_b or (now_a >= now_b and has >= min(min_ratio, had))
}

fn Puzzle.brightness(self, surface: [Size], palette: [Color]) -> F64 {
  @weights.brightness(flatten(surface, palette))
}

// Returns these pairs with the headroom added. One that passes as given needs no more than it had.
fn Puzzle.raised(self, pairs: [Pair]) -> List<Pair> {
  pairs.map(pair => {
    (had, roomy) = (pair.contrast(@palette, @weights), pair.min_ratio + @headroom)
    Pair { ..pair, min_ratio: if had >= pair.min_ratio { min(roomy, had) } else { roomy } }
  })
}

// Returns how far away the nearest palette that passes these pairs and keeps the design is.
fn Puzzle.least_distance(self, pairs: [Pair]) -> Int? {
  var distances = List<Int>()
  for a in @shades[0] {
    for b in @shades[1] {
      for c in @shades[2] {
        for d in @shades[3] {
          if pairs.all(pair => pair.passes([a, b, c, d], @weights))
              and @keeps_design([a, b, c, d]) {
            distances.push(distance([a, b, c, d], @palette))
          }
        }
      }
    }
  }

  distances.min()
}

fn Puzzle.plan(self, max_steps: Size) -> Plan {
  var shades = @design.allowed_shades(@palette)
  for at, few in @shades { shades[at].retain(shade => few.has(shade)) }

  plan(@palette, shades, @pairs, @design, @weights, max_steps, @headroom)
}

// Checks that a repair passes, or else that what's listed is true of the pairs.
fn Puzzle.check(self, answer: Plan) {
  match answer {
    :use_shades(repaired) => {
      expect @raised(@pairs).all(pair => pair.passes(repaired, @weights))
      expect @keeps_design(repaired)
      for at, shades in @shades { expect shades.has(repaired[at]) }
    }
    :unmet(unmet) => {
      var kept = List<Pair>()
      for at, pair in @pairs {
        if not unmet.any(each => each.pair == at) { kept.push(pair) }
      }

      expect not unmet.is_empty() and @least_distance(@raised(kept)) is not none
      for each in unmet {
        expect not @pairs[each.pair].passes(@palette, @weights)
        together = kept + [@pairs[each.pair]]
        if each.reason == :impossible { expect @least_distance(together) is none }
        if each.reason == :no_headroom {
          expect @least_distance(together) is not none
            and @least_distance(@raised(together)) is none
        }
      }
    }
  }
}

fn check_is_solved(puzzle: Puzzle) {
  answer = puzzle.plan(1_000_000)
  puzzle.check(answer)
  match answer {
    :use_shades(repaired) => expect puzzle.least_distance(puzzle.raised(puzzle.pairs))
      == distance(repaired, puzzle.palette)
    :unmet(unmet) => expect unmet.all(each => each.reason != :out_of_steps)
  }
}

test "a small palette gets the nearest repair, or the pairs that rule one out" (seed: u64) {
  set_time_limit(120s)
  check_is_solved(each_puzzle(seed))
}

// With these weights #040301 is brighter than #050300, but only in a float's last place.
test "text that would cross only by rounding has still crossed" {
  check_is_solved(designed_puzzle(4294902000))
}

test "wherever the steps run out, the answer is true" (seed: u64) {
  set_time_limit(120s)
  puzzle = each_puzzle(seed)
  for max_steps in [0, 10, 30, 100, 200, 400, 800, 1600] { puzzle.check(puzzle.plan(max_steps)) }
}
