// Compares the search with trying every palette. Each color gets only a few of its shades, so that
// there are few enough palettes to try.

import random
import ./color { wcag_weights }
import ./shades { shades_of }

data Puzzle { palette: List<Color>, shades: List<List<Color>>, pairs: List<Pair>, weights: Weights }

// Four colors, any of which may be locked. The last two may be translucent, and a color may be in
// a pair more than once.
fn random_puzzle(seed: u64) -> Puzzle {
  var rng = random.new(seed), palette = List<Color>(), pairs = List<Pair>()
  for at in 0..4 {
    palette.push(Color {
      red: u8(rng.below(256)),
      green: u8(rng.below(256)),
      blue: u8(rng.below(256)),
      alpha: if at < 2 { 255 } else { u8([0, 60, 128, 200, 230, 255, 255][rng.below(7)]) },
      is_locked: rng.below(5) == 0,
    })
  }

  for _ in 0..=rng.below(4) {
    page = rng.below(2)
    backgrounds = List.filled_by(rng.below(3), _ => Size(2 + rng.below(2))) + [page]
    min_ratio = [1.0, 1.3, 2.0, 3.0, 3.0, 4.5, 7.0][rng.below(7)]
    pairs.push(Pair { text: (page + 1 + rng.below(3)) % 4, backgrounds, min_ratio })
  }

  weights = [wcag_weights, Weights { red: 0.5, green: 0.0, blue: 0.5 }][rng.below(2)]
  Puzzle { shades: palette.map(color => few_shades(color)), palette, pairs, weights }
}

fn few_shades(color: Color) -> List<Color> {
  var few = List<Color>()
  for at, shade in shades_of(color) {
    if at % 48 == 0 or shade == color { few.push(shade) }
  }

  few
}

fn Puzzle.distance_to(self, other: [Color]) -> Int {
  var total = 0
  for at, given in @palette {
    total += (Int(given.red) - other[at].red).pow(2)
    total += (Int(given.green) - other[at].green).pow(2)
    total += (Int(given.blue) - other[at].blue).pow(2)
  }

  total
}

// Returns how far away the nearest palette that passes these pairs is.
fn Puzzle.least_distance(self, pairs: [Pair]) -> Int? {
  var distances = List<Int>()
  for a in @shades[0] {
    for b in @shades[1] {
      for c in @shades[2] {
        for d in @shades[3] {
          if pairs.all(pair => pair.passes([a, b, c, d], @weights)) {
            distances.push(@distance_to([a, b, c, d]))
          }
        }
      }
    }
  }

  distances.min()
}

fn Puzzle.plan(self, max_steps: Size) -> Plan {
  plan(@palette, @shades, @pairs, [], @weights, max_steps)
}

// Checks that a repair passes, or else that what's listed is true of the pairs.
fn Puzzle.check(self, answer: Plan) {
  match answer {
    :use_shades(repaired) => {
      expect @pairs.all(pair => pair.passes(repaired, @weights))
      for at, shades in @shades { expect shades.has(repaired[at]) }
    }
    :unmet(unmet) => {
      var kept = List<Pair>()
      for at, pair in @pairs {
        if not unmet.any(each => each.pair == at) { kept.push(pair) }
      }

      expect not unmet.is_empty() and @least_distance(kept) is not none
      for each in unmet {
        expect not @pairs[each.pair].passes(@palette, @weights)
        if each.reason == :impossible { expect @least_distance(kept + [@pairs[each.pair]]) is none }
      }
    }
  }
}

test "a small palette gets the nearest repair, or the pairs that rule one out" (seed: u64) {
  set_time_limit(120s)
  puzzle = random_puzzle(seed)
  answer = puzzle.plan(1_000_000)
  puzzle.check(answer)
  match answer {
    :use_shades(repaired) =>
      expect puzzle.least_distance(puzzle.pairs) == puzzle.distance_to(repaired)
    :unmet(unmet) => expect unmet.all(each => each.reason == :impossible)
  }
}

test "wherever the steps run out, the answer is true" (seed: u64) {
  set_time_limit(120s)
  puzzle = random_puzzle(seed)
  for max_steps in [0, 10, 30, 100, 200, 400, 800, 1600] { puzzle.check(puzzle.plan(max_steps)) }
}
