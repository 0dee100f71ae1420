// Generates themes of four colors.

import random
import ./color { Color, Weights, wcag_weights }
import ./design { Design, Limit }
import ./pair { Headroom, Pair }
import ./samples { apart }
import ./shades { shades_of }

pub data Puzzle {
  palette: List<Color>,
  // A few of each color's shades, for the model in plan.tests to try.
  shades: List<List<Color>>,
  pairs: List<Pair>,
  design: Design = Design {},
  weights: Weights,
  headroom: Headroom = 0.0,
}

// A test that calls this is run on each kind of puzzle.
pub fn each_puzzle(seed: u64) -> Puzzle {
  each(random_puzzle(seed), designed_puzzle(seed), roomy_puzzle(seed))
}

// Four colors, any of which may be locked. The last two may be translucent, and a color may be in
// a pair more than once.
fn random_puzzle(seed: u64) -> Puzzle {
  var rng = random.new(seed), palette = List<Color>(), pairs = List<Pair>()
  for at in 0..4 {
    palette.push(Color {
      red: u8(rng.below(256)),
      green: u8(rng.below(256)),
      blue: u8(rng.below(256)),
      alpha: if at < 2 { 255 } else { u8([0, 60, 128, 200, 230, 255, 255][rng.below(7)]) },
      is_locked: rng.below(5) == 0,
    })
  }

  for _ in 0..=rng.below(4) {
    page = rng.below(2)
    backgrounds = List.filled_by(rng.below(3), _ => Size(2 + rng.below(2))) + [page]
    min_ratio = [1.0, 1.3, 2.0, 3.0, 3.0, 4.5, 7.0][rng.below(7)]
    pairs.push(Pair { text: (page + 1 + rng.below(3)) % 4, backgrounds, min_ratio })
  }

  weights = [wcag_weights, Weights { red: 0.5, green: 0.0, blue: 0.5 }][rng.below(2)]
  Puzzle { shades: palette.map(color => few_shades(color)), palette, pairs, weights }
}

// The same, with up to two limits, some kept sides and up to three spacings.
pub fn designed_puzzle(seed: u64) -> Puzzle {
  var rng = random.new(~seed), puzzle = random_puzzle(seed)
  for _ in 0..rng.below(3) {
    puzzle.design.limits.push(Limit { color: rng.below(4), max_change: u8(40 * rng.below(6)) })
  }

  for pair in 0..puzzle.pairs.size {
    if rng.below(3) == 0 { puzzle.design.kept_sides.push(pair) }
  }

  for _ in 0..rng.below(4) {
    (first, second) = (random_surface(edit rng), random_surface(edit rng))
    puzzle.design.spacings.push(apart(first, second, [1.0, 1.1, 1.5, 22.0][rng.below(4)]))
  }

  puzzle
}

// Either of those, with a headroom.
fn roomy_puzzle(seed: u64) -> Puzzle {
  puzzle = if seed % 2 == 0 { random_puzzle(seed) } else { designed_puzzle(seed) }
  Puzzle { ..puzzle, headroom: [0.1, 0.5, 1.0][Int(seed % 3)] }
}

fn random_surface(edit rng: random.Rng) -> List<Size> {
  List.filled_by(rng.below(3), _ => Size(rng.below(4))) + [rng.below(2)]
}

fn few_shades(color: Color) -> List<Color> {
  var few = List<Color>()
  for at, shade in shades_of(color) {
    if at % 48 == 0 or shade == color { few.push(shade) }
  }

  few
}
