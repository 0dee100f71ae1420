// Pairs that are sent more than once.

import random
import ./calls { repaired, unmet }
import ./nudge { Refusal, repair_with_design }
import ./puzzles { Puzzle, each_puzzle }
import ./samples { limit, locked, on, rgb }
import ./listing { Reason }

test "keeping the side of one copy keeps it for all of them" {
  (given, pairs) = ([rgb(0xffffff), locked(0xff7a00)], [on(0, 1), on(0, 1)])
  expect repaired(given, pairs, Design {}) == [rgb(0x373737), locked(0xff7a00)]
  expect unmet(given, pairs, Design { kept_sides: [1] })
    == [(0, "2.61", :impossible), (1, "2.61", :impossible)]
}

test "pairs that differ only in their ratios aren't copies, and each copy gets its first's reason" {
  (given, design) = ([rgb(0xbbbbbb), locked(0xffffff)], Design { limits: [limit(0, 69)] })
  pairs = [on(0, 1), on(0, 1, 7.0), on(0, 1), on(0, 1, 7.0)]
  expect unmet(given, pairs, design) == [(1, "1.92", :impossible), (3, "1.92", :impossible)]
  expect unmet(given, pairs, design, headroom: 0.3) == [
    (0, "1.92", :no_headroom),
    (1, "1.92", :impossible),
    (2, "1.92", :no_headroom),
    (3, "1.92", :impossible),
  ]
}

test "of five pairs that are sent 10,000 times, only the copies of the one at fault are listed" {
  set_time_limit(120s)
  given = [
    rgb(0x999999),
    rgb(0x888888),
    locked(0x6e6e6e),
    rgb(0xaaaaaa),
    rgb(0x3498db),
    locked(0xffffff),
  ]
  five = [on(0, 5), on(1, 5), on(2, 5, 7.0), on(3, 5), on(4, 5)]
  expected: List<(Int, Text, Reason)> =
    List.filled_by(10_000, copies => (5 * copies + 2, "5.10", :impossible))
  expect unmet(given, List.filled_by(50_000, at => five[at % 5])) == expected
}

// Returns the palette that a caller is left with, and why each pair is listed, if it is.
fn Puzzle.answer(self, max_steps: Size) -> (List<Color>, List<Reason?>) {
  var palette = copy @palette, reasons: List<Reason?> = List.filled(@pairs.size, none)
  _ = repair_with_design(
    edit palette,
    @pairs,
    @design,
    @weights,
    max_steps,
    @headroom,
  ) catch Refusal.unsatisfied(unmet) {
    for each in unmet { reasons[each.pair] = each.reason }
  }

  (palette, reasons)
}

test "sending a pair again changes no answer, wherever the steps run out" (seed: u64) {
  set_time_limit(120s)
  once = each_puzzle(seed)

  // Each copy comes somewhere after its first, and has its side kept if the first has.
  var rng = random.new(seed), sources = List.filled_by(once.pairs.size, at => Size(at))
  for _ in 0..=rng.below(20) {
    at = rng.below(sources.size)
    sources.insert(at + 1 + rng.below(sources.size - at), sources[at])
  }

  var again = Puzzle { ..once, pairs: sources.map(source => once.pairs[source]) }
  again.design.kept_sides = List
    .filled_by(sources.size, at => Size(at))
    .filter(at => once.design.kept_sides.has(sources[at]))

  for max_steps in [0, 100, 400, 1600, 6400, 25_600] {
    (palette, reasons) = once.answer(max_steps)
    expect again.answer(max_steps) == (palette, sources.map(source => reasons[source]))
  }
}
