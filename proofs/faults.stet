// Why what's true of a problem's constraints is true of the pairs and the design.

part of faults

// The board passes every constraint but these pairs, which are in order and fail as given.
pub spec fn has_only_left(left: [Size], pairs: [Pair], board: Board) -> Bool {
  board.is_repaired()
    and pairs.size <= board.problem.constraints.size
    and (every each in 0..board.problem.constraints.size {
      board.enforced.has(each) != left.has(each)
    })
    and is_rising(left)
    and every pair in left {
      pair < pairs.size
        and not board.problem.passes(pair, board.problem.given)
        and not is_readable(pairs[pair], board.problem.given, board.problem.weights)
    }
}

// The board passes every constraint that's neither listed nor waiting for its turn, and no shades
// that do so pass a pair that's listed as impossible.
spec fn accounts_for(unmet: [Unmet], waiting: [Size], pairs: [Pair], board: Board) -> Bool {
  board.is_repaired()
    and (every each in 0..board.problem.constraints.size {
      board.enforced.has(each) == not (waiting.has(each) or is_listed(each, unmet))
    })
    and (unmet.is_empty() or are_failing(unmet, board.problem.given, pairs, board.problem.weights))
    and (every each in unmet { each.reason != :no_headroom })
    and every other: List<Color> {
      if board.problem.is_repair(board.enforced, other) {
        every each in unmet {
          each.reason != :impossible or not board.problem.passes(each.pair, other)
        }
      }
    }
}

proof fn listing_is_true(board: Board, unmet: [Unmet], pairs: [Pair], design: Design, gaps: [Gap]) {
  spec problem = board.problem

  require problem.models(pairs, design, gaps), board.is_repaired()
  require every pair in 0..pairs.size { board.enforced.has(pair) != is_listed(pair, unmet) }
  require every gap in pairs.size..problem.constraints.size { board.enforced.has(gap) }

  claim rescues_unlisted(
    board.nearest, problem.given, unmet, pairs, problem.weights, problem.headroom,
  ) and keeps_spacings(board.nearest, problem.given, pairs, design, problem.weights) by {
    judges_as_the_caller_does(problem, pairs, design, gaps, board.nearest)
  }

  claim every palette: List<Color> {
    if problem.can_become(palette)
        and keeps_spacings(palette, problem.given, pairs, design, problem.weights)
        and rescues_unlisted(
          palette, problem.given, unmet, pairs, problem.weights, problem.headroom,
        ) {
      problem.is_repair(board.enforced, palette) and every at, pair in pairs {
        problem.passes(at, palette)
          == has_headroom(pair, palette, problem.given, problem.weights, problem.headroom)
      }
    }
  } by {
    judges_as_the_caller_does(problem, pairs, design, gaps, palette)
  }
}

spec fn repairs_all_but(unmet: [Unmet], problem: Problem, palette: [Color]) -> Bool {
  problem.can_become(palette) and every constraint in 0..problem.constraints.size {
    is_listed(constraint, unmet) or problem.passes(constraint, palette)
  }
}

// Only reasons differ, and none that was undecided.
spec fn lists_the_same(unmet: [Unmet], earlier: [Unmet]) -> Bool {
  unmet.size == earlier.size and every at in 0..unmet.size {
    unmet[at].pair == earlier[at].pair
      and identical(unmet[at].contrast, earlier[at].contrast)
      and (earlier[at].reason == :impossible or unmet[at].reason == earlier[at].reason)
  }
}

// What a listed pair's reason says of a problem that has no headroom.
spec fn is_true_of(listed: Unmet, unmet: [Unmet], problem: Problem) -> Bool {
  listed.reason == :out_of_steps
    or (listed.reason == :no_headroom) == any palette: List<Color> {
      repairs_all_but(unmet, problem, palette) and problem.passes(listed.pair, palette)
    }
}

proof fn blame_is_true(
  problem: Problem,
  unmet: [Unmet],
  pairs: [Pair],
  design: Design,
  gaps: [Gap],
) {
  require problem.models(pairs, design, gaps), problem.headroom == 0.0
  require every each in unmet { each.pair < pairs.size and is_true_of(each, unmet, problem) }
  claim every palette: List<Color> {
    if problem.can_become(palette)
        and keeps_spacings(palette, problem.given, pairs, design, problem.weights)
        and passes_unlisted(palette, unmet, pairs, problem.weights) {
      fails_impossible(palette, unmet, pairs, problem.weights)
    }
  }

  claim every each in unmet {
    if each.reason == :no_headroom {
      any palette: List<Color> {
        problem.can_become(palette)
          and keeps_spacings(palette, problem.given, pairs, design, problem.weights)
          and passes_unlisted(palette, unmet, pairs, problem.weights)
          and is_readable(pairs[each.pair], palette, problem.weights)
      }
    }
  }

  prove every palette: List<Color> {
    if problem.can_become(palette) {
      repairs_all_but(unmet, problem, palette)
          == (keeps_spacings(palette, problem.given, pairs, design, problem.weights)
            and passes_unlisted(palette, unmet, pairs, problem.weights))
        and every at, pair in pairs {
          problem.passes(at, palette) == is_readable(pair, palette, problem.weights)
        }
    }
  } by {
    judges_as_the_caller_does(problem, pairs, design, gaps, palette)
  }
}
