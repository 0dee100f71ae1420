// Why what a search says of some colors is true of the whole palette.

part of plan

import ../listing

// These pairs have been enforced, but for some that are left in order, and the board passes them.
spec fn enforces_all_but(left: [Size], pairs: [Size], board: Board, earlier: Board) -> Bool {
  board.is_repaired()
    and is_rising(left)
    and (every pair in left { pairs.has(pair) })
    and every pair: Size {
      board.enforced.has(pair)
        == (earlier.enforced.has(pair) or (pairs.has(pair) and not left.has(pair)))
    }
}

proof fn fixed_pair_has_no_repair(problem: Problem, pairs: [Size]) {
  require any pair in pairs { is_fixed_and_failing(problem, pair) }
  claim every palette: List<Color> { not problem.is_repair(pairs, palette) }

  if pairs.first_where(pair => is_fixed_and_failing(problem, pair)) is some(pair) {
    prove every palette: List<Color> {
      if problem.can_become(palette) { not problem.passes(pair, palette) }
    } by {
      only_its_colors_matter(problem, pair, palette, problem.given)
    }
  }
}

spec fn is_fixed_and_failing(problem: Problem, pair: Size) -> Bool {
  pair < problem.constraints.size
    and problem.colors_of[pair].is_empty()
    and not problem.passes(pair, problem.given)
}

// Any repair is still one with the other colors put back as they are now.
proof fn linked_colors_are_enough(board: Board, free: [Size]) {
  spec problem = board.problem

  require problem.is_closed(free, board.enforced)
  require every constraint in board.enforced {
    problem.passes(constraint, board.nearest) or problem.depends_on_any(constraint, free)
  }

  claim every palette: List<Color> {
    if problem.is_repair(board.enforced, palette) {
      problem.is_repair(board.enforced, merged(free, palette, board.nearest))
        and differs_only_in(free, merged(free, palette, board.nearest), board.nearest)
    }
  } by {
    both = merged(free, palette, board.nearest)
    prove every constraint in board.enforced { problem.passes(constraint, both) } by {
      only_its_colors_matter(
        problem,
        constraint,
        if problem.depends_on_any(constraint, free) { palette } else { board.nearest },
        both,
      )
    }
  }
}

// Takes some colors from one palette, and the rest from another.
spec fn merged(colors: [Size], palette: [Color], rest: [Color]) -> [Color] {
  opaque

  require palette.size == rest.size
  claim result.size == rest.size
  claim every at, color in result {
    color == if colors.has(at) { palette[at] } else { rest[at] }
  }

  range_list(0, rest.size).map(at => if colors.has(at) { palette[at] } else { rest[at] })
}

proof fn listing_is_true(board: Board, unmet: [Unmet], pairs: [Pair], design: Design, gaps: [Gap]) {
  spec problem = board.problem

  require problem.models(pairs, design, gaps), board.is_repaired()
  require every pair in 0..pairs.size { board.enforced.has(pair) != is_listed(pair, unmet) }
  require every gap in pairs.size..problem.constraints.size { board.enforced.has(gap) }

  claim rescues_unlisted(
    board.nearest, problem.given, unmet, pairs, problem.weights, problem.headroom,
  ) and keeps_spacings(board.nearest, problem.given, pairs, design, problem.weights) by {
    judges_as_the_caller_does(problem, pairs, design, gaps, board.nearest)
  }

  claim every palette: List<Color> {
    if problem.can_become(palette)
        and keeps_spacings(palette, problem.given, pairs, design, problem.weights)
        and rescues_unlisted(
          palette, problem.given, unmet, pairs, problem.weights, problem.headroom,
        ) {
      problem.is_repair(board.enforced, palette) and every at, pair in pairs {
        problem.passes(at, palette)
          == has_headroom(pair, palette, problem.given, problem.weights, problem.headroom)
      }
    }
  } by {
    judges_as_the_caller_does(problem, pairs, design, gaps, palette)
  }
}

spec fn repairs_all_but(unmet: [Unmet], problem: Problem, palette: [Color]) -> Bool {
  problem.can_become(palette) and every constraint in 0..problem.constraints.size {
    is_listed(constraint, unmet) or problem.passes(constraint, palette)
  }
}

// Only reasons differ, and none that was undecided.
spec fn lists_the_same(unmet: [Unmet], earlier: [Unmet]) -> Bool {
  unmet.size == earlier.size and every at in 0..unmet.size {
    unmet[at].pair == earlier[at].pair
      and identical(unmet[at].contrast, earlier[at].contrast)
      and (earlier[at].reason == :impossible or unmet[at].reason == earlier[at].reason)
  }
}

// What a listed pair's reason says of a problem that has no headroom.
spec fn is_true_of(listed: Unmet, unmet: [Unmet], problem: Problem) -> Bool {
  listed.reason == :out_of_steps
    or (listed.reason == :no_headroom) == any palette: List<Color> {
      repairs_all_but(unmet, problem, palette) and problem.passes(listed.pair, palette)
    }
}

proof fn blame_is_true(
  problem: Problem,
  unmet: [Unmet],
  pairs: [Pair],
  design: Design,
  gaps: [Gap],
) {
  require problem.models(pairs, design, gaps), problem.headroom == 0.0
  require every each in unmet { each.pair < pairs.size and is_true_of(each, unmet, problem) }
  claim every palette: List<Color> {
    if problem.can_become(palette)
        and keeps_spacings(palette, problem.given, pairs, design, problem.weights)
        and passes_unlisted(palette, unmet, pairs, problem.weights) {
      fails_impossible(palette, unmet, pairs, problem.weights)
    }
  }

  claim every each in unmet {
    if each.reason == :no_headroom {
      any palette: List<Color> {
        problem.can_become(palette)
          and keeps_spacings(palette, problem.given, pairs, design, problem.weights)
          and passes_unlisted(palette, unmet, pairs, problem.weights)
          and is_readable(pairs[each.pair], palette, problem.weights)
      }
    }
  }

  prove every palette: List<Color> {
    if problem.can_become(palette) {
      repairs_all_but(unmet, problem, palette)
          == (keeps_spacings(palette, problem.given, pairs, design, problem.weights)
            and passes_unlisted(palette, unmet, pairs, problem.weights))
        and every at, pair in pairs {
          problem.passes(at, palette) == is_readable(pair, palette, problem.weights)
        }
    }
  } by {
    judges_as_the_caller_does(problem, pairs, design, gaps, palette)
  }
}
