// Why what a search says of some colors is true of the whole palette.

part of rescue

pub spec fn is_rising(positions: [Size]) -> Bool {
  every later in 0..positions.size {
    every earlier in 0..later { positions[earlier] < positions[later] }
  }
}

// These pairs have been enforced, but for some that are left in order, and the board passes them.
pub spec fn enforces_all_but(left: [Size], pairs: [Size], board: Board, earlier: Board) -> Bool {
  board.is_repaired()
    and is_rising(left)
    and (every pair in left { pairs.has(pair) })
    and every pair: Size {
      board.enforced.has(pair)
        == (earlier.enforced.has(pair) or (pairs.has(pair) and not left.has(pair)))
    }
}

proof fn fixed_pair_has_no_repair(problem: Problem, pairs: [Size]) {
  require any pair in pairs { is_fixed_and_failing(problem, pair) }
  claim every palette: List<Color> { not problem.is_repair(pairs, palette) }

  if pairs.first_where(pair => is_fixed_and_failing(problem, pair)) is some(pair) {
    prove every palette: List<Color> {
      if problem.can_become(palette) { not problem.passes(pair, palette) }
    } by {
      only_its_colors_matter(problem, pair, palette, problem.given)
    }
  }
}

spec fn is_fixed_and_failing(problem: Problem, pair: Size) -> Bool {
  pair < problem.constraints.size
    and problem.colors_of[pair].is_empty()
    and not problem.passes(pair, problem.given)
}

// Any repair is still one with the other colors put back as they are now.
proof fn linked_colors_are_enough(board: Board, free: [Size]) {
  spec problem = board.problem

  require problem.is_closed(free, board.enforced)
  require every constraint in board.enforced {
    problem.passes(constraint, board.nearest) or problem.depends_on_any(constraint, free)
  }

  claim every palette: List<Color> {
    if problem.is_repair(board.enforced, palette) {
      problem.is_repair(board.enforced, merged(free, palette, board.nearest))
        and differs_only_in(free, merged(free, palette, board.nearest), board.nearest)
    }
  } by {
    both = merged(free, palette, board.nearest)
    prove every constraint in board.enforced { problem.passes(constraint, both) } by {
      only_its_colors_matter(
        problem,
        constraint,
        if problem.depends_on_any(constraint, free) { palette } else { board.nearest },
        both,
      )
    }
  }
}

// Takes some colors from one palette, and the rest from another.
spec fn merged(colors: [Size], palette: [Color], rest: [Color]) -> [Color] {
  opaque

  require palette.size == rest.size
  claim result.size == rest.size
  claim every at, color in result {
    color == if colors.has(at) { palette[at] } else { rest[at] }
  }

  range_list(0, rest.size).map(at => if colors.has(at) { palette[at] } else { rest[at] })
}
