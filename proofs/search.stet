// What stays true as a search goes on.

part of search

spec fn are_constraints_with(
  constraints: [Size],
  problem: Problem,
  enforced: [Size],
  colors: [Size],
) -> Bool {
  (every constraint in constraints { enforced.has(constraint) }) and every constraint in enforced {
    if problem.depends_on_any(constraint, colors) { constraints.has(constraint) }
  }
}

spec fn has_released(board: Board, earlier: Board, free: [Size]) -> Bool {
  board.spans.size == earlier.spans.size and every color, span in board.spans {
    if free.has(color) {
      span.low == 0 and span.high == board.problem.shades[color].size - 1
    } else {
      span == earlier.spans[color]
    }
  }
}

// A palette has the shades that were picked for the free colors, and the board's for the rest.
spec fn is_pick(palette: [Color], picks: [Size], free: [Size], board: Board) -> Bool {
  shades = board.problem.shades
  palette.size == shades.size
    and picks.size == free.size
    and (every at, color in free {
      color < shades.size
        and picks[at] < shades[color].size
        and palette[color] == shades[color][picks[at]]
    })
    and differs_only_in(free, palette, board.nearest)
}

pub spec fn differs_only_in(colors: [Size], palette: [Color], other: [Color]) -> Bool {
  palette.size == other.size
    and every color in 0..palette.size { colors.has(color) or palette[color] == other[color] }
}

spec fn Search.is_in_range(self) -> Bool {
  @constraints.is_empty() or @failing_at < @constraints.size
}

// A choice is about an open color, or one of this search's constraints.
spec fn Search.may_suppose(self, choice: Choice, board: Board, limits: Limits) -> Bool {
  choice.fits(board.problem) and match choice {
    :span(color, _) => color < limits.spans.size
      and not limits.spans[color].is_settled()
      and not board.constraints_of[color].is_empty()
    :side(constraint, _) => @constraints.has(constraint)
  }
}

// No repair is lost between a fork's two choices.
spec fn Search.may_take(self, fork: Fork, board: Board) -> Bool {
  @may_suppose(fork.first, board, board.limits())
    and @may_suppose(fork.second, board, board.limits())
    and every palette: List<Color> {
      if board.admits(palette) { fork.admits(board.problem, palette) }
    }
}

spec fn Fork.admits(self, problem: Problem, palette: [Color]) -> Bool {
  @first.admits(problem, palette) or @second.admits(problem, palette)
}

// Only the free colors have moved, both now and at each mark that the search may go back to, and
// every constraint was live at those marks.
spec fn Search.is_on_track(self, board: Board) -> Bool {
  widest = board.limits_at(@start)
  board.is_narrowed()
    and board.limits().keeps_settled(widest)
    and @start <= board.mark()
    and @is_in_range()
    and (every constraint in @constraints { board.enforced.has(constraint) })
    and (every later in 0..@untried.size {
      every earlier in 0..later { @untried[earlier].0 <= @untried[later].0 }
    })
    and every (mark, choice) in @untried {
      @start <= mark <= board.mark()
        and board.limits_at(mark).keeps_settled(widest)
        and board.limits_at(mark).are_live(board.problem, board.enforced)
        and @may_suppose(choice, board, widest)
    }
}

// It's the same search, further on.
spec fn Search.follows(self, board: Board, earlier: Search, earlier_board: Board) -> Bool {
  @is_on_track(board)
    and board.limits_at(@start) == earlier_board.limits_at(@start)
    and board.steps >= earlier_board.steps
    and every constraint in earlier.constraints { @constraints.has(constraint) }
}

spec fn Search.has_yet_to_try(self, board: Board, palette: [Color]) -> Bool {
  any (mark, choice) in @untried {
    board.limits_at(mark).admit(board.problem, board.enforced, palette)
      and choice.admits(board.problem, palette)
  }
}

pub proof fn other_constraints_still_pass(
  board: Board,
  earlier: Board,
  free: [Size],
  constraints: [Size],
) {
  spec problem = board.problem

  require identical(problem, earlier.problem),
    are_constraints_with(constraints, problem, board.enforced, free)
  require every constraint in board.enforced {
    problem.passes(constraint, earlier.nearest) or problem.depends_on_any(constraint, free)
  }

  require every constraint in constraints { problem.passes(constraint, board.nearest) }
  require every color in 0..board.spans.size {
    free.has(color) or board.nearest[color] == earlier.nearest[color]
  }

  claim problem.is_repair(board.enforced, board.nearest)

  prove every constraint in board.enforced {
    if not constraints.has(constraint) { problem.passes(constraint, board.nearest) }
  } by {
    only_its_colors_matter(problem, constraint, earlier.nearest, board.nearest)
  }
}
