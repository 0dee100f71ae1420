// What stays true as a search goes on.

part of search

pub spec fn has_any_of(problem: Problem, pair: Size, colors: [Size]) -> Bool {
  any color in colors { problem.depends_on(pair, color) }
}

spec fn are_pairs_with(pairs: [Size], problem: Problem, enforced: [Size], colors: [Size]) -> Bool {
  (every pair in pairs { enforced.has(pair) }) and every pair in enforced {
    if has_any_of(problem, pair, colors) { pairs.has(pair) }
  }
}

spec fn has_released(board: Board, earlier: Board, free: [Size]) -> Bool {
  board.spans.size == earlier.spans.size and every color, span in board.spans {
    if free.has(color) {
      span.low == 0 and span.high == board.problem.shades[color].size - 1
    } else {
      span == earlier.spans[color]
    }
  }
}

// A palette has the shades that were picked for the free colors, and the board's for the rest.
spec fn is_pick(palette: [Color], picks: [Size], free: [Size], board: Board) -> Bool {
  shades = board.problem.shades
  palette.size == shades.size
    and picks.size == free.size
    and (every at, color in free {
      color < shades.size
        and picks[at] < shades[color].size
        and palette[color] == shades[color][picks[at]]
    })
    and every color in 0..palette.size { free.has(color) or palette[color] == board.nearest[color] }
}

spec fn Search.is_in_range(self) -> Bool { @pairs.is_empty() or @failing_at < @pairs.size }

// A choice is about an open color, or one of this search's pairs.
spec fn Search.may_suppose(self, choice: Choice, problem: Problem, limits: Limits) -> Bool {
  choice.fits(problem) and match choice {
    :span(color, _) => color < limits.spans.size and not limits.spans[color].is_settled()
    :side(pair, _) => @pairs.has(pair)
  }
}

spec fn Search.can_go_back(self, board: Board, start: Size, widest: Limits) -> Bool {
  (every later in 0..@untried.size {
    every earlier in 0..later { @untried[earlier].0 <= @untried[later].0 }
  })
    and every (mark, choice) in @untried {
      start <= mark <= board.mark()
        and board.limits_at(mark).keeps_settled(widest)
        and @may_suppose(choice, board.problem, widest)
    }
}

proof fn other_pairs_still_pass(board: Board, earlier: Board, free: [Size], pairs: [Size]) {
  spec problem = board.problem

  require identical(problem, earlier.problem), are_pairs_with(pairs, problem, board.enforced, free)
  require every pair in board.enforced {
    problem.passes(pair, earlier.nearest) or has_any_of(problem, pair, free)
  }

  require every pair in pairs { problem.passes(pair, board.nearest) }
  require every color in 0..board.spans.size {
    free.has(color) or board.nearest[color] == earlier.nearest[color]
  }

  claim problem.is_repair(board.enforced, board.nearest)

  nearest_is_made_of_shades(board)
  nearest_is_made_of_shades(earlier)
  prove every pair in board.enforced {
    if not pairs.has(pair) { problem.passes(pair, board.nearest) }
  } by {
    only_its_colors_matter(problem, pair, earlier.nearest, board.nearest)
  }
}
