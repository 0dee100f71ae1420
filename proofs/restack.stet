// What stays true as a sweep goes on.

part of restack

// Every enforced constraint passes, but for those that are to be repaired.
spec fn Aim.suits(self, board: Board) -> Bool {
  match self {
    :repair(failing) => (every each in failing { each < board.problem.constraints.size })
      and every each in board.enforced {
        board.problem.passes(each, board.nearest) or failing.has(each)
      }
    :nearer => board.is_repaired()
  }
}

spec fn Stack.fits(self, problem: Problem) -> Bool {
  problem.is_movable(@pair) and every layer in @backgrounds {
    layer < problem.given.size and problem.constraints[@pair].has(layer)
  }
}

spec fn Pick.fits(self, problem: Problem) -> Bool {
  @color < problem.shades.size and @shade < problem.shades[@color].size
}

spec fn Turn.fits(self, problem: Problem, free: [Size]) -> Bool {
  (every pick in @picks { pick.fits(problem) and free.has(pick.color) })
    and every each in @completes { each < problem.constraints.size }
}

spec fn Sweep.is_sound(self, draft: Draft, problem: Problem) -> Bool {
  every pick in draft.picks { pick.fits(problem) and @free.has(pick.color) }
}

spec fn Sweep.are_sound(self, drafts: [Draft], problem: Problem) -> Bool {
  every draft in drafts { @is_sound(draft, problem) }
}

spec fn Sweep.hold_sound(self, slots: [Draft?], problem: Problem) -> Bool {
  slots.size == pixel_sums
    and every slot in slots { slot is not some(draft) or @is_sound(draft, problem) }
}

spec fn Sweep.can_take(self, turn: Turn, drafts: [Draft], board: Board) -> Bool {
  turn.fits(board.problem, @free)
    and @are_sound(drafts, board.problem)
    and every span in board.spans { span.is_settled() }
}

// Each color is held to one shade, and only the free ones have moved.
spec fn Sweep.has_only_held(self, board: Board, earlier: Board) -> Bool {
  differs_only_in(@free, board.nearest, earlier.nearest)
    and every span in board.spans { span.is_settled() }
}
