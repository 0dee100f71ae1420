// Shares the caller's steps among the searches.
//
// A budget is always a `last_step`: the count in `Board.steps` to stop at. A board counts from 0,
// so the caller's `max_steps` is the `last_step` of the whole call. Work may run past one.

import ./board { Board }

// Returns the last step for work that gets one of so many equal parts of the steps that are left.
pub fn share_of(board: Board, last_step: Size, parts: Size) -> Size {
  proved require parts > 0
  claim never panics
  claim min(board.steps, last_step) <= result <= last_step

  start = min(board.steps, last_step)
  start + (last_step - start) / parts
}

// Work that may go nowhere gets half of the steps that are left, so that it can't starve the rest.
pub fn halfway_to(board: Board, last_step: Size) -> Size { share_of(board, last_step, 2) }

const steps_per_search = 200_000
const steps_per_constraint = 2000

// Returns how long a brief search of these colors is, which is no longer than there are steps left.
pub fn brief_length(board: Board, free: [Size], last_step: Size) -> Size {
  proved require board.steps <= last_step, every color in free { color < board.spans.size }
  claim never panics
  claim board.steps + result <= last_step

  left = last_step - board.steps
  var length = min(steps_per_search, left)
  for color in free {
    length = min(length + steps_per_constraint * board.constraints_of[color].size, left)
  }

  length
}
