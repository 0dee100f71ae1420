// Brings a repair nearer to the given palette. Each search here frees a few colors, holds the rest,
// and only keeps what's nearer, so the constraints pass wherever it stops.

import ./board { Board }
import ./budget { brief_length, halfway_to }
import ./problem { paired_colors_may_move }
import ./restack { restack_nearer }
import ./search { Goal, search }

pub fn refine(edit board: Board, last_step: Size) {
  proved require board.is_repaired()
  claim never panics
  claim board.is_repaired()

  var is_done = List.filled(board.spans.size, false), groups = List<List<Size>>()
  for color in 0..board.spans.size {
    if is_done[color] or not board.has_moved(color) { continue }

    group = board.linked_colors([color])
    for member in group { is_done[member] = true }
    groups.push(group)
  }

  for group in groups { settle_each(edit board, group, last_step) }

  // Shifting several colors at once takes longer, and mustn't use up the steps for the last pass.
  end_of_pass = halfway_to(board, last_step)
  for group in groups {
    // This undoes a needless flip of the whole theme, before steps are spent on polishing it.
    _ = bring_nearer(edit board, group, halfway_to(board, end_of_pass), :much_nearer_repair)
    settle_circles(edit board, group, end_of_pass)
    _ = bring_nearer(edit board, group, end_of_pass)
    settle_each(edit board, group, last_step)
  }

  // This comes last, since the nearer a repair is already, the less a sweep has to try.
  for group in groups {
    halfway = halfway_to(board, last_step)
    if restack_nearer(edit board, group, halfway) {
      settle_circles(edit board, group, halfway)
      settle_each(edit board, group, last_step)
    }
  }
}

// Goes on until no color could be nearer by itself.
fn settle_each(edit board: Board, group: [Size], last_step: Size) {
  proved require board.is_repaired(), board.problem.may_move_all(group)
  claim never panics
  claim terminates
  claim board.is_repaired()

  var has_gained = true
  while has_gained {
    decreases (board.steps_left(last_step), Int(has_gained))

    spec steps_left = board.steps_left(last_step)
    has_gained = false
    for color in group {
      invariant board.steps_left(last_step) <= steps_left - Int(has_gained)

      if bring_nearer(edit board, [color], last_step) { has_gained = true }
    }
  }
}

// A small shift of a background can spare all the text on it a large one.
fn settle_circles(edit board: Board, group: [Size], last_step: Size) {
  proved require board.is_repaired(), board.problem.may_move_all(group)
  claim never panics
  claim terminates
  claim board.is_repaired()

  var has_gained = true
  while has_gained {
    decreases (board.steps_left(last_step), Int(has_gained))

    spec steps_left = board.steps_left(last_step)
    has_gained = false
    for color in group {
      invariant board.steps_left(last_step) <= steps_left - Int(has_gained)

      if board.steps >= last_step { return }

      circle = circle_of(edit board, color)

      // While translucent colors are free, a search seldom gets as far as a large shift.
      solid = circle.filter(each => each == color or board.nearest[each].is_opaque())
      if solid.size < circle.size and bring_nearer(edit board, solid, last_step) {
        has_gained = true
      }

      if bring_nearer(edit board, circle, last_step) { has_gained = true }

      // A gap's bounds are loose, which is what gets the circle's search lost. Without gaps,
      // trading would gain more than a tenth on only about 1 theme in 500.
      if board.problem.has_gaps() and trade_with_tints(edit board, color, circle, last_step) {
        has_gained = true
      }
    }
  }
}

// A brief search of a whole circle can miss that a small shift of a page spares a tint on it a
// large one. So this frees the center with one translucent color at a time.
fn trade_with_tints(edit board: Board, center: Size, circle: [Size], last_step: Size) -> Bool {
  proved require board.is_repaired(),
    board.problem.may_move(center),
    board.problem.may_move_all(circle)
  claim never panics
  claim board.is_repaired()
  claim board.steps >= old board.steps
  claim if result {
    board.steps_left(last_step) < (old board).steps_left(last_step)
  }

  var has_gained = false
  for color in circle {
    invariant board.steps_left(last_step) <= (old board).steps_left(last_step) - Int(has_gained)

    if color == center or board.nearest[color].is_opaque() or not board.has_moved(color) {
      continue
    }

    if bring_nearer(edit board, [center, color], last_step) { has_gained = true }
  }

  has_gained
}

// Returns a color, and those that it's paired with which are in no more constraints than it is.
fn circle_of(edit board: Board, center: Size) -> List<Size> {
  proved require board.problem.may_move(center)
  claim never panics
  claim board.problem.may_move_all(result)

  for at in 0..board.constraints_of[center].size {
    board.spend(board.problem.colors_of[board.constraints_of[center][at]].size)
  }

  proof paired_colors_may_move(board.problem, center)
  var circle = Set.of([center])
  for constraint in board.constraints_of[center] {
    for color in board.problem.colors_of[constraint] {
      if board.constraints_of[color].size <= board.constraints_of[center].size { circle.add(color) }
    }
  }

  circle.keys()
}

// Returns whether it found nearer shades for these colors.
fn bring_nearer(
  edit board: Board,
  free: [Size],
  last_step: Size,
  goal: Goal = :nearer_repair,
) -> Bool {
  proved require board.is_repaired(), board.problem.may_move_all(free)
  claim never panics
  claim board.is_repaired()
  claim board.steps >= old board.steps
  claim if result {
    board.steps_left(last_step) < (old board).steps_left(last_step)
  }

  if board.steps >= last_step or not free.any(color => board.has_moved(color)) { return false }

  // A longer search would be spent on gains too small to see.
  search(edit board, free, goal, board.steps + brief_length(board, free, last_step)) == :found
}
