// A branch and bound search for shades that pass every enforced constraint.
//
// It first decides which side of each pair is the lighter one. That's the hard part: once it's
// decided, narrowing alone shows whether opaque pairs can pass. Then, while some constraint fails
// on the nearest shades, it halves the span of one of its colors.

import ./board {
  Board, Choice, Limits, Span, failing_live_constraint_is_open, most_steps,
  nearest_is_made_of_shades, passing_constraint_is_live,
}
import ./color { Color }
import ./constraint { holding_has_a_side }
import ./pair { Pair, Side }
import ./problem { Problem, only_its_colors_matter }
import ./rules { has_known_colors }

part proofs/search

pub type Goal =
  // Stop at the first shades that pass.
  | any_repair
  // The free colors pass as they are. Find the nearest shades that do, or the best in the time.
  | nearer_repair
  // The same, but they have to be less than half as far. That rules most branches out at once, so
  // the search can get back to its first choices.
  | much_nearer_repair

pub type Outcome = found | impossible | out_of_steps

// A choice that was made, and the one to try if it leads nowhere.
data Fork { first: Choice, second: Choice }

type Search {
  goal: Goal,
  lean: Side,
  // The constraints that the free colors are in. Those that were hard to settle move to the front.
  constraints: List<Size>,
  // The constraints before this position have their sides.
  decided: Size = 0,
  // Where a failing constraint was last seen, and so where to look first for the next.
  failing_at: Size = 0,
  // The choices that are still to be tried, each with the mark to go back to.
  untried: List<(Size, Choice)> = [],
  // The mark from before the first choice.
  start: Size,
}

// Looks for shades of the `free` colors that pass all of their enforced constraints, while the
// other colors stay as they are. If it finds none, the free colors stay as they are too.
//
// Each pair first tries the side that `lean` names, or for `either`, the one that it's on. The
// search never goes back to try a span of `grain` shades or fewer, so with a grain it may miss a
// repair.
pub fn search(
  edit board: Board,
  free: [Size],
  goal: Goal,
  last_step: Int,
  lean: Side = :either,
  grain: Size = 0,
) -> Outcome {
  proved require board.is_at_rest(), board.problem.may_move_all(free)
  proved require every constraint in board.enforced {
    board.problem.passes(constraint, board.nearest)
      or board.problem.depends_on_any(constraint, free)
  }

  proved require board.steps <= last_step < most_steps
  claim free.is_empty() or board.steps > old board.steps

  claim never panics
  claim terminates

  claim board.is_at_rest()
  claim if result == :found { board.is_repaired() } else { board.nearest == old board.nearest }
  claim differs_only_in(free, board.nearest, old board.nearest)

  // It only says that there's no repair when there's none.
  claim if goal == :any_repair and grain == 0 and result == :impossible {
    every palette: List<Color> {
      if board.problem.is_repair(board.enforced, palette) {
        not differs_only_in(free, palette, board.nearest)
      }
    }
  }

  var best = free.map(color => board.nearest_shade(color)), outcome = Outcome.impossible
  var to_beat = board.distance
  if goal == :much_nearer_repair { to_beat = max(to_beat - board.distance_of(free) / 2, 0) }

  var state = Search {
    goal,
    lean,
    constraints: constraints_with(board, free, goal),
    start: board.mark(),
  }

  spec var best_palette = old board.nearest
  proof nearest_is_made_of_shades(board)

  release_all(edit board, free)
  spec widest = board.limits()
  var is_possible = state.begin(edit board, last_step)
  loop {
    decreases (board.steps_left(last_step), to_beat)
    invariant free.is_empty() or board.steps > old board.steps
    invariant board.steps >= old board.steps and to_beat >= 0
    invariant state.is_on_track(board) and board.limits_at(state.start) == widest
    invariant are_constraints_with(state.constraints, board.problem, board.enforced, free)
    invariant if is_possible { board.limits().are_live(board.problem, board.enforced) }
    invariant is_pick(best_palette, best, free, old board)
    invariant if outcome == :found {
      board.problem.is_repair(board.enforced, best_palette)
    } else {
      best_palette == old board.nearest
    }

    // Every repair is still ahead, either on this branch or on one that's yet to be tried.
    invariant every palette: List<Color> {
      if goal == :any_repair
          and grain == 0
          and board.steps <= last_step
          and widest.admit(board.problem, board.enforced, palette) {
        (is_possible and board.admits(palette)) or state.has_yet_to_try(board, palette)
      }
    }

    if board.steps > last_step {
      if outcome != :found { outcome = :out_of_steps }
      break
    }

    if not is_possible or (goal != :any_repair and board.distance >= to_beat) {
      state.skip_short_spans(grain)
      if state.untried.is_empty() { break }
      is_possible = state.go_back(edit board, last_step)
    } else if state.next_fork(edit board) is some(fork) {
      is_possible = state.go_down(edit board, fork, last_step)
    } else {
      best = free.map(color => board.nearest_shade(color))
      spec best_palette = board.nearest
      proof other_constraints_still_pass(board, old board, free, state.constraints)
      (outcome, to_beat) = (:found, board.distance)
      board.spend(free.size)
      if goal == :any_repair { break }
    }
  }

  board.undo(state.start)
  hold_all(edit board, free, best, proof_only(best_palette))
  outcome
}

fn release_all(edit board: Board, free: [Size]) {
  proved require board.is_at_rest(), every color in free { color < board.spans.size }
  claim never panics
  claim has_released(board, old board, free)
  claim every palette: List<Color> {
    if board.problem.is_repair(board.enforced, palette)
        and differs_only_in(free, palette, old board.nearest) {
      board.admits(palette)
    }
  }

  claim board.steps >= old board.steps and (free.is_empty() or board.has_worked_since(old board))

  claim every constraint in board.enforced {
    if board.problem.passes(constraint, old board.nearest)
        and not board.problem.depends_on_any(constraint, free) {
      board.limits().is_live(board.problem, constraint)
    }
  } by {
    nearest_is_made_of_shades(board)
    nearest_is_made_of_shades(old board)
    only_its_colors_matter(board.problem, constraint, old board.nearest, board.nearest)
    passing_constraint_is_live(board, constraint)
  }

  for at, color in free {
    invariant has_released(board, old board, free[..at])
    invariant board.steps >= old board.steps and (at == 0 or board.has_worked_since(old board))

    board.spend(1 + board.constraints_of[color].size)
    board.release(color)
  }
}

pub fn hold_all(edit board: Board, free: [Size], picks: [Size], palette: ProofOnly<List<Color>>) {
  proved require is_pick(palette, picks, free, board)
  proved require every color, span in board.spans { free.has(color) or span.is_settled() }
  claim never panics
  claim board.nearest == palette and every span in board.spans { span.is_settled() }

  for at, color in free {
    invariant every each, span in board.spans {
      if free[..at].has(each) or not free.has(each) {
        span.is_settled() and board.nearest[each] == palette[each]
      }
    }

    board.hold(color, picks[at])
  }
}

// This and the next two return whether the shades that are left could pass.
fn Search.begin(self, edit board: Board, last_step: Int) -> Bool {
  proved require @start == board.mark(), @untried.is_empty(), @is_in_range()
  proved require every constraint in @constraints { board.enforced.has(constraint) }
  proved require every constraint in board.enforced {
    @constraints.has(constraint) or board.limits().is_live(board.problem, constraint)
  }

  proved require last_step < most_steps
  claim board.steps >= old board.steps

  claim never panics

  claim @is_on_track(board) and board.limits_at(@start) == (old board).limits()
  claim every palette: List<Color> {
    if (old board).admits(palette) and board.steps <= last_step { result and board.admits(palette) }
  }

  claim if result { board.limits().are_live(board.problem, board.enforced) }

  for at, constraint in @constraints {
    invariant every each in board.enforced {
      board.is_watched(each) or @constraints[at..].has(each)
    }

    board.review(constraint)
  }

  board.narrow(last_step)
}

// Takes a fork's first choice, and keeps its second for later.
fn Search.go_down(edit self, edit board: Board, fork: Fork, last_step: Int) -> Bool {
  proved require @is_on_track(board), @may_take(fork, board)
  proved require board.limits().are_live(board.problem, board.enforced)
  proved require last_step < most_steps
  claim never panics
  claim @follows(board, old self, old board)
  claim every palette: List<Color> {
    if board.steps <= last_step
        and ((old board).admits(palette) or (old self).has_yet_to_try(old board, palette)) {
      (result and board.admits(palette)) or @has_yet_to_try(board, palette)
    }
  }

  claim board.steps > min(old board.steps, last_step)

  claim if result { board.limits().are_live(board.problem, board.enforced) }

  @untried.push((board.mark(), fork.second))
  board.suppose(fork.first)
  is_possible = board.narrow(last_step)
  prove board.limits_at(@untried[@untried.size - 1].0) == (old board).limits()
  prove every at, each in old @untried {
    @untried[at] == each and board.limits_at(each.0) == (old board).limits_at(each.0)
  }

  is_possible
}

fn Search.skip_short_spans(edit self, grain: Size) {
  claim @untried.is_prefix_of(old @untried) and (grain > 0 or @untried == old @untried)

  while @untried.last() is some((_, :span(_, span))) and span.high - span.low < grain {
    _ = @untried.pop()
  }
}

// Takes the latest choice that was kept for later.
fn Search.go_back(edit self, edit board: Board, last_step: Int) -> Bool {
  proved require @is_on_track(board), not @untried.is_empty()
  proved require last_step < most_steps
  claim never panics
  claim @follows(board, old self, old board)
  claim every palette: List<Color> {
    if board.steps <= last_step and (old self).has_yet_to_try(old board, palette) {
      (result and board.admits(palette)) or @has_yet_to_try(board, palette)
    }
  }

  claim board.steps > min(old board.steps, last_step)

  claim if result { board.limits().are_live(board.problem, board.enforced) }

  (mark, choice) = @untried.remove(@untried.size - 1)
  board.undo(mark)
  board.suppose(choice)
  is_possible = board.narrow(last_step)
  if choice is :side(constraint, _) { @reconsider_sides(edit board, constraint, not is_possible) }
  prove every at, each in old @untried {
    if at < @untried.size {
      @untried[at] == each and board.limits_at(each.0) == (old board).limits_at(each.0)
    }
  }

  is_possible
}

// Returns the enforced constraints that have any of the colors, in the order to choose their sides.
pub fn constraints_with(board: Board, colors: [Size], goal: Goal = :any_repair) -> List<Size> {
  proved require every color in colors { color < board.spans.size }
  claim never panics
  claim are_constraints_with(result, board.problem, board.enforced, colors)
  claim every constraint in result { board.problem.depends_on_any(constraint, colors) }

  var constraints = List<Size>()
  for at, color in colors {
    invariant are_constraints_with(constraints, board.problem, board.enforced, colors[..at])
    invariant every constraint in constraints { board.problem.depends_on_any(constraint, colors) }

    constraints.extend(board.constraints_of[color])
  }

  sort_distinct(edit constraints, board.problem.constraints.size)

  // A search seldom gets back to its first choices. The side of a pair with little contrast is an
  // accident, and keeping it can turn a whole theme dark, so the clearest pairs choose first. For
  // just finding a repair, the caller's order gave up on fewer themes.
  if goal != :any_repair {
    constraints.sort_by(constraint => -board.problem.contrasts[constraint])
  }

  constraints
}

// Sorting takes about as long for each position as a pass over this many does.
const sorting_cost = 8

// Sorts some positions that are below `end`, and drops the repeats. If there are many, it makes a
// pass over all that could be there instead, since a sort would take longer than the steps pay for.
fn sort_distinct(edit positions: List<Size>, end: Size) {
  proved require every position in positions { position < end }
  claim never panics
  claim every position: Size { positions.has(position) == (old positions).has(position) }

  if positions.size <= end / sorting_cost {
    positions.sort()
    positions.dedup()
    return
  }

  var is_there = List.filled(end, false)
  for at, position in positions {
    invariant every each in 0..end { is_there[each] == positions[..at].has(each) }

    is_there[position] = true
  }

  positions.clear()
  for position in 0..end {
    invariant every each: Size { positions.has(each) == (each < position and is_there[each]) }

    if is_there[position] { positions.push(position) }
  }
}

// Returns none if every constraint passes on the nearest shades.
fn Search.next_fork(edit self, edit board: Board) -> Fork? {
  proved require @is_in_range(), every constraint in @constraints { board.enforced.has(constraint) }
  proved require board.limits().are_live(board.problem, board.enforced)
  claim never panics
  claim @is_in_range()
  claim match result {
    some(fork) => @may_take(fork, board)
    none => every constraint in @constraints { board.problem.passes(constraint, board.nearest) }
  }

  claim board.steps >= old board.steps

  while @decided < @constraints.size {
    constraint = @constraints[@decided]
    @decided += 1
    board.spend(1)
    if board.sides[constraint] == :either and board.problem.constraints[constraint] is :pair(pair) {
      return side_fork(board, constraint, pair, @lean)
    }
  }

  spec first = @failing_at
  for done in 0..@constraints.size {
    invariant @constraints.is_empty()
      or @failing_at
        == if first + done < @constraints.size {
          first + done
        } else {
          first + done - @constraints.size
        }

    invariant every at, each in @constraints {
      if first <= at < first + done or at < first + done - @constraints.size {
        board.problem.passes(each, board.nearest)
      }
    }

    constraint = @constraints[@failing_at]
    if not board.passes(constraint) {
      proof failing_live_constraint_is_open(board, constraint)
      if @goal == :any_repair
          and board.problem.constraints[constraint].translucent_text(board.nearest) is some(text) {
        return bold_fork(board, constraint, text)
      }

      return near_fork(board, constraint)
    }

    @failing_at = (@failing_at + 1) % @constraints.size
  }

  none
}

// Call this after going back to a pair's other side. If neither side was possible, the fault is in
// an earlier choice, and taking this pair first from now on finds that choice without trying every
// combination of those in between.
fn Search.reconsider_sides(edit self, edit board: Board, pair: Size, is_stuck: Bool) {
  proved require @constraints.has(pair)
  claim never panics
  claim is_permutation(@constraints, old @constraints)
    and @decided == 0
    and board.steps >= old board.steps

  at = @constraints.find(pair) else panic("a side was chosen for a pair outside the search")
  board.spend(at)

  // Only the constraints before it move, since those are all that the steps pay for.
  if is_stuck { @constraints[..at + 1].rotate_right(1) }

  @decided = 0
}

// With no lean, dark text stays dark if it can.
fn side_fork(board: Board, constraint: Size, pair: Pair, lean: Side) -> Fork {
  proved require constraint < board.problem.constraints.size,
    has_known_colors(pair, board.spans.size)
  claim result.first is :side(first, _)
    and first == constraint
    and result.second is :side(second, _)
    and second == constraint
  claim every palette: List<Color> {
    if board.problem.passes(constraint, palette) { result.admits(board.problem, palette) }
  } by {
    holding_has_a_side(board.problem.constraints[constraint], palette, board.problem.weights)
  }

  (lighter, darker) = (Choice.side(constraint, :lighter), Choice.side(constraint, :darker))
  if lean == :lighter
      or (lean == :either and pair.has_lighter_text(board.nearest, board.problem.weights)) {
    Fork { first: lighter, second: darker }
  } else {
    Fork { first: darker, second: lighter }
  }
}

// Settles the color that's in the most constraints, and near its given shade if it can. The colors
// that it's paired with then follow by narrowing.
fn near_fork(board: Board, constraint: Size) -> Fork {
  proved require board.has_open_color(constraint)
  claim never panics

  color = open_colors(board, constraint).max_by(each => board.constraints_of[each].size)
    else all_settled()
  Span { low, high } = board.spans[color]
  halves(color, board.spans[color], board.nearest_shade(color) <= (low + high) / 2)
}

// Translucent text shifts with its background, so the bounds on its contrast are loose, and shades
// that only just fail take long to rule out. This heads for the most contrast instead.
fn bold_fork(board: Board, pair: Size, text: Size) -> Fork {
  proved require board.has_open_color(pair)
  claim never panics

  color = open_colors(board, pair).first() else all_settled()
  is_text = color == text
  halves(color, board.spans[color], is_text == (board.sides[pair] == :darker))
}

fn open_colors(board: Board, constraint: Size) -> List<Size> {
  board.problem.colors_of[constraint].filter(
    color => board.spans[color].low < board.spans[color].high
  )
}

fn all_settled() -> never {
  panic("narrowing kept a failing constraint whose colors were all settled")
}

fn halves(color: Size, span: Span, is_darker_first: Bool) -> Fork {
  middle = (span.low + span.high) / 2
  darker = Choice.span(color, Span { ..span, high: middle })
  lighter = Choice.span(color, Span { ..span, low: middle + 1 })
  if is_darker_first {
    Fork { first: darker, second: lighter }
  } else {
    Fork { first: lighter, second: darker }
  }
}
