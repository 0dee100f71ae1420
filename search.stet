// A branch and bound search for shades that pass every enforced pair.
//
// It first decides which side of each pair is the lighter one. That's the hard part: once it's
// decided, narrowing alone shows whether opaque pairs can pass. Then, while some pair fails on the
// nearest shades, it halves the span of one of that pair's colors.

import ./board { Board, Choice, Limits, Span, nearest_is_made_of_shades }
import ./color { Color }
import ./problem { Problem, only_its_colors_matter }

part proofs/search

pub type Goal =
  // Stop at the first shades that pass.
  | any_repair
  // The free colors pass as they are. Find the nearest shades that do, or the best in the time.
  | nearer_repair

pub type Outcome = found | impossible | out_of_steps

// A choice that was made, and the one to try if it leads nowhere.
data Fork { first: Choice, second: Choice }

type Search {
  goal: Goal,
  // The pairs that the free colors are in. Those that were hard to settle move to the front.
  pairs: List<Size>,
  // The pairs before this position have their sides.
  decided: Size = 0,
  // Where a failing pair was last seen, and so where to look first for the next.
  failing_at: Size = 0,
  // The choices that are still to be tried, each with the mark to go back to.
  untried: List<(Size, Choice)> = [],
}

// Looks for shades of the `free` colors that pass all of their enforced pairs, while the other
// colors stay as they are. If it finds none, the free colors stay as they are too.
pub fn search(edit board: Board, free: [Size], goal: Goal, max_steps: Int) -> Outcome {
  proved require board.is_at_rest(), every color in free { color < board.spans.size }
  proved require every pair in board.enforced {
    board.problem.passes(pair, board.nearest) or has_any_of(board.problem, pair, free)
  }

  claim board.is_at_rest()
  claim if result == :found { board.is_repaired() } else { board.nearest == old board.nearest }
  claim every color in 0..board.spans.size {
    free.has(color) or board.nearest[color] == (old board.nearest)[color]
  }

  last_step = board.steps + max_steps
  var best = free.map(color => board.nearest_shade(color)), outcome = Outcome.impossible
  var to_beat = if goal == :nearer_repair { board.distance } else { Int.max_value() }
  var state = Search { goal, pairs: pairs_with(board, free) }
  for color in free { board.spend(1 + board.pairs_of[color].size) }

  for at, color in free {
    invariant has_released(board, old board, free[..at])

    board.release(color)
  }

  for pair in state.pairs { board.review(pair) }
  start = board.mark()
  spec widest = board.limits()
  spec var best_palette = old board.nearest
  proof nearest_is_made_of_shades(old board)

  var is_possible = board.narrow(last_step)
  loop {
    invariant board.is_narrowed() and board.limits().keeps_settled(widest)
    invariant start <= board.mark() and board.limits_at(start) == widest
    invariant state.is_in_range()
      and are_pairs_with(state.pairs, board.problem, board.enforced, free)
    invariant state.can_go_back(board, start, widest)
    invariant is_pick(best_palette, best, free, old board)
    invariant if outcome == :found {
      board.problem.is_repair(board.enforced, best_palette)
    } else {
      best_palette == old board.nearest
    }

    if board.steps > last_step {
      if outcome != :found { outcome = :out_of_steps }
      break
    }

    if not is_possible or board.distance >= to_beat {
      (mark, choice) = state.untried.pop() else break
      board.undo(mark)
      board.suppose(choice)
      is_possible = board.narrow(last_step)
      if choice is :side(pair, _) { state.reconsider_sides(edit board, pair, not is_possible) }
    } else if state.next_fork(edit board) is some(fork) {
      state.untried.push((board.mark(), fork.second))
      board.suppose(fork.first)
      is_possible = board.narrow(last_step)
    } else {
      best = free.map(color => board.nearest_shade(color))
      spec best_palette = board.nearest
      proof other_pairs_still_pass(board, old board, free, state.pairs)
      (outcome, to_beat) = (:found, board.distance)
      board.spend(free.size)
      if goal == :any_repair { break }
    }
  }

  board.undo(start)
  for at, color in free {
    invariant every each in 0..board.spans.size {
      if free[..at].has(each) or not free.has(each) {
        board.spans[each].is_settled() and board.nearest[each] == best_palette[each]
      }
    }

    board.hold(color, best[at])
  }

  prove board.nearest == best_palette
  outcome
}

// Returns the enforced pairs that have any of the colors, in the caller's order.
fn pairs_with(board: Board, colors: [Size]) -> List<Size> {
  proved require every color in colors { color < board.spans.size }
  claim are_pairs_with(result, board.problem, board.enforced, colors)

  var pairs = List<Size>()
  for at, color in colors {
    invariant are_pairs_with(pairs, board.problem, board.enforced, colors[..at])

    pairs.extend(board.pairs_of[color])
  }

  pairs.sort()
  pairs.dedup()
  pairs
}

// Returns none if every pair passes on the nearest shades.
fn Search.next_fork(edit self, edit board: Board) -> Fork? {
  proved require @is_in_range(), every pair in @pairs { board.enforced.has(pair) }
  claim @is_in_range()
  claim match result {
    some(fork) => @may_suppose(fork.first, board.problem, board.limits())
      and @may_suppose(fork.second, board.problem, board.limits())
    none => every pair in @pairs { board.problem.passes(pair, board.nearest) }
  }

  while @decided < @pairs.size {
    pair = @pairs[@decided]
    @decided += 1
    board.spend(1)
    if board.sides[pair] == :either { return side_fork(board, pair) }
  }

  spec first = @failing_at
  for done in 0..@pairs.size {
    invariant @pairs.is_empty()
      or @failing_at
        == if first + done < @pairs.size { first + done } else { first + done - @pairs.size }
    invariant every at, each in @pairs {
      if first <= at < first + done or at < first + done - @pairs.size {
        board.problem.passes(each, board.nearest)
      }
    }

    pair = @pairs[@failing_at]
    if not board.passes(pair) {
      is_bold =
        @goal == :any_repair and not board.nearest[board.problem.pairs[pair].text].is_opaque()
      return if is_bold { bold_fork(board, pair) } else { near_fork(board, pair) }
    }

    @failing_at = (@failing_at + 1) % @pairs.size
  }

  none
}

// Call this after going back to a pair's other side. If neither side was possible, the fault is in
// an earlier choice, and taking this pair first from now on finds that choice without trying every
// combination of those in between.
fn Search.reconsider_sides(edit self, edit board: Board, pair: Size, is_stuck: Bool) {
  proved require @pairs.has(pair)
  claim is_permutation(@pairs, old @pairs) and @decided == 0

  at = @pairs.find(pair) else panic("a side was chosen for a pair outside the search")
  board.spend(at)
  if is_stuck {
    @pairs.remove(at)
    @pairs.insert(0, pair)
  }

  @decided = 0
}

// Dark text stays dark if it can.
fn side_fork(board: Board, pair: Size) -> Fork {
  (lighter, darker) = (Choice.side(pair, :lighter), Choice.side(pair, :darker))
  if board.has_lighter_text(pair) {
    Fork { first: lighter, second: darker }
  } else {
    Fork { first: darker, second: lighter }
  }
}

// Settles the color that's in the most pairs, and near its given shade if it can. The colors that
// it's paired with then follow by narrowing.
fn near_fork(board: Board, pair: Size) -> Fork {
  color = open_colors(board, pair).max_by(each => board.pairs_of[each].size) else all_settled()
  Span { low, high } = board.spans[color]
  halves(color, board.spans[color], board.nearest_shade(color) <= (low + high) / 2)
}

// Translucent text shifts with its background, so the bounds on its contrast are loose, and shades
// that only just fail take long to rule out. This heads for the most contrast instead.
fn bold_fork(board: Board, pair: Size) -> Fork {
  color = open_colors(board, pair).first() else all_settled()
  is_text = color == board.problem.pairs[pair].text
  halves(color, board.spans[color], is_text == (board.sides[pair] == :darker))
}

fn open_colors(board: Board, pair: Size) -> List<Size> {
  board.problem.colors_of[pair].filter(color => board.spans[color].low < board.spans[color].high)
}

fn all_settled() -> never {
  panic("narrowing kept a failing pair whose colors were all settled")
}

fn halves(color: Size, span: Span, is_darker_first: Bool) -> Fork {
  middle = (span.low + span.high) / 2
  darker = Choice.span(color, Span { ..span, high: middle })
  lighter = Choice.span(color, Span { ..span, low: middle + 1 })
  if is_darker_first {
    Fork { first: darker, second: lighter }
  } else {
    Fork { first: lighter, second: darker }
  }
}
