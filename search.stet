// A branch and bound search for shades that pass every enforced pair.
//
// It first decides which side of each pair is the lighter one. That's the hard part: once it's
// decided, narrowing alone shows whether opaque pairs can pass. Then, while some pair fails on the
// nearest shades, it halves the span of one of that pair's colors.

import ./board { Board, Choice, Span }

pub type Goal =
  // Stop at the first shades that pass.
  | any_repair
  // The free colors pass as they are. Find the nearest shades that do, or the best in the time.
  | nearer_repair

pub type Outcome = found | impossible | out_of_steps

// A choice that was made, and the one to try if it leads nowhere.
data Fork { first: Choice, second: Choice }

type Search {
  goal: Goal,
  // The pairs that the free colors are in. Those that were hard to settle move to the front.
  pairs: List<Size>,
  // The pairs before this position have their sides.
  decided: Size = 0,
  // Where a failing pair was last seen, and so where to look first for the next.
  failing_at: Size = 0,
  // The choices that are still to be tried, each with the mark to go back to.
  untried: List<(Size, Choice)> = [],
}

// Looks for shades of the `free` colors that pass all of their enforced pairs, while the other
// colors stay as they are. If it finds none, the free colors stay as they are too.
pub fn search(edit board: Board, free: [Size], goal: Goal, max_steps: Int) -> Outcome {
  last_step = board.steps + max_steps
  var best = free.map(color => board.nearest_shade(color)), outcome = Outcome.impossible
  var to_beat = if goal == :nearer_repair { board.distance } else { Int.max_value() }
  var state = Search { goal, pairs: pairs_with(board, free) }
  board.spend(free.sum(color => 1 + board.pairs_of[color].size))

  for color in free { board.release(color) }
  for pair in state.pairs { board.review(pair) }
  start = board.mark()

  var is_possible = board.narrow(last_step)
  loop {
    if board.steps > last_step {
      if outcome != :found { outcome = :out_of_steps }
      break
    }

    if not is_possible or board.distance >= to_beat {
      (mark, choice) = state.untried.pop() else break
      board.undo(mark)
      board.suppose(choice)
      is_possible = board.narrow(last_step)
      if choice is :side(pair, _) { state.reconsider_sides(edit board, pair, not is_possible) }
    } else if state.next_fork(edit board) is some(fork) {
      state.untried.push((board.mark(), fork.second))
      board.suppose(fork.first)
      is_possible = board.narrow(last_step)
    } else {
      best = free.map(color => board.nearest_shade(color))
      (outcome, to_beat) = (:found, board.distance)
      board.spend(free.size)
      if goal == :any_repair { break }
    }
  }

  board.undo(start)
  for at, color in free { board.hold(color, best[at]) }
  outcome
}

// Returns the enforced pairs that have any of the colors, in the caller's order.
fn pairs_with(board: Board, colors: [Size]) -> List<Size> {
  var pairs = List<Size>()
  for color in colors { pairs.extend(board.pairs_of[color]) }
  pairs.sort()
  pairs.dedup()
  pairs
}

// Returns none if every pair passes on the nearest shades.
fn Search.next_fork(edit self, edit board: Board) -> Fork? {
  while @decided < @pairs.size {
    pair = @pairs[@decided]
    @decided += 1
    board.spend(1)
    if board.sides[pair] == :either { return side_fork(board, pair) }
  }

  for _ in 0..@pairs.size {
    pair = @pairs[@failing_at]
    if not board.passes(pair) {
      is_bold =
        @goal == :any_repair and not board.nearest[board.problem.pairs[pair].text].is_opaque()
      return if is_bold { bold_fork(board, pair) } else { near_fork(board, pair) }
    }

    @failing_at = (@failing_at + 1) % @pairs.size
  }

  none
}

// Call this after going back to a pair's other side. If neither side was possible, the fault is in
// an earlier choice, and taking this pair first from now on finds that choice without trying every
// combination of those in between.
fn Search.reconsider_sides(edit self, edit board: Board, pair: Size, is_stuck: Bool) {
  at = @pairs.find(pair) else panic("a side was chosen for a pair outside the search")
  board.spend(at)
  if is_stuck {
    @pairs.remove(at)
    @pairs.insert(0, pair)
  }

  @decided = 0
}

// Dark text stays dark if it can.
fn side_fork(board: Board, pair: Size) -> Fork {
  (lighter, darker) = (Choice.side(pair, :lighter), Choice.side(pair, :darker))
  if board.has_lighter_text(pair) {
    Fork { first: lighter, second: darker }
  } else {
    Fork { first: darker, second: lighter }
  }
}

// Settles the color that's in the most pairs, and near its given shade if it can. The colors that
// it's paired with then follow by narrowing.
fn near_fork(board: Board, pair: Size) -> Fork {
  color = open_colors(board, pair).max_by(each => board.pairs_of[each].size) else all_settled()
  Span { low, high } = board.spans[color]
  halves(color, board.spans[color], board.nearest_shade(color) <= (low + high) / 2)
}

// Translucent text shifts with its background, so the bounds on its contrast are loose, and shades
// that only just fail take long to rule out. This heads for the most contrast instead.
fn bold_fork(board: Board, pair: Size) -> Fork {
  color = open_colors(board, pair).first() else all_settled()
  is_text = color == board.problem.pairs[pair].text
  halves(color, board.spans[color], is_text == (board.sides[pair] == :darker))
}

fn open_colors(board: Board, pair: Size) -> List<Size> {
  board.problem.colors_of[pair].filter(color => board.spans[color].low < board.spans[color].high)
}

fn all_settled() -> never {
  panic("narrowing kept a failing pair whose colors were all settled")
}

fn halves(color: Size, span: Span, is_darker_first: Bool) -> Fork {
  middle = (span.low + span.high) / 2
  darker = Choice.span(color, Span { ..span, high: middle })
  lighter = Choice.span(color, Span { ..span, low: middle + 1 })
  if is_darker_first {
    Fork { first: darker, second: lighter }
  } else {
    Fork { first: lighter, second: darker }
  }
}
