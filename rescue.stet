// Rescues pairs that fail as given: it finds shades that pass them along with all that a board
// enforces, and then enforces them too. A pair that can't be rescued is left unenforced.
//
// `rescue_together` frees every color that's linked to some pairs, and can show that they're
// impossible. `rescue_by_one_shift` frees one color of one pair, and is quick. The rest choose
// which of those to run on which pairs, and for how long.

import ./board { Board }
import ./budget { brief_length, halfway_to, share_of }
import ./color { Color }
import ./pair { Side }
import ./problem { Problem, failing_colors_may_move, only_its_colors_matter }
import ./restack { restack_to_repair }
import ./search { Outcome, differs_only_in, search }

part proofs/rescue

// The steps in the first round, which are enough for an ordinary theme of any size.
const first_round = 4_000_000
const first_round_per_constraint = 400

// Each round is this many times as long as the one before.
const round_growth = 4

// A round is only run if the steps that are left would pay for more than this many like it. The
// short rounds then take under a sixth of the steps in all, and leave the rest for the last.
const rounds_to_spare = 8

// Tries to rescue all of these pairs, and returns those that are left.
//
// A search that's going nowhere uses whatever steps it's given. So every way to a repair is tried
// in a short round, and then in ever longer ones, and the caller's limit only sets the last. That
// one gets most of the steps.
pub fn rescue_in_rounds(edit board: Board, pairs: [Size], last_step: Size) -> List<Size> {
  proved require is_rising(pairs)
  proved require board.is_repaired(), every pair in pairs { pair < board.problem.constraints.size }
  proved require every pair in pairs { not board.problem.passes(pair, board.problem.given) }
  claim never panics
  claim terminates
  claim enforces_all_but(result, pairs, board, old board)

  // Counting more constraints than the steps could pay for would only risk an overflow.
  constraints = min(board.problem.constraints.size, last_step / first_round_per_constraint)
  var left = copy pairs, round = first_round + first_round_per_constraint * constraints
  while round < (last_step - board.steps) / rounds_to_spare {
    decreases last_step - round
    invariant enforces_all_but(left, pairs, board, old board) and round > 0

    end_of_round = board.steps + round
    match rescue_together(edit board, left, end_of_round) {
      :found => return []
      :impossible => return left
      :out_of_steps => {}
    }

    left = rescue_one_by_one(edit board, left, end_of_round)
    if left.is_empty() { return [] }

    round *= round_growth
  }

  if rescue_together(edit board, left, last_step) == :found { [] } else { left }
}

// Rescues the pairs that take one shift, and then each of the others by itself, as far as the first
// that it can't. Returns the rest.
fn rescue_one_by_one(edit board: Board, pairs: [Size], last_step: Size) -> List<Size> {
  proved require is_rising(pairs)
  proved require board.is_repaired(), every pair in pairs { pair < board.problem.constraints.size }
  proved require every pair in pairs { not board.problem.passes(pair, board.problem.given) }
  claim never panics
  claim enforces_all_but(result, pairs, board, old board)

  hard = rescue_each_by_one_shift(edit board, pairs, last_step)
  for at, pair in hard {
    invariant enforces_all_but(hard[at..], pairs, board, old board)

    if rescue_together(edit board, [pair], last_step) != :found { return hard[at..] }
  }

  []
}

// Rescues all of these pairs or none, by shifting any colors that are linked to them.
pub fn rescue_together(edit board: Board, pairs: [Size], last_step: Size) -> Outcome {
  proved require board.is_repaired(), every pair in pairs { pair < board.problem.constraints.size }
  proved require every pair in pairs { not board.problem.passes(pair, board.problem.given) }
  claim never panics
  claim board.is_repaired()
  claim board.enforced
    == if result == :found { old board.enforced + pairs } else { old board.enforced }
  claim if result == :impossible {
    every palette: List<Color> { not board.problem.is_repair(board.enforced + pairs, palette) }
  }

  // No search would look at a pair whose colors are all locked.
  if pairs.any(pair => board.problem.colors_of[pair].is_empty()) {
    proof fixed_pair_has_no_repair(board.problem, board.enforced + pairs)
    return :impossible
  }

  if board.steps >= last_step { return :out_of_steps }

  for at, pair in pairs {
    invariant board.enforced == old board.enforced + pairs[..at]

    board.enforce(pair)
  }

  prove every pair in pairs { board.problem.is_movable(pair) } by {
    failing_colors_may_move(board.problem, pair)
  }

  free = board.linked_colors(pairs.flat_map(pair => board.problem.colors_of[pair]))
  prove every pair in pairs { free.has(board.problem.colors_of[pair][0]) }
  proof linked_colors_are_enough(board, free)
  outcome = search_each_way(edit board, pairs, free, last_step)
  if outcome == :out_of_steps and board.problem.has_gaps() and skim(edit board, free, last_step) {
    return :found
  }

  if outcome != :found {
    for at, pair in reverse pairs {
      invariant board.enforced == old board.enforced + pairs[..at]

      board.waive(pair)
    }
  }

  outcome
}

// Brief searches are only run if a full one would be as long as this many of them. The three then
// take under a fifth of the steps that are left.
const brief_searches_to_spare = 8

// On several tints, ruling out one side of a pair can take all of the steps, though the other side
// passes at once. So if they're cheap enough, brief searches first try the text as it is, all light
// and all dark. Nested panels are then restacked, which a longer search is no match for.
fn search_each_way(edit board: Board, pairs: [Size], free: [Size], last_step: Size) -> Outcome {
  proved require board.is_at_rest(), board.problem.may_move_all(free)
  proved require every pair in pairs { board.problem.is_movable(pair) }
  proved require every constraint in board.enforced {
    board.problem.passes(constraint, board.nearest)
      or (pairs.has(constraint) and board.problem.depends_on_any(constraint, free))
  }

  claim never panics
  claim board.is_at_rest()
  claim if result == :found { board.is_repaired() } else { board.nearest == old board.nearest }
  claim if result == :impossible {
    every palette: List<Color> {
      if board.problem.is_repair(board.enforced, palette) {
        not differs_only_in(free, palette, board.nearest)
      }
    }
  }

  if board.steps >= last_step { return :out_of_steps }

  halfway = halfway_to(board, last_step)
  brief = brief_length(board, free, halfway)
  if board.steps + brief_searches_to_spare * brief <= halfway {
    for lean in Side.all {
      outcome = search(edit board, free, :any_repair, board.steps + brief, lean)
      if outcome != :out_of_steps { return outcome }
      if board.steps >= last_step { return :out_of_steps }
    }
  }

  if restack_to_repair(edit board, pairs, halfway_to(board, last_step)) { return :found }
  if board.steps >= last_step { return :out_of_steps }

  search(edit board, free, :any_repair, halfway_to(board, last_step))
}

// Each coarse search gets one part in this many of the steps that are left. All 18 of them then
// take about a quarter.
const skim_parts = 64

// A gap's bounds are loose while its surfaces share several open colors, so a search can spend all
// of its steps on shades that only just fail. Coarser searches get past those. Returns whether one
// found a repair.
fn skim(edit board: Board, free: [Size], last_step: Size) -> Bool {
  proved require board.is_at_rest(), board.problem.may_move_all(free)
  proved require every constraint in board.enforced {
    board.problem.passes(constraint, board.nearest)
      or board.problem.depends_on_any(constraint, free)
  }

  claim never panics
  claim board.is_at_rest()
  claim if result { board.is_repaired() } else { board.nearest == old board.nearest }

  for lean in Side.all {
    for grain in [128, 64, 32, 16, 8, 4] {
      if board.steps >= last_step { return false }

      end_of_skim = share_of(board, last_step, skim_parts)
      if search(edit board, free, :any_repair, end_of_skim, lean, grain) == :found { return true }
    }
  }

  false
}

// Rescues each pair that a shift of one color repairs, and returns the others.
pub fn rescue_each_by_one_shift(edit board: Board, pairs: [Size], last_step: Size) -> List<Size> {
  proved require is_rising(pairs)
  proved require board.is_repaired(), every pair in pairs { pair < board.problem.constraints.size }
  proved require every pair in pairs { not board.problem.passes(pair, board.problem.given) }
  claim never panics
  claim enforces_all_but(result, pairs, board, old board)

  var hard = List<Size>()
  for at, pair in pairs {
    invariant every each: Size {
      board.enforced.has(each)
        == ((old board.enforced).has(each) or (pairs[..at].has(each) and not hard.has(each)))
    }

    invariant is_rising(hard) and every each in hard { pairs[..at].has(each) }

    if not rescue_by_one_shift(edit board, pair, last_step) { hard.push(pair) }
  }

  hard
}

// Rescues a pair if that takes a shift of just one of its colors.
pub fn rescue_by_one_shift(edit board: Board, pair: Size, last_step: Size) -> Bool {
  proved require board.is_repaired(), pair < board.problem.constraints.size
  proved require not board.problem.passes(pair, board.problem.given)
  claim never panics
  claim board.is_repaired()
  claim board.enforced == if result { old board.enforced + [pair] } else { old board.enforced }

  board.enforce(pair)
  proof failing_colors_may_move(board.problem, pair)
  for color in board.problem.colors_of[pair].sorted_by(each => board.constraints_of[each].size) {
    if board.steps >= last_step { break }
    if search(edit board, [color], :any_repair, halfway_to(board, last_step)) == :found {
      return true
    }
  }

  board.waive(pair)
  false
}
