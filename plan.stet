// Decides which searches to run, and shares the caller's steps among them.

import ./board { Board }
import ./budget { brief_length, halfway_to, share_of }
import ./color { Color, Weights }
import ./design { Design }
import ./listing { Reason, Unmet }
import ./pair { Headroom, Pair, Side }
import ./problem {
  Problem, are_shades_for, failing_colors_may_move, gaps_pass_as_given,
  headroom_moves_the_same_colors, is_made_of, judges_as_the_caller_does, links_as_the_caller_does,
  only_its_colors_matter,
}
import ./refine { refine }
import ./restack { restack }
import ./rules {
  Request, are_failing, fails_impossible, has_headroom, is_listed, is_readable, is_sound_design,
  is_well_formed, keeps_spacings, leaves_unlinked_colors, passes_unlisted, rescues_unlisted,
}
import ./search { Outcome, differs_only_in, search }
import ./spacing { Gap }

part proofs/plan

// Either the shade to use for each color, or the pairs that stand in the way.
pub type Plan = use_shades(List<Color>) | unmet(List<Unmet>)

spec fn is_rising(positions: [Size]) -> Bool {
  every later in 0..positions.size {
    every earlier in 0..later { positions[earlier] < positions[later] }
  }
}

pub fn plan(
  palette: [Color],
  shades: [List<Color>],
  pairs: [Pair],
  design: Design,
  weights: Weights,
  last_step: Size,
  headroom: Headroom,
) -> Plan {
  spec request = Request { given: palette, pairs, design, weights, headroom }

  proved require is_well_formed(palette, pairs, weights), is_sound_design(design, palette, pairs)
  proved require are_shades_for(shades, palette), design.locks(shades, palette)
  claim never panics
  claim if result is :use_shades(repaired) {
    is_made_of(repaired, shades)
      and every pair in pairs { has_headroom(pair, repaired, palette, weights, headroom) }
  }

  claim if result is :use_shades(repaired) {
    keeps_spacings(repaired, palette, pairs, design, weights)
      and leaves_unlinked_colors(repaired, palette, pairs, design, weights)
  }

  claim if result is :unmet(unmet) {
    request.is_truly_refused(unmet, other => {
      is_made_of(other, shades) and keeps_spacings(other, palette, pairs, design, weights)
    })
  }

  gaps = design.gaps(palette, pairs, weights)
  var board = Board.new(Problem.new(palette, shades, pairs, gaps, weights, headroom))
  var failing = List<Size>()
  proof judges_as_the_caller_does(board.problem, pairs, design, gaps, palette)
  for at, pair in pairs {
    invariant every each in 0..at { board.enforced.has(each) != failing.has(each) }
    invariant every each in board.enforced { each < at }
    invariant is_rising(failing)
      and every each in failing { each < at and not is_readable(pairs[each], palette, weights) }

    if pair.passes(palette, weights) { board.enforce(at) } else { failing.push(at) }
  }

  // The gaps hold as given, and they're never waived.
  proof gaps_pass_as_given(board.problem, pairs, design, gaps)
  for gap in pairs.size..board.problem.constraints.size {
    invariant every each in 0..gap { board.enforced.has(each) != failing.has(each) }
    invariant board.is_repaired()

    board.enforce(gap)
  }

  left = satisfy_all(edit board, failing, last_step)
  if not left.is_empty() {
    // Taking the pairs one at a time shows which are at fault. The easy ones go first, so that they
    // aren't listed just because the hard ones used up the steps.
    hard = satisfy_easy(edit board, left, last_step)

    var unmet = List<Unmet>()
    for at, pair in hard {
      invariant every each in 0..pairs.size {
        board.enforced.has(each) == not (hard[at..].has(each) or is_listed(each, unmet))
      }

      invariant every gap in pairs.size..board.problem.constraints.size { board.enforced.has(gap) }
      invariant every each in unmet { each.reason != :no_headroom }
      invariant unmet.is_empty()
        or (are_failing(unmet, palette, pairs, weights)
          and at > 0
          and unmet[unmet.size - 1].pair <= hard[at - 1])
      invariant every other: List<Color> {
        if board.problem.is_repair(board.enforced, other) {
          every each in unmet {
            each.reason != :impossible or not board.problem.passes(each.pair, other)
          }
        }
      }

      reason: Reason = match satisfy(edit board, [pair], last_step) {
        :found => continue
        :impossible => :impossible
        :out_of_steps => :out_of_steps
      }

      unmet.push(Unmet { pair, contrast: pairs[pair].contrast(palette, weights), reason })
    }

    proof listing_is_true(board, unmet, pairs, design, gaps)
    if headroom > 0.0 and unmet.any(each => each.reason == :impossible) {
      problem = Problem.new(palette, shades, pairs, gaps, weights)
      proof headroom_moves_the_same_colors(board.problem, problem, pairs, design, gaps)
      proof judges_as_the_caller_does(problem, pairs, design, gaps, palette)
      proof judges_as_the_caller_does(problem, pairs, design, gaps, board.nearest)
      var plain = board.carried_to(problem)
      blame_headroom(edit plain, edit unmet, last_step)
      proof blame_is_true(plain.problem, unmet, pairs, design, gaps)
    }

    if not unmet.is_empty() { return :unmet(unmet) }
  }

  refine(edit board, last_step)
  proof judges_as_the_caller_does(board.problem, pairs, design, gaps, board.nearest)
  proof links_as_the_caller_does(board.problem, pairs, design, gaps, board.nearest)
  :use_shades(board.nearest)
}

// The steps in the first round, which are enough for an ordinary theme of any size.
const first_round = 4_000_000
const first_round_per_constraint = 400

// Each round is this many times as long as the one before.
const round_growth = 4

// A round is only run if the steps that are left would pay for more than this many like it. The
// short rounds then take under a sixth of the steps in all, and leave the rest for the last.
const rounds_to_spare = 8

// Tries to enforce all of these pairs, and returns those that are left.
//
// A search that's going nowhere uses whatever steps it's given. So every way to a repair is tried
// in a short round, and then in ever longer ones, and the caller's limit only sets the last. That
// one gets most of the steps.
fn satisfy_all(edit board: Board, pairs: [Size], last_step: Size) -> List<Size> {
  proved require is_rising(pairs)
  proved require board.is_repaired(), every pair in pairs { pair < board.problem.constraints.size }
  proved require every pair in pairs { not board.problem.passes(pair, board.problem.given) }
  claim never panics
  claim terminates
  claim enforces_all_but(result, pairs, board, old board)

  // Counting more constraints than the steps could pay for would only risk an overflow.
  constraints = min(board.problem.constraints.size, last_step / first_round_per_constraint)
  var left = copy pairs, round = first_round + first_round_per_constraint * constraints
  while round < (last_step - board.steps) / rounds_to_spare {
    decreases last_step - round
    invariant enforces_all_but(left, pairs, board, old board) and round > 0

    end_of_round = board.steps + round
    match satisfy(edit board, left, end_of_round) {
      :found => return []
      :impossible => return left
      :out_of_steps => {}
    }

    left = satisfy_in_turn(edit board, left, end_of_round)
    if left.is_empty() { return [] }

    round *= round_growth
  }

  if satisfy(edit board, left, last_step) == :found { [] } else { left }
}

// Enforces the easy pairs, and then the others as far as the first that it can't. Returns the rest.
fn satisfy_in_turn(edit board: Board, pairs: [Size], last_step: Size) -> List<Size> {
  proved require is_rising(pairs)
  proved require board.is_repaired(), every pair in pairs { pair < board.problem.constraints.size }
  proved require every pair in pairs { not board.problem.passes(pair, board.problem.given) }
  claim never panics
  claim enforces_all_but(result, pairs, board, old board)

  hard = satisfy_easy(edit board, pairs, last_step)
  for at, pair in hard {
    invariant enforces_all_but(hard[at..], pairs, board, old board)

    if satisfy(edit board, [pair], last_step) != :found { return hard[at..] }
  }

  []
}

// A pair isn't impossible if only the headroom is in its way. So each that was found so is tried
// again, on a board that asks for no headroom, and whose shades pass all that isn't listed.
fn blame_headroom(edit board: Board, edit unmet: [Unmet], last_step: Size) {
  proved require board.is_at_rest(), board.enforced.is_empty()
  proved require repairs_all_but(unmet, board.problem, board.nearest)
  proved require every each in unmet {
    each.reason != :no_headroom
      and each.pair < board.problem.constraints.size
      and not board.problem.passes(each.pair, board.problem.given)
  }

  claim never panics
  claim lists_the_same(unmet, old unmet)
  claim every pair: Int { is_listed(pair, unmet) == is_listed(pair, old unmet) }

  claim every each in unmet { is_true_of(each, unmet, board.problem) }

  listed = Set.of(unmet.map(each => each.pair))
  for constraint in 0..board.problem.constraints.size {
    invariant every each: Size {
      board.enforced.has(each) == (each < constraint and not is_listed(each, unmet))
    }

    if not listed.has(constraint) { board.enforce(constraint) }
  }

  spec kept = board.enforced
  prove every palette: List<Color> {
    board.problem.is_repair(kept, palette) == repairs_all_but(unmet, board.problem, palette)
  }

  for at in 0..unmet.size {
    invariant board.is_repaired() and board.enforced == kept
    invariant lists_the_same(unmet, old unmet)
    invariant every later in at..unmet.size { unmet[later].reason == (old unmet)[later].reason }
    invariant every done in 0..at { is_true_of(unmet[done], old unmet, board.problem) }

    if unmet[at].reason != :impossible { continue }

    unmet[at].reason = match try_out(edit board, unmet[at].pair, last_step) {
      :found => :no_headroom
      :impossible => :impossible
      :out_of_steps => :out_of_steps
    }
  }
}

// Finds out whether a pair can pass along with those that are enforced, and doesn't enforce it.
fn try_out(edit board: Board, pair: Size, last_step: Size) -> Outcome {
  proved require board.is_repaired(), pair < board.problem.constraints.size
  proved require not board.problem.passes(pair, board.problem.given)
  claim never panics
  claim board.is_repaired() and board.enforced == old board.enforced
  claim if result == :found { board.problem.passes(pair, board.nearest) }
  claim if result == :impossible {
    every palette: List<Color> {
      if board.problem.is_repair(board.enforced, palette) {
        not board.problem.passes(pair, palette)
      }
    }
  }

  is_easy = satisfy_simply(edit board, pair, last_step)
  outcome = if is_easy { Outcome.found } else { satisfy(edit board, [pair], last_step) }
  if outcome == :found { board.waive(pair) }

  outcome
}

// Enforces pairs that fail as given, if they can pass along with those that are enforced already.
fn satisfy(edit board: Board, pairs: [Size], last_step: Size) -> Outcome {
  proved require board.is_repaired(), every pair in pairs { pair < board.problem.constraints.size }
  proved require every pair in pairs { not board.problem.passes(pair, board.problem.given) }
  claim never panics
  claim board.is_repaired()
  claim board.enforced
    == if result == :found { old board.enforced + pairs } else { old board.enforced }
  claim if result == :impossible {
    every palette: List<Color> { not board.problem.is_repair(board.enforced + pairs, palette) }
  }

  // No search would look at a pair whose colors are all locked.
  if pairs.any(pair => board.problem.colors_of[pair].is_empty()) {
    proof fixed_pair_has_no_repair(board.problem, board.enforced + pairs)
    return :impossible
  }

  if board.steps >= last_step { return :out_of_steps }

  for at, pair in pairs {
    invariant board.enforced == old board.enforced + pairs[..at]

    board.enforce(pair)
  }

  prove every pair in pairs { board.problem.is_movable(pair) } by {
    failing_colors_may_move(board.problem, pair)
  }

  free = board.linked_colors(pairs.flat_map(pair => board.problem.colors_of[pair]))
  prove every pair in pairs { free.has(board.problem.colors_of[pair][0]) }
  proof linked_colors_are_enough(board, free)
  outcome = search_each_way(edit board, pairs, free, last_step)
  if outcome == :out_of_steps and board.problem.has_gaps() and skim(edit board, free, last_step) {
    return :found
  }

  if outcome != :found {
    for at, pair in reverse pairs {
      invariant board.enforced == old board.enforced + pairs[..at]

      board.waive(pair)
    }
  }

  outcome
}

// Brief searches are only run if a full one would be as long as this many of them. The three then
// take under a fifth of the steps that are left.
const brief_searches_to_spare = 8

// On several tints, ruling out one side of a pair can take all of the steps, though the other side
// passes at once. So if they're cheap enough, brief searches first try the text as it is, all light
// and all dark. Nested panels are then restacked, which a longer search is no match for.
fn search_each_way(edit board: Board, pairs: [Size], free: [Size], last_step: Size) -> Outcome {
  proved require board.is_at_rest(), board.problem.may_move_all(free)
  proved require every pair in pairs { board.problem.is_movable(pair) }
  proved require every pair in board.enforced {
    board.problem.passes(pair, board.nearest)
      or (pairs.has(pair) and board.problem.depends_on_any(pair, free))
  }

  claim never panics
  claim board.is_at_rest()
  claim if result == :found { board.is_repaired() } else { board.nearest == old board.nearest }
  claim if result == :impossible {
    every palette: List<Color> {
      if board.problem.is_repair(board.enforced, palette) {
        not differs_only_in(free, palette, board.nearest)
      }
    }
  }

  if board.steps >= last_step { return :out_of_steps }

  halfway = halfway_to(board, last_step)
  brief = brief_length(board, free, halfway)
  is_cheap = board.steps + brief_searches_to_spare * brief <= halfway
  for lean in Side.all {
    if not is_cheap { break }

    outcome = search(edit board, free, :any_repair, board.steps + brief, lean)
    if outcome != :out_of_steps { return outcome }
    if board.steps >= last_step { return :out_of_steps }
  }

  if pairs.max_by(pair => board.problem.spaced_levels[pair]) is some(pair)
      and board.problem.is_nested(pair) {
    if restack(edit board, pair, pairs, halfway_to(board, last_step)) { return :found }
    if board.steps >= last_step { return :out_of_steps }
  }

  search(edit board, free, :any_repair, halfway_to(board, last_step))
}

// Each coarse search gets one part in this many of the steps that are left. All 18 of them then
// take about a quarter.
const skim_parts = 64

// A gap's bounds are loose while its surfaces share several open colors, so a search can spend all
// of its steps on shades that only just fail. Coarser searches get past those. Returns whether one
// found a repair.
fn skim(edit board: Board, free: [Size], last_step: Size) -> Bool {
  proved require board.is_at_rest(), board.problem.may_move_all(free)
  proved require every constraint in board.enforced {
    board.problem.passes(constraint, board.nearest)
      or board.problem.depends_on_any(constraint, free)
  }

  claim never panics
  claim board.is_at_rest()
  claim if result { board.is_repaired() } else { board.nearest == old board.nearest }

  for lean in Side.all {
    for grain in [128, 64, 32, 16, 8, 4] {
      if board.steps >= last_step { return false }

      end_of_skim = share_of(board, last_step, skim_parts)
      if search(edit board, free, :any_repair, end_of_skim, lean, grain) == :found { return true }
    }
  }

  false
}

// Enforces each pair that a shift of one color repairs, and returns the others.
fn satisfy_easy(edit board: Board, pairs: [Size], last_step: Size) -> List<Size> {
  proved require is_rising(pairs)
  proved require board.is_repaired(), every pair in pairs { pair < board.problem.constraints.size }
  proved require every pair in pairs { not board.problem.passes(pair, board.problem.given) }
  claim never panics
  claim enforces_all_but(result, pairs, board, old board)

  var hard = List<Size>()
  for at, pair in pairs {
    invariant every each: Size {
      board.enforced.has(each)
        == ((old board.enforced).has(each) or (pairs[..at].has(each) and not hard.has(each)))
    }

    invariant is_rising(hard) and every each in hard { pairs[..at].has(each) }

    if not satisfy_simply(edit board, pair, last_step) { hard.push(pair) }
  }

  hard
}

// Enforces a pair if that takes a shift of just one of its colors.
fn satisfy_simply(edit board: Board, pair: Size, last_step: Size) -> Bool {
  proved require board.is_repaired(), pair < board.problem.constraints.size
  proved require not board.problem.passes(pair, board.problem.given)
  claim never panics
  claim board.is_repaired()
  claim board.enforced == if result { old board.enforced + [pair] } else { old board.enforced }

  board.enforce(pair)
  proof failing_colors_may_move(board.problem, pair)
  for color in board.problem.colors_of[pair].sorted_by(each => board.constraints_of[each].size) {
    if board.steps >= last_step { break }
    if search(edit board, [color], :any_repair, halfway_to(board, last_step)) == :found {
      return true
    }
  }

  board.waive(pair)
  false
}
