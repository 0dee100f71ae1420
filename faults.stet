// Finds out which pairs stand in the way of a repair, and why.

import ./board { Board }
import ./color { Color }
import ./design { Design }
import ./listing { Reason, Unmet }
import ./pair { Pair }
import ./problem { Problem, headroom_moves_the_same_colors, judges_as_the_caller_does }
import ./rescue { is_rising, rescue_by_one_shift, rescue_each_by_one_shift, rescue_together }
import ./rules {
  Request, are_failing, fails_impossible, has_headroom, is_listed, is_readable, is_well_formed,
  keeps_spacings, passes_unlisted, rescues_unlisted,
}
import ./search { Outcome }
import ./spacing { Gap }

part proofs/faults

// Rescues as many as it can of the pairs that are left, and lists the others with their reasons.
pub fn find_faults(
  edit board: Board,
  left: [Size],
  pairs: [Pair],
  gaps: [Gap],
  design: ProofOnly<Design>,
  last_step: Size,
) -> List<Unmet> {
  spec given = (old board).problem.given
  spec weights = (old board).problem.weights
  spec request = Request { given, pairs, design, weights, headroom: (old board).problem.headroom }

  proved require board.problem.models(pairs, design, gaps), has_only_left(left, pairs, board)
  proved require is_well_formed(board.problem.given, pairs, board.problem.weights)
  claim never panics
  claim if result.is_empty() {
    has_only_left([], pairs, board)
  } else {
    request.is_truly_refused(result, other => {
      board.problem.can_become(other) and keeps_spacings(other, given, pairs, design, weights)
    })
  }

  var unmet = list_unrescued(edit board, left, pairs, last_step)
  proof listing_is_true(board, unmet, pairs, design, gaps)

  strict = board.problem
  if strict.headroom > 0.0 and unmet.any(each => each.reason == :impossible) {
    problem = Problem.new(strict.given, strict.shades, pairs, gaps, strict.weights, headroom: 0.0)
    proof headroom_moves_the_same_colors(strict, problem, pairs, design, gaps)
    proof judges_as_the_caller_does(problem, pairs, design, gaps, given)
    proof judges_as_the_caller_does(problem, pairs, design, gaps, board.nearest)
    var plain = board.carried_to(problem)
    blame_headroom(edit plain, edit unmet, last_step)
    proof blame_is_true(plain.problem, unmet, pairs, design, gaps)
  }

  unmet
}

// Taking the pairs one at a time shows which are at fault. Here a pair is impossible if it can't
// have its headroom.
fn list_unrescued(edit board: Board, left: [Size], pairs: [Pair], last_step: Size) -> List<Unmet> {
  proved require has_only_left(left, pairs, board)
  proved require is_well_formed(board.problem.given, pairs, board.problem.weights)
  claim never panics
  claim accounts_for(result, [], pairs, board)

  // The easy ones go first, so that they aren't listed just because the hard ones used up the
  // steps.
  hard = rescue_each_by_one_shift(edit board, left, last_step)

  var unmet = List<Unmet>()
  for at, pair in hard {
    invariant accounts_for(unmet, hard[at..], pairs, board)
    invariant unmet.is_empty() or (at > 0 and unmet[unmet.size - 1].pair <= hard[at - 1])

    reason: Reason = match rescue_together(edit board, [pair], last_step) {
      :found => continue
      :impossible => :impossible
      :out_of_steps => :out_of_steps
    }

    contrast = pairs[pair].contrast(board.problem.given, board.problem.weights)
    unmet.push(Unmet { pair, contrast, reason })
  }

  unmet
}

// A pair isn't impossible if only the headroom is in its way. So each that was found so is tried
// again, on a board that asks for no headroom, and whose shades pass all that isn't listed.
fn blame_headroom(edit board: Board, edit unmet: [Unmet], last_step: Size) {
  proved require board.is_at_rest(), board.enforced.is_empty()
  proved require repairs_all_but(unmet, board.problem, board.nearest)
  proved require every each in unmet {
    each.reason != :no_headroom
      and each.pair < board.problem.constraints.size
      and not board.problem.passes(each.pair, board.problem.given)
  }

  claim never panics
  claim lists_the_same(unmet, old unmet)
  claim every pair: Int { is_listed(pair, unmet) == is_listed(pair, old unmet) }

  claim every each in unmet { is_true_of(each, unmet, board.problem) }

  listed = Set.of(unmet.map(each => each.pair))
  for constraint in 0..board.problem.constraints.size {
    invariant every each: Size {
      board.enforced.has(each) == (each < constraint and not is_listed(each, unmet))
    }

    if not listed.has(constraint) { board.enforce(constraint) }
  }

  spec kept = board.enforced
  prove every palette: List<Color> {
    board.problem.is_repair(kept, palette) == repairs_all_but(unmet, board.problem, palette)
  }

  for at in 0..unmet.size {
    invariant board.is_repaired() and board.enforced == kept
    invariant lists_the_same(unmet, old unmet)
    invariant every later in at..unmet.size { unmet[later].reason == (old unmet)[later].reason }
    invariant every done in 0..at { is_true_of(unmet[done], old unmet, board.problem) }

    if unmet[at].reason != :impossible { continue }

    unmet[at].reason = match try_out(edit board, unmet[at].pair, last_step) {
      :found => :no_headroom
      :impossible => :impossible
      :out_of_steps => :out_of_steps
    }
  }
}

// Finds out whether a pair can pass along with those that are enforced, and doesn't enforce it.
fn try_out(edit board: Board, pair: Size, last_step: Size) -> Outcome {
  proved require board.is_repaired(), pair < board.problem.constraints.size
  proved require not board.problem.passes(pair, board.problem.given)
  claim never panics
  claim board.is_repaired() and board.enforced == old board.enforced
  claim if result == :found { board.problem.passes(pair, board.nearest) }
  claim if result == :impossible {
    every palette: List<Color> {
      if board.problem.is_repair(board.enforced, palette) {
        not board.problem.passes(pair, palette)
      }
    }
  }

  is_easy = rescue_by_one_shift(edit board, pair, last_step)
  outcome = if is_easy { Outcome.found } else { rescue_together(edit board, [pair], last_step) }
  if outcome == :found { board.waive(pair) }

  outcome
}
