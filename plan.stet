// Takes a theme through each stage of a repair.

import ./board { Board }
import ./color { Color, Weights }
import ./design { Design }
import ./listing { Reason, Unmet }
import ./pair { Headroom, Pair }
import ./problem {
  Problem, are_shades_for, gaps_pass_as_given, headroom_moves_the_same_colors, is_made_of,
  judges_as_the_caller_does, links_as_the_caller_does,
}
import ./refine { refine }
import ./rescue {
  is_rising, rescue_by_one_shift, rescue_each_by_one_shift, rescue_in_rounds, rescue_together,
}
import ./rules {
  Request, are_failing, fails_impossible, has_headroom, is_listed, is_readable, is_sound_design,
  is_well_formed, keeps_spacings, leaves_unlinked_colors, passes_unlisted, rescues_unlisted,
}
import ./search { Outcome }
import ./spacing { Gap }

part proofs/plan

// Either the shade to use for each color, or the pairs that stand in the way.
pub type Plan = use_shades(List<Color>) | unmet(List<Unmet>)

pub fn plan(
  palette: [Color],
  shades: [List<Color>],
  pairs: [Pair],
  design: Design,
  weights: Weights,
  last_step: Size,
  headroom: Headroom,
) -> Plan {
  spec request = Request { given: palette, pairs, design, weights, headroom }

  proved require is_well_formed(palette, pairs, weights), is_sound_design(design, palette, pairs)
  proved require are_shades_for(shades, palette), design.locks(shades, palette)
  claim never panics
  claim if result is :use_shades(repaired) {
    is_made_of(repaired, shades)
      and every pair in pairs { has_headroom(pair, repaired, palette, weights, headroom) }
  }

  claim if result is :use_shades(repaired) {
    keeps_spacings(repaired, palette, pairs, design, weights)
      and leaves_unlinked_colors(repaired, palette, pairs, design, weights)
  }

  claim if result is :unmet(unmet) {
    request.is_truly_refused(unmet, other => {
      is_made_of(other, shades) and keeps_spacings(other, palette, pairs, design, weights)
    })
  }

  gaps = design.gaps(palette, pairs, weights)
  var board = Board.new(Problem.new(palette, shades, pairs, gaps, weights, headroom))
  var failing = List<Size>()
  proof judges_as_the_caller_does(board.problem, pairs, design, gaps, palette)
  for at, pair in pairs {
    invariant every each in 0..at { board.enforced.has(each) != failing.has(each) }
    invariant every each in board.enforced { each < at }
    invariant is_rising(failing)
      and every each in failing { each < at and not is_readable(pairs[each], palette, weights) }

    if pair.passes(palette, weights) { board.enforce(at) } else { failing.push(at) }
  }

  // The gaps hold as given, and they're never waived.
  proof gaps_pass_as_given(board.problem, pairs, design, gaps)
  for gap in pairs.size..board.problem.constraints.size {
    invariant every each in 0..gap { board.enforced.has(each) != failing.has(each) }
    invariant board.is_repaired()

    board.enforce(gap)
  }

  left = rescue_in_rounds(edit board, failing, last_step)
  if not left.is_empty() {
    // Taking the pairs one at a time shows which are at fault. The easy ones go first, so that they
    // aren't listed just because the hard ones used up the steps.
    hard = rescue_each_by_one_shift(edit board, left, last_step)

    var unmet = List<Unmet>()
    for at, pair in hard {
      invariant every each in 0..pairs.size {
        board.enforced.has(each) == not (hard[at..].has(each) or is_listed(each, unmet))
      }

      invariant every gap in pairs.size..board.problem.constraints.size { board.enforced.has(gap) }
      invariant every each in unmet { each.reason != :no_headroom }
      invariant unmet.is_empty()
        or (are_failing(unmet, palette, pairs, weights)
          and at > 0
          and unmet[unmet.size - 1].pair <= hard[at - 1])
      invariant every other: List<Color> {
        if board.problem.is_repair(board.enforced, other) {
          every each in unmet {
            each.reason != :impossible or not board.problem.passes(each.pair, other)
          }
        }
      }

      reason: Reason = match rescue_together(edit board, [pair], last_step) {
        :found => continue
        :impossible => :impossible
        :out_of_steps => :out_of_steps
      }

      unmet.push(Unmet { pair, contrast: pairs[pair].contrast(palette, weights), reason })
    }

    proof listing_is_true(board, unmet, pairs, design, gaps)
    if headroom > 0.0 and unmet.any(each => each.reason == :impossible) {
      problem = Problem.new(palette, shades, pairs, gaps, weights)
      proof headroom_moves_the_same_colors(board.problem, problem, pairs, design, gaps)
      proof judges_as_the_caller_does(problem, pairs, design, gaps, palette)
      proof judges_as_the_caller_does(problem, pairs, design, gaps, board.nearest)
      var plain = board.carried_to(problem)
      blame_headroom(edit plain, edit unmet, last_step)
      proof blame_is_true(plain.problem, unmet, pairs, design, gaps)
    }

    if not unmet.is_empty() { return :unmet(unmet) }
  }

  refine(edit board, last_step)
  proof judges_as_the_caller_does(board.problem, pairs, design, gaps, board.nearest)
  proof links_as_the_caller_does(board.problem, pairs, design, gaps, board.nearest)
  :use_shades(board.nearest)
}

// A pair isn't impossible if only the headroom is in its way. So each that was found so is tried
// again, on a board that asks for no headroom, and whose shades pass all that isn't listed.
fn blame_headroom(edit board: Board, edit unmet: [Unmet], last_step: Size) {
  proved require board.is_at_rest(), board.enforced.is_empty()
  proved require repairs_all_but(unmet, board.problem, board.nearest)
  proved require every each in unmet {
    each.reason != :no_headroom
      and each.pair < board.problem.constraints.size
      and not board.problem.passes(each.pair, board.problem.given)
  }

  claim never panics
  claim lists_the_same(unmet, old unmet)
  claim every pair: Int { is_listed(pair, unmet) == is_listed(pair, old unmet) }

  claim every each in unmet { is_true_of(each, unmet, board.problem) }

  listed = Set.of(unmet.map(each => each.pair))
  for constraint in 0..board.problem.constraints.size {
    invariant every each: Size {
      board.enforced.has(each) == (each < constraint and not is_listed(each, unmet))
    }

    if not listed.has(constraint) { board.enforce(constraint) }
  }

  spec kept = board.enforced
  prove every palette: List<Color> {
    board.problem.is_repair(kept, palette) == repairs_all_but(unmet, board.problem, palette)
  }

  for at in 0..unmet.size {
    invariant board.is_repaired() and board.enforced == kept
    invariant lists_the_same(unmet, old unmet)
    invariant every later in at..unmet.size { unmet[later].reason == (old unmet)[later].reason }
    invariant every done in 0..at { is_true_of(unmet[done], old unmet, board.problem) }

    if unmet[at].reason != :impossible { continue }

    unmet[at].reason = match try_out(edit board, unmet[at].pair, last_step) {
      :found => :no_headroom
      :impossible => :impossible
      :out_of_steps => :out_of_steps
    }
  }
}

// Finds out whether a pair can pass along with those that are enforced, and doesn't enforce it.
fn try_out(edit board: Board, pair: Size, last_step: Size) -> Outcome {
  proved require board.is_repaired(), pair < board.problem.constraints.size
  proved require not board.problem.passes(pair, board.problem.given)
  claim never panics
  claim board.is_repaired() and board.enforced == old board.enforced
  claim if result == :found { board.problem.passes(pair, board.nearest) }
  claim if result == :impossible {
    every palette: List<Color> {
      if board.problem.is_repair(board.enforced, palette) {
        not board.problem.passes(pair, palette)
      }
    }
  }

  is_easy = rescue_by_one_shift(edit board, pair, last_step)
  outcome = if is_easy { Outcome.found } else { rescue_together(edit board, [pair], last_step) }
  if outcome == :found { board.waive(pair) }

  outcome
}
