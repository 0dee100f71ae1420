// Takes a theme through each stage of a repair.

import ./board { Board }
import ./color { Color, Weights }
import ./design { Design }
import ./faults { find_faults, has_only_left }
import ./listing { Unmet }
import ./pair { Headroom, Pair }
import ./problem {
  Problem, are_shades_for, gaps_pass_as_given, is_made_of, judges_as_the_caller_does,
  links_as_the_caller_does,
}
import ./refine { refine }
import ./rescue { is_rising, rescue_in_rounds }
import ./rules {
  Request, has_headroom, is_readable, is_sound_design, is_well_formed, keeps_spacings,
  leaves_unlinked_colors,
}

// Either the shade to use for each color, or the pairs that stand in the way.
pub type Plan = use_shades(List<Color>) | unmet(List<Unmet>)

// Looks for a repair among these shades. It's given each different pair once, so the positions in
// its `Unmet`s are among those, and aren't yet the caller's.
pub fn plan(
  palette: [Color],
  shades: [List<Color>],
  pairs: [Pair],
  design: Design,
  weights: Weights,
  last_step: Size,
  headroom: Headroom,
) -> Plan {
  spec request = Request { given: palette, pairs, design, weights, headroom }

  proved require is_well_formed(palette, pairs, weights), is_sound_design(design, palette, pairs)
  proved require are_shades_for(shades, palette), design.locks(shades, palette)
  claim never panics
  claim if result is :use_shades(repaired) {
    is_made_of(repaired, shades)
      and every pair in pairs { has_headroom(pair, repaired, palette, weights, headroom) }
  }

  claim if result is :use_shades(repaired) {
    keeps_spacings(repaired, palette, pairs, design, weights)
      and leaves_unlinked_colors(repaired, palette, pairs, design, weights)
  }

  claim if result is :unmet(unmet) {
    request.is_truly_refused(unmet, other => {
      is_made_of(other, shades) and keeps_spacings(other, palette, pairs, design, weights)
    })
  }

  gaps = design.gaps(palette, pairs, weights)
  var board = Board.new(Problem.new(palette, shades, pairs, gaps, weights, headroom))
  proof judges_as_the_caller_does(board.problem, pairs, design, gaps, palette)
  proof gaps_pass_as_given(board.problem, pairs, design, gaps)

  failing = enforce_what_passes(edit board, pairs)
  left = rescue_in_rounds(edit board, failing, last_step)
  unmet = find_faults(edit board, left, pairs, gaps, proof_only(design), last_step)
  if not unmet.is_empty() { return :unmet(unmet) }

  refine(edit board, last_step)

  // Every constraint is enforced by now, so the gaps hold along with the pairs.
  prove every each in 0..board.problem.constraints.size {
    board.problem.passes(each, board.nearest)
  }

  proof judges_as_the_caller_does(board.problem, pairs, design, gaps, board.nearest)
  proof links_as_the_caller_does(board.problem, pairs, design, gaps, board.nearest)
  :use_shades(board.nearest)
}

// Enforces each constraint that passes as given, and returns the pairs that fail.
fn enforce_what_passes(edit board: Board, pairs: [Pair]) -> List<Size> {
  spec problem = (old board).problem

  proved require board.is_at_rest(), board.enforced.is_empty(), board.nearest == problem.given
  proved require is_well_formed(problem.given, pairs, problem.weights)
  proved require pairs.size <= problem.constraints.size
  proved require every at, pair in pairs {
    problem.passes(at, problem.given) == is_readable(pair, problem.given, problem.weights)
  }

  proved require every gap in pairs.size..problem.constraints.size {
    problem.passes(gap, problem.given)
  }

  claim never panics
  claim has_only_left(result, pairs, board)

  var failing = List<Size>()
  for at, pair in pairs {
    invariant every each in 0..at { board.enforced.has(each) != failing.has(each) }
    invariant every each in board.enforced { each < at }
    invariant is_rising(failing) and every each in failing {
      each < at and not is_readable(pairs[each], problem.given, problem.weights)
    }

    if pair.passes(board.problem.given, board.problem.weights) {
      board.enforce(at)
    } else {
      failing.push(at)
    }
  }

  // The gaps hold as given, and they're never waived.
  for gap in pairs.size..board.problem.constraints.size {
    invariant every each in 0..gap { board.enforced.has(each) != failing.has(each) }
    invariant board.is_repaired()

    board.enforce(gap)
  }

  failing
}
