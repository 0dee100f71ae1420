// Why a problem's constraints can stand in for the caller's pairs and design, and which colors they
// link.

part of problem

pub spec fn Problem.models(self, pairs: [Pair], design: Design, gaps: [Gap]) -> Bool {
  opaque

  claim if result { @constraints.size >= pairs.size }

  @stands_for(@given, @shades, pairs, gaps, @weights)
    and are_gaps_for(gaps, @given, @weights)
    and design.locks(@shades, @given)
    and design.is_kept_by(gaps, @given, pairs, @weights)
    and design.links_all_of(gaps, @given, pairs, @weights)
}

pub proof fn judges_as_the_caller_does(
  problem: Problem,
  pairs: [Pair],
  design: Design,
  gaps: [Gap],
  palette: List<Color>,
) {
  require problem.models(pairs, design, gaps), problem.can_become(palette)
  claim every at in 0..pairs.size {
    problem.passes(at, palette)
      == has_headroom(pairs[at], palette, problem.given, problem.weights, problem.headroom)
  } by {
    if problem.constraints[at] is :pair(seen) {
      unseen_layers_are_ignored(
        seen,
        pairs[at],
        problem.given,
        palette,
        problem.weights,
        problem.headroom,
      )
    }
  }

  claim keeps_spacings(palette, problem.given, pairs, design, problem.weights)
    == every at in pairs.size..problem.constraints.size { problem.passes(at, palette) }

  prove has_same_opacities(palette, problem.given)
  prove every at, gap in gaps {
    problem.passes(pairs.size + at, palette) == gap.holds(palette, problem.weights)
  }

  prove every at in pairs.size..problem.constraints.size {
    problem.passes(at, palette) == gaps[at - pairs.size].holds(palette, problem.weights)
  }
}

pub proof fn gaps_pass_as_given(problem: Problem, pairs: [Pair], design: Design, gaps: [Gap]) {
  require problem.models(pairs, design, gaps)
  claim every at in pairs.size..problem.constraints.size { problem.passes(at, problem.given) }
}

pub proof fn only_its_colors_matter(problem: Problem, constraint: Size, a: [Color], b: [Color]) {
  require problem.can_become(a), problem.can_become(b), problem.passes(constraint, a)
  require every color in problem.colors_of[constraint] { a[color] == b[color] }
  claim problem.passes(constraint, b)

  holding_has_a_side(problem.constraints[constraint], a, problem.weights)
  holding_has_a_side(problem.constraints[constraint], b, problem.weights)
  wider_bounds_hold(problem.constraints[constraint], :either, b, a, a, b, problem.weights)
}

pub proof fn failing_colors_may_move(problem: Problem, constraint: Size) {
  require constraint < problem.constraints.size, not problem.passes(constraint, problem.given)
  claim problem.may_move_all(problem.colors_of[constraint])
}

pub proof fn paired_colors_may_move(problem: Problem, color: Size) {
  require problem.may_move(color)
  claim every constraint in 0..problem.constraints.size {
    if problem.depends_on(constraint, color) { problem.may_move_all(problem.colors_of[constraint]) }
  }
}

pub proof fn constraints_are_movable(problem: Problem, colors: [Size]) {
  require problem.may_move_all(colors)
  claim every color in colors {
    every constraint in 0..problem.constraints.size {
      if problem.depends_on(constraint, color) { problem.is_movable(constraint) }
    }
  } by {
    paired_colors_may_move(problem, color)
  }
}

pub proof fn links_as_the_caller_does(
  problem: Problem,
  pairs: [Pair],
  design: Design,
  gaps: [Gap],
  palette: [Color],
) {
  require problem.models(pairs, design, gaps)
  require palette.size == problem.given.size,
    every at, color in palette { problem.may_move(at) or color == problem.given[at] }
  claim leaves_unlinked_colors(palette, problem.given, pairs, design, problem.weights)

  judges_as_the_caller_does(problem, pairs, design, gaps, problem.given)
  gaps_pass_as_given(problem, pairs, design, gaps)
  prove every at, pair in pairs {
    every color in problem.colors_of[at] { could_affect(color, pair, problem.given, design) }
  }

  prove every at in pairs.size..problem.constraints.size {
    every color in problem.colors_of[at] {
      gaps[at - pairs.size].has(color) and is_free(color, problem.given, design)
    }
  }

  prove every group: List<Size> {
    if is_apart(group, problem.given, pairs, design, problem.weights) { problem.is_apart(group) }
  }
}

// A headroom changes neither what fails as given nor what's linked to it.
pub proof fn headroom_moves_the_same_colors(
  strict: Problem,
  plain: Problem,
  pairs: [Pair],
  design: Design,
  gaps: [Gap],
) {
  require strict.models(pairs, design, gaps), plain.models(pairs, design, gaps)
  require plain.given == strict.given,
    plain.shades == strict.shades,
    identical(plain.weights, strict.weights)
  claim every color in 0..strict.given.size {
    if strict.may_move(color) { plain.may_move(color) }
  }

  judges_as_the_caller_does(strict, pairs, design, gaps, strict.given)
  gaps_pass_as_given(strict, pairs, design, gaps)
  judges_as_the_caller_does(plain, pairs, design, gaps, plain.given)
  prove every at in 0..strict.constraints.size {
    every color: Size {
      strict.constraints[at].has(color) == plain.constraints[at].has(color)
    }
  }

  prove every at in 0..strict.constraints.size {
    every color: Size {
      strict.colors_of[at].has(color) == plain.colors_of[at].has(color)
    }
  }

  prove every group: List<Size> {
    if plain.is_apart(group) { strict.is_apart(group) }
  }
}
