// Why a problem's pairs can stand in for the caller's, and which colors they link.

part of problem

pub proof fn judges_as_the_caller_does(problem: Problem, pairs: [Pair], palette: [Color]) {
  require problem.stands_for(problem.given, problem.shades, pairs, problem.weights),
    problem.can_become(palette)
  claim every at in 0..pairs.size {
    problem.passes(at, palette) == is_readable(pairs[at], palette, problem.weights)
  }

  prove every at in 0..pairs.size {
    problem.passes(at, palette) == is_readable(pairs[at], palette, problem.weights)
  } by {
    if problem.constraints[at] is :pair(seen) {
      unseen_layers_are_ignored(seen, pairs[at], problem.given, palette, problem.weights)
    }
  }
}

pub proof fn only_its_colors_matter(problem: Problem, constraint: Size, a: [Color], b: [Color]) {
  require problem.can_become(a), problem.can_become(b), problem.passes(constraint, a)
  require every color in problem.colors_of[constraint] { a[color] == b[color] }
  claim problem.passes(constraint, b)

  holding_has_a_side(problem.constraints[constraint], a, problem.weights)
  holding_has_a_side(problem.constraints[constraint], b, problem.weights)
  wider_bounds_hold(problem.constraints[constraint], :either, b, a, a, b, problem.weights)
}

pub proof fn failing_colors_may_move(problem: Problem, constraint: Size) {
  require constraint < problem.constraints.size, not problem.passes(constraint, problem.given)
  claim problem.may_move_all(problem.colors_of[constraint])
}

pub proof fn paired_colors_may_move(problem: Problem, color: Size) {
  require problem.may_move(color)
  claim every constraint in 0..problem.constraints.size {
    if problem.depends_on(constraint, color) { problem.may_move_all(problem.colors_of[constraint]) }
  }
}

pub proof fn links_as_the_caller_does(problem: Problem, pairs: [Pair], palette: [Color]) {
  require problem.stands_for(problem.given, problem.shades, pairs, problem.weights),
    are_shades_for(problem.shades, problem.given)
  require palette.size == problem.given.size,
    every at, color in palette { problem.may_move(at) or color == problem.given[at] }
  claim leaves_unlinked_colors(palette, problem.given, pairs, problem.weights)

  judges_as_the_caller_does(problem, pairs, problem.given)
  prove every at, pair in pairs {
    every color in problem.colors_of[at] { could_affect(color, pair, problem.given) }
  }
}
