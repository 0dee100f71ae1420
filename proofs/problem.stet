// Why a problem's pairs can stand in for the caller's.

part of problem

pub proof fn judges_as_the_caller_does(problem: Problem, pairs: [Pair], palette: [Color]) {
  require problem.stands_for(problem.given, problem.shades, pairs, problem.weights),
    problem.can_become(palette)
  claim every at in 0..pairs.size {
    problem.passes(at, palette) == is_readable(pairs[at], palette, problem.weights)
  }

  prove every color in 0..palette.size { palette[color].alpha == problem.given[color].alpha } by {
    unfold are_ever_lighter(problem.shades[color])
  }

  prove every at in 0..pairs.size {
    problem.passes(at, palette) == is_readable(pairs[at], palette, problem.weights)
  } by {
    unseen_layers_are_ignored(problem.pairs[at], pairs[at], problem.given, palette, problem.weights)
  }
}

pub proof fn only_its_colors_matter(problem: Problem, pair: Size, a: [Color], b: [Color]) {
  require problem.can_become(a), problem.can_become(b), problem.passes(pair, a)
  require every color in problem.colors_of[pair] { a[color] == b[color] }
  claim problem.passes(pair, b)

  seen = problem.pairs[pair]
  unfold are_changeable_colors(problem.colors_of[pair], seen, problem.shades)
  unfold problem.can_become(a)
  unfold problem.can_become(b)
  prove a[seen.text] == b[seen.text]
  prove every layer in seen.backgrounds { a[layer] == b[layer] }
  passing_has_a_side(seen, a, problem.weights)
  passing_has_a_side(seen, b, problem.weights)
  wider_bounds_pass(seen, :either, b, a, a, b, problem.weights)
}
