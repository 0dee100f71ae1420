// The words for what a board has ruled out, now and at each earlier mark.

part of board

pub spec data Limits { spans: List<Span>, sides: List<Side> }

pub spec fn Board.limits(self) -> Limits { Limits { spans: @spans, sides: @sides } }

// The limits that `undo` would go back to.
pub spec fn Board.limits_at(self, mark: Int) -> Limits { @limits().rewound(@trail, mark) }

spec fn Limits.rewound(self, trail: [Choice], mark: Int) -> Limits {
  decreases trail.size

  if trail.size <= max(mark, 0) { return self }
  @after(trail[trail.size - 1]).rewound(trail[..trail.size - 1], mark)
}

pub spec fn Limits.after(self, choice: Choice) -> Limits {
  match choice {
    :span(color, span) if color < @spans.size => Limits {
      ..self,
      spans: @spans.with_item_at(color, span),
    }
    :side(pair, side) if pair < @sides.size => Limits {
      ..self,
      sides: @sides.with_item_at(pair, side),
    }
    else => self
  }
}

pub spec fn Choice.fits(self, problem: Problem) -> Bool {
  match self {
    :span(color, span) => color < problem.shades.size and span.high < problem.shades[color].size
    :side(pair, _) => pair < problem.pairs.size
  }
}

pub spec fn Span.is_settled(self) -> Bool { @low == @high }

// The colors that had one shade left still have it.
pub spec fn Limits.keeps_settled(self, earlier: Limits) -> Bool {
  @spans.size == earlier.spans.size and every color in 0..@spans.size {
    if earlier.spans[color].is_settled() { @spans[color] == earlier.spans[color] }
  }
}

// It can go back to wherever the earlier board could.
pub spec fn Board.remembers(self, earlier: Board) -> Bool {
  @trail.size >= earlier.trail.size
    and every mark in 0..earlier.trail.size + 1 { @limits_at(mark) == earlier.limits_at(mark) }
}

pub spec fn Board.follows(self, earlier: Board) -> Bool {
  @remembers(earlier) and @limits().keeps_settled(earlier.limits())
}

pub spec fn Board.is_narrowed(self) -> Bool { @pending.size == 0 }

// Between searches, each color is held to one shade, nothing is supposed, and no color has moved
// without a reason.
pub spec fn Board.is_at_rest(self) -> Bool {
  @is_narrowed()
    and (every span in @spans { span.is_settled() })
    and every side in @sides { side == :either }
    and every at, color in @nearest { @problem.may_move(at) or color == @problem.given[at] }
}

// The nearest shades also pass every enforced pair.
pub spec fn Board.is_repaired(self) -> Bool {
  @is_at_rest() and @problem.is_repair(@enforced, @nearest)
}

spec fn pairs_with_color(problem: Problem, pairs: [Size], color: Int) -> [Size] {
  opaque

  claim every pair in result { pairs.has(pair) and problem.depends_on(pair, color) }
  claim every pair in pairs {
    if problem.depends_on(pair, color) { result.has(pair) }
  }

  pairs.filter(pair => problem.depends_on(pair, color))
}

proof fn one_more_pair(problem: Problem, pairs: [Size], pair: Size) {
  require pair < problem.pairs.size
  claim has_no_repeats(problem.colors_of[pair])
  claim every color in 0..problem.given.size {
    pairs_with_color(problem, pairs + [pair], color)
      == if problem.colors_of[pair].has(color) {
        pairs_with_color(problem, pairs, color) + [pair]
      } else {
        pairs_with_color(problem, pairs, color)
      }
  }
}

pub proof fn nearest_is_made_of_shades(board: Board) {
  claim board.problem.can_become(board.nearest)
}

// A palette passes every enforced pair, and hasn't been ruled out.
pub spec fn Board.admits(self, palette: [Color]) -> Bool {
  @limits().admit(@problem, @enforced, palette)
}

pub spec fn Limits.admit(self, problem: Problem, enforced: [Size], palette: [Color]) -> Bool {
  opaque

  claim if result { problem.is_repair(enforced, palette) }

  problem.is_repair(enforced, palette)
    and (every color, span in @spans { span.has(problem.rank(color, palette)) })
    and every pair, side in @sides { is_on_side(problem, pair, side, palette) }
}

pub spec fn Choice.admits(self, problem: Problem, palette: [Color]) -> Bool {
  match self {
    :span(color, span) => span.has(problem.rank(color, palette))
    :side(pair, side) => is_on_side(problem, pair, side, palette)
  }
}

spec fn is_on_side(problem: Problem, pair: Int, side: Side, palette: [Color]) -> Bool {
  side == :either
    or (0 <= pair < problem.pairs.size
      and problem.pairs[pair].passes_between(side, palette, palette, problem.weights))
}

spec fn Span.has(self, shade: Int) -> Bool { @low <= shade <= @high }

spec fn is_between(shade: Int, from: Int, to: Int) -> Bool {
  min(from, to) <= shade <= max(from, to)
}

proof fn span_bounds_a_shade(problem: Problem, color: Size, span: Span, palette: [Color]) {
  require Choice.span(color, span).fits(problem),
    problem.can_become(palette),
    span.has(problem.rank(color, palette))
  claim palette[color].is_as_light_as(problem.shades[color][span.low])
  claim problem.shades[color][span.high].is_as_light_as(palette[color])

  unfold are_ever_lighter(problem.shades[color])
}

proof fn spans_bound_a_repair(board: Board, pair: Size, palette: [Color]) {
  require board.admits(palette), board.enforced.has(pair)
  claim board.problem.pairs[pair].passes_between(
    board.sides[pair],
    palette,
    palette,
    board.problem.weights,
  ) by {
    passing_has_a_side(board.problem.pairs[pair], palette, board.problem.weights)
  }

  claim every color in 0..board.spans.size {
    palette[color].is_as_light_as(board.darkest[color])
      and board.lightest[color].is_as_light_as(palette[color])
  } by {
    span_bounds_a_shade(board.problem, color, board.spans[color], palette)
  }
}

// Every color of these pairs is among the linked ones.
spec fn Board.has_followed(self, pairs: Set<Size>, linked: Set<Size>) -> Bool {
  (every color in linked { @problem.may_move(color) }) and every pair in pairs {
    pair < @problem.pairs.size and every color in @problem.colors_of[pair] { linked.has(color) }
  }
}

spec fn has_grown(set: Set<Size>, earlier: Set<Size>) -> Bool {
  set.size >= earlier.size
    and (every key in earlier { set.has(key) })
    and every at in 0..earlier.size { set.key_at(at) == earlier.key_at(at) }
}
