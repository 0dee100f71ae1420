// The words for what a board has ruled out, now and at each earlier mark.

part of board

pub spec data Limits { spans: List<Span>, sides: List<Side> }

pub spec fn Board.limits(self) -> Limits { Limits { spans: @spans, sides: @sides } }

// The limits that `undo` would go back to.
pub spec fn Board.limits_at(self, mark: Int) -> Limits { @limits().rewound(@trail, mark) }

spec fn Limits.rewound(self, trail: [Choice], mark: Int) -> Limits {
  decreases trail.size

  if trail.size <= max(mark, 0) { return self }
  @after(trail[trail.size - 1]).rewound(trail[..trail.size - 1], mark)
}

pub spec fn Limits.after(self, choice: Choice) -> Limits {
  match choice {
    :span(color, span) if color < @spans.size => Limits {
      ..self,
      spans: @spans.with_item_at(color, span),
    }
    :side(pair, side) if pair < @sides.size => Limits {
      ..self,
      sides: @sides.with_item_at(pair, side),
    }
    else => self
  }
}

pub spec fn Choice.fits(self, problem: Problem) -> Bool {
  match self {
    :span(color, span) => color < problem.shades.size and span.high < problem.shades[color].size
    :side(pair, _) => pair < problem.pairs.size
  }
}

pub spec fn Span.is_settled(self) -> Bool { @low == @high }

// The colors that had one shade left still have it.
pub spec fn Limits.keeps_settled(self, earlier: Limits) -> Bool {
  @spans.size == earlier.spans.size and every color in 0..@spans.size {
    if earlier.spans[color].is_settled() { @spans[color] == earlier.spans[color] }
  }
}

// It can go back to wherever the earlier board could.
pub spec fn Board.remembers(self, earlier: Board) -> Bool {
  @trail.size >= earlier.trail.size
    and every mark in 0..earlier.trail.size + 1 { @limits_at(mark) == earlier.limits_at(mark) }
}

pub spec fn Board.follows(self, earlier: Board) -> Bool {
  @remembers(earlier) and @limits().keeps_settled(earlier.limits())
}

pub spec fn Board.is_narrowed(self) -> Bool { @pending.size == 0 }

// Between searches, each color is held to one shade, nothing is supposed, and no color has moved
// without a reason.
pub spec fn Board.is_at_rest(self) -> Bool {
  @is_narrowed()
    and (every span in @spans { span.is_settled() })
    and every side in @sides { side == :either }
    and every at, color in @nearest { @problem.may_move(at) or color == @problem.given[at] }
}

// The nearest shades also pass every enforced pair.
pub spec fn Board.is_repaired(self) -> Bool {
  @is_at_rest() and @problem.is_repair(@enforced, @nearest)
}

spec fn pairs_with_color(problem: Problem, pairs: [Size], color: Int) -> [Size] {
  opaque

  claim every pair in result { pairs.has(pair) and problem.depends_on(pair, color) }
  claim every pair in pairs {
    if problem.depends_on(pair, color) { result.has(pair) }
  }

  pairs.filter(pair => problem.depends_on(pair, color))
}

proof fn one_more_pair(problem: Problem, pairs: [Size], pair: Size) {
  require pair < problem.pairs.size
  claim has_no_repeats(problem.colors_of[pair])
  claim every color in 0..problem.given.size {
    pairs_with_color(problem, pairs + [pair], color)
      == if problem.colors_of[pair].has(color) {
        pairs_with_color(problem, pairs, color) + [pair]
      } else {
        pairs_with_color(problem, pairs, color)
      }
  }
}

pub proof fn nearest_is_made_of_shades(board: Board) {
  claim board.problem.can_become(board.nearest)
}

// A palette passes every enforced pair, and hasn't been ruled out.
pub spec fn Board.admits(self, palette: [Color]) -> Bool {
  @limits().admit(@problem, @enforced, palette)
}

pub spec fn Limits.admit(self, problem: Problem, enforced: [Size], palette: [Color]) -> Bool {
  opaque

  claim if result { problem.is_repair(enforced, palette) }

  problem.is_repair(enforced, palette)
    and (every color, span in @spans { span.has(problem.rank(color, palette)) })
    and every pair, side in @sides { is_on_side(problem, pair, side, palette) }
}

pub spec fn Choice.admits(self, problem: Problem, palette: [Color]) -> Bool {
  match self {
    :span(color, span) => span.has(problem.rank(color, palette))
    :side(pair, side) => is_on_side(problem, pair, side, palette)
  }
}

spec fn is_on_side(problem: Problem, pair: Int, side: Side, palette: [Color]) -> Bool {
  side == :either
    or (0 <= pair < problem.pairs.size
      and problem.pairs[pair].passes_between(side, palette, palette, problem.weights))
}

spec fn Span.has(self, shade: Int) -> Bool { @low <= shade <= @high }

spec fn is_between(shade: Int, from: Int, to: Int) -> Bool {
  min(from, to) <= shade <= max(from, to)
}

proof fn span_bounds_a_shade(problem: Problem, color: Size, span: Span, palette: [Color]) {
  require Choice.span(color, span).fits(problem),
    problem.can_become(palette),
    span.has(problem.rank(color, palette))
  claim palette[color].is_as_light_as(problem.shades[color][span.low])
  claim problem.shades[color][span.high].is_as_light_as(palette[color])
}

proof fn spans_bound_a_repair(board: Board, pair: Size, palette: [Color]) {
  require board.admits(palette), board.enforced.has(pair)
  claim board.problem.pairs[pair].passes_between(
    board.sides[pair],
    palette,
    palette,
    board.problem.weights,
  ) by {
    passing_has_a_side(board.problem.pairs[pair], palette, board.problem.weights)
  }

  claim every color in 0..board.spans.size {
    palette[color].is_as_light_as(board.darkest[color])
      and board.lightest[color].is_as_light_as(palette[color])
  }
}

// Every color of these pairs is among the linked ones.
spec fn Board.has_followed(self, pairs: Set<Size>, linked: Set<Size>) -> Bool {
  (every color in linked { @problem.may_move(color) }) and every pair in pairs {
    pair < @problem.pairs.size and every color in @problem.colors_of[pair] { linked.has(color) }
  }
}

spec fn has_grown(set: Set<Size>, earlier: Set<Size>) -> Bool {
  set.size >= earlier.size
    and (every key in earlier { set.has(key) })
    and every at in 0..earlier.size { set.key_at(at) == earlier.key_at(at) }
}

// If each of a pair's colors has just one shade left, the pair passes with those.
pub spec fn Limits.is_live(self, problem: Problem, pair: Size) -> Bool {
  opaque
  every palette: List<Color> {
    if @force(problem, pair, palette) { problem.passes(pair, palette) }
  }
}

pub spec fn Limits.force(self, problem: Problem, pair: Size, palette: [Color]) -> Bool {
  problem.can_become(palette) and every color, span in @spans {
    if problem.depends_on(pair, color) {
      span.is_settled() and problem.rank(color, palette) == span.low
    }
  }
}

pub spec fn Limits.are_live(self, problem: Problem, pairs: [Size]) -> Bool {
  every pair in pairs { @is_live(problem, pair) }
}

// A pair is live, or else the next `narrow` will look at it.
pub spec fn Board.is_watched(self, pair: Size) -> Bool {
  (pair < @is_pending.size and @is_pending[pair]) or @limits().is_live(@problem, pair)
}

pub spec fn Board.keeps_watch(self, earlier: Board) -> Bool {
  every pair in @enforced {
    if earlier.is_watched(pair) { @is_watched(pair) }
  }
}

proof fn settled_bounds_are_exact(board: Board, pair: Size) {
  spec problem = board.problem

  require pair < problem.pairs.size
  require problem.pairs[pair].passes_between(
    board.sides[pair],
    board.darkest,
    board.lightest,
    problem.weights,
  )

  claim board.limits().is_live(problem, pair)

  prove every palette: List<Color> {
    if board.limits().force(problem, pair, palette) { problem.passes(pair, palette) }
  } by {
    wider_bounds_pass(
      problem.pairs[pair],
      board.sides[pair],
      palette,
      board.darkest,
      board.lightest,
      palette,
      problem.weights,
    )
    passing_has_a_side(problem.pairs[pair], palette, problem.weights)
  }
}

pub proof fn passing_pair_is_live(board: Board, pair: Size) {
  require board.problem.passes(pair, board.nearest)
  claim board.limits().is_live(board.problem, pair)

  prove every palette: List<Color> {
    if board.limits().force(board.problem, pair, palette) { board.problem.passes(pair, palette) }
  } by {
    only_its_colors_matter(board.problem, pair, board.nearest, palette)
  }
}

pub spec fn Board.has_open_color(self, pair: Size) -> Bool {
  pair < @problem.pairs.size
    and any color in @problem.colors_of[pair] { not @spans[color].is_settled() }
}

pub proof fn failing_live_pair_is_open(board: Board, pair: Size) {
  require pair < board.problem.pairs.size,
    board.limits().is_live(board.problem, pair),
    not board.problem.passes(pair, board.nearest)
  claim board.has_open_color(pair)
}

spec fn distance_between(given: [Color], palette: [Color]) -> Int {
  claim 0 <= result <= 3 * 255 * 255 * given.size

  if given.size == 0 or palette.size == 0 { return 0 }
  given[0].squared_distance(palette[0]) + distance_between(given[1..], palette[1..])
}

proof fn one_color_moves(given: [Color], palette: [Color], at: Size, color: Color) {
  require at < given.size, given.size == palette.size
  claim distance_between(given, palette.with_item_at(at, color))
    == distance_between(given, palette)
      + given[at].squared_distance(color)
      - given[at].squared_distance(palette[at])

  if at > 0 { one_color_moves(given[1..], palette[1..], at - 1, color) }
}

pub spec fn Board.has_worked_since(self, earlier: Board) -> Bool {
  @steps > earlier.steps or @steps == most_steps
}

pub spec fn Board.steps_left(self, last_step: Int) -> Int { max(last_step + 1 - @steps, 0) }
