// The words for what a board has ruled out, now and at each earlier mark.

part of board

pub spec data Limits { spans: List<Span>, sides: List<Side> }

pub spec fn Board.limits(self) -> Limits { Limits { spans: @spans, sides: @sides } }

// The limits that `undo` would go back to.
pub spec fn Board.limits_at(self, mark: Int) -> Limits { @limits().rewound(@trail, mark) }

spec fn Limits.rewound(self, trail: [Choice], mark: Int) -> Limits {
  decreases trail.size

  if trail.size <= max(mark, 0) { return self }
  @after(trail[trail.size - 1]).rewound(trail[..trail.size - 1], mark)
}

pub spec fn Limits.after(self, choice: Choice) -> Limits {
  match choice {
    :span(color, span) if color < @spans.size => Limits {
      ..self,
      spans: @spans.with_item_at(color, span),
    }
    :side(constraint, side) if constraint < @sides.size => Limits {
      ..self,
      sides: @sides.with_item_at(constraint, side),
    }
    else => self
  }
}

pub spec fn Choice.fits(self, problem: Problem) -> Bool {
  match self {
    :span(color, span) => color < problem.shades.size and span.high < problem.shades[color].size
    :side(constraint, _) => constraint < problem.constraints.size
  }
}

pub spec fn Span.is_settled(self) -> Bool { @low == @high }

// The colors that had one shade left still have it.
pub spec fn Limits.keeps_settled(self, earlier: Limits) -> Bool {
  @spans.size == earlier.spans.size and every color in 0..@spans.size {
    if earlier.spans[color].is_settled() { @spans[color] == earlier.spans[color] }
  }
}

// It can go back to wherever the earlier board could.
pub spec fn Board.remembers(self, earlier: Board) -> Bool {
  @trail.size >= earlier.trail.size
    and every mark in 0..earlier.trail.size + 1 { @limits_at(mark) == earlier.limits_at(mark) }
}

pub spec fn Board.follows(self, earlier: Board) -> Bool {
  @remembers(earlier) and @limits().keeps_settled(earlier.limits())
}

pub spec fn Board.is_narrowed(self) -> Bool { @pending.size == 0 }

// Between searches, each color is held to one shade, nothing is supposed, and no color has moved
// without a reason.
pub spec fn Board.is_at_rest(self) -> Bool {
  @is_narrowed()
    and (every span in @spans { span.is_settled() })
    and every side in @sides { side == :either }
    and every at, color in @nearest { @problem.may_move(at) or color == @problem.given[at] }
}

// The nearest shades also pass every enforced constraint.
pub spec fn Board.is_repaired(self) -> Bool {
  @is_at_rest() and @problem.is_repair(@enforced, @nearest)
}

spec fn constraints_with_color(problem: Problem, constraints: [Size], color: Int) -> [Size] {
  opaque

  claim every constraint in result {
    constraints.has(constraint) and problem.depends_on(constraint, color)
  }

  claim every constraint in constraints {
    if problem.depends_on(constraint, color) { result.has(constraint) }
  }

  constraints.filter(constraint => problem.depends_on(constraint, color))
}

proof fn one_more_constraint(problem: Problem, constraints: [Size], constraint: Size) {
  require constraint < problem.constraints.size
  claim has_no_repeats(problem.colors_of[constraint])
  claim every color in 0..problem.given.size {
    constraints_with_color(problem, constraints + [constraint], color)
      == if problem.colors_of[constraint].has(color) {
        constraints_with_color(problem, constraints, color) + [constraint]
      } else {
        constraints_with_color(problem, constraints, color)
      }
  }
}

pub proof fn nearest_is_made_of_shades(board: Board) {
  claim board.problem.can_become(board.nearest)
}

// A palette passes every enforced constraint, and hasn't been ruled out.
pub spec fn Board.admits(self, palette: [Color]) -> Bool {
  @limits().admit(@problem, @enforced, palette)
}

pub spec fn Limits.admit(self, problem: Problem, enforced: [Size], palette: [Color]) -> Bool {
  opaque

  claim if result { problem.is_repair(enforced, palette) }

  problem.is_repair(enforced, palette)
    and (every color, span in @spans { span.has(problem.rank(color, palette)) })
    and every constraint, side in @sides { is_on_side(problem, constraint, side, palette) }
}

pub spec fn Choice.admits(self, problem: Problem, palette: [Color]) -> Bool {
  match self {
    :span(color, span) => span.has(problem.rank(color, palette))
    :side(constraint, side) => is_on_side(problem, constraint, side, palette)
  }
}

spec fn is_on_side(problem: Problem, constraint: Int, side: Side, palette: [Color]) -> Bool {
  side == :either
    or (0 <= constraint < problem.constraints.size
      and problem.constraints[constraint].passes_between(side, palette, palette, problem.weights))
}

spec fn Span.has(self, shade: Int) -> Bool { @low <= shade <= @high }

spec fn is_between(shade: Int, from: Int, to: Int) -> Bool {
  min(from, to) <= shade <= max(from, to)
}

proof fn span_bounds_a_shade(problem: Problem, color: Size, span: Span, palette: [Color]) {
  require Choice.span(color, span).fits(problem),
    problem.can_become(palette),
    span.has(problem.rank(color, palette))
  claim palette[color].is_as_light_as(problem.shades[color][span.low])
  claim problem.shades[color][span.high].is_as_light_as(palette[color])
}

proof fn spans_bound_a_repair(board: Board, constraint: Size, palette: [Color]) {
  require board.admits(palette), board.enforced.has(constraint)
  claim board.problem.constraints[constraint].passes_between(
    board.sides[constraint],
    palette,
    palette,
    board.problem.weights,
  ) by {
    holding_has_a_side(board.problem.constraints[constraint], palette, board.problem.weights)
  }

  claim every color in 0..board.spans.size {
    palette[color].is_as_light_as(board.darkest[color])
      and board.lightest[color].is_as_light_as(palette[color])
  }
}

// Every color of the constraints that have been seen is among the linked ones.
spec fn Board.has_followed(self) -> Bool {
  @problem.may_move_all(@linked.marked)
    and every constraint in @seen.marked { @problem.depends_only_on(constraint, @linked.marked) }
}

// If each of a constraint's colors has just one shade left, the constraint passes with those.
pub spec fn Limits.is_live(self, problem: Problem, constraint: Size) -> Bool {
  opaque
  every palette: List<Color> {
    if @force(problem, constraint, palette) { problem.passes(constraint, palette) }
  }
}

pub spec fn Limits.force(self, problem: Problem, constraint: Size, palette: [Color]) -> Bool {
  problem.can_become(palette) and every color, span in @spans {
    if problem.depends_on(constraint, color) {
      span.is_settled() and problem.rank(color, palette) == span.low
    }
  }
}

pub spec fn Limits.are_live(self, problem: Problem, constraints: [Size]) -> Bool {
  every constraint in constraints { @is_live(problem, constraint) }
}

// A constraint is live, or else the next `narrow` will look at it.
pub spec fn Board.is_watched(self, constraint: Size) -> Bool {
  (constraint < @is_pending.size and @is_pending[constraint])
    or @limits().is_live(@problem, constraint)
}

pub spec fn Board.keeps_watch(self, earlier: Board) -> Bool {
  every constraint in @enforced {
    if earlier.is_watched(constraint) { @is_watched(constraint) }
  }
}

proof fn settled_bounds_are_exact(board: Board, constraint: Size) {
  spec problem = board.problem

  require constraint < problem.constraints.size
  require problem.constraints[constraint].passes_between(
    board.sides[constraint],
    board.darkest,
    board.lightest,
    problem.weights,
  )

  claim board.limits().is_live(problem, constraint)

  prove every palette: List<Color> {
    if board.limits().force(problem, constraint, palette) { problem.passes(constraint, palette) }
  } by {
    wider_bounds_hold(
      problem.constraints[constraint],
      board.sides[constraint],
      palette,
      board.darkest,
      board.lightest,
      palette,
      problem.weights,
    )
    holding_has_a_side(problem.constraints[constraint], palette, problem.weights)
  }
}

pub proof fn passing_constraint_is_live(board: Board, constraint: Size) {
  require board.problem.passes(constraint, board.nearest)
  claim board.limits().is_live(board.problem, constraint)

  prove every palette: List<Color> {
    if board.limits().force(board.problem, constraint, palette) {
      board.problem.passes(constraint, palette)
    }
  } by {
    only_its_colors_matter(board.problem, constraint, board.nearest, palette)
  }
}

pub spec fn Board.has_open_color(self, constraint: Size) -> Bool {
  constraint < @problem.constraints.size
    and any color in @problem.colors_of[constraint] { not @spans[color].is_settled() }
}

pub proof fn failing_live_constraint_is_open(board: Board, constraint: Size) {
  require constraint < board.problem.constraints.size,
    board.limits().is_live(board.problem, constraint),
    not board.problem.passes(constraint, board.nearest)
  claim board.has_open_color(constraint)
}

spec fn distance_between(given: [Color], palette: [Color]) -> Int {
  claim 0 <= result <= 3 * 255 * 255 * given.size

  if given.size == 0 or palette.size == 0 { return 0 }
  given[0].squared_distance(palette[0]) + distance_between(given[1..], palette[1..])
}

proof fn one_color_moves(given: [Color], palette: [Color], at: Size, color: Color) {
  require at < given.size, given.size == palette.size
  claim distance_between(given, palette.with_item_at(at, color))
    == distance_between(given, palette)
      + given[at].squared_distance(color)
      - given[at].squared_distance(palette[at])

  if at > 0 { one_color_moves(given[1..], palette[1..], at - 1, color) }
}

pub spec fn Board.has_worked_since(self, earlier: Board) -> Bool {
  @steps > earlier.steps or @steps == most_steps
}

pub spec fn Board.steps_left(self, last_step: Int) -> Int { max(last_step + 1 - @steps, 0) }
