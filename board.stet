// The state of a search: which shades each color may still become. A board rules out shades that
// can't be part of any repair, and can undo what it has done.
//
// A later shade is never darker, so the first and last shades that are left bound every brightness
// that a constraint can have. Those bounds are exact when each of its colors has one shade left.

import ./color { Color }
import ./constraint { holding_has_a_side, wider_bounds_hold }
import ./marks { Marks }
import ./pair { Side }
import ./problem { Problem, has_no_repeats, only_its_colors_matter, paired_colors_may_move }

part proofs/board

// Positions in a color's list of shades. Both ends are included.
pub data Span { low: Size, high: Size } where low <= high

pub fn Span.nearest_to(self, shade: Size) -> Size { shade.clamp(@low, @high) }

// One thing that a search may suppose.
pub type Choice = span(color: Size, span: Span) | side(constraint: Size, side: Side)

// The count of steps stops here, which is far past any limit that a caller can set.
pub const most_steps = 1 << 60
type Steps = Int where 0 <= it <= most_steps

pub type Board {
  pub readonly problem: Problem,
  // The constraints that have to pass, oldest first.
  pub readonly enforced: ProofOnly<List<Size>> = proof_only([]),
  // For each color that can change, the constraints with it that are enforced.
  pub readonly constraints_of: List<List<Size>>,

  pub readonly spans: List<Span>,
  pub readonly sides: List<Side>,
  // These three palettes follow the spans. The last has the shades nearest to the given colors.
  darkest: List<Color>,
  lightest: List<Color>,
  pub readonly nearest: List<Color>,
  // The squared distance from `nearest` to the given palette. No repair within the spans is nearer.
  pub readonly distance: i128 = 0,

  // The choices that would undo what has been supposed and inferred, oldest first.
  trail: List<Choice> = [],
  // The constraints to look at again, because one of their colors has lost shades.
  pending: Deque<Size> = Deque(),
  is_pending: List<Bool>,

  // The constraints and the colors that `linked_colors` has reached.
  seen: Marks,
  linked: Marks,

  // How much work has been done. A step is about as much as flattening one pair of opaque colors.
  pub readonly steps: Steps = 0,
}
  claim @spans.size == @problem.given.size and @sides.size == @problem.constraints.size
  claim every color, span in @spans { span.high < @problem.shades[color].size }
  claim @darkest.size == @spans.size
    and @lightest.size == @spans.size
    and @nearest.size == @spans.size
  claim every color, span in @spans {
    @darkest[color] == @problem.shades[color][span.low]
      and @lightest[color] == @problem.shades[color][span.high]
      and @nearest[color] == @problem.shades[color][span.nearest_to(@problem.homes[color])]
  }
  claim every constraint in @enforced { constraint < @problem.constraints.size }
  claim @distance == distance_between(@problem.given, @nearest)
  claim @constraints_of.size == @spans.size
  claim every color in 0..@spans.size {
    @constraints_of[color] == constraints_with_color(@problem, @enforced, color)
  }
  claim every choice in @trail { choice.fits(@problem) }
  claim @seen.room() == @problem.constraints.size and @linked.room() == @spans.size
  claim @is_pending.size == @problem.constraints.size
  claim every constraint in @pending.items() { @enforced.has(constraint) }
  claim every constraint, is_pending in @is_pending {
    if is_pending { @pending.items().has(constraint) }
  }

// Starts with each color held to the shade that it has, and with no constraint enforced.
pub fn Board.new(take problem: Problem) -> Board {
  claim never panics
  claim identical(result.problem, problem) and result.enforced.is_empty()
  claim result.is_at_rest() and result.nearest == problem.given

  Board {
    spans: problem.homes.map(home => Span { low: home, high: home }),
    constraints_of: List.filled(problem.given.size, List<Size>()),
    sides: List.filled(problem.constraints.size, Side.either),
    darkest: problem.given,
    lightest: problem.given,
    nearest: problem.given,
    is_pending: List.filled(problem.constraints.size, false),
    seen: Marks.new(problem.constraints.size),
    linked: Marks.new(problem.given.size),
    problem,
  }
}

// Starts on another problem with the same shades, from the shades and the steps that this board has
// reached. No constraint is enforced.
pub fn Board.carried_to(self, take problem: Problem) -> Board {
  proved require problem.shades == @problem.shades
  proved require every at, color in @nearest { problem.may_move(at) or color == problem.given[at] }
  claim never panics
  claim identical(result.problem, problem) and result.enforced.is_empty()
  claim result.is_at_rest() and result.nearest == @nearest and result.steps == @steps

  var board = Board.new(problem)
  for color in 0..@spans.size {
    invariant every span in board.spans { span.is_settled() }
    invariant every done in 0..color { board.nearest[done] == @nearest[done] }

    board.hold(color, @nearest_shade(color))
  }

  board.steps = @steps
  board
}

pub fn Board.spend(edit self, steps: Size) { @steps = min(@steps + steps, most_steps) }

pub fn Board.enforce(edit self, constraint: Size) {
  proved require constraint < @problem.constraints.size
  claim never panics
  claim @enforced == old @enforced + [constraint]

  proof one_more_constraint(@problem, @enforced, constraint)
  spec before = @constraints_of
  for at, color in @problem.colors_of[constraint] {
    invariant @constraints_of.size == before.size and every each in 0..before.size {
      @constraints_of[each]
        == if @problem.colors_of[constraint][..at].has(each) {
          before[each] + [constraint]
        } else {
          before[each]
        }
    }

    @constraints_of[color].push(constraint)
  }

  @enforced = proof_only(@enforced + [constraint])
}

// Undoes the latest `enforce`.
pub fn Board.waive(edit self, constraint: Size) {
  proved require @is_narrowed(), @enforced.last() == constraint
  claim never panics
  claim @enforced == (old @enforced)[..old @enforced.size - 1]

  spec earlier = @enforced[..@enforced.size - 1]
  prove @enforced == earlier + [constraint]
  proof one_more_constraint(@problem, earlier, constraint)
  spec before = @constraints_of
  for at, color in @problem.colors_of[constraint] {
    invariant @constraints_of.size == before.size and every each in 0..before.size {
      @constraints_of[each]
        == if @problem.colors_of[constraint][..at].has(each) {
          constraints_with_color(@problem, earlier, each)
        } else {
          before[each]
        }
    }

    if @constraints_of[color].pop() != constraint { panic("constraints are waived newest first") }
  }

  @enforced = proof_only(earlier)
}

// Returns some colors, and all that a shift of theirs could force to shift as well.
pub fn Board.linked_colors(edit self, colors: [Size]) -> List<Size> {
  proved require @problem.may_move_all(colors)
  claim never panics
  claim terminates
  claim @problem.may_move_all(result)
  claim every color in colors { result.has(color) }
  claim @problem.is_closed(result, @enforced)

  @seen.clear()
  @linked.clear()
  @linked.add_all(colors)

  var at = 0
  while at < @linked.marked.size {
    decreases @spans.size - at
    invariant 0 <= at <= @linked.marked.size and @has_followed()
    invariant every color in colors { @linked.marked.has(color) }
    invariant every done in 0..at {
      every constraint in @constraints_of[@linked.marked[done]] { @seen.marked.has(constraint) }
    }

    proof pigeonhole_in_range(@linked.marked, color => color, 0, @spans.size)
    @follow(@linked.marked[at])
    at += 1
  }

  prove every color in @linked.marked {
    every constraint in @constraints_of[color] { @seen.marked.has(constraint) }
  }

  prove every constraint in @enforced {
    if @problem.depends_on_any(constraint, @linked.marked) { @seen.marked.has(constraint) }
  }

  @spend(@seen.marked.size)
  @linked.marked
}

// Marks the colors of each of this color's constraints that hasn't been seen yet.
fn Board.follow(edit self, color: Size) {
  proved require @has_followed(), @problem.may_move(color)
  claim never panics
  claim @has_followed() and (old @linked.marked).is_prefix_of(@linked.marked)
  claim every constraint: Size {
    if @constraints_of[color].has(constraint) or (old @seen.marked).has(constraint) {
      @seen.marked.has(constraint)
    }
  }

  proof paired_colors_may_move(@problem, color)
  for constraint in @constraints_of[color] {
    if @seen.add(constraint) { @linked.add_all(@problem.colors_of[constraint]) }
  }
}

pub fn Board.has_moved(self, color: Size) -> Bool {
  proved require color < @spans.size
  claim result == (@nearest[color] != @problem.given[color])

  @nearest_shade(color) != @problem.homes[color]
}

// Returns these colors' share of `distance`.
pub fn Board.distance_of(self, colors: [Size]) -> i128 {
  proved require every color in colors { color < @spans.size }
  claim never panics
  claim result >= 0

  var distance: i128 = 0
  for color in colors {
    distance += @problem.given[color].squared_distance(@nearest[color])
  }

  distance
}

// Returns the position of the shade that's nearest to the given color, of those that are left.
pub fn Board.nearest_shade(self, color: Size) -> Size {
  @spans[color].nearest_to(@problem.homes[color])
}

// Tests a constraint on the nearest shades.
pub fn Board.passes(edit self, constraint: Size) -> Bool {
  proved require constraint < @problem.constraints.size
  claim result == @problem.passes(constraint, @nearest)

  @spend(@problem.constraints[constraint].cost())
  @problem.constraints[constraint].passes(@nearest, @problem.weights)
}

// Lets a color be any of its shades. This and `hold` are for use between searches.
pub fn Board.release(edit self, color: Size) {
  proved require color < @spans.size
  claim @spans
    == (old @spans).with_item_at(color, Span { low: 0, high: @problem.shades[color].size - 1 })

  @set_span(color, Span { low: 0, high: @problem.shades[color].size - 1 })
}

pub fn Board.hold(edit self, color: Size, shade: Size) {
  proved require color < @spans.size, shade < @problem.shades[color].size
  claim @spans == (old @spans).with_item_at(color, Span { low: shade, high: shade })

  @set_span(color, Span { low: shade, high: shade })
}

// Returns a point for `undo` to go back to.
pub fn Board.mark(self) -> Size { @trail.size }

pub fn Board.undo(edit self, mark: Size) {
  proved require mark <= @mark()
  claim never panics
  claim @mark() == mark and @limits() == (old self).limits_at(mark)
  claim every at in 0..mark + 1 { @limits_at(at) == (old self).limits_at(at) }

  while @trail.size > mark and @trail.pop() is some(choice) {
    invariant every at in 0..mark + 1 { @limits_at(at) == (old self).limits_at(at) }

    match choice {
      :span(color, span) => @set_span(color, span)
      :side(constraint, side) => @sides[constraint] = side
    }
  }
}

// Makes a choice, which the next `narrow` draws the consequences of.
pub fn Board.suppose(edit self, choice: Choice) {
  proved require choice.fits(@problem),
    if choice is :side(constraint, _) { @enforced.has(constraint) }
  claim never panics
  claim @limits() == (old self).limits().after(choice)
    and @remembers(old self)
    and @steps >= old @steps
  claim every palette: List<Color> {
    if (old self).admits(palette) and choice.admits(@problem, palette) { @admits(palette) }
  }

  claim match choice {
    :span(color, _) => @constraints_of[color].is_empty() or @has_worked_since(old self)
    :side(_, _) => not @is_narrowed()
  }

  claim @keeps_watch(old self)

  match choice {
    :span(color, span) => {
      @trail.push(:span(color, @spans[color]))
      @set_span(color, span)
      @spend(@constraints_of[color].size)
      prove every constraint in @enforced {
        if (old self).is_watched(constraint) and not @problem.depends_on(constraint, color) {
          @is_watched(constraint)
        }
      }

      for at in 0..@constraints_of[color].size {
        invariant every constraint in @enforced {
          if (old self).is_watched(constraint) {
            @is_watched(constraint) or @constraints_of[color][at..].has(constraint)
          }
        }

        @review(@constraints_of[color][at])
      }
    }
    :side(constraint, side) => {
      @trail.push(:side(constraint, @sides[constraint]))
      @sides[constraint] = side
      @review(constraint)
    }
  }
}

// Has the next `narrow` look at a constraint.
pub fn Board.review(edit self, constraint: Size) {
  proved require @enforced.has(constraint)
  claim @keeps_watch(old self) and @is_watched(constraint)
  claim not @is_narrowed()

  if not @is_pending[constraint] { @pending.push_back(constraint) }
  @is_pending[constraint] = true
}

// Rules out shades until every constraint could pass at both ends of each of its spans. Returns
// false if some constraint can't pass, and also if `steps` goes past `last_step`.
pub fn Board.narrow(edit self, last_step: Int) -> Bool {
  proved require last_step < most_steps
  claim never panics
  claim terminates
  claim @is_narrowed() and @follows(old self)
  claim if result {
    every constraint in @enforced {
      if (old self).is_watched(constraint) { @limits().is_live(@problem, constraint) }
    }
  }

  claim (old self).is_narrowed() or @has_worked_since(old self) or @steps > last_step

  // It rules out no repair, unless it runs out of steps.
  claim @steps >= old @steps
  claim every palette: List<Color> {
    if (old self).admits(palette) { @admits(palette) and (result or @steps > last_step) }
  }

  var is_possible = true
  while @pending.pop_front() is some(constraint) {
    decreases (@steps_left(last_step), @pending.size)
    invariant @follows(old self) and @steps >= old @steps

    // No repair is lost, so a constraint is only found impossible if there was none.
    invariant every palette: List<Color> {
      if (old self).admits(palette) { @admits(palette) and (is_possible or @steps > last_step) }
    }

    invariant @has_worked_since(old self)
      or @steps > last_step
      or (is_possible and @pending.size == old @pending.size)
    invariant if is_possible { @keeps_watch(old self) }

    @is_pending[constraint] = false
    is_possible = is_possible and @steps <= last_step and @narrow_constraint(constraint, last_step)
  }

  is_possible
}

fn Board.narrow_constraint(edit self, constraint: Size, last_step: Int) -> Bool {
  proved require @enforced.has(constraint)
  claim never panics
  claim @follows(old self)
  claim @steps >= old @steps
  claim every palette: List<Color> {
    if (old self).admits(palette) { @admits(palette) and (result or @steps > last_step) }
  }

  claim @has_worked_since(old self)

  claim if result { @keeps_watch(old self) and @is_watched(constraint) }

  if not @could_pass(constraint) { return false }

  for at in 0..@problem.colors_of[constraint].size {
    invariant every palette: List<Color> {
      if (old self).admits(palette) { @admits(palette) }
    }

    color = @problem.colors_of[constraint][at]
    span = @spans[color]
    if span.low == span.high { continue }
    if @steps > last_step { return false }

    low = @first_possible(constraint, color, span.low, span.high) else return false
    high = @first_possible(constraint, color, span.high, low) else return false
    if low != span.low or high != span.high { @suppose(:span(color, Span { low, high })) }
  }

  true
}

// Returns the first of a color's shades with which the constraint could pass, going up or down from
// `from` to `to`. It skips ever longer runs of shades that fail as a whole.
fn Board.first_possible(edit self, constraint: Size, color: Size, from: Size, to: Size) -> Size? {
  proved require @enforced.has(constraint), color < @spans.size
  proved require from < @problem.shades[color].size, to < @problem.shades[color].size
  claim never panics
  claim terminates
  claim if result is some(shade) { is_between(shade, from, to) }
  claim @steps >= old @steps
  claim every palette: List<Color> {
    rank = @problem.rank(color, palette)
    if @admits(palette) and is_between(rank, from, to) {
      result is some(shade) and is_between(rank, shade, to)
    }
  }

  direction = if from <= to { 1 } else { -1 }
  var start: Int = from, left = (to - from).abs() + 1, run = 1
  while left > 0 {
    decreases (left, run)
    invariant 1 <= run and 0 <= left <= (to - from).abs() + 1
    invariant start == if from <= to { to + 1 - left } else { to - 1 + left }
    invariant every palette: List<Color> {
      rank = @problem.rank(color, palette)
      if @admits(palette) and is_between(rank, from, to) {
        left > 0 and is_between(rank, start, to)
      }
    }

    run = min(run, left)
    end = start + direction * (run - 1)
    if not @could_pass_within(constraint, color, Span {
      low: min(start, end),
      high: max(start, end),
    }) {
      (start, left, run) = (end + direction, left - run, run * 2)
    } else if run > 1 {
      run /= 2
    } else {
      return start
    }
  }

  none
}

fn Board.could_pass_within(edit self, constraint: Size, color: Size, span: Span) -> Bool {
  proved require @enforced.has(constraint), Choice.span(color, span).fits(@problem)
  claim never panics
  claim @steps >= old @steps
  claim every palette: List<Color> {
    if @admits(palette) and span.has(@problem.rank(color, palette)) { result }
  }

  @spend(2 * @problem.constraints[constraint].cost())

  (darkest, lightest) = (@darkest[color], @lightest[color])
  @darkest[color] = @problem.shades[color][span.low]
  @lightest[color] = @problem.shades[color][span.high]
  could_pass = @problem.constraints[constraint].could_pass(
    @sides[constraint],
    @darkest,
    @lightest,
    @problem.weights,
  )
  prove every palette: List<Color> {
    if (old self).admits(palette) and span.has(@problem.rank(color, palette)) { could_pass }
  } by {
    spans_bound_a_repair(old self, constraint, palette)
    span_bounds_a_shade(@problem, color, span, palette)
    wider_bounds_hold(
      @problem.constraints[constraint],
      @sides[constraint],
      @darkest,
      palette,
      palette,
      @lightest,
      @problem.weights,
    )
  }

  (@darkest[color], @lightest[color]) = (darkest, lightest)
  could_pass
}

// If this is false, no choice within the spans passes.
fn Board.could_pass(edit self, constraint: Size) -> Bool {
  proved require @enforced.has(constraint)
  claim never panics
  claim every palette: List<Color> {
    if @admits(palette) { result }
  }

  claim @has_worked_since(old self)

  claim if result { @limits().is_live(@problem, constraint) }

  @spend(2 * @problem.constraints[constraint].cost())
  prove every palette: List<Color> {
    if @admits(palette) {
      @problem.constraints[constraint].passes_between(
        @sides[constraint],
        @darkest,
        @lightest,
        @problem.weights,
      )
    }
  } by {
    spans_bound_a_repair(self, constraint, palette)
    wider_bounds_hold(
      @problem.constraints[constraint],
      @sides[constraint],
      @darkest,
      palette,
      palette,
      @lightest,
      @problem.weights,
    )
  }

  could_pass = @problem.constraints[constraint].could_pass(
    @sides[constraint],
    @darkest,
    @lightest,
    @problem.weights,
  )
  proof if could_pass { settled_bounds_are_exact(self, constraint) }
  could_pass
}

fn Board.set_span(edit self, color: Size, span: Span) {
  proved require color < @spans.size, span.high < @problem.shades[color].size
  claim never panics
  claim @spans == (old @spans).with_item_at(color, span)

  given = @problem.given[color]
  nearest = @problem.shades[color][span.nearest_to(@problem.homes[color])]
  proof one_color_moves(@problem.given, @nearest, color, nearest)
  @distance += given.squared_distance(nearest) - given.squared_distance(@nearest[color])
  @spans[color] = span
  @darkest[color] = @problem.shades[color][span.low]
  @lightest[color] = @problem.shades[color][span.high]
  @nearest[color] = nearest
}
