// Picks new shades for a stack of nested panels, from the page up.
//
// A search's bounds say little about a gap between two levels, since both move with every layer
// beneath them. But what a level allows above it depends only on the pixel that it shows. So of all
// the ways to show each pixel, it's enough to keep the nearest and build on that.
//
// That finds the nearest repair of a gray stack. Pixels with a hue are only told apart by the sum
// of their channels, and other colors just make way, so in general it can miss a repair.

import ./board { Board }
import ./color { Pixel }
import ./pair { Pair, flatten }
import ./problem { Problem, constraints_are_movable }
import ./rules { has_known_colors }
import ./search { constraints_with, differs_only_in, hold_all, other_constraints_still_pass }

part proofs/restack

// More colors than this would use up the steps before the top was reached.
const most_colors = 64
const farthest = most_colors * 3 * 255 * 255
const pixel_sums = 3 * 255 + 1

// What it takes to set up a turn, and how many shades can be blended in a step.
const steps_per_turn = 1000
const picks_per_step = 4

// On this many spaced levels, a search is likely to get lost.
const nested_levels = 3

// What a stack is swept for: to pass the constraints that fail, or to bring a repair nearer.
type Aim = repair(failing: [Size]) | nearer

// A pair's position among the constraints, and its backgrounds, nearest first.
data Stack { pair: Size, backgrounds: List<Size> }

type Distance = Int where 0 <= it <= farthest

// A color, the position of one of its shades, and how far that is from the given color.
data Pick { color: Size, shade: Size, distance: Distance }

// Shades for the colors that have had their turn.
data Draft { picks: List<Pick> = [], distance: Distance = 0 }

data Turn {
  color: Size,
  // The color's shades, nearest first.
  picks: List<Pick>,
  // The constraints in which it's the last color to get a shade.
  completes: List<Size> = [],
}

// One pass over some colors, which takes them in order.
data Sweep {
  free: List<Size>,
  // The stack's backgrounds, nearest first.
  backgrounds: [Size],
  to_beat: Distance,
  last_step: Size,
}

// Restacks the deepest of the pairs that fail, if it's nested. Returns whether they all pass now.
pub fn restack_to_repair(edit board: Board, failing: [Size], last_step: Size) -> Bool {
  proved require board.is_at_rest(), every pair in failing { board.problem.is_movable(pair) }
  proved require every each in board.enforced {
    board.problem.passes(each, board.nearest) or failing.has(each)
  }

  claim never panics
  claim board.is_at_rest()
  claim if result { board.is_repaired() } else { board.nearest == old board.nearest }

  aim = Aim.repair(failing)
  deepest = failing.max_by(pair => board.problem.spaced_levels[pair]) else return false
  stack = stack_worth_sweeping(board, deepest, aim) else return false
  restack(edit board, stack, aim, last_step)
}

// Nested panels can only get nearer all together. Returns whether any in this group did.
pub fn restack_nearer(edit board: Board, group: [Size], last_step: Size) -> Bool {
  proved require board.is_repaired(), board.problem.may_move_all(group)
  claim never panics
  claim board.is_repaired()

  moved = group.filter(color => board.has_moved(color))
  proof constraints_are_movable(board.problem, moved)
  var stacks = List<Stack>()
  for constraint in constraints_with(board, moved) {
    invariant every stack in stacks { stack.fits(board.problem) }

    if stack_worth_sweeping(board, constraint, :nearer) is some(stack) { stacks.push(stack) }
  }

  // The deepest go first, and stand in for the levels beneath them.
  stacks.sort_by(stack => -board.problem.spaced_levels[stack.pair])
  var done = Set<Size>(), has_gained = false
  for stack in stacks {
    if stack.backgrounds.all(layer => done.has(layer)) { continue }

    done.extend(stack.backgrounds)
    if restack(edit board, stack, :nearer, last_step) { has_gained = true }
  }

  has_gained
}

// Decides whether to restack. Returns none for a gap, and for a pair that's best left to the
// searches.
fn stack_worth_sweeping(board: Board, constraint: Size, aim: Aim) -> Stack? {
  proved require board.problem.is_movable(constraint)
  claim never panics
  claim if result is some(stack) { stack.fits(board.problem) }

  :pair(pair) = board.problem.constraints[constraint] else return none
  levels = board.problem.spaced_levels[constraint]

  // With one level fewer, the searches are good enough unless their repair turned the pair over.
  is_worth_it = levels >= nested_levels
    or (levels == nested_levels - 1 and aim is :nearer and is_turned_over(board, pair))
  if is_worth_it { Stack { pair: constraint, backgrounds: pair.backgrounds } } else { none }
}

// The text is on the other side now, and that took a shift of its backgrounds.
fn is_turned_over(board: Board, pair: Pair) -> Bool {
  proved require has_known_colors(pair, board.spans.size)

  pair.has_lighter_text(board.nearest, board.problem.weights)
      != pair.has_lighter_text(board.problem.given, board.problem.weights)
    and pair.backgrounds.any(layer => board.has_moved(layer))
}

// Looks for shades of a stack, and of the colors around it, that pass every enforced constraint and
// meet the aim. Returns whether it found any.
fn restack(edit board: Board, stack: Stack, aim: Aim, last_step: Size) -> Bool {
  proved require board.is_at_rest(), stack.fits(board.problem), aim.suits(board)
  claim never panics
  claim board.is_at_rest()
  claim if result { board.is_repaired() } else { board.nearest == old board.nearest }

  Stack { pair, backgrounds } = stack
  board.spend(backgrounds.size)
  layers =
    Set.of(backgrounds.reversed()).keys().filter(layer => board.problem.shades[layer].size > 1)
  prove every layer in layers { board.problem.colors_of[pair].has(layer) }
  tints = layers.filter(layer => not board.nearest[layer].is_opaque())

  // The more colors make way, the nearer a repair can be, but the likelier they are to clash.
  var has_gained = false, last_freed = 0
  for hubs in [layers[..], tints[..], []] {
    invariant board.is_at_rest() and (aim is :nearer or not has_gained)
    invariant if has_gained { board.is_repaired() } else { board.nearest == old board.nearest }

    if board.steps >= last_step { break }

    // Fewer hubs free no new colors, so if they free as many, they're the ones that were just
    // swept.
    free = colors_in_turn(edit board, pair, layers, hubs) else continue
    if free.size == last_freed { continue }

    last_freed = free.size
    match aim {
      :repair(failing) => {
        // A pair that has no free color would go on failing, in this sweep and the later ones.
        if not failing.all(each => board.problem.colors_of[each].any(color => free.has(color))) {
          return false
        }

        sweep = Sweep { free, backgrounds, to_beat: farthest, last_step }
        if sweep.run(edit board) { return true }
      }
      :nearer => {
        to_beat = Distance(min(board.distance_of(free), farthest))
        sweep = Sweep { free, backgrounds, to_beat, last_step }
        if sweep.run(edit board) { has_gained = true }
      }
    }
  }

  has_gained
}

// Returns the layers, the pair's text, and each color that shares a constraint with one of the
// `hubs`. Those follow the last layer that they meet. Returns none if there are too many.
fn colors_in_turn(edit board: Board, pair: Size, layers: [Size], hubs: [Size]) -> List<Size>? {
  proved require board.problem.is_movable(pair)
  proved require board.problem.may_move_all(layers), board.problem.may_move_all(hubs)
  claim never panics
  claim if result is some(free) { board.problem.may_move_all(free) }

  if layers.size > most_colors { return none }

  constraints = [pair] + constraints_with(board, hubs)
  proof constraints_are_movable(board.problem, hubs)
  spend_on(edit board, constraints)
  places = places_in(layers)
  var follows = copy places
  for constraint in constraints {
    invariant board.problem.may_move_all(follows.keys())

    colors = board.problem.colors_of[constraint]
    last = last_place(colors, places) else 0
    for color in reverse colors {
      if not places.has(color) { follows[color] = max(follows.get(color) else 0, last) }
    }

    if follows.size > most_colors { return none }
  }

  follows.keys().sorted_by(color => follows.get(color) else 0)
}

// Keeps the nearest draft that gets through every turn, or else puts the colors back.
fn Sweep.run(self, edit board: Board) -> Bool {
  proved require board.is_at_rest(), board.problem.may_move_all(@free)
  proved require every layer in @backgrounds { layer < board.spans.size }
  proved require every each in board.enforced {
    board.problem.passes(each, board.nearest) or board.problem.depends_on_any(each, @free)
  }

  claim never panics
  claim board.is_at_rest()
  claim if result { board.is_repaired() } else { board.nearest == old board.nearest }

  before = @free.map(color => board.nearest_shade(color))
  constraints = constraints_with(board, @free)
  turns = turns_for(edit board, @free, constraints)
  var drafts: List<Draft> = [Draft {}]
  for at, turn in turns {
    invariant @has_only_held(board, old board) and @are_sound(drafts, board.problem)

    board.spend(steps_per_turn)
    drafts = match @backgrounds.find_last_where(layer => layer == turn.color) {
      some(place) => @add_layer(edit board, turn, drafts, @backgrounds[place + 1..])
      none => @make_way(edit board, turn, drafts, at == turns.size - 1)
    }
  }

  if drafts.min_by(draft => draft.distance) is some(nearest) {
    @load(edit board, nearest)
    if passes_all(edit board, constraints) {
      proof other_constraints_still_pass(board, old board, @free, constraints)
      return true
    }
  }

  hold_all(edit board, @free, before, proof_only(old board.nearest))
  false
}

// Returns the nearest draft for each pixel that this layer could show.
fn Sweep.add_layer(
  self,
  edit board: Board,
  turn: Turn,
  drafts: [Draft],
  beneath: [Size],
) -> List<Draft> {
  proved require @can_take(turn, drafts, board), every layer in beneath { layer < board.spans.size }
  claim never panics
  claim @has_only_held(board, old board) and @are_sound(result, board.problem)

  var nearest: List<Draft?> = List.filled(pixel_sums, none)
  var tried_by = List.filled(pixel_sums, -1)
  for at, draft in drafts {
    invariant @has_only_held(board, old board) and @hold_sound(nearest, board.problem)

    board.spend(beneath.size + turn.picks.size / picks_per_step)
    if board.steps >= @last_step { return [] }

    @load(edit board, draft)
    below = flatten(beneath, board.nearest)
    for pick in turn.picks {
      invariant @has_only_held(board, old board) and @hold_sound(nearest, board.problem)

      distance = draft.distance + pick.distance
      if distance >= @to_beat { break }

      // Many shades of a faint tint show the same pixel, and the first of them is the nearest.
      Pixel { red, green, blue } = board.problem.shades[pick.color][pick.shade].over(below)
      sum = Int(red) + green + blue
      if replace(edit tried_by[sum], at) == at { continue }
      if nearest[sum] is some(rival) and rival.distance <= distance { continue }

      if @allows(edit board, turn, pick) {
        nearest[sum] = Draft { picks: draft.picks + [pick], distance }
      }
    }
  }

  nearest.filter_map(slot => slot)
}

// Adds the nearest shade that passes to each draft, and drops those that have none.
fn Sweep.make_way(
  self,
  edit board: Board,
  turn: Turn,
  drafts: [Draft],
  is_last: Bool,
) -> List<Draft> {
  proved require @can_take(turn, drafts, board)
  claim never panics
  claim @has_only_held(board, old board) and @are_sound(result, board.problem)

  var kept = List<Draft>(), to_beat = @to_beat
  for draft in drafts {
    invariant @has_only_held(board, old board) and @are_sound(kept, board.problem)

    if board.steps >= @last_step { return [] }

    @load(edit board, draft)
    for pick in turn.picks {
      invariant @has_only_held(board, old board) and @are_sound(kept, board.problem)

      distance = draft.distance + pick.distance
      if distance >= to_beat { break }
      if not @allows(edit board, turn, pick) { continue }

      kept.push(Draft { picks: draft.picks + [pick], distance })
      if is_last { to_beat = distance }
      break
    }
  }

  kept
}

fn Sweep.load(self, edit board: Board, draft: Draft) {
  proved require @are_sound([draft], board.problem), every span in board.spans { span.is_settled() }
  claim never panics
  claim @has_only_held(board, old board)

  board.spend(draft.picks.size)
  for pick in draft.picks {
    invariant @has_only_held(board, old board)

    board.hold(pick.color, pick.shade)
  }
}

// Tests a pick on the draft that was last loaded. It's refused if the steps have run out.
fn Sweep.allows(self, edit board: Board, turn: Turn, pick: Pick) -> Bool {
  proved require @can_take(turn, [], board), turn.picks.has(pick)
  claim never panics
  claim @has_only_held(board, old board)

  board.spend(1)
  board.hold(pick.color, pick.shade)
  board.steps < @last_step and passes_all(edit board, turn.completes)
}

fn passes_all(edit board: Board, constraints: [Size]) -> Bool {
  proved require every each in constraints { each < board.problem.constraints.size }
  claim never panics
  claim result == every each in constraints { board.problem.passes(each, board.nearest) }

  for constraint in constraints {
    if not board.passes(constraint) { return false }
  }

  true
}

fn turns_for(edit board: Board, free: [Size], constraints: [Size]) -> List<Turn> {
  proved require every color in free { color < board.spans.size }
  proved require every each in constraints { each < board.problem.constraints.size }
  claim never panics
  claim every turn in result { turn.fits(board.problem, free) }

  var turns = free.map(color => Turn { color, picks: picks_for(board.problem, color) })
  spend_on(edit board, constraints)
  places = places_in(free)
  for constraint in constraints {
    invariant turns.size == free.size and every turn in turns { turn.fits(board.problem, free) }

    if last_place(board.problem.colors_of[constraint], places) is some(at) {
      turns[at].completes.push(constraint)
    }
  }

  turns
}

fn picks_for(problem: Problem, color: Size) -> List<Pick> {
  proved require color < problem.shades.size
  claim never panics
  claim every pick in result { pick.color == color and pick.fits(problem) }

  shades = problem.shades[color]
  picks = List.filled_by(shades.size, shade => {
    Pick { color, shade, distance: problem.given[color].squared_distance(shades[shade]) }
  })

  picks.sorted_by(pick => pick.distance)
}

fn places_in(colors: [Size]) -> Map<Size, Size> {
  claim every color, place in result { place < colors.size and colors.has(color) }

  var places = Map<Size, Size>()
  for at, color in colors { places[color] = at }

  places
}

fn last_place(colors: [Size], places: Map<Size, Size>) -> Size? {
  colors.filter_map(color => places.get(color)).max()
}

// Pays for looking up each color of these constraints.
fn spend_on(edit board: Board, constraints: [Size]) {
  proved require every each in constraints { each < board.problem.constraints.size }

  for constraint in constraints { board.spend(3 * board.problem.colors_of[constraint].size) }
}
