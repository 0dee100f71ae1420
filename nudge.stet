// Adjusts a palette in place until every listed pair of text and background has enough contrast.

import ./color { Color, Weights }
import ./pair { Pair }
import ./plan { Unmet, plan }
import ./shades { shades_of }

// Why a palette was left as it was. Pairs and colors are named by their positions, from 0.
pub type Refusal =
  // No repair was found. All of the pairs that aren't listed can pass together.
  | unsatisfied(List<Unmet>)
  | bad_weights
  | bad_ratio(pair: Size)
  | unknown_color(pair: Size)
  | no_opaque_background(pair: Size)

Refusal is Shown {
  fn text(self) -> Text {
    match self {
      :unsatisfied(unmet) => "couldn't satisfy these pairs: {unmet.map(each => each.pair)}"
      :bad_weights => "the weights have to add up to 1, and none may be negative"
      :bad_ratio(pair) => "pair {pair} needs a finite ratio of at least 1"
      :unknown_color(pair) => "pair {pair} names a color that isn't in the palette"
      :no_opaque_background(pair) => "pair {pair} has no opaque background"
    }
  }
}

// A limit on the search that's ample for real themes, and that stops a hostile one in seconds.
export const default_max_steps: Size = 200_000_000

// Shifts the lightness of unlocked colors until every pair passes, and returns the positions of the
// colors that changed. If it fails, it has changed nothing.
//
// Finding a repair is as hard as coloring a graph, so `max_steps` limits the search. The same
// arguments always give the same answer.
export fn repair(
  edit palette: [Color],
  pairs: [Pair],
  weights: Weights,
  max_steps: Size = default_max_steps,
) -> List<Size> fails Refusal {
  if find_mistake(palette, pairs, weights) is some(mistake) { fail mistake }
  if all_pass(palette, pairs, weights) { return [] }

  repaired = find_repair(palette, pairs, weights, max_steps)
  if not all_pass(repaired, pairs, weights) { panic("the search left a pair that fails") }

  var changed = List<Size>()
  for at, color in repaired {
    if color != palette[at] { changed.push(at) }
  }

  palette.copy_from(repaired)
  changed
}

fn find_mistake(palette: [Color], pairs: [Pair], weights: Weights) -> Refusal? {
  if not weights.is_valid() { return :bad_weights }

  for at, pair in pairs {
    if not (pair.min_ratio.is_finite() and pair.min_ratio >= 1.0) { return :bad_ratio(at) }
    if not pair.is_within(palette) { return :unknown_color(at) }

    // A guess at what shows through could approve text that nobody can read.
    if not pair.backgrounds.any(layer => palette[layer].is_opaque()) {
      return :no_opaque_background(at)
    }
  }

  none
}

fn all_pass(palette: [Color], pairs: [Pair], weights: Weights) -> Bool {
  pairs.all(pair => pair.passes(palette, weights))
}

// The search only picks from each color's shades, so no fault in it can change a hue or a lock.
fn find_repair(palette: [Color], pairs: [Pair], weights: Weights, max_steps: Size) -> List<Color>
    fails Refusal {
  shades = palette.map(color => shades_of(color))
  match plan(palette, shades, pairs, weights, max_steps) {
    :use_shades(picks) => List.filled_by(palette.size, at => shades[at][picks[at]])
    :unmet(unmet) => fail :unsatisfied(unmet)
  }
}
