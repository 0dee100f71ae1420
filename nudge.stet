// Adjusts a palette in place until every listed pair of text and background has enough contrast.

import ./color { Color, Weights, is_valid_ratio }
import ./copies { Distinct, copies_are_listed_truly, copies_ask_nothing_more }
import ./design { Design, DesignMistake, given_keeps_its_design }
import ./listing { Unmet }
import ./pair { Headroom, Pair, is_any_opaque }
import ./plan { plan }
import ./rules {
  Request, are_failing, are_shades_of, are_shares_of_one, contrast_of, could_affect,
  fails_impossible, has_headroom, has_known_colors, has_opaque_background, has_usable_ratio,
  is_apart, is_readable, is_sound_design, is_usable_headroom, is_well_formed, keeps_design,
  leaves_unlinked_colors, passes_unlisted,
}

// Why a palette was left as it was. Pairs and colors are named by their positions, from 0.
pub type Refusal =
  // No repair was found. All of the pairs that aren't listed can pass together.
  | unsatisfied(List<Unmet>)
  | bad_weights
  | bad_ratio(pair: Size)
  | unknown_color(pair: Size)
  | no_opaque_background(pair: Size)

Refusal is Shown {
  fn text(self) -> Text {
    match self {
      :unsatisfied(unmet) => "couldn't satisfy these pairs: {unmet.map(each => each.pair)}"
      :bad_weights => "the weights have to add up to 1, and none may be negative"
      :bad_ratio(pair) => "pair {pair} needs a finite ratio of at least 1"
      :unknown_color(pair) => "pair {pair} names a color that isn't in the palette"
      :no_opaque_background(pair) => "pair {pair} has no opaque background"
    }
  }
}

// The headroom is below 0, above 1 or not a number.
pub data BadHeadroom {}

BadHeadroom is Shown {
  fn text(self) -> Text { "the headroom has to be a number from 0 to 1" }
}

// A limit on the search that's ample for real themes, and that stops a hostile one in seconds.
export const default_max_steps: Size = 200_000_000

// Shifts the lightness of unlocked colors until every pair passes, and returns the positions of the
// colors that changed. If it fails, it has changed nothing.
//
// Finding a repair is as hard as coloring a graph, so `max_steps` limits the search. The same
// arguments always give the same answer.
export fn repair(
  edit palette: [Color],
  pairs: [Pair],
  weights: Weights,
  max_steps: Size = default_max_steps,
) -> List<Size> fails Refusal {
  spec given = old palette
  spec is_sound = is_well_formed(given, pairs, weights)

  // Success means that every pair passes, and that the result names just the colors that changed,
  // each once and in order.
  claim if succeeds {
    is_sound and every pair in pairs { is_readable(pair, palette, weights) }
  }

  claim if succeeds {
    result == range_list(0, palette.size).filter(at => palette[at] != given[at])
  }

  // Only a color's lightness shifts, and a locked one keeps everything.
  claim are_shades_of(palette, given)
  claim every at in 0..palette.size {
    if given[at].is_locked { palette[at] == given[at] }
  }

  // A color stays as it was unless a chain of pairs links it to a failing pair. In particular, so
  // does one that's in no pair, or is only ever a clear or covered background.
  claim leaves_unlinked_colors(palette, given, pairs, Design {}, weights)
  claim every at: Size {
    if every pair in pairs { not could_affect(at, pair, given, Design {}) } {
      palette.get(at) == given.get(at)
    }
  } by {
    prove is_apart([at], given, pairs, Design {}, weights)
  }

  // A palette that passes is accepted as it is, and one that's refused is left as it is.
  claim if is_sound and every pair in pairs { is_readable(pair, given, weights) } {
    succeeds and palette == given
  }

  claim if fails { palette == given }

  // Sound arguments are only refused with a list of pairs that really fail.
  claim if fails { is_sound == fails :unsatisfied(_) }
  claim if fails :unsatisfied(unmet) { are_failing(unmet, given, pairs, weights) }
  claim if fails :unsatisfied(unmet) {
    every each in unmet { each.reason != :no_headroom }
  }

  // The pairs that aren't listed can all pass together, but not along with one that's called
  // impossible.
  claim if fails :unsatisfied(unmet) {
    any other: List<Color> {
      are_shades_of(other, given) and passes_unlisted(other, unmet, pairs, weights)
    }
  }

  claim if fails :unsatisfied(unmet) {
    every other: List<Color> {
      if are_shades_of(other, given) and passes_unlisted(other, unmet, pairs, weights) {
        fails_impossible(other, unmet, pairs, weights)
      }
    }
  }

  // Any other refusal names the first mistake.
  claim if fails refusal and not is_sound { is_first_mistake(refusal, given, pairs, weights) }

  // No arguments can abort a call in the review service, or keep it going forever.
  claim never panics
  claim terminates

  if find_mistake(palette, pairs, weights) is some(mistake) { fail mistake }
  repair_in_place(edit palette, pairs, Design {}, weights, max_steps, 0.0)
}

// Does what `repair` does, among the palettes that keep a design. The design never gives way, so a
// pair that can't pass within it is listed.
//
// A pair that fails as given is repaired to its ratio plus `headroom`, which is from 0 to 1. One
// that passes keeps that much, or the contrast that it had if that's less.
export fn repair_with_design(
  edit palette: [Color],
  pairs: [Pair],
  design: Design,
  weights: Weights,
  max_steps: Size = default_max_steps,
  headroom: F64 = 0.0,
) -> List<Size> fails Refusal | DesignMistake | BadHeadroom {
  spec given = old palette
  spec has_sound_pairs = is_well_formed(given, pairs, weights)
  spec has_sound_design = has_sound_pairs and is_sound_design(design, given, pairs)
  spec is_sound = has_sound_design and is_usable_headroom(headroom)
  spec request = Request { given, pairs, design, weights, headroom }

  // Success means that every pair passes and the whole design is kept, and that the result names
  // just the colors that changed.
  claim if succeeds {
    is_sound and every pair in pairs { is_readable(pair, palette, weights) }
  }

  claim if succeeds { keeps_design(palette, given, pairs, design, weights) }
  claim if succeeds {
    result == range_list(0, palette.size).filter(at => palette[at] != given[at])
  }

  // Each pair has the headroom, or passed as given and has lost nothing.
  claim if succeeds {
    every pair in pairs { has_headroom(pair, palette, given, weights, headroom) }
  }

  // It wears no pair down: one that loses any contrast still has the headroom. This follows from
  // the claim above, but names the harm without `has_headroom`, so that a slip in that rule would
  // show.
  claim if succeeds {
    every pair in pairs {
      has = contrast_of(pair, palette, weights)
      has >= contrast_of(pair, given, weights) or has >= pair.min_ratio + headroom
    }
  }

  // Only lightness shifts, and only in a free color that's linked to a failing pair.
  claim are_shades_of(palette, given)
  claim every at in 0..palette.size {
    if given[at].is_locked { palette[at] == given[at] }
  }

  claim leaves_unlinked_colors(palette, given, pairs, design, weights)

  // Whatever the design, a palette that passes is accepted as it is, and one that's refused is left
  // as it is.
  claim if is_sound and every pair in pairs { is_readable(pair, given, weights) } {
    succeeds and palette == given
  }

  claim if fails { palette == given }

  // Sound arguments are only refused with a list of pairs that really fail.
  claim if fails { is_sound == fails Refusal.unsatisfied(_) }
  claim if fails Refusal.unsatisfied(unmet) { are_failing(unmet, given, pairs, weights) }

  // Within the design, the pairs that aren't listed can all pass together, with the headroom.
  claim if fails Refusal.unsatisfied(unmet) {
    request.can_rescue_unlisted(unmet, other => request.allows(other))
  }

  // Even without it, they can't pass along with one that's called impossible.
  claim if fails Refusal.unsatisfied(unmet) {
    request.cannot_pass_impossible(unmet, other => request.allows(other))
  }

  // A pair that's said to lack headroom can't have it along with them, but could pass without it.
  claim if fails Refusal.unsatisfied(unmet) {
    request.cannot_rescue_decided(unmet, other => request.allows(other))
  }

  claim if fails Refusal.unsatisfied(unmet) {
    request.can_pass_without_headroom(unmet, other => request.allows(other))
  }

  // Any other refusal names the first mistake. The design's come next to last, and the headroom
  // last.
  claim if fails Refusal(refusal) and not is_sound {
    is_first_mistake(refusal, given, pairs, weights)
  }

  claim if fails DesignMistake(mistake) {
    has_sound_pairs and mistake.is_first_in(design, given, pairs)
  }

  claim (fails BadHeadroom(_)) == (has_sound_design and not is_usable_headroom(headroom))

  claim never panics
  claim terminates

  if find_mistake(palette, pairs, weights) is some(mistake) { fail mistake }
  if design.find_mistake(palette, pairs) is some(mistake) { fail mistake }
  usable = Headroom.of(headroom) else fail BadHeadroom {}
  repair_in_place(edit palette, pairs, design, weights, max_steps, usable)
}

fn repair_in_place(
  edit palette: [Color],
  pairs: [Pair],
  design: Design,
  weights: Weights,
  max_steps: Size,
  headroom: Headroom,
) -> List<Size> fails Refusal {
  proved require is_well_formed(palette, pairs, weights), is_sound_design(design, palette, pairs)

  proof given_keeps_its_design(design, palette, pairs, weights)
  if all_pass(palette, pairs, weights) { return [] }

  repaired = find_repair(palette, pairs, design, weights, max_steps, headroom)

  var changed = List<Size>()
  for at, color in repaired {
    if color != palette[at] { changed.push(at) }
  }

  palette.copy_from(repaired)
  changed
}

// The weights come first, and then each pair in turn: its ratio, its positions and its backgrounds.
spec fn is_first_mistake(
  refusal: Refusal,
  palette: [Color],
  pairs: [Pair],
  weights: Weights,
) -> Bool {
  match refusal {
    :unsatisfied(_) => false
    :bad_weights => not are_shares_of_one(weights)
    :bad_ratio(at) => is_reached(at, palette, pairs, weights) and not has_usable_ratio(pairs[at])
    :unknown_color(at) => is_reached(at, palette, pairs, weights)
      and has_usable_ratio(pairs[at])
      and not has_known_colors(pairs[at], palette.size)
    :no_opaque_background(at) => is_reached(at, palette, pairs, weights)
      and has_usable_ratio(pairs[at])
      and has_known_colors(pairs[at], palette.size)
      and not has_opaque_background(pairs[at], palette)
  }
}

// There's a pair at this position, and no mistake before it.
spec fn is_reached(at: Size, palette: [Color], pairs: [Pair], weights: Weights) -> Bool {
  at < pairs.size and is_well_formed(palette, pairs[..at], weights)
}

fn find_mistake(palette: [Color], pairs: [Pair], weights: Weights) -> Refusal? {
  claim (result is none) == is_well_formed(palette, pairs, weights)
  claim if result is some(mistake) { is_first_mistake(mistake, palette, pairs, weights) }

  if not weights.is_valid() { return :bad_weights }

  for at, pair in pairs {
    if not is_valid_ratio(pair.min_ratio) { return :bad_ratio(at) }
    if not pair.is_within(palette) { return :unknown_color(at) }

    // A guess at what shows through could approve text that nobody can read.
    if not is_any_opaque(pair.backgrounds, palette) { return :no_opaque_background(at) }
  }

  none
}

fn all_pass(palette: [Color], pairs: [Pair], weights: Weights) -> Bool {
  proved require is_well_formed(palette, pairs, weights)
  claim result == every pair in pairs { is_readable(pair, palette, weights) }

  pairs.all(pair => pair.passes(palette, weights))
}

fn find_repair(
  palette: [Color],
  pairs: [Pair],
  design: Design,
  weights: Weights,
  max_steps: Size,
  headroom: Headroom,
) -> List<Color> fails Refusal {
  spec request = Request { given: palette, pairs, design, weights, headroom }

  proved require is_well_formed(palette, pairs, weights), is_sound_design(design, palette, pairs)
  claim never panics
  claim if succeeds {
    every pair in pairs { has_headroom(pair, result, palette, weights, headroom) }
  }

  claim if succeeds {
    are_shades_of(result, palette)
      and keeps_design(result, palette, pairs, design, weights)
      and leaves_unlinked_colors(result, palette, pairs, design, weights)
  }

  claim if fails {
    fails :unsatisfied(unmet) and request.is_truly_refused(unmet, other => request.allows(other))
  }

  shades = design.allowed_shades(palette)
  distinct = Distinct.of(pairs)
  renumbered = distinct.renumber(design)
  proof copies_ask_nothing_more(distinct, pairs, design, renumbered, palette, weights)
  match plan(palette, shades, distinct.pairs, renumbered, weights, max_steps, headroom) {
    :use_shades(repaired) => repaired
    :unmet(unmet) => {
      copies = distinct.list_copies(unmet)
      proof copies_are_listed_truly(distinct, pairs, copies, unmet, palette, weights, headroom)
      fail :unsatisfied(copies)
    }
  }
}
