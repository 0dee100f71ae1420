// A caller may send the same pair many times. A plan is made for each different pair once, so that
// a copy takes no steps and can't change an answer.

import ./color { Color, Weights }
import ./design { Design }
import ./listing { Unmet }
import ./pair { Pair }
import ./rules {
  are_failing, fails_impossible, falls_short, is_apart, is_listed, is_sound_design, is_well_formed,
  keeps_spacings, passes_unlisted, rescues_unlisted,
}

part proofs/copies

pub type Distinct {
  // The different pairs, in the order that they first came in.
  pub readonly pairs: List<Pair>,
  // Where each of the caller's pairs is among those.
  pub readonly positions: List<Size>,
}
  claim every position in @positions { position < @pairs.size }
  claim every position in 0..@pairs.size { @positions.has(position) }

pub fn Distinct.of(sent: [Pair]) -> Distinct {
  claim never panics
  claim result.stands_for(sent)

  var seen = Map<(Size, List<Size>, u64), Size>(), pairs = List<Pair>(), positions = List<Size>()
  for at, pair in sent {
    invariant positions.size == at and every done in 0..at {
      positions[done] < pairs.size and identical(pairs[positions[done]], sent[done])
    }

    invariant every position in 0..pairs.size { positions.has(position) }
    invariant every key, position in seen {
      position < pairs.size and key == key_of(pairs[position])
    }

    position = seen.get_or_insert(key_of(pair), pairs.size)
    if position == pairs.size { pairs.push(pair) }
    positions.push(position)
  }

  Distinct { pairs, positions }
}

fn key_of(pair: Pair) -> (Size, List<Size>, u64) {
  (pair.text, pair.backgrounds, pair.min_ratio.bits())
}

// Returns the same design, with its kept sides naming the different pairs.
pub fn Distinct.renumber(self, design: Design) -> Design {
  proved require every at in design.kept_sides { at < @positions.size }

  Design { ..design, kept_sides: design.kept_sides.map(at => @positions[at]) }
}

// Lists each copy of the listed pairs, at the position that the caller gave it.
pub fn Distinct.list_copies(self, unmet: [Unmet]) -> List<Unmet> {
  proved require every each in unmet { each.pair < @pairs.size }
  claim never panics
  claim @are_copies_of(result, unmet)

  var listed: List<Unmet?> = List.filled(@pairs.size, none)
  for at, each in unmet {
    invariant listed.size == @pairs.size and every position, slot in listed {
      match slot {
        some(it) => it.pair == position and any source in unmet { identical(source, it) }
        none => not is_listed(position, unmet[..at])
      }
    }

    listed[each.pair] = each
  }

  var copies = List<Unmet>()
  for at, position in @positions {
    invariant every later in 1..copies.size { copies[later - 1].pair < copies[later].pair }
    invariant every each in copies { each.pair < at and @is_copy_of_any(each, unmet) }
    invariant every done in 0..at {
      is_listed(done, copies) == is_listed(@positions[done], unmet)
    }

    if listed[position] is some(each) { copies.push(Unmet { ..each, pair: at }) }
  }

  copies
}
