// Why what's true of the different pairs is true of all that the caller sent.

part of copies

pub spec fn Distinct.stands_for(self, sent: [Pair]) -> Bool {
  @positions.size == sent.size
    and every at, pair in sent { identical(@pairs[@positions[at]], pair) }
}

pub proof fn copies_ask_nothing_more(
  distinct: Distinct,
  sent: [Pair],
  design: Design,
  renumbered: Design,
  given: [Color],
  weights: Weights,
) {
  require distinct.stands_for(sent)
  require is_well_formed(given, sent, weights), is_sound_design(design, given, sent)
  require renumbered.limits == design.limits, identical(renumbered.spacings, design.spacings)
  require renumbered.kept_sides == design.kept_sides.map(at => distinct.positions[at])

  claim is_well_formed(given, distinct.pairs, weights)
    and is_sound_design(renumbered, given, distinct.pairs)
  claim every palette: List<Color> {
    keeps_spacings(palette, given, distinct.pairs, renumbered, weights)
      == keeps_spacings(palette, given, sent, design, weights)
  }

  claim every group: List<Size> {
    if is_apart(group, given, sent, design, weights) {
      is_apart(group, given, distinct.pairs, renumbered, weights)
    }
  }
}

pub spec fn Distinct.are_copies_of(self, copies: [Unmet], unmet: [Unmet]) -> Bool {
  (every at in 1..copies.size { copies[at - 1].pair < copies[at].pair })
    and (every each in copies { @is_copy_of_any(each, unmet) })
    and every at, position in @positions { is_listed(at, copies) == is_listed(position, unmet) }
}

spec fn Distinct.is_copy_of_any(self, listed: Unmet, unmet: [Unmet]) -> Bool {
  listed.pair < @positions.size and any each in unmet {
    each.pair == @positions[listed.pair]
      and identical(each.contrast, listed.contrast)
      and each.reason == listed.reason
  }
}

pub proof fn copies_are_listed_truly(
  distinct: Distinct,
  sent: [Pair],
  copies: [Unmet],
  unmet: [Unmet],
  given: [Color],
  weights: Weights,
  headroom: F64,
) {
  spec pairs = distinct.pairs

  require distinct.stands_for(sent), distinct.are_copies_of(copies, unmet)
  require are_failing(unmet, given, pairs, weights)

  claim are_failing(copies, given, sent, weights)
  claim every other: List<Color> {
    passes_unlisted(other, copies, sent, weights) == passes_unlisted(other, unmet, pairs, weights)
  }

  claim every other: List<Color> {
    rescues_unlisted(other, given, copies, sent, weights, headroom)
      == rescues_unlisted(other, given, unmet, pairs, weights, headroom)
  }

  claim every other: List<Color> {
    if fails_impossible(other, unmet, pairs, weights) {
      fails_impossible(other, copies, sent, weights)
    }
  }

  claim every other: List<Color> {
    if falls_short(other, given, unmet, pairs, weights, headroom) {
      falls_short(other, given, copies, sent, weights, headroom)
    }
  }

  prove distinct.positions.has(unmet[0].pair) and is_listed(unmet[0].pair, unmet)
}
