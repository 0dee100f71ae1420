// The words for a gap, why the darkest and lightest shades bound it, and why it can stand in for
// its spacing.

part of spacing

pub spec fn Gap.has(self, color: Size) -> Bool { @lighter.has(color) or @darker.has(color) }

pub spec fn Gap.fits(self, color_count: Int) -> Bool {
  (every layer in @lighter { layer < color_count })
    and every layer in @darker { layer < color_count }
}

pub spec fn Gap.holds(self, palette: [Color], weights: Weights) -> Bool {
  @passes_between(palette, palette, weights)
}

pub spec fn Gap.passes_between(self, dark: [Color], light: [Color], weights: Weights) -> Bool {
  opaque
  lighter = brightness_of(@lighter, light, weights)
  darker = brightness_of(@darker, dark, weights)
  lighter >= darker and ratio(lighter, darker) >= @min_ratio
}

pub spec fn Gap.is_as_light_in(self, light: [Color], dark: [Color]) -> Bool {
  (every layer in @lighter { is_as_light(layer, light, dark) })
    and every layer in @darker { is_as_light(layer, light, dark) }
}

pub proof fn wider_bounds_keep_a_gap(
  gap: Gap,
  darkest: [Color],
  dark: [Color],
  light: [Color],
  lightest: [Color],
  weights: Weights,
) {
  require are_shares_of_one(weights)
  require gap.is_as_light_in(dark, darkest), gap.is_as_light_in(lightest, light)
  claim if gap.passes_between(dark, light, weights) {
    gap.passes_between(darkest, lightest, weights)
  }

  lighter_layers_are_brighter(gap.lighter, lightest, light, weights)
  lighter_layers_are_brighter(gap.darker, dark, darkest, weights)
  ratio_grows(
    brightness_of(gap.lighter, light, weights),
    brightness_of(gap.lighter, lightest, weights),
    brightness_of(gap.darker, dark, weights),
    brightness_of(gap.darker, darkest, weights),
  )
}

pub spec fn Spacing.asks_for(self, gap: Gap?, given: [Color], weights: Weights) -> Bool {
  opaque
  match gap {
    some(it) => it.is_between(@first, @second, @min_ratio, given, weights)
      or it.is_between(@second, @first, @min_ratio, given, weights)
    none => brightness_of(@first, given, weights) == brightness_of(@second, given, weights)
  }
}

spec fn Gap.is_between(
  self,
  lighter: [Size],
  darker: [Size],
  min_ratio: F64,
  given: [Color],
  weights: Weights,
) -> Bool {
  (light, dark) = (brightness_of(lighter, given, weights), brightness_of(darker, given, weights))
  light > dark
    and @lighter == seen_layers(lighter, given)
    and @darker == seen_layers(darker, given)
    and identical(
      @min_ratio,
      if ratio(light, dark) < min_ratio { ratio(light, dark) } else { min_ratio },
    )
}

pub spec fn has_same_opacities(palette: [Color], given: [Color]) -> Bool {
  palette.size == given.size and every at in 0..given.size { palette[at].alpha == given[at].alpha }
}

pub spec fn Gap.suits(self, given: [Color], weights: Weights) -> Bool {
  @fits(given.size) and not @lighter.is_empty() and @holds(given, weights)
}

pub spec fn Spacing.is_kept_by(self, gap: Gap?, given: [Color], weights: Weights) -> Bool {
  (gap is not some(it) or it.suits(given, weights)) and every palette: List<Color> {
    if has_same_opacities(palette, given) {
      stay_apart(@first, @second, @min_ratio, palette, given, weights)
        == (gap is not some(it) or it.holds(palette, weights))
    }
  }
}

pub proof fn gap_is_its_spacing(spacing: Spacing, gap: Gap?, given: [Color], weights: Weights) {
  require is_sound_spacing(spacing, given),
    are_shares_of_one(weights),
    spacing.asks_for(gap, given, weights)
  claim spacing.is_kept_by(gap, given, weights)

  prove every palette: List<Color> {
    if has_same_opacities(palette, given) {
      stay_apart(spacing.first, spacing.second, spacing.min_ratio, palette, given, weights)
        == (gap is not some(it) or it.holds(palette, weights))
    }
  } by {
    unseen_layers_add_nothing(spacing.first, given, palette)
    unseen_layers_add_nothing(spacing.second, given, palette)
  }

  unseen_layers_add_nothing(spacing.first, given, given)
  unseen_layers_add_nothing(spacing.second, given, given)
  lighter_layers_are_brighter(spacing.first, given, given, weights)
  lighter_layers_are_brighter(spacing.second, given, given, weights)
}
