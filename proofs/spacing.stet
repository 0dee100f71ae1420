// The words for a gap, and why the darkest and lightest shades bound it.

part of spacing

pub spec fn Gap.has(self, color: Size) -> Bool { @lighter.has(color) or @darker.has(color) }

pub spec fn Gap.fits(self, color_count: Int) -> Bool {
  (every layer in @lighter { layer < color_count })
    and every layer in @darker { layer < color_count }
}

pub spec fn Gap.holds(self, palette: [Color], weights: Weights) -> Bool {
  @passes_between(palette, palette, weights)
}

pub spec fn Gap.passes_between(self, dark: [Color], light: [Color], weights: Weights) -> Bool {
  opaque
  lighter = brightness_of(@lighter, light, weights)
  darker = brightness_of(@darker, dark, weights)
  lighter >= darker and ratio(lighter, darker) >= @min_ratio
}

pub spec fn Gap.is_as_light_in(self, light: [Color], dark: [Color]) -> Bool {
  (every layer in @lighter { is_as_light(layer, light, dark) })
    and every layer in @darker { is_as_light(layer, light, dark) }
}

pub proof fn wider_bounds_keep_a_gap(
  gap: Gap,
  darkest: [Color],
  dark: [Color],
  light: [Color],
  lightest: [Color],
  weights: Weights,
) {
  require are_shares_of_one(weights)
  require gap.is_as_light_in(dark, darkest), gap.is_as_light_in(lightest, light)
  claim if gap.passes_between(dark, light, weights) {
    gap.passes_between(darkest, lightest, weights)
  }

  lighter_layers_are_brighter(gap.lighter, lightest, light, weights)
  lighter_layers_are_brighter(gap.darker, dark, darkest, weights)
  ratio_grows(
    brightness_of(gap.lighter, light, weights),
    brightness_of(gap.lighter, lightest, weights),
    brightness_of(gap.darker, dark, weights),
    brightness_of(gap.darker, darkest, weights),
  )
}
