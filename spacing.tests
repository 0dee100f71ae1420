import ./color { wcag_weights }
import ./samples { apart, rgb }

test "a gap has the brighter surface first, and asks for no more than was given" {
  palette = [rgb(0x000000), rgb(0xffffff)]
  expect apart([0], [1], 3.0).gap(palette, wcag_weights)
    == Gap { lighter: [1], darker: [0], min_ratio: 3.0 }
  expect apart([1], [0], 30.0).gap(palette, wcag_weights)
    == Gap { lighter: [1], darker: [0], min_ratio: 21.0 }
}

test "the caller's weights decide which surface is brighter, if either is" {
  palette = [rgb(0xff0000), rgb(0x0000ff)]
  spacing = apart([0], [1], 1.1)
  expect spacing.gap(palette, wcag_weights)?.lighter == [0]
  expect spacing.gap(palette, Weights { red: 0.2, green: 0.4, blue: 0.4 })?.lighter == [1]
  expect spacing.gap(palette, Weights { red: 0.5, green: 0.0, blue: 0.5 }) is none
}

test "surfaces may meet, but not cross by so little that their ratio rounds to 1" {
  weights = Weights { red: 1e-20, green: 1.0, blue: 0.0 }
  gap = Gap { lighter: [0], darker: [1], min_ratio: 1.0 }
  (met, crossed) = ([rgb(0x800000), rgb(0x800000)], [rgb(0x400000), rgb(0x800000)])
  expect gap.could_pass(met, met, weights)
  expect gap.contrast(crossed, weights) == 1.0 and not gap.could_pass(crossed, crossed, weights)
}
