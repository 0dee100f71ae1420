import ./color { wcag_weights }
import ./samples { on, rgb }

fn wcag_contrast(text: u32, background: u32) -> Text {
  on(0, 1).contrast([rgb(text), rgb(background)], wcag_weights).to_fixed(2)
}

// These are the ratios that contrast checkers publish.
test wcag_contrast {
  0x000000, 0xffffff => "21.00"
  0xffffff, 0x000000 => "21.00"
  0x767676, 0xffffff => "4.54"
  0x777777, 0xffffff => "4.48"
  0xff0000, 0xffffff => "4.00"
  0x00ff00, 0xffffff => "1.37"
  0x0000ff, 0xffffff => "8.59"
  0x336699, 0x336699 => "1.00"
}

test "a ratio isn't rounded up, and meeting it exactly is enough" {
  expect not on(0, 1, 4.48).passes([rgb(0x777777), rgb(0xffffff)], wcag_weights)
  expect on(0, 1, 21.0).passes([rgb(0x000000), rgb(0xffffff)], wcag_weights)
}

test "the caller's weights decide what's bright" {
  only_blue = Weights { red: 0.0, green: 0.0, blue: 1.0 }
  expect on(0, 1).contrast([rgb(0x0000ff), rgb(0xffffff)], only_blue) == 1.0
}

test "layers are flattened from the nearest opaque one upward" {
  // White under 20% black is #cccccc, and 50% black on that is #666666.
  palette = [rgb(0x000000, 128), rgb(0x000000, 51), rgb(0xffffff), rgb(0xff0000)]
  layered = Pair { text: 0, backgrounds: [1, 2, 3], min_ratio: 4.5 }
  flat = on(0, 1).contrast([rgb(0x666666), rgb(0xcccccc)], wcag_weights)
  expect layered.contrast(palette, wcag_weights) == flat
}

test "bounds rule a pair out only if their extremes fail" {
  darkest = [rgb(0x767676), rgb(0xeeeeee)]
  lightest = [rgb(0x999999), rgb(0xffffff)]
  expect on(0, 1).could_pass(each(Side.either, Side.darker), darkest, lightest, wcag_weights)
  expect not on(0, 1).could_pass(:lighter, darkest, lightest, wcag_weights)
  expect not on(0, 1, 4.6).could_pass(:either, darkest, lightest, wcag_weights)
}

test "clear and covered backgrounds aren't visible" {
  palette = [rgb(0x000000), rgb(0x111111, 0), rgb(0x222222, 1), rgb(0x333333), rgb(0x444444)]
  layered = Pair { text: 0, backgrounds: [1, 2, 3, 4], min_ratio: 4.5 }
  expect layered.visible(palette).backgrounds == [2, 3]
}
