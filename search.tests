import ./color { Color, wcag_weights }
import ./pair { Pair }
import ./samples { locked, on, rgb, with_board }

fn search_every_color(edit board: Board, last_step: Size) -> Outcome {
  search(edit board, List.filled_by(board.spans.size, color => Size(color)), :any_repair, last_step)
}

// Searches with every color free, and returns the outcome and the palette that's left.
fn search_all(
  palette: [Color],
  pairs: [Pair],
  last_step: Size = 1_000_000,
) -> (Outcome, List<Color>) {
  with_board(palette, pairs, (edit board) => {
    outcome = search_every_color(edit board, last_step)
    if outcome == :found {
      expect pairs.all(pair => pair.passes(board.nearest, wcag_weights))
    } else {
      expect board.nearest == palette
    }

    (outcome, copy board.nearest)
  })
}

// Pairs each of the colors from `first` up to `end` with all of the others.
fn all_pairs(first: Size, end: Size, min_ratio: F64) -> List<Pair> {
  var pairs = List<Pair>()
  for text in first..end {
    for background in first..text { pairs.push(on(text, background, min_ratio)) }
  }

  pairs
}

test "pale text is darkened until it passes" {
  expect search_all([rgb(0x999999), locked(0xffffff)], [on(0, 1)]).1[0] == rgb(0x767676)
}

test "text crosses its background if there's no room on its own side" {
  (outcome, palette) = search_all([rgb(0x222222), locked(0x333333)], [on(0, 1)])
  expect outcome == :found and palette[0].red > 0x33
}

test "a translucent layer is shifted when the text and the page are locked" {
  palette = [locked(0xffffff), rgb(0x808080, 200), locked(0xffffff)]
  expect search_all(palette, [Pair { text: 0, backgrounds: [1, 2], min_ratio: 4.5 }]).0 == :found
}

test "text that's too faint can't pass on any background" {
  expect search_all([rgb(0x000000, each(0, 40)), rgb(0xffffff)], [on(0, 1)]).0 == :impossible
}

// Black to white is 21 to 1, which is two steps of 4.58 or three of 2.76.
test "colors that all meet each other fit only if their ratios multiply to 21 or less" {
  grays = List.filled(4, rgb(0x808080))
  expect search_all(grays, all_pairs(0, 3, 4.5)).0 == :found
  expect search_all(grays, all_pairs(0, 3, 4.6)).0 == :impossible
  expect search_all(grays, all_pairs(0, 4, 2.7)).0 == :found
  expect search_all(grays, all_pairs(0, 4, 2.8)).0 == :impossible
}

test "a conflict is found behind many choices that have nothing to do with it" {
  pairs = List.filled_by(50, at => on(2 * at, 2 * at + 1)) + all_pairs(100, 104, 2.8)
  expect search_all(List.filled(104, rgb(0x808080)), pairs).0 == :impossible
}

test "running out of steps isn't taken for a conflict" {
  grays = List.filled(4, rgb(0x808080))
  for last_step in 0..3000 by 37 {
    expect search_all(grays, all_pairs(0, 4, 2.7), last_step).0 != :impossible
  }

  expect search_all(grays, all_pairs(0, 4, 2.7), 10).0 == :out_of_steps
}

test "a hopeless search uses its steps, and few more" {
  last_step: Size = each(1000, 10_000, 100_000)
  with_board(List.filled(16, rgb(0x808080)), all_pairs(0, 16, 1.25), (edit board) => {
    expect search_every_color(edit board, last_step) == :out_of_steps
    expect last_step < board.steps < last_step + 300
  })
}

test "positions come out sorted and distinct, whether they're few or many" (given: List<u8>) {
  var positions = given.map(position => Size(position % 16))
  expected = Set.of(positions).keys().sorted()
  sort_distinct(edit positions, each(16, 10_000))
  expect positions == expected
}
