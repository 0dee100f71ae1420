import ./pair { Pair }
import ./samples { locked, on, rgb, with_board }

const forever = most_steps - 1

// Releases every color, and narrows the spans by every pair.
fn Board.narrow_all(edit self) -> Bool {
  for color in 0..@spans.size { @release(color) }
  for pair in 0..@problem.constraints.size { @review(pair) }

  @narrow(forever)
}

// A gray's shades are the 256 grays, so in these tests a position is also a channel's value.
fn narrowed(palette: [Color], pairs: [Pair]) -> List<Span>? {
  with_board(palette, pairs, (edit board) => {
    if board.narrow_all() { copy board.spans } else { none }
  })
}

test "text on a locked white page can be no lighter than #767676" {
  expect narrowed([rgb(0x999999), locked(0xffffff)], [on(0, 1)])?.get(0)
    == Span { low: 0, high: 0x76 }
}

test "a color in two pairs is narrowed from both ends" {
  palette = [rgb(0x999999), locked(0xffffff), locked(0x000000)]
  expect narrowed(palette, [on(0, 1), on(0, 2)])?.get(0) == Span { low: 0x75, high: 0x76 }
  expect narrowed(palette, [on(0, 1), on(0, 2, 5.0)]) is none
}

test "a bound is passed along a chain of pairs" {
  palette = [rgb(0x999999), rgb(0x999999), locked(0xffffff)]
  expect narrowed(palette, [on(0, 1, 7.0), on(1, 2, 21.0)])?.get(0) == Span { low: 0x95, high: 255 }
}

test "a color can't be read on itself" {
  expect narrowed([rgb(0x999999)], [on(0, 0, 1.01)]) is none
}

test "a choice moves the nearest palette, and undoing it moves it back" {
  palette = [rgb(0x888888), locked(0x808080)]
  with_board(palette, [on(0, 1, 3.0)], (edit board) => {
    expect board.narrow_all() and not board.passes(0) and board.distance == 0

    mark = board.mark()
    board.suppose(:side(0, :lighter))
    expect board.narrow(forever) and board.passes(0)
    expect board.nearest_shade(0) == 0xe1 and board.distance == 3 * (0xe1 - 0x88).pow(2)

    board.undo(mark)
    expect board.spans[0] == Span { low: 0, high: 255 } and board.sides[0] == :either
    expect board.nearest == palette and board.distance == 0
  })
}
