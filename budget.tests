import ./samples { on, rgb, with_board }

test "a share is of the steps that are left, and there's none once they're spent" {
  with_board([], [], (edit board) => {
    board.spend(100)
    expect halfway_to(board, 301) == 200 and share_of(board, 301, 64) == 103
    expect halfway_to(board, 100) == 100 and halfway_to(board, 40) == 40
  })
}

test "a brief search is longer for each constraint, as far as the steps allow" {
  with_board([rgb(0x999999), rgb(0xffffff)], [on(0, 1), on(0, 1, 7.0)], (edit board) => {
    board.spend(100)
    expect brief_length(board, [0], 1_000_000) == 204_000
    expect brief_length(board, [0, 1], 1_000_000) == 208_000
    expect brief_length(board, [0, 1], 1000) == 900
  })
}
