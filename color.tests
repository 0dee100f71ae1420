test blend {
  200, 10, 255 => 200
  200, 10, 0   => 10
  0, 255, 128  => 127
  255, 0, 128  => 128
  1, 0, 127    => 0
  1, 0, 128    => 1
}

test "a higher value always gives more light" {
  expect light[0] == 0.0 and light[255] == 1.0
  for value in 1..256 { expect light[value] > light[value - 1] }
}

test "weights have to be shares of one" {
  expect wcag_weights.is_valid()
  expect Weights { red: 0.333, green: 0.333, blue: 0.333 }.is_valid()
  expect Weights { red: 0.0, green: 1.0, blue: 0.0 }.is_valid()
  expect not Weights { red: 21.26, green: 71.52, blue: 7.22 }.is_valid()
  expect not Weights { red: 0.0, green: 0.0, blue: 0.0 }.is_valid()
  expect not Weights { red: -0.5, green: 1.0, blue: 0.5 }.is_valid()
  expect not Weights { ..wcag_weights, blue: each(F64.nan(), F64.infinity()) }.is_valid()
}

test "weights with three places are judged by their sum as it's written" {
  for sum in [989, 990, 1010, 1011] {
    for red in 0..=sum by 5 {
      for green in 0..=sum - red by 2 {
        (r, g, b) = (F64(red) / 1000.0, F64(green) / 1000.0, F64(sum - red - green) / 1000.0)
        expect Weights { red: r, green: g, blue: b }.is_valid() == (990 <= sum <= 1010)
      }
    }
  }
}
