import ./fixtures { in_percent }

fn channels_for(rows: [List<Int>]) -> List<Size?> { brightest(in_percent(rows)).channel_of }

test "each dye gets the channel that sees it best" {
  expect channels_for([[2, 60, 0], [50, 9, 0], [0, 0, 30]]) == [1, 0, 2]
}

test "of two dyes that want one channel, the one that loses least moves" {
  expect channels_for([[60, 50], [40, 5]]) == [1, 0]
  expect channels_for([[6, 5], [80, 40]]) == [1, 0]
}

test "a dye takes a poor channel sooner than leave another without one" {
  expect channels_for([[90, 1], [2, 0]]) == [1, 0]
}

test "a dye is left out if it has no usable channel, or if they've run out" {
  expect channels_for([[0, 0], [10, 0]]) == [none, 0]
  expect channels_for([[20, 0], [50, 0], [30, 0]]) == [none, 0, none]
}

test "dyes that can't be told apart still get different channels" {
  expect channels_for([[30, 30], [30, 30]]) is [some(a), some(b)] and a != b
}
