import ./fixtures { in_percent }

fn leaks_of(rows: [List<Int>], channel_of: [Size?], limit: Limit) -> List<(Size, Size, Percent)> {
  var assignment = Assignment.empty(rows.size, rows[0].size)
  for dye, own in channel_of { assignment.set(dye, own) }
  find(in_percent(rows), assignment, Settings { limit })
    .map(leak => (leak.dye, leak.channel, leak.percent))
}

test "a leak is measured against the dye's own channel, and the largest comes first" {
  expect leaks_of([[50, 5], [10, 20]], [0, 1], 5) == [(1, 0, 50), (0, 1, 10)]
}

test "a leak at the limit isn't above it, and one just above is never shown as equal" {
  expect leaks_of([[50, 5]], [0], 10) == []
  expect leaks_of([[30, 10]], [0], 33.3) == [(0, 1, 33.4)]
  expect leaks_of([[30, 0]], [0], 0) == []
}

test "a huge cross-talk isn't lowered by the allowance for rounding" {
  expect crosstalk(50_000_000, 100_000) == 50_000
}

test "a dye with no channel leaks into every channel that sees it" {
  expect leaks_of([[50, 0], [40, 4]], [0, none], 5) == [(1, 0, 100), (1, 1, 10)]
}

test "a trace of a dye that nothing sees isn't a large leak" {
  faint = Signals { by_dye: [[10_000, 0]], channel_count: 2 }
  expect find(faint, Assignment.empty(1, 2), Settings { limit: 0, min_signal: 1 })
    == [Leak { dye: 0, channel: 0, percent: 1 }]
}

test "leaks that spoil another dye's picture come before those into unused channels" {
  expect leaks_of([[50, 5, 40], [0, 20, 0]], [0, 1], 5) == [(0, 1, 10), (0, 2, 80)]
}
