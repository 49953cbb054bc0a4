import random
import ./fixtures { any_share, in_percent, whole_percent }
import ./settings { MinShare, MinSignal }

fn channels_for(rows: [List<Int>], limit: Limit = 5, share: MinShare = 0) -> List<Size?> {
  plan(in_percent(rows), Settings { limit, min_share: share }).assignment.channel_of
}

test "each dye gets the channel that sees it best" {
  expect channels_for([[2, 60, 0], [50, 9, 0], [0, 0, 30]]) == [1, 0, 2]
}

test "of two dyes that want one channel, the one that loses least moves" {
  expect channels_for([[60, 50], [40, 5]]) == [1, 0]
  expect channels_for([[6, 5], [80, 40]]) == [1, 0]
}

test "a dye takes a poor channel sooner than leave another without one, but only if it suits" {
  expect channels_for([[90, 1], [2, 0]]) == [1, 0]
  expect channels_for([[90, 45], [2, 0]], share: 50) == [1, 0]
  expect channels_for([[90, 44], [2, 0]], share: 50) == [0, none]
}

test "a dye is left out if it has no usable channel, or if they've run out" {
  expect channels_for([[0, 0], [10, 0]]) == [none, 0]
  expect channels_for([[20, 0], [50, 0], [30, 0]]) == [none, 0, none]
}

test "a channel is usable at exactly the minimum signal, and not just below it" {
  (min_signal, least) =
    each((MinSignal(0.1), 100_000), (MinSignal(2.5), 2_500_000), (MinSignal(100), 100_000_000))
  estimates = Signals { by_dye: [[least, 0], [0, least - 1]], channel_count: 2 }
  expect plan(estimates, Settings { min_signal }).assignment.channel_of == [0, none]
}

// Whether a dye moves to a dimmer channel, to make room for one that only its brightest sees.
fn moves(brightest: Signal, dimmer: Signal, min_share: MinShare) -> Bool {
  by_dye: List<List<Signal>> = [[brightest, dimmer], [full_signal, 0]]
  settings = Settings { min_signal: 0.1, min_share }
  plan(Signals { by_dye, channel_count: 2 }, settings).assignment.channel_of == [1, 0]
}

test "a channel suits at exactly the minimum share, however the signals were rounded" (
  fraction: u16,
  min_share: MinShare,
) {
  if min_share == 0 { return }
  brightest = F64(full_signal) + F64(fraction) / 7.0
  dimmer = brightest * F64(min_share.units) / 1000.0
  [some(high), some(low)] =
    [brightest, dimmer].map(signal => signal.round().to_int()) else panic("they're small")
  expect moves(high, low, min_share)
  expect not moves(high, low - 3, min_share)
}

test "dyes that can't be told apart still get different channels" {
  expect channels_for([[30, 30], [30, 30]]) is [some(a), some(b)] and a != b
}

// The first dye has a wide channel and a narrow one, and only the wide one sees the second dye.
const wide_or_narrow: List<List<Int>> = [[60, 30, 0], [10, 0, 50]]

test "a dimmer channel is taken to escape a leak, but only one that's above the limit" {
  expect channels_for(wide_or_narrow, limit: 5) == [1, 2]
  expect channels_for(wide_or_narrow, limit: 20) == [0, 2]
}

type Tenths = Int where 1 <= it <= 1000

test "no dye moves to escape cross-talk of exactly the limit, however the signals were rounded" (
  fraction: u16,
  tenths: Tenths,
) {
  own = 50_000_000.0 + F64(fraction) / 7.0
  [some(whole), some(part)] = [own, own * F64(tenths) / 1000.0].map(
    signal => signal.round().to_int()
  ) else panic("they're small")

  settings = Settings { ..any_share, limit: Limit.units(tenths) }

  // As in `wide_or_narrow`, only a leak drives the first dye out of its wide channel.
  for (leaked, channel) in [(part, 0), (part + 3, 1)] {
    by_dye: List<List<Signal>> = [[60_000_000, 30_000_000, 0], [leaked, 0, whole]]
    estimates = Signals { by_dye, channel_count: 3 }
    expect plan(estimates, settings).assignment.channel_of == [Size(channel), 2]
  }
}

test "a search that runs out of steps says so, and still places every dye" (steps: u8) {
  result = plan(in_percent(wide_or_narrow), any_share, steps)
  expect result.assignment.left_out_count() == 0
  if result.is_best { expect result.assignment.channel_of == [1, 2] }
  if steps == 0 { expect not result.is_best }
}

// Every way to give `dyes` dyes different channels, or none.
fn all_assignments(dyes: Int, channels: Int) -> List<List<Size?>> {
  if dyes == 0 { return [[]] }
  var all = List<List<Size?>>()
  for fewer in all_assignments(dyes - 1, channels) {
    all.push(fewer + [none])
    for channel in 0..channels {
      if not fewer.has(channel) { all.push(fewer + [some(channel)]) }
    }
  }

  all
}

// The dyes left out, the tenths of a percent above the limit, and the product of the signals.
// Returns none if a dye has a channel that sees less of it than the minimum, or than `share`
// percent of its brightest signal.
fn plain_score(
  rows: [List<Int>],
  channel_of: [Size?],
  limit: Int,
  minimum: Int,
  share: Int,
) -> (Int, Int, Int)? {
  var left_out = 0, excess = 0, product = 1
  for dye, row in rows {
    var whole = max(row.max() else 0, minimum)
    if channel_of[dye] is some(own) {
      if row[own] < minimum or row.any(signal => row[own] * 100 < share * signal) { return none }
      whole = row[own]
      product *= whole
    } else {
      left_out += 1
    }

    for channel, signal in row {
      if channel_of.has(channel) and channel_of[dye] != channel {
        excess += max((signal * 1000).ceil_div(whole) - limit * 10, 0)
      }
    }
  }

  (left_out, excess, product)
}

type Count = Int where 1 <= it <= 5
type Strength = Int where 0 <= it <= 7
type WholePercent = Int where 0 <= it <= 100

test "no assignment beats the one that's chosen" (
  dyes: Count,
  channels: Count,
  cells: [Strength; 25],
  limit: WholePercent,
  minimum_at: Strength,
  share_at: Strength,
) {
  percents = [0, 0, 1, 2, 5, 20, 45, 90]

  // Some minimums are exactly a signal, and some lie between two. So do the shares.
  minimum = [1, 1, 2, 3, 5, 20, 21, 90][minimum_at]
  share = [0, 0, 5, 25, 50, 50, 51, 100][share_at]
  rows = List.filled_by(
    dyes,
    dye => List.filled_by(channels, channel => percents[cells[dye * 5 + channel]]),
  )
  settings = Settings {
    limit: whole_percent(limit),
    min_signal: whole_percent(minimum),
    min_share: whole_percent(share),
  }

  chosen = plan(in_percent(rows), settings)
  expect chosen.is_best
  (left_out, excess, product) = plain_score(
    rows, chosen.assignment.channel_of, limit, minimum, share,
  ) else panic("a dye was given a channel that sees too little of it")
  for other in all_assignments(dyes, channels) {
    score = plain_score(rows, other, limit, minimum, share) else continue
    expect (left_out, excess) <= (score.0, score.1)

    // Each signal's brightness is rounded to 0.1%.
    if (left_out, excess) == (score.0, score.1) { expect product * 1005 >= score.2 * 1000 }
  }
}

// Finds `dye` a channel, moving the dyes that hold one if they have to make room.
fn make_room(sees: [List<Bool>], dye: Int, edit holders: List<Int?>, edit tried: Set<Int>) -> Bool {
  for channel, is_seen in sees[dye] {
    if not is_seen or not tried.add(channel) { continue }
    if holders[channel] is some(holder) and not make_room(sees, holder, edit holders, edit tried) {
      continue
    }

    holders[channel] = dye
    return true
  }

  false
}

test "in a larger sample, as many dyes as possible get a channel, wherever the search stops" (
  seed: u32,
) {
  var rng = random.new(seed)
  (dyes, channels) = (1 + rng.below(14), 1 + rng.below(14))

  // Either the minimum or the share makes suitable channels scarce, or both do.
  (high, also_high) = (80 + rng.below(16), 80 + rng.below(21))
  (minimum, share) = each((high, 0), (1, also_high), (high, also_high))
  rows = List.filled_by(dyes, _ => List.filled_by(channels, _ => Int(rng.below(101))))
  sees = rows.map(
    row => row.map(
      percent => percent >= minimum and row.all(other => percent * 100 >= share * other)
    )
  )
  var holders = List.filled<Int?>(channels, none), left_out = 0
  for dye in 0..dyes {
    var tried = Set<Int>()
    if not make_room(sees, dye, edit holders, edit tried) { left_out += 1 }
  }

  settings = Settings { min_signal: whole_percent(minimum), min_share: whole_percent(share) }
  for steps in [0, 3000, 100_000] {
    expect plan(in_percent(rows), settings, steps).assignment.left_out_count() == left_out
  }
}
