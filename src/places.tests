import ./fixtures { any_share, in_percent, settings_of }
import ./requests { Request, ways }

test "a dye that two channels suit still fills only one place" {
  expect fill([[0], [0, 1]], in_percent([[50, 50], [0, 0]]), any_share) == [0]
}

test "as many places are filled as can be, and if that's all of them, by a panel" (seed: u32) {
  request = Request.generate(seed)
  dyes = fill(request.places, in_percent(request.rows), settings_of(request))
  expect dyes.size == request.most_filled()
  expect not request.assignments(dyes).is_empty()
  if dyes.size == request.places.size { expect ways(request.places).has(dyes) }
}

test "a place gets its first alternative even if all the other dyes have to move" {
  expect settled([[2, 0], [1, 0], [2, 1]], [0, 1, 2]) == [2, 0, 1]
}

test "however the dyes were placed, they settle in the first way that's written" (seed: u32) {
  places = Request.generate(seed).places
  var first_ways = Map<List<Size>, List<Size>>()
  for way in ways(places) {
    first = first_ways.get_or_insert(way.sorted(), way)
    expect settled(places, way) == first
    expect ranks(places, first) <= ranks(places, way)
  }
}
