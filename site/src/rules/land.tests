fn land_from(seed: Int) -> Land {
  var rng = random.new(seed)
  Land(edit rng)
}

test "every place can be reached, by a route as long as the table says" {
  land = land_from(each(1..=4))
  expect land.places.size >= 50
  for to in land.all_places() {
    route = land.route(0, to)
    expect route.sum(leg => leg.length) == land.distances[0][to]
    expect (route.last()?.to else 0) == to
  }
}

// A table that passes this can only hold the lengths of the shortest walks.
test "each distance is that of the best first road, and the walk from its far end" (seed: u16) {
  land = land_from(seed)
  for from in land.all_places() {
    legs = land.legs_from(from)
    for to in land.all_places() {
      shortest = legs.map(leg => leg.length + land.distances[leg.to][to]).min()
      expect land.distances[from][to] == if from == to { 0 } else { shortest }
      expect land.distances[from][to] == land.distances[to][from]
    }
  }
}

test "a leg runs from one of its places to the other, whichever way it's walked" {
  land = land_from(1)
  for place in land.all_places() {
    for leg in land.legs_from(place) {
      expect (land.point_on_leg(leg, 0) - land.places[place]).length() < 0.01
      expect (land.point_on_leg(leg, F32(leg.length)) - land.places[leg.to]).length() < 0.01
    }
  }
}

test "the heart of the plain is fertile, and its corners aren't" {
  expect fertility(Vec2.zero()) > 0.9 and fertility(size * 0.5) < 0.1
}
