test "each land has four springs in poor country, and shallow wells in places of their own" {
  var rng = random.new(each(1..=6))
  land = Land(edit rng)
  wells = first_wells(land, edit rng)
  springs = wells.filter(well => well.kind == :spring)
  expect springs.size == 4 and springs.all(well => fertility(land.places[well.place]) < 0.45)
  expect wells.size >= 11
  expect Set.of(wells.map(well => well.place)).size == wells.size
}

// Everything finds a well by its place, so a second one there could never be drunk from.
test "on any land, no two wells share a place" (seed: u32) {
  var rng = random.new(seed)
  wells = first_wells(Land(edit rng), edit rng)
  expect Set.of(wells.map(well => well.place)).size == wells.size
}
