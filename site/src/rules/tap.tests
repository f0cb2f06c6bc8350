// A pan that held 900 mouthfuls is dug, and this much is drunk from it.
fn dug_pan(drunk: Size) -> (LatestTap, List<Well>) {
  var well = Well(7, :pan)
  latest = LatestTap { tap: Tap(:dig, 7), tick: 0, well: 0, untouched: well }
  well.dig()
  _ = well.draw(drunk)
  (latest, [well])
}

test "what was drunk after a dig comes out of the water that would have been there" {
  (drunk, left) = each((0, 900), (250, 650), (900, 0))
  (latest, wells) = dug_pan(Size(drunk))
  pan = latest.well_if_undone(wells) else panic("it was a pan")
  expect (pan.kind, pan.water, pan.drunk, pan.gathered) == (:pan, left, drunk, 900)
}

test "one mouthful more than would have been there makes a dig stand, whatever rain follows" {
  (latest, wells) = dug_pan(901)
  expect not latest.can_be_undone(wells) and latest.next_month(wells, 0, true) is none
}

test "a well in bare ground stands from its first mouthful" {
  var wells = [Well(7, :dug)]
  latest = LatestTap { tap: Tap(:dig, 7), tick: 0, well: 0, untouched: none }
  expect latest.can_be_undone(wells) and latest.well_if_undone(wells) is none
  _ = wells[0].draw(1)
  expect not latest.can_be_undone(wells)
}
