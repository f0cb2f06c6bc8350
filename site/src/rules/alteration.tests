// A pan that held 900 mouthfuls is dug, and this much is drunk from it.
fn dug_pan(drunk: Size) -> (Alteration, List<Well>) {
  var well = Well(7, :pan)
  alteration = Alteration { well: 0, untouched: well, tick: 0 }
  well.dig()
  _ = well.draw(drunk)
  (alteration, [well])
}

test "what was drunk after a dig comes out of the water that would have been there" {
  (drunk, left) = each((0, 900), (250, 650), (900, 0))
  (alteration, wells) = dug_pan(Size(drunk))
  pan = alteration.well_if_undone(wells) else panic("it was a pan")
  expect (pan.kind, pan.water, pan.drunk, pan.gathered) == (:pan, left, drunk, 900)
}

test "one mouthful more than would have been there makes a dig stand, whatever rain follows" {
  (alteration, wells) = dug_pan(901)
  expect not alteration.can_be_undone(wells) and alteration.next_month(wells, 0, true) is none
}

test "a well in bare ground stands from its first mouthful" {
  var wells = [Well(7, :dug)]
  alteration = Alteration { well: 0, untouched: none, tick: 0 }
  expect alteration.can_be_undone(wells) and alteration.well_if_undone(wells) is none
  _ = wells[0].draw(1)
  expect not alteration.can_be_undone(wells)
}
