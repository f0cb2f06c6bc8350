// A dig or a fill, and what it takes to undo one.
import ./climate { Dryness }
import ./well { Well }

pub table Act | past_tense: Str {
  dig         | "dug"
  fill        | "filled"
}

// What the viewer does to a place. The savanna, the tries and the page all know it in this form.
pub data Tap { act: Act, place: Size }

pub fn Tap.new(act: Act, place: Size) -> Tap { Tap { act, place } }

// A tap that may yet be taken back, and the tick when it was made. `well` is an index into the
// country's wells. `untouched` is that well as it would be without the tap, apart from this month's
// drinks, and is none if the ground was bare.
pub data LatestTap { tap: Tap, tick: Size, well: Size, untouched: Well? }

// It's of a well that's there. One that was dug in bare ground is the newest.
pub spec fn LatestTap.fits(self, wells: [Well]) -> Bool {
  @well < wells.size and wells[@well].place == @tap.place and match @untouched {
    some(untouched) => untouched.place == @tap.place and untouched.drunk <= wells[@well].drunk
    none => @well == wells.size - 1
  }
}

// All that has been drunk at the place, and that the untouched well has yet to give.
fn LatestTap.owed(self, wells: [Well]) -> Size { wells[@well].drunk - (@untouched?.drunk else 0) }

// A drink can't be taken back, so it has to come out of the water that would have been there.
pub fn LatestTap.can_be_undone(self, wells: [Well]) -> Bool {
  @owed(wells) <= (@untouched?.water else 0)
}

// The well as it would be by now. It's none for bare ground.
pub fn LatestTap.well_if_undone(self, wells: [Well]) -> Well? {
  require @can_be_undone(wells)

  // Every mouthful that was drunk there has come out of it.
  claim match @untouched {
    some(was) => result is some(well)
      and (well.place, well.kind, well.is_open) == (was.place, was.kind, was.is_open)
      and well.drunk == wells[@well].drunk
      and well.water == was.water - (well.drunk - was.drunk)
    none => result is none and wells[@well].drunk == 0
  }

  var well = try @untouched
  _ = well.draw(@owed(wells))
  well
}

// It's none once it can't be undone, since later rain doesn't make up for an earlier drink.
pub fn LatestTap.next_month(self, wells: [Well], dryness: Dryness, is_rainy: Bool) -> LatestTap? {
  if not @can_be_undone(wells) { return none }
  var untouched = @well_if_undone(wells)
  if edit untouched is some(well) { well.pass_month(dryness, is_rainy) }
  LatestTap { ..self, untouched }
}
