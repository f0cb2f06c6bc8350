// The viewer's tries at the latest drought.
import ../rules/climate { Today, weather }
import ../rules/event { Event }
import ../rules/herd { Herd }
import ../rules/savanna { Savanna }
import ./reckoning { NamedTap, Reckoning }

const most_kept = 5

// A try was left unfinished if its reckoning is still open.
pub data Try { key number: Int, reckoning: Reckoning }

// `current` is none until the rains fail, and again after going back. `earlier` runs from the
// oldest.
pub type Tries {
  pub readonly current: Reckoning? = none,
  pub readonly earlier: List<Try> = [],
  taps_this_year: List<NamedTap> = [],
}
  // At most five earlier tries are kept. They're numbered in order, and are all of one drought.
  claim @earlier.size <= 5
  claim every k in 1..@earlier.size { @earlier[k].number == @earlier[k - 1].number + 1 }
  claim every one in @earlier {
    one.reckoning.first_year == (@current?.first_year else @earlier[0].reckoning.first_year)
  }

pub fn Tries.new() -> Tries { Tries {} }

// The number of the try that's being played.
pub fn Tries.number(self) -> Int { (@earlier.last()?.number else 0) + 1 }

pub fn Tries.is_reckoning(self) -> Bool { @current is some(reckoning) and reckoning.is_open() }

// Call this just before a year begins. It returns true if a reckoning begins with it.
pub fn Tries.turn_year(edit self, coming: Today, herds: [Herd]) -> Bool {
  claim result == (coming.dryness >= 75 and not old @is_reckoning())
  claim if result { @is_reckoning() and @current?.first_year == coming.year }
  claim if not result and old @current is some(was) {
    @is_reckoning() == (was.stage == :waiting_for_rain or (was.is_open() and coming.dryness >= 75))
  }

  // The earlier tries are dropped just when the rains fail in a different year.
  claim every was in old @earlier {
    if result and was.reckoning.first_year != coming.year {
      @earlier.is_empty()
    } else {
      identical(@earlier, old @earlier)
    }
  }

  taps = replace(edit @taps_this_year, [])
  begins = weather(coming.dryness) == :drought and not @is_reckoning()
  if begins {
    if @earlier.first()?.reckoning.first_year != coming.year { @earlier.clear() }
    @current = Reckoning(coming.year, herds, taps)
  } else if edit @current is some(reckoning) {
    reckoning.turn_year(coming.dryness)
  }

  begins
}

pub fn Tries.watch(edit self, events: [Event], savanna: Savanna) {
  if edit @current is some(reckoning) { reckoning.watch(events, savanna) }
}

// A try runs from the start of the year before its drought, so any year's taps may come to count.
pub fn Tries.note_tap(edit self, tap: NamedTap) {
  @taps_this_year.push(tap)
  if edit @current is some(reckoning) { reckoning.note_tap(tap) }
}

// Each list runs up to now, so it either ends with the latest tap, or began later and is empty.
pub fn Tries.forget_latest_tap(edit self) {
  _ = @taps_this_year.pop()
  if edit @current is some(reckoning) { reckoning.forget_latest_tap() }
}

// Call this on going back. It adds a try only if the rains have failed since the last one.
pub fn Tries.start_another(edit self) {
  claim @current is none
  claim match old @current {
    none => identical(@earlier, old @earlier)
    some(reckoning) => identical(
      @earlier,
      (old @earlier)[max(old @earlier.size - 4, 0)..] + [Try { number: old @number(), reckoning }],
    )
  }

  @taps_this_year.clear()
  reckoning = @current.take() else return
  number = @number()
  if @earlier.size == most_kept { _ = @earlier.remove(0) }
  @earlier.push(Try { number, reckoning })
}
