// A place where water gathers. Water is counted in whole mouthfuls, so none is lost to rounding.
import ./climate { Dryness }

// The rain stops reaching a well once the year is as dry as `fails_at`. It never stops reaching a
// spring or a dug well, which go down to the groundwater.
pub table Kind | capacity: Size | fails_at: Int | noun: Str {
  pan          | 1800           | 50            | "Pan"
  pool         | 3600           | 72            | "Pool"
  spring       | 5000           | 150           | "Spring"
  dug          | 4000           | 150           | "Well"
}

// `place` is the well's place on the land. The last three fields are totals since it was made.
pub type Well {
  pub readonly place: Size,
  pub readonly kind: Kind,
  pub readonly is_open: Bool = true,
  pub readonly water: Size = 0,
  pub readonly gathered: Int = 0,
  pub readonly drunk: Int = 0,
  pub readonly lost: Int = 0,
}
  // All the water that ever came in is still there, was drunk, or was lost to the sun and the sand.
  claim @gathered == @water + @drunk + @lost
  claim @water <= @kind.capacity and @drunk >= 0
  claim @is_open or @water == 0

pub fn Well.new(place: Size, kind: Kind) -> Well {
  claim result.place == place and result.kind == kind

  Well { place, kind, water: kind.capacity / 2, gathered: kind.capacity / 2 }
}

// Gives as much as is wanted, or else all that's left.
pub fn Well.draw(edit self, wanted: Size) -> Size {
  claim result == min(wanted, old @water)
  claim identical(self, Well { ..old self, water: old @water - result, drunk: old @drunk + result })

  amount = min(wanted, @water)
  @water -= amount
  @drunk += amount
  amount
}

// The sun takes its share first, and then rain and groundwater come in.
pub fn Well.pass_month(edit self, dryness: Dryness, is_rainy: Bool) {
  claim @drunk == old @drunk and @place == old @place
  claim @kind == old @kind and @is_open == old @is_open

  // However dry the year, a spring or a dug well gains water each month until it's full.
  claim if @is_open and @kind is :spring | :dug { @water > old @water or @water == @kind.capacity }

  if not @is_open { return }
  evaporated = min(@water, evaporation(@kind, dryness))
  inflow = min(supply(@kind, dryness, is_rainy), @kind.capacity - @water + evaporated)
  @water += inflow - evaporated
  @lost += evaporated
  @gathered += inflow
}

// Once a well has failed, it empties faster the drier the year is.
fn evaporation(kind: Kind, dryness: Dryness) -> Size {
  if dryness < kind.fails_at { dryness } else { kind.capacity * (dryness - kind.fails_at + 3) / 30 }
}

fn supply(kind: Kind, dryness: Dryness, is_rainy: Bool) -> Size {
  margin = max(kind.fails_at - dryness, 0)
  match kind {
    :pan | :pool => if is_rainy { margin * 20 } else { 0 }
    :spring | :dug => margin * 5
  }
}

// Fills the well with sand, which buries its water.
pub fn Well.fill_in(edit self) {
  claim not @is_open and @drunk == old @drunk and @place == old @place

  @lost += @water
  @water = 0
  @is_open = false
}

pub spec fn Well.water_once_dug(self) -> Int {
  match @kind {
    :spring => if @is_open { @water } else { 2500 }
    :dug => if @is_open { @water } else { 2000 }
    :pan | :pool => max(@water, 2000)
  }
}

// An open spring or dug well goes down to the groundwater already.
pub fn Well.can_be_dug(self) -> Bool { not @is_open or @kind is :pan | :pool }

// Digs down to the groundwater, which at once leaves the well at least half full.
pub fn Well.dig(edit self) {
  claim @is_open and @kind is :spring | :dug and @place == old @place
  claim @drunk == old @drunk and @lost == old @lost

  if not @can_be_dug() { return }
  if @kind != :spring { @kind = :dug }
  @is_open = true
  inflow = max(@kind.capacity / 2 - @water, 0)
  @water += inflow
  @gathered += inflow
}
