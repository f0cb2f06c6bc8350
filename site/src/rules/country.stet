// Everything that a family meets on its way.
import random
import ./climate { Climate, Dryness }
import ./event { Event, Happening }
import ./land { Land }
import ./memory { Memory }
import ./trails { Trails }
import ./waters
import ./well { Well }

// `events` has what has happened since somebody last took them.
pub data Country {
  land: Land,
  climate: Climate,
  wells: List<Well>,
  trails: Trails,
  rng: random.Rng,
  events: List<Event> = [],
}

pub fn Country.new(seed: Int) -> Country {
  claim result.drunk() == 0

  var rng = random.new(seed)
  land = Land(edit rng)
  wells = waters.first_wells(land, edit rng)
  Country { climate: Climate(seed), wells, trails: Trails(land), land, rng }
}

// Where the well at this place comes in `wells`, for code that names it or changes it.
pub fn Country.well_index(self, place: Size) -> Size? {
  @wells.find_where(well => well.place == place)
}

// It's none on bare ground.
pub fn Country.well_at(self, place: Size) -> read Well? { @wells[try @well_index(place)] }

pub fn Country.has_water(self, place: Size) -> Bool {
  @well_at(place) is some(well) and well.water > 0
}

pub fn Country.is_filled(self, place: Size) -> Bool {
  @well_at(place) is some(well) and not well.is_open
}

pub spec fn Country.water_at(self, place: Size) -> Int {
  if @well_index(place) is some(well) { @wells[well].water } else { 0 }
}

// All that the wells count as drunk.
pub spec fn Country.drunk(self) -> Int { @wells.sum(well => well.drunk) }

// The wells are where they were, and none counts less as drunk.
pub spec fn Country.keeps_the_wells_of(self, before: Country) -> Bool {
  @wells.size == before.wells.size and every k, was in before.wells {
    @wells[k].place == was.place and @wells[k].drunk >= was.drunk
  }
}

pub spec fn Country.bears_out(self, bead: Memory) -> Bool {
  @climate.record.get(bead.year) == bead.dryness
    and any well in @wells { well.place == bead.place and well.drunk > 0 }
}

pub fn Country.pass_month(edit self, dryness: Dryness, is_rainy: Bool) {
  claim @keeps_the_wells_of(old self) and @drunk() == old @drunk()

  for edit well in @wells { well.pass_month(dryness, is_rainy) }
}

pub fn Country.report(edit self, herd: Int, take what: Happening) {
  @events.push(Event { herd, year: @climate.today().year, what })
}
