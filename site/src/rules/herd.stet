// A family on the land. It grazes, grows thirsty, finds water, drinks, and grazes again.
import shading { Vec2 }
import ./country { Country }
import ./event { Cause }
import ./family { Family, has_learned_only }
import ./land { Land, Leg }
import ./memory { Memory }
import ./recall { Outlook, Recall, is_best, remembers_nothing_usable }
import ./wander

part proofs/turn

// A family gathers at a well before it drinks, so that the last in line gets there too.
pub type Activity = roaming(pasture: Size) | grazing | seeking | puzzled | gathering | drinking

// How far a family walks in one tick.
pub const pace: F32 = 0.8

const gathering_ticks = 150
const drinking_ticks = 90
const puzzled_ticks = 90

// A family is at `place`, or has `walked` some of the `leg` that leads there. It does nothing else
// until `pause` ticks have passed. It likes to graze near `home`. `found_dry` has the year in which
// each such place let it down.
pub type Herd {
  pub readonly id: Int,
  pub family: Family,
  pub readonly place: Size,
  pub readonly leg: Leg? = none,
  pub readonly walked: F32 = 0,
  pub readonly activity: Activity = :grazing,
  pub readonly home: Size,
  pub readonly pause: Int,
  pub readonly found_dry: Map<Size, Int> = Map(),
  searched: List<Size> = [],
}

pub fn Herd.new(id: Int, take family: Family, place: Size, home: Size) -> Herd {
  Herd { id, family, place, home, pause: 30 + id * 97 % 200 }
}

pub fn Herd.position(self, land: Land) -> Vec2 {
  if @leg is some(leg) { land.point_on_leg(leg, @walked) } else { land.places[@place] }
}

pub fn Herd.is_exploring(self) -> Bool { @activity == :seeking and @family.following is none }

pub fn Herd.has_found_dry(self, place: Size) -> Bool { @found_dry.has(place) }

// The family follows the best of its members' memories for this year and this place, or else it has
// none left to try.
pub spec fn Herd.is_best_choice(self, family: Family, country: Country) -> Bool {
  outlook = Outlook {
    dryness: country.climate.today().dryness,
    distances: country.land.distances[@place],
    found_dry: @found_dry.keys(),
  }

  match family.following {
    some(recall) => is_best(recall, family.members, outlook)
    none => remembers_nothing_usable(family.members, outlook)
  }
}

// Takes the family's turn in one tick. The rules that it keeps are spelled out in proofs/turn.stet.
pub fn Herd.step(edit self, edit country: Country) {
  spec turn = Turn { was: old self, country_was: old country }
  claim turn.only_waits_in_a_pause(self)

  claim turn.stops_at_every_well(self, country)
  claim turn.gathers_at_water_that_it_wants(self)
  claim turn.never_leaves_water_to_look_for_some(self)
  claim turn.drinks_only_if_there_is_water(self)

  claim turn.subtracts_its_drink_exactly(self, country)
  claim turn.learns_only_by_drinking(self, country)

  claim turn.chooses_the_best_memory(self)
  claim turn.takes_the_road_to_its_choice(self, country)

  claim turn.crosses_off_only_where_it_is_dry(self, country)
  claim turn.restores_only_where_it_drinks_its_fill(self)

  if @leg is some(leg) {
    @walk(edit country, leg)
  } else if @pause > 0 {
    @pause -= 1
  } else {
    @move_on(edit country)
  }
}

// A family that's gathering at water drinks now, without waiting for the last in line.
pub fn Herd.drink_early(edit self, edit country: Country) {
  proved require @leg is none
  spec drinks = old @activity == :gathering and (old country).water_at(old @place) > 0
  spec today = (old country).climate.today()
  spec visit = Memory { place: old @place, year: today.year, dryness: today.dryness }

  claim @place == old @place and country.keeps_the_wells_of(old country)
  claim @family.drunk() - old @family.drunk() == country.drunk() - old country.drunk()
  claim every place, year in @found_dry {
    (old @found_dry).get(place) == year or year == today.year
  }

  claim has_no_false_new_bead(@family, old @family, country)
  claim if drinks {
    has_learned_only(@family, old @family, visit) and (@is_sated() or country.water_at(@place) == 0)
  } else {
    identical(self, old self) and identical(country, old country)
  }

  if @activity == :gathering and country.has_water(@place) { @drink(edit country) }
}

fn Herd.walk(edit self, edit country: Country, leg: Leg) {
  country.trails.tread(country.land, leg, @walked)
  @walked += pace
  if @walked < F32(leg.length) { return }
  (@leg, @walked) = (none, 0)
  @arrive(edit country)
}

fn Herd.begin(edit self, activity: Activity, pause: Int = 0) {
  (@activity, @pause) = (activity, pause)
}

fn Herd.set_out(edit self, leg: Leg) { (@leg, @place) = (leg, leg.to) }

// A family stops for any water that it comes to, whatever it was doing.
fn Herd.arrive(edit self, edit country: Country) {
  if country.has_water(@place) {
    @gather()
  } else if @family.following?.memory.place == @place {
    @find_dry(edit country)
  } else if country.well_at(@place) is not none {
    @cross_off(country)
  }
}

fn Herd.gather(edit self) { @begin(:gathering, pause: gathering_ticks) }

fn Herd.find_dry(edit self, edit country: Country) {
  @cross_off(country)
  country.report(@id, :found_dry(@place))
  @begin(:puzzled, pause: puzzled_ticks)
}

fn Herd.cross_off(edit self, country: Country) { @found_dry[@place] = country.climate.today().year }

fn Herd.move_on(edit self, edit country: Country) {
  match @activity {
    :roaming(pasture) if pasture == @place => @begin(:grazing, pause: 110 + country.rng.below(130))
    :roaming(pasture) => @set_out(country.land.first_leg(@place, pasture))
    :grazing | :puzzled | :seeking if country.has_water(@place) => @gather()
    :grazing | :puzzled | :seeking => @seek(edit country)
    :gathering if country.has_water(@place) => @drink(edit country)
    :gathering => @find_dry(edit country)
    // It has drunk the well dry and is still thirsty, so a trickle mustn't hold it here.
    :drinking if @has_found_dry(@place) => @seek(edit country)
    :drinking => @roam(edit country)
  }
}

fn Herd.roam(edit self, edit country: Country) {
  dryness = country.climate.today().dryness
  @begin(:roaming(wander.pasture(country.land, dryness, @family, @place, @home, edit country.rng)))
}

fn Herd.drink(edit self, edit country: Country) {
  index = country.well_index(@place) else panic("a family only gathers at a well")
  is_new = not @family.remembers(@place)
  if is_new and @searched.size > 0 { country.report(@id, :discovered(@place)) }
  country.report(@id, :drank(@place, @family.following))

  @family.drink(edit country.wells[index], country.climate.today())
  @searched.clear()
  _ = @found_dry.swap_remove(@place)
  if @family.members.any(member => member.thirst > 0) { @cross_off(country) }
  @begin(:drinking, pause: drinking_ticks)
}

// A thirsty family chooses afresh at each place, since the year may have turned on the way.
fn Herd.seek(edit self, edit country: Country) {
  @begin(:seeking)
  outlook = @choose(edit country)
  if @family.following is some(recall) {
    @follow(edit country, recall)
  } else if country.has_water(@place) {
    @gather()
  } else {
    if @searched.is_empty() { country.report(@id, :began_exploring) }
    @searched.push(@place)
    @set_out(wander.explore(edit country, @family, outlook, @place, @searched))
  }
}

// Returns what the choice was based on.
fn Herd.choose(edit self, edit country: Country) -> Outlook {
  before = @family.following
  outlook = Outlook {
    dryness: country.climate.today().dryness,
    distances: country.land.distances[@place],
    found_dry: @found_dry.keys(),
  }

  @family.choose(outlook)
  if @family.following is some(recall) and recall != before {
    country.report(@id, :recalled(recall))
  }

  outlook
}

// If the leader falls on the way, whoever has the next best memory takes over at once.
pub fn Herd.lose(edit self, edit country: Country, member: Size, cause: Cause) {
  claim if @activity == :seeking { @is_best_choice(@family, country) }

  elephant = @family.remove(member)
  lost_places = elephant.beads.map(bead => bead.place).filter(place => not @family.remembers(place))
  country.report(@id, :died(elephant, cause, lost_places))
  if @activity == :seeking { _ = @choose(edit country) }
}

fn Herd.follow(edit self, edit country: Country, recall: Recall) {
  if recall.memory.place == @place {
    @arrive(edit country)
  } else {
    @set_out(country.land.first_leg(@place, recall.memory.place))
  }
}

// A well that was dry is worth another look after this many years.
const years_crossed_off = 3

pub fn Herd.pass_year(edit self, year: Int) {
  claim every place, found in old @found_dry { @found_dry.has(place) == (year < found + 3) }
  claim every place, found in @found_dry { (old @found_dry).get(place) == found }

  @found_dry.retain((_, found) => year - found < years_crossed_off)
}
