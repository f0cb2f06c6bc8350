// Births and deaths, and how families split, join and arrive.
import ./census { Census }
import ./climate { weather }
import ./country { Country }
import ./elephant { Elephant, stage }
import ./event { Cause }
import ./family { Family }
import ./herd { Herd }
import ./land { fertility }
import ./memory { Memory }

part proofs/population

const largest_family = 7
const fewest_herds = 4
const most_herds = 6

pub type Population {
  pub readonly herds: List<Herd> = [],
  census: Census = Census(),
  drunk_by_the_dead: Int = 0,
}
  // Nobody gains a memory or a mouthful by a birth, a death, a split or a join. Families drink only
  // in `step` and `take_in_strays`, which `pass_month` calls. Those three claim `keeps_true_books`.
  claim every method except [step, take_in_strays, pass_month] { @drunk() == old @drunk() }
  claim every method except [step, take_in_strays, pass_month] {
    every id: Int {
      every bead: Memory { @holders(id, bead) <= old @holders(id, bead) }
    }
  }

// All that has been drunk, by the living and the dead.
pub spec fn Population.drunk(self) -> Int {
  @herds.sum(herd => herd.family.drunk()) + @drunk_by_the_dead
}

pub spec fn Population.holders(self, id: Int, bead: Memory) -> Int {
  @herds.sum(herd => herd.family.holders(id, bead))
}

spec fn Population.copies_of(self, elephant: Elephant) -> Int {
  @herds.sum(herd => herd.family.copies_of(elephant))
}

spec fn Population.count_with(self, id: Int) -> Int {
  @herds.sum(herd => herd.family.members.count(member => member.id == id))
}

pub spec fn Population.remembers_truly(self, country: Country) -> Bool {
  every herd in @herds {
    every member in herd.family.members {
      every bead in member.beads { country.bears_out(bead) }
    }
  }
}

pub spec fn Population.has_no_stale_findings(self, year: Int) -> Bool {
  every herd in @herds {
    every _, found in herd.found_dry { year < found + 3 }
  }
}

// What has to hold of any change in which a family may drink. The wells count just what the
// elephants drank, every bead is still true, and no well is crossed off for too long.
spec fn keeps_true_books(
  now: Population,
  was: Population,
  country: Country,
  before: Country,
) -> Bool {
  year = before.climate.today().year
  now.drunk() - was.drunk() == country.drunk() - before.drunk()
    and country.keeps_the_wells_of(before)
    and (not was.remembers_truly(before) or now.remembers_truly(country))
    and (not was.has_no_stale_findings(year) or now.has_no_stale_findings(year))
}

pub spec fn knows_nothing(herd: Herd) -> Bool {
  herd.found_dry.is_empty() and every member in herd.family.members { member.beads.is_empty() }
}

// The founders start at the pools and pans, and remember nothing.
pub fn Population.new(edit country: Country) -> Population {
  claim result.drunk() == 0 and every herd in result.herds { knows_nothing(herd) }

  var population = Population {}
  starts = country.wells.filter(well => well.kind != :spring).map(well => well.place)
  for place in starts.first_items(most_herds) { population.found_herd(edit country, place) }
  population
}

fn Population.found_herd(edit self, edit country: Country, place: Size) -> ignorable Int {
  claim @herds.size == old @herds.size + 1 and knows_nothing(@herds[old @herds.size])
  claim every k, was in old @herds { identical(@herds[k], was) }

  var family = Family([])
  for age in [38, 25, 14, 6, 0] {
    born = country.climate.today().year - age - country.rng.below(age / 2 + 2)
    family.add(Elephant(@census.elephant_id(@herds), born))
  }

  id = @census.herd_id(@herds)
  @herds.push(Herd(id, family, place, @emptiest_pasture(country)))
  id
}

// A new family makes its home as far from the others' as the best grass allows. That keeps it clear
// of the badlands, so that it has no reason to visit a spring in a good year.
fn Population.emptiest_pasture(self, country: Country) -> Size {
  pastures = country.land.all_places().filter(place => fertility(country.land.places[place]) > 0.75)
  pastures.max_by(
    place => @herds.map(herd => country.land.distances[place][herd.home]).min() else 0
  ) else panic("the heart of the plain is always fertile")
}

pub fn Population.step(edit self, edit country: Country) {
  claim keeps_true_books(self, old self, country, old country)

  for edit herd in @herds {
    // The wells stay where they are, so a bead that was true stays true.
    invariant country.keeps_the_wells_of(old country)
    invariant if (old self).remembers_truly(old country) { @remembers_truly(country) }

    spec before = country
    herd.step(edit country)
    prove country.keeps_the_wells_of(before)
    prove every bead: Memory { not before.bears_out(bead) or country.bears_out(bead) }
  }
}

pub fn Population.pass_month(edit self, edit country: Country) {
  claim keeps_true_books(self, old self, country, old country)

  @live_and_die(edit country)
  @take_in_strays(edit country)
  @split_the_largest(edit country)
}

// Everyone grows thirstier, the dead are buried, and calves are born.
fn Population.live_and_die(edit self, edit country: Country) {
  claim keeps_true_books(self, old self, country, old country)

  for k in 0..@herds.size {
    invariant @drunk() == old @drunk()
    invariant every id: Int {
      every bead: Memory { @holders(id, bead) <= old @holders(id, bead) }
    }

    @herds[k].family.pass_month()
    bury_the_dead(edit @herds[k], edit country, edit @drunk_by_the_dead)
    if gives_birth(@herds[k].family, edit country) { @add_calf(edit country, k) }
  }

  for herd in @herds {
    if herd.family.members.is_empty() { country.report(herd.id, :died_out) }
  }

  @herds.retain(herd => not herd.family.members.is_empty())
  proof if (old self).remembers_truly(old country) { stays_true(self, old self, country) }
}

fn bury_the_dead(edit herd: Herd, edit country: Country, edit drunk_by_the_dead: Int) {
  spec year = (old country).climate.today().year
  spec before = (old herd).family.members

  // All whose time has come are taken out, and the others are left as they were.
  claim identical(herd.family.members, survivors(before, year))
  claim herd.family.drunk() + drunk_by_the_dead == old herd.family.drunk() + old drunk_by_the_dead
  claim every id: Int {
    every bead: Memory {
      herd.family.holders(id, bead) <= old herd.family.holders(id, bead)
    }
  }

  // A family that's looking for water isn't left without a leader while it has a memory to try.
  claim if herd.activity == :seeking and herd.family.members.size < before.size {
    herd.is_best_choice(herd.family, country)
  }

  for k in reverse 0..herd.family.members.size {
    invariant identical(herd.family.members, before[..k] + survivors(before[k..], year))

    cause = cause_of_death(herd.family.members[k], country.climate.today().year) else continue
    drunk_by_the_dead += herd.family.members[k].drunk
    herd.lose(edit country, k, cause)
  }
}

spec fn survivors(members: [Elephant], year: Int) -> [Elephant] {
  members.filter(member => cause_of_death(member, year) is none)
}

// Each elephant's lifespan is fixed by its id, at 60 to 72 years.
fn cause_of_death(elephant: Elephant, year: Int) -> Cause? {
  if elephant.thirst > elephant.endurance(year) { return :thirst }
  if elephant.age(year) >= 60 + elephant.id * 7 % 13 { return :old_age }
  none
}

// Calves are only born in years with enough grass, and to a family with a mother in it. The larger
// the family, the longer it waits after the last one.
fn gives_birth(family: Family, edit country: Country) -> Bool {
  today = country.climate.today()
  family.members.size < largest_family
    and weather(today.dryness) is :lush | :good | :lean
    and family.members.any(member => stage(member.age(today.year)) == :grown)
    and family.members.all(member => member.age(today.year) >= family.members.size)
    and country.rng.below(20) == 0
}

fn Population.add_calf(edit self, edit country: Country, herd: Size) {
  var calf = Elephant(@census.elephant_id(@herds), country.climate.today().year)

  // It's born thirsty, so that it drinks at the very first well that it's taken to.
  calf.pass_month()
  country.report(@herds[herd].id, :born(calf.id))
  @herds[herd].family.add(calf)
}

// The last few of a family join another that stops where they do, and bring their memories.
fn Population.take_in_strays(edit self, edit country: Country) {
  claim keeps_true_books(self, old self, country, old country)
  claim every strays in old @herds {
    every host in old @herds {
      not has_met(strays, host) or @herds.size == old @herds.size - 1
    }
  }

  // A drink changes an elephant, so here she's known by her id. Nobody is lost or copied.
  claim every id: Int { @count_with(id) == old @count_with(id) }

  // Nobody who has gathered at a well is led away thirsty while it has water.
  claim every was in old @herds {
    if was.activity == :gathering and country.water_at(was.place) > 0 {
      every she in was.family.members { @is_gathering_or_sated(she.id, was.place) }
    }
  }

  // Nobody else gets a drink by it, or changes at all.
  claim every was in old @herds {
    (was.activity == :gathering and was.family.members.size <= 2)
      or every she in was.family.members { @copies_of(she) > 0 }
  }

  stray = @herds.find_where(herd => is_stray(herd) and @herds.any(host => can_host(host, herd)))
    else return
  host = @herds.find_where(herd => can_host(herd, @herds[stray])) else panic("they have met one")

  // If they've gathered at water, they drink before they go, unless their hosts are about to.
  if @herds[host].activity != :gathering { @herds[stray].drink_early(edit country) }
  prove every bead: Memory { not (old country).bears_out(bead) or country.bears_out(bead) }
  spec watered = self
  @join(edit country, stray, host)
  proof if (old self).remembers_truly(old country) { stays_true(self, watered, country) }
}

fn Population.join(edit self, edit country: Country, stray: Size, host: Size) {
  proved require stray != host
  claim every id: Int { @count_with(id) == old @count_with(id) }
  claim every elephant: Elephant { @copies_of(elephant) == old @copies_of(elephant) }

  // Every other family carries on, in the same order, and the strays are with their hosts.
  spec others = (old @herds)[..stray] + (old @herds)[stray + 1..]
  claim @herds.size == others.size and every k, was in others {
    (@herds[k].place, @herds[k].activity) == (was.place, was.activity)
      and has_all_of(@herds[k], was)
  }

  claim has_all_of(@herds[index_after_removing(stray, host)], (old @herds)[stray])

  country.report(@herds[stray].id, :joined(@herds[host].id))
  @herds[host].family.take_in(copy @herds[stray].family)
  _ = @herds.remove(stray)
}

spec fn has_all_of(herd: Herd, other: Herd) -> Bool {
  every she in other.family.members { herd.family.copies_of(she) > 0 }
}

// When one item is taken out of a list, those after it move up a place.
spec fn index_after_removing(removed: Int, index: Int) -> Int {
  if index > removed { index - 1 } else { index }
}

spec fn Population.is_gathering_or_sated(self, id: Int, place: Size) -> Bool {
  any herd in @herds {
    herd.place == place and any she in herd.family.members {
      she.id == id and (herd.activity == :gathering or she.thirst == 0)
    }
  }
}

spec fn has_met(strays: Herd, host: Herd) -> Bool {
  strays.family.members.size <= 2
    and strays.id != host.id
    and strays.place == host.place
    and strays.leg is none
    and host.leg is none
}

fn is_stray(herd: Herd) -> Bool { herd.family.members.size <= 2 and herd.leg is none }

fn can_host(host: Herd, strays: Herd) -> Bool {
  host.id != strays.id and host.place == strays.place and host.leg is none
}

// A full family parts where it's grazing. The eldest stays, so those who leave may have no one
// who remembers a drought.
fn Population.split_the_largest(edit self, edit country: Country) {
  claim keeps_true_books(self, old self, country, old country)
  claim every elephant: Elephant { @copies_of(elephant) == old @copies_of(elephant) }

  if @herds.size >= most_herds { return }
  full = @herds.find_where(
    herd => herd.family.members.size >= largest_family and herd.activity == :grazing
  ) else return
  id = @census.herd_id(@herds)
  leavers = @herds[full].family.part()
  country.report(id, :split_from(@herds[full].id))
  @herds.push(Herd(id, leavers, @herds[full].place, @emptiest_pasture(country)))
  proof if (old self).remembers_truly(old country) { stays_true(self, old self, country) }
}

// Strangers come in from the rim when the plain is green and nearly empty.
pub fn Population.pass_year(edit self, edit country: Country) {
  spec year = (old country).climate.today().year
  claim @has_no_stale_findings(year)
  claim @herds.size >= old @herds.size and every k, was in old @herds {
    every place, found in was.found_dry {
      year >= found + 3 or @herds[k].found_dry.get(place) == found
    }
  }

  today = country.climate.today()
  for edit herd in @herds { herd.pass_year(today.year) }
  if @herds.size >= fewest_herds or weather(today.dryness) is not :lush | :good { return }
  rim = country.land.all_places().filter(place => fertility(country.land.places[place]) < 0.2)
  id = @found_herd(edit country, country.rng.choice(rim) else 0)
  country.report(id, :wandered_in)
}
