// Watches the whole world at every tick, while a viewer meddles. The watcher keeps books of its
// own, and takes no family's word for what it has drunk or found dry.
import ./climate { Dryness, Today }
import ./elephant { Elephant }
import ./herd { Herd }
import ./memory { Memory }
import ./savanna { Savanna, ticks_per_month, ticks_per_year }
import ./well { Well }

// The things that have to happen in a long watch, or else it has shown very little.
type Occasion =
  | drank_their_fill
  | ran_dry
  | found_dry
  | drank_where_it_was_dry
  | went_back_to_a_dry_well
  | explored
  | lost_its_leader

// `wells` is what the wells should be, and `dry_years` has the year in which a family last found a
// place dry. `elephants` are as they were a tick ago.
type Watcher {
  savanna: Savanna,
  wells: List<Well>,
  dry_years: Map<(Int, Size), Int> = Map(),
  elephants: Map<Int, Elephant> = Map(),
  seen: Set<Occasion> = Set(),
}

fn Watcher.new(seed: Int) -> Watcher {
  savanna = Savanna(seed)
  Watcher { wells: savanna.country.wells, savanna }
}

fn Watcher.today(self) -> Today {
  year = @savanna.tick / ticks_per_year
  Today { year, dryness: @savanna.country.climate.record[year] }
}

fn Watcher.is_new_month(self) -> Bool { @savanna.tick % ticks_per_month == 0 }

fn Watcher.well_at(self, place: Size) -> Size? { @wells.find_where(well => well.place == place) }

fn Watcher.has_water(self, place: Size) -> Bool {
  @well_at(place) is some(well) and @wells[well].water > 0
}

fn Watcher.note(edit self, occasion: Occasion) { _ = @seen.add(occasion) }

fn Watcher.watch(edit self, ticks: Int) {
  for _ in 0..ticks {
    herds = copy @savanna.herds()
    @elephants = Map.of(@savanna.elephants(), elephant => (elephant.id, elephant))
    @savanna.step()
    if @is_new_month() {
      (dryness, month) = (@today().dryness, @savanna.tick / ticks_per_month % 12)
      for edit well in @wells { well.pass_month(dryness, is_rainy_month(month)) }
    }

    // The families take their turns in order, which matters when two share a well.
    for herd in copy @savanna.herds() {
      before = herds.first_where(other => other.id == herd.id) else herd
      @watch_choosing(before, herd)
      @watch_drinking(before, herd)
      @watch_finding(before, herd)
    }

    expect @savanna.country.wells == @wells
  }
}

fn is_rainy_month(month: Int) -> Bool { month < 5 }

fn ids(herd: Herd) -> List<Int> { herd.family.members.map(member => member.id) }

// ## Water and memories

// Each elephant grows ten mouthfuls thirstier in a month. Nothing else changes her thirst or her
// beads but a drink, which comes out of the well that she's standing at.
fn Watcher.watch_drinking(edit self, before: Herd, herd: Herd) {
  for member in reverse herd.family.members {
    was = @elephants.get(member.id) else Elephant(member.id, member.born)
    thirst = was.thirst + if @is_new_month() { 10 } else { 0 }
    drunk = if has_just_drunk(before, herd) { @draw(herd, thirst) } else { 0 }
    expect member.thirst == thirst - drunk
    if drunk == 0 {
      expect member.beads == was.beads
    } else {
      visit = Memory { place: herd.place, year: @today().year, dryness: @today().dryness }
      expect member.beads.last() == visit and member.beads.size >= was.beads.size
      expect member.beads.all(bead => bead == visit or was.beads.has(bead))
    }
  }
}

fn has_just_drunk(before: Herd, herd: Herd) -> Bool {
  before.activity == :gathering and herd.activity == :drinking
}

fn Watcher.draw(edit self, herd: Herd, thirst: Size) -> Size {
  // So if there's water to spare, even the newest calf remembers the place.
  expect thirst > 0

  land = @savanna.country.land
  expect herd.position(land) == land.places[herd.place]
  well = @well_at(herd.place) else panic("there's no well where it drank")
  @wells[well].draw(thirst)
}

// ## Which wells remain

fn Watcher.is_crossed_off(self, herd: Herd, place: Size) -> Bool {
  @dry_years.get((herd.id, place)) is some(year) and @today().year < year + 3
}

fn Watcher.watch_finding(edit self, before: Herd, herd: Herd) {
  here = (herd.id, herd.place)
  has_come = herd.leg is none and (before.leg is not none or @is_due_to_choose(before))
  if has_come {
    expect (herd.activity == :gathering) == @has_water(herd.place)
    if @well_at(herd.place) is not none and not @has_water(herd.place) {
      @note(:found_dry)
      @dry_years[here] = @today().year
    }
  } else if has_just_drunk(before, herd) and herd.family.members.any(member => member.thirst > 0) {
    @note(:ran_dry)
    @dry_years[here] = @today().year
  } else if has_just_drunk(before, herd) {
    @note(
      if @is_crossed_off(herd, herd.place) { :drank_where_it_was_dry } else { :drank_their_fill }
    )
    _ = @dry_years.swap_remove(here)
  }

  for well in @wells {
    expect herd.has_found_dry(well.place) == @is_crossed_off(herd, well.place)
  }
}

// ## Choosing

fn Watcher.is_due_to_choose(self, herd: Herd) -> Bool {
  herd.leg is none and herd.pause == 0 and match herd.activity {
    :grazing | :seeking | :puzzled => true
    :drinking => @is_crossed_off(herd, herd.place)
    :roaming(_) | :gathering => false
  }
}

// A family that wants water chooses at each place, and between places whenever it loses someone.
fn Watcher.watch_choosing(edit self, before: Herd, herd: Herd) {
  if @is_due_to_choose(before) {
    @expect_best_choice(herd, before.place)
    @expect_right_road(herd, before.place)
  } else if before.activity == :seeking {
    dead = ids(before).filter(id => herd.family.members.all(member => member.id != id))
    if dead.is_empty() {
      expect herd.family.following == before.family.following
    } else {
      @expect_best_choice(herd, before.place)
      was_leading = before.family.following is some(recall) and dead.has(recall.leader)
      if was_leading and herd.family.following is not none { @note(:lost_its_leader) }
    }
  } else {
    expect herd.activity != :seeking
  }
}

// Lower is better. It's none for a well that's out of range, or doesn't remain.
fn Watcher.rank(self, herd: Herd, from: Size, born: Int, bead: Memory) -> (Int, Int, Int)? {
  distance = @savanna.country.land.distances[from][bead.place]
  if distance > 900 or @is_crossed_off(herd, bead.place) { return none }
  ((bead.dryness - @today().dryness).abs(), born, distance)
}

fn Watcher.expect_best_choice(self, herd: Herd, from: Size) {
  best = herd.family.members
    .flat_map(member => member.beads.filter_map(bead => @rank(herd, from, member.born, bead)))
    .min()
  expect (herd.family.following is none) == (best is none)
  recall = herd.family.following else return
  leader = herd.family.members.first_where(member => member.id == recall.leader)
    else panic("the leader isn't in the family")
  expect leader.beads.has(recall.memory) and @rank(herd, from, leader.born, recall.memory) == best
}

fn Watcher.expect_right_road(edit self, herd: Herd, from: Size) {
  goal = herd.family.following?.memory.place
  if goal == from {
    expect herd.leg is none and herd.place == from
    return
  }

  land = @savanna.country.land
  leg = herd.leg else panic("it should have set out")
  expect herd.activity == :seeking and land.legs_from(from).has(leg) and herd.place == leg.to
  if goal is some(well) {
    expect leg.length + land.distances[leg.to][well] == land.distances[from][well]
    if @dry_years.has((herd.id, well)) { @note(:went_back_to_a_dry_well) }
  } else {
    expect @has_water(leg.to) or not land.legs_from(from).any(other => @has_water(other.to))
    @note(:explored)
  }
}

// ## The viewer

type Meddling = rain(Dryness) | drought | dig(u8) | fill_in(u8) | fill_in_ahead_of(u8) | wait

fn Watcher.meddle(edit self, meddling: Meddling) {
  next_year = @today().year + 1
  match meddling {
    :rain(dryness) => @savanna.country.climate.set_year(next_year, dryness)
    :drought => @savanna.country.climate.plan_drought(next_year)
    :dig(place) => @dig(Int(place) % @savanna.country.land.places.size)
    :fill_in(well) => @fill_in(@wells[Int(well) % @wells.size].place)
    :fill_in_ahead_of(herd) => if @savanna.herds().get(Int(herd) % 6) is some(found) {
      @fill_in(found.family.following?.memory.place else found.place)
    }
    :wait => {}
  }
}

fn Watcher.dig(edit self, place: Size) {
  @savanna.dig(place)
  if @well_at(place) is some(well) { @wells[well].dig() } else { @wells.push(Well(place, :dug)) }
}

fn Watcher.fill_in(edit self, place: Size) {
  @savanna.fill_in(place)
  if @well_at(place) is some(well) { @wells[well].fill_in() }
}

test "every rule holds at every tick, whatever the viewer does and whenever" (
  seed: u8,
  meddlings: [(Meddling, u8); 16],
) {
  set_time_limit(2m)
  var watcher = Watcher(seed)
  for (meddling, delay) in meddlings {
    watcher.meddle(meddling)
    watcher.watch(ticks_per_year / 2 + Int(delay))
  }
}

test "every rule holds through two lifetimes, in which everything happens at least once" {
  set_time_limit(2m)
  var watcher = Watcher(each(1..=3))
  for year in 0..140 {
    watcher.meddle(match year % 20 {
      0 | 1 => :dig(u8.wrap(year * 7))
      5 => :fill_in_ahead_of(u8.wrap(year / 20))
      9 => :rain(70)
      15 => :fill_in(u8.wrap(watcher.wells.size - 1))
      else => :wait
    })

    watcher.watch(ticks_per_year)
  }

  expect Occasion.all.filter(occasion => not watcher.seen.has(occasion)).is_empty()
}
