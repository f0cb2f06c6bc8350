// Watches the whole world at every tick, while a viewer meddles. The watcher keeps books of its
// own, and takes no family's word for what it has drunk or found dry.
import ./climate { Dryness, Today, weather }
import ./elephant { Elephant }
import ./event { Event }
import ./helpers { ids }
import ./herd { Herd }
import ./memory { Memory }
import ./savanna { Savanna, ticks_per_month, ticks_per_year }
import ./tap { Tap }
import ./well { Well }

// The things that have to happen in a long watch, or else it has shown very little.
type Occasion =
  | drank_their_fill
  | ran_dry
  | found_dry
  | gathered_in_vain
  | drank_where_it_was_dry
  | drank_before_leaving
  | left_a_trickle
  | went_back_to_a_dry_well
  | explored
  | lost_its_leader
  | birth
  | died_of_age
  | died_of_thirst
  | split
  | joined
  | joined_as_they_gathered
  | strangers

// `wells` is what the wells should be, and `dry_years` has the year in which a family last found a
// place dry. `elephants` are as they were a tick ago, and `dead` has the ids of all who have gone.
// `untapped` is what the wells would be without the latest tap, while that can be taken back.
type Watcher {
  savanna: Savanna,
  wells: List<Well>,
  untapped: List<Well>? = none,
  tapped: Tap? = none,
  dry_years: Map<(Int, Size), Int> = Map(),
  elephants: Map<Int, Elephant> = Map(),
  dead: Set<Int> = Set(),
  seen: Set<Occasion> = Set(),
}

fn Watcher.new(seed: Int) -> Watcher {
  savanna = Savanna(seed)
  Watcher { wells: savanna.country.wells, savanna }
}

fn Watcher.today(self) -> Today {
  year = @savanna.tick / ticks_per_year
  Today { year, dryness: @savanna.country.climate.record[year] }
}

fn Watcher.is_new_month(self) -> Bool { @savanna.tick % ticks_per_month == 0 }

fn Watcher.well_at(self, place: Size) -> Size? { @wells.find_where(well => well.place == place) }

fn Watcher.has_water(self, place: Size) -> Bool {
  @well_at(place) is some(well) and @wells[well].water > 0
}

fn Watcher.note(edit self, occasion: Occasion) { _ = @seen.add(occasion) }

fn Watcher.watch(edit self, ticks: Int) {
  for _ in 0..ticks {
    herds = copy @savanna.herds()
    @elephants = Map.of(@savanna.elephants(), elephant => (elephant.id, elephant))
    @savanna.step()
    if @is_new_month() {
      (dryness, month) = (@today().dryness, @savanna.tick / ticks_per_month % 12)
      for edit well in @wells { well.pass_month(dryness, is_rainy_month(month)) }
      if edit @untapped is some(wells) {
        for edit well in wells { well.pass_month(dryness, is_rainy_month(month)) }
      }
    }

    events = @savanna.take_events()
    watered = @watch_strays(herds, events)

    // The families take their turns in order, which matters when two share a well.
    for herd in copy @savanna.herds() {
      before = herds.first_where(other => other.id == herd.id) else herd
      @watch_choosing(before, herd)
      @watch_drinking(before, herd, watered)
      @watch_finding(before, herd)
    }

    expect @savanna.country.wells == @wells
    expect @savanna.tap_to_undo() == if @untapped is none { none } else { @tapped }
    @watch_gathering(herds)
    @watch_travel(herds)
    @watch_lives(herds, events)
  }
}

fn is_rainy_month(month: Int) -> Bool { month < 5 }

// ## Water and memories

// Each elephant grows ten mouthfuls thirstier in a month. Nothing else changes her thirst or her
// beads but a drink, which comes out of the well that she's standing at.
fn Watcher.watch_drinking(edit self, before: Herd, herd: Herd, watered: [Int]) {
  for member in reverse herd.family.members {
    if not watered.has(member.id) { @watch_thirst(member, herd, has_just_drunk(before, herd)) }
  }
}

// Strays who were gathering at water drink as they join a family that isn't, and nobody else does.
// This returns their ids.
fn Watcher.watch_strays(edit self, herds_before: [Herd], events: [Event]) -> List<Int> {
  var watered = List<Int>()
  for event in events {
    :joined(host) = event.what else continue
    strays = herds_before.first_where(herd => herd.id == event.herd) else continue
    if strays.activity != :gathering or not @has_water(strays.place) { continue }
    if herds_before.any(herd => herd.id == host and herd.activity == :gathering) { continue }
    for member in reverse @savanna.elephants() {
      is_newborn = events.any(
        other => other.herd == strays.id and other.what is :born(calf) and calf == member.id
      )
      if ids(strays).has(member.id) or is_newborn {
        @watch_thirst(member, strays, true)
        watered.push(member.id)
      }
    }
  }

  watered
}

fn Watcher.watch_thirst(edit self, member: Elephant, herd: Herd, drinks: Bool) {
  was = @elephants.get(member.id) else Elephant(member.id, member.born)
  thirst = was.thirst + if @is_new_month() { 10 } else { 0 }
  if @is_new_month() { expect thirst <= member.endurance(@today().year) }
  drunk = if drinks { @draw(herd, thirst) } else { 0 }
  expect member.thirst == thirst - drunk
  if drunk == 0 {
    expect member.beads == was.beads
  } else {
    visit = Memory { place: herd.place, year: @today().year, dryness: @today().dryness }
    expect member.beads.last() == visit and member.beads.size >= was.beads.size
    expect member.beads.all(bead => bead == visit or was.beads.has(bead))
  }
}

fn has_just_drunk(before: Herd, herd: Herd) -> Bool {
  before.activity == :gathering and herd.activity == :drinking
}

fn Watcher.draw(edit self, herd: Herd, thirst: Size) -> Size {
  // So if there's water to spare, even the newest calf remembers the place.
  expect thirst > 0

  land = @savanna.country.land
  expect herd.position(land) == land.places[herd.place]
  well = @well_at(herd.place) else panic("there's no well where it drank")
  drunk = @wells[well].draw(thirst)
  @draw_untapped(well, drunk)
  drunk
}

// A tap stands for good once somebody has drunk water that wouldn't have been there without it.
fn Watcher.draw_untapped(edit self, well: Size, drunk: Size) {
  edit wells = @untapped else return
  given = if well < wells.size { wells[well].draw(drunk) } else { 0 }
  if given < drunk { @untapped = none }
}

// Whatever becomes of her family, an elephant who has gathered at a well stays gathering there
// until she drinks, dies or sees it dry.
fn Watcher.watch_gathering(edit self, herds_before: [Herd]) {
  for before in herds_before {
    if before.activity != :gathering { continue }
    for was in before.family.members {
      (herd, she) = @savanna.find(was.id) else continue
      if herd.activity == :gathering and herd.place == before.place { continue }
      expect she.drunk > was.drunk or not @has_water(before.place)
      if herd.id != before.id and she.drunk > was.drunk { @note(:joined_as_they_gathered) }
    }
  }
}

// ## Which wells remain

fn Watcher.is_crossed_off(self, herd: Herd, place: Size) -> Bool {
  @dry_years.get((herd.id, place)) is some(year) and @today().year < year + 3
}

fn Watcher.watch_finding(edit self, before: Herd, herd: Herd) {
  here = (herd.id, herd.place)
  has_come = herd.leg is none and (before.leg is not none or @is_due_to_choose(before))
  has_gathered = before.activity == :gathering and before.pause == 0
  if has_come {
    expect (herd.activity == :gathering) == @has_water(herd.place)
    if @well_at(herd.place) is not none and not @has_water(herd.place) {
      @note(:found_dry)
      @dry_years[here] = @today().year
    }
  } else if has_gathered and not has_just_drunk(before, herd) {
    expect herd.activity == :puzzled and not @has_water(herd.place)
    @note(:gathered_in_vain)
    @dry_years[here] = @today().year
  } else if has_just_drunk(before, herd) and herd.family.members.any(member => member.thirst > 0) {
    @note(:ran_dry)
    @dry_years[here] = @today().year
  } else if has_just_drunk(before, herd) {
    @note(
      if @is_crossed_off(herd, herd.place) { :drank_where_it_was_dry } else { :drank_their_fill }
    )
    _ = @dry_years.swap_remove(here)
  }

  for well in @wells {
    expect herd.has_found_dry(well.place) == @is_crossed_off(herd, well.place)
  }
}

// ## Choosing

fn Watcher.is_due_to_choose(self, herd: Herd) -> Bool {
  herd.leg is none and herd.pause == 0 and match herd.activity {
    :grazing | :seeking | :puzzled => true
    :drinking => @is_crossed_off(herd, herd.place)
    :roaming(_) | :gathering => false
  }
}

// A family that wants water chooses at each place, and between places whenever it loses someone.
// But it first drinks any water where it stands, unless it has just drunk that well dry.
fn Watcher.watch_choosing(edit self, before: Herd, herd: Herd) {
  if @is_due_to_choose(before) and @has_water(before.place) and before.activity != :drinking {
    expect herd.activity == :gathering and herd.leg is none and herd.place == before.place
    if @is_crossed_off(herd, herd.place) { @note(:drank_before_leaving) }
  } else if @is_due_to_choose(before) {
    @expect_best_choice(herd, before.place)
    @expect_right_road(herd, before.place)
  } else if before.activity == :seeking {
    dead = ids(before).filter(id => herd.family.members.all(member => member.id != id))
    if dead.is_empty() {
      expect herd.family.following == before.family.following
    } else {
      @expect_best_choice(herd, before.place)
      was_leading = before.family.following is some(recall) and dead.has(recall.leader)
      if was_leading and herd.family.following is not none { @note(:lost_its_leader) }
    }
  } else {
    expect herd.activity != :seeking
  }
}

// Lower is better. It's none for a well that's out of range, or doesn't remain.
fn Watcher.rank(self, herd: Herd, from: Size, born: Int, bead: Memory) -> (Int, Int, Int)? {
  distance = @savanna.country.land.distances[from][bead.place]
  if distance > 900 or @is_crossed_off(herd, bead.place) { return none }
  ((bead.dryness - @today().dryness).abs(), born, distance)
}

fn Watcher.expect_best_choice(self, herd: Herd, from: Size) {
  best = herd.family.members
    .flat_map(member => member.beads.filter_map(bead => @rank(herd, from, member.born, bead)))
    .min()
  expect (herd.family.following is none) == (best is none)
  recall = herd.family.following else return
  leader = herd.family.members.first_where(member => member.id == recall.leader)
    else panic("the leader isn't in the family")
  expect leader.beads.has(recall.memory) and @rank(herd, from, leader.born, recall.memory) == best
}

fn Watcher.expect_right_road(edit self, herd: Herd, from: Size) {
  goal = herd.family.following?.memory.place
  if goal == from or (goal is none and @has_water(from)) {
    expect herd.leg is none and herd.place == from
    return
  }

  land = @savanna.country.land
  leg = herd.leg else panic("it should have set out")
  expect herd.activity == :seeking and land.legs_from(from).has(leg) and herd.place == leg.to
  if @has_water(from) { @note(:left_a_trickle) }
  if goal is some(well) {
    expect leg.length + land.distances[leg.to][well] == land.distances[from][well]
    if @dry_years.has((herd.id, well)) { @note(:went_back_to_a_dry_well) }
  } else {
    expect @has_water(leg.to) or not land.legs_from(from).any(other => @has_water(other.to))
    @note(:explored)
  }
}

// ## Lives and families

// Nobody gets anywhere but by walking, even when families split or join.
fn Watcher.watch_travel(self, herds_before: [Herd]) {
  land = @savanna.country.land
  for herd in @savanna.herds() {
    for before in herds_before {
      if not @is_new_month() and before.id != herd.id { continue }
      if not ids(before).any(id => ids(herd).has(id)) { continue }
      expect (herd.position(land) - before.position(land)).length() < 2
    }
  }
}

// Each elephant is in one family from her birth to her death, and never comes back.
fn Watcher.watch_lives(edit self, herds_before: [Herd], events: [Event]) {
  if not @is_new_month() {
    expect @savanna.herds().map(ids) == herds_before.map(ids)
    return
  }

  today = @today()
  var roll = @elephants.keys()
  for event in events {
    match event.what {
      :born(calf) => {
        roll.push(calf)
        @note(:birth)
      }
      :wandered_in => {
        expect weather(today.dryness) is :lush | :good and herds_before.size < 4
        for herd in @savanna.herds() {
          if herd.id == event.herd { roll.extend(ids(herd)) }
        }

        @note(:strangers)
      }
      :died(elephant, cause, _) => {
        was = @elephants[elephant.id]
        match cause {
          :thirst => expect was.thirst + 10 > was.endurance(today.year)
          :old_age => expect was.age(today.year) >= 60
        }

        roll.retain(id => id != elephant.id)
        _ = @dead.add(elephant.id)
        @note(if cause == :thirst { :died_of_thirst } else { :died_of_age })
      }
      :split_from(_) => @note(:split)
      :joined(_) => @note(:joined)
      else => {}
    }
  }

  living = @savanna.elephants()
  expect living.map(elephant => elephant.id).sorted() == roll.sorted()
  expect Set.of(roll).size == roll.size and not roll.any(id => @dead.has(id))
  expect living.all(elephant => elephant.age(today.year) < 72)
  expect @savanna.herds().size <= 6 and @savanna.herds().all(herd => not ids(herd).is_empty())
}

// ## The viewer

type Meddling =
  | rain(Dryness)
  | drought
  | dig(u8)
  | dig_at(u8)
  | fill_in(u8)
  | fill_in_ahead_of(u8)
  | undo
  | wait

fn Watcher.meddle(edit self, meddling: Meddling) {
  next_year = @today().year + 1
  match meddling {
    :rain(dryness) => @savanna.set_year(next_year, dryness)
    :drought => @savanna.plan_drought(next_year)
    :dig(place) => @dig(Int(place) % @savanna.country.land.places.size)
    :dig_at(herd) => if @savanna.herds().get(Int(herd) % 6) is some(found) { @dig(found.place) }
    :fill_in(well) => @fill_in(@wells[Int(well) % @wells.size].place)
    :fill_in_ahead_of(herd) => if @savanna.herds().get(Int(herd) % 6) is some(found) {
      @fill_in(found.family.following?.memory.place else found.place)
    }
    :undo => @undo()
    :wait => {}
  }
}

fn Watcher.dig(edit self, place: Size) {
  (@untapped, @tapped) = (@wells, Tap(:dig, place))
  @savanna.apply(Tap(:dig, place))
  if @well_at(place) is some(well) { @wells[well].dig() } else { @wells.push(Well(place, :dug)) }
}

fn Watcher.fill_in(edit self, place: Size) {
  @savanna.apply(Tap(:fill, place))
  well = @well_at(place) else return
  (@untapped, @tapped) = (@wells, Tap(:fill, place))
  @wells[well].fill_in()
}

fn Watcher.undo(edit self) {
  wells = @untapped.take() else return
  elephants = @savanna.elephants()
  @savanna.undo()
  expect @savanna.country.wells == wells and @savanna.tap_to_undo() is none
  expect @savanna.elephants().map(she => (she.id, she.thirst, she.drunk, she.beads))
    == elephants.map(she => (she.id, she.thirst, she.drunk, she.beads))
  @wells = wells
  expect elephants.all(she => she.beads.all(bead => @well_at(bead.place) is not none))
}

test "every rule holds at every tick, whatever the viewer does and whenever" (
  seed: u8,
  meddlings: [(Meddling, u8); 16],
) {
  set_time_limit(2m)
  var watcher = Watcher(seed)
  for (meddling, delay) in meddlings {
    watcher.meddle(meddling)
    watcher.watch(ticks_per_year / 2 + Int(delay))
  }
}

// Droughts come every twelve years, and the springs are filled and dug out again in turn.
fn Watcher.watch_hard_times(edit self, years: Int) {
  for year in 0..years {
    if year % 12 == 2 { @meddle(:drought) }
    if year % 3 == 0 {
      @fill_in(@wells[year / 3 % 4].place)
      @dig(@wells[(year / 3 + 1) % 4].place)
    }

    @watch(ticks_per_year)
  }
}

test "every rule holds through good times and hard, in which everything happens at least once" {
  set_time_limit(4m)
  var seen = List<Occasion>()
  for seed in [1, 2, 3, 4, 9] {
    var watcher = Watcher(seed)
    watcher.watch(60 * ticks_per_year)
    watcher.watch_hard_times(70)
    for occasion in watcher.seen { seen.push(occasion) }
  }

  expect Occasion.all.filter(occasion => not seen.has(occasion)).is_empty()
}

// What became of a tap that the viewer meant to take back.
type Regret =
  | undid_a_fill
  | undid_bare_ground
  | undid_as_they_gathered
  | undid_after_a_drink
  | too_late_on_bare_ground
  | too_late_at_a_well

// Taps where a family is going, waits, and then tries to take it back.
fn Watcher.regret(edit self, herd: u8, is_filling: Bool, ticks: Int) -> List<Regret> {
  place = (@savanna.herds().get(Int(herd) % 6) else return []).place
  was = @well_at(place).map(well => @wells[well])
  if is_filling and was is not none { @fill_in(place) } else { @dig(place) }
  @watch(ticks)
  now = @wells[@well_at(place) else panic("it has a well")]
  is_in_time = @untapped is not none
  @undo()
  Regret.all.filter(regret => match regret {
    :undid_a_fill => is_in_time and not now.is_open
    :undid_bare_ground => is_in_time and was is none
    :undid_as_they_gathered => is_in_time
      and was is none
      and @savanna.herds().any(found => found.place == place and found.activity == :gathering)
    :undid_after_a_drink => is_in_time and was?.kind == :pool and was?.drunk != now.drunk
    :too_late_on_bare_ground => not is_in_time and was is none
    :too_late_at_a_well => not is_in_time and was is not none
  })
}

test "every rule holds while taps are taken back, sooner or later, in good years and in drought" {
  set_time_limit(4m)
  var seen = List<Regret>()
  for seed in 1..=3 {
    var watcher = Watcher(seed)
    for turn in 0..120 {
      if turn % 24 == 6 { watcher.meddle(:drought) }
      seen.append(watcher.regret(u8(turn), turn % 5 == 0, turn * 137 % 700))
      watcher.watch(100)
    }
  }

  expect Regret.all.filter(regret => not seen.has(regret)) == []
}
