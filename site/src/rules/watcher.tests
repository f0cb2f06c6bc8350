// Watches the whole world at every tick, while a viewer meddles. The watcher keeps books of its
// own, and takes nobody's word for what she has drunk.
import ./climate { Dryness, Today }
import ./elephant { Elephant }
import ./herd { Herd }
import ./memory { Memory }
import ./savanna { Savanna, ticks_per_month, ticks_per_year }
import ./well { Well }

// The things that have to happen in a long watch, or else it has shown very little.
type Occasion = drank_their_fill | ran_dry

// `wells` is what the wells should be. `herds` and `elephants` are as they were a tick ago.
type Watcher {
  savanna: Savanna,
  wells: List<Well>,
  herds: List<Herd> = [],
  elephants: Map<Int, Elephant> = Map(),
  seen: Set<Occasion> = Set(),
}

fn Watcher.new(seed: Int) -> Watcher {
  savanna = Savanna(seed)
  Watcher { wells: savanna.country.wells, savanna }
}

fn Watcher.today(self) -> Today {
  year = @savanna.tick / ticks_per_year
  Today { year, dryness: @savanna.country.climate.record[year] }
}

fn Watcher.is_new_month(self) -> Bool { @savanna.tick % ticks_per_month == 0 }

fn Watcher.well_at(self, place: Size) -> Size? { @wells.find_where(well => well.place == place) }

fn Watcher.watch(edit self, ticks: Int) {
  for _ in 0..ticks {
    @herds = @savanna.herds()
    @elephants = Map.of(@savanna.elephants(), elephant => (elephant.id, elephant))
    @savanna.step()
    if @is_new_month() {
      (dryness, month) = (@today().dryness, @savanna.tick / ticks_per_month % 12)
      for edit well in @wells { well.pass_month(dryness, is_rainy_month(month)) }
    }

    // The families take their turns in order, which matters when two share a well.
    for herd in copy @savanna.herds() {
      before = copy (@herds.first_where(other => other.id == herd.id) else herd)
      @watch_drinking(before, herd)
    }

    expect @savanna.country.wells == @wells
  }
}

fn is_rainy_month(month: Int) -> Bool { month < 5 }

// ## Water and memories

// Each elephant grows ten mouthfuls thirstier in a month. Nothing else changes her thirst or her
// beads but a drink, which comes out of the well that she's standing at.
fn Watcher.watch_drinking(edit self, before: Herd, herd: Herd) {
  is_drinking = before.activity == :gathering and herd.activity == :drinking
  for member in reverse herd.family.members {
    was = copy (@elephants.get(member.id) else Elephant(member.id, member.born))
    thirst = was.thirst + if @is_new_month() { 10 } else { 0 }
    drunk = if is_drinking { @draw(herd, thirst) } else { 0 }
    expect member.thirst == thirst - drunk
    if drunk == 0 {
      expect member.beads == was.beads
    } else {
      visit = Memory { place: herd.place, year: @today().year, dryness: @today().dryness }
      expect member.beads.last() == visit and member.beads.size >= was.beads.size
      expect member.beads.all(bead => bead == visit or was.beads.has(bead))
    }
  }

  if is_drinking {
    _ = @seen.add(if is_thirsty(herd) { :ran_dry } else { :drank_their_fill })
  }
}

fn Watcher.draw(edit self, herd: Herd, thirst: Size) -> Size {
  land = @savanna.country.land
  expect herd.position(land) == land.places[herd.place]
  well = @well_at(herd.place) else panic("there's no well where it drank")
  @wells[well].draw(thirst)
}

fn is_thirsty(herd: Herd) -> Bool { herd.family.members.any(member => member.thirst > 0) }

// ## The viewer

type Meddling = rain(Dryness) | drought | dig(u8) | fill_in(u8) | fill_in_ahead_of(u8) | wait

fn Watcher.meddle(edit self, meddling: Meddling) {
  next_year = @today().year + 1
  match meddling {
    :rain(dryness) => @savanna.country.climate.set_year(next_year, dryness)
    :drought => @savanna.country.climate.plan_drought(next_year)
    :dig(place) => @dig(Int(place) % @savanna.country.land.places.size)
    :fill_in(well) => @fill_in(@wells[Int(well) % @wells.size].place)
    :fill_in_ahead_of(herd) => if @savanna.herds().get(Int(herd) % 6) is some(found) {
      @fill_in(found.family.following?.memory.place else found.place)
    }
    :wait => {}
  }
}

fn Watcher.dig(edit self, place: Size) {
  @savanna.dig(place)
  if @well_at(place) is some(well) { @wells[well].dig() } else { @wells.push(Well(place, :dug)) }
}

fn Watcher.fill_in(edit self, place: Size) {
  @savanna.fill_in(place)
  if @well_at(place) is some(well) { @wells[well].fill_in() }
}

test "every rule holds at every tick, whatever the viewer does and whenever" (
  seed: u8,
  meddlings: [(Meddling, u8); 16],
) {
  set_time_limit(2m)
  var watcher = Watcher(seed)
  for (meddling, delay) in meddlings {
    watcher.meddle(meddling)
    watcher.watch(ticks_per_year / 2 + Int(delay))
  }
}

test "every rule holds through two lifetimes, in which everything happens at least once" {
  set_time_limit(2m)
  var watcher = Watcher(each(1..=3))
  for year in 0..140 {
    watcher.meddle(match year % 20 {
      0 | 1 => :dig(u8.wrap(year * 7))
      5 => :fill_in_ahead_of(u8.wrap(year / 20))
      9 => :rain(70)
      15 => :fill_in(u8.wrap(watcher.wells.size - 1))
      else => :wait
    })

    watcher.watch(ticks_per_year)
  }

  expect Occasion.all.filter(occasion => not watcher.seen.has(occasion)).is_empty()
}
