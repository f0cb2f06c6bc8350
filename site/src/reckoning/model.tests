// A slow reckoning, worked out afterward from a log of a savanna that nobody was reckoning up.
import ../game { Game }
import ../rules/climate { Dryness }
import ../rules/event { Cause, Event }
import ../rules/helpers { ids }
import ../rules/herd { Herd }
import ../rules/recall { Recall }
import ../rules/savanna { Savanna, ticks_per_month, ticks_per_year }
import ../rules/tap { Act, Tap }
import ../world_helpers { expect_same_history }
import ./reckoning { Reckoning }

// `eves` has the herds as they were at the last moment before each year. `following` has the bead
// that each family followed, which stays there if she dies while they gather. `taps` has the tick
// of each of the viewer's taps, and `undos` has it for each that was taken back, by its index.
// `went_back_to` is the tick that the viewer last returned to.
type Log {
  savanna: Savanna,
  eves: Map<Int, List<Herd>> = Map(),
  events: List<Event> = [],
  following: Map<Int, Recall?> = Map(),
  orphaned_drinks: Int = 0,
  taps: List<(Int, Tap)> = [],
  undos: Map<Int, Int> = Map(),
  went_back_to: Int = 0,
}

fn Log.step(edit self) {
  if @savanna.tick % ticks_per_year == ticks_per_year - 1 {
    @eves[@savanna.today().year + 1] = @savanna.herds()
  }

  @savanna.step()
  for event in @savanna.take_events() {
    if event.what is :drank(place, none) and @following.get(event.herd) is some(some(bead)) {
      @events.push(Event { ..event, what: :drank(place, bead) })
      @orphaned_drinks += 1
    } else {
      @events.push(event)
    }
  }

  for herd in @savanna.herds() {
    if herd.activity != :gathering { @following[herd.id] = herd.family.following }
  }
}

fn Log.apply(edit self, tap: Tap) {
  @savanna.apply(tap)
  @taps.push((@savanna.tick, tap))
}

fn Log.undo(edit self) {
  @savanna.undo()
  @undos[@taps.size - 1] = @savanna.tick
}

// What was dug or filled in these years, and not taken back before they ended.
fn Log.taps_standing(self, first: Int, last: Int) -> List<Tap> {
  var standing = List<Tap>()
  for k, (tick, tap) in @taps {
    is_undone = @undos.get(k) is some(undone) and undone / ticks_per_year <= last
    if first <= tick / ticks_per_year <= last and not is_undone { standing.push(tap) }
  }

  standing
}

// The first year of the latest drought since the land opened or the viewer went back, and the year
// that closed its reckoning, if one has.
fn Log.latest_span(self) -> (Int, Int?)? {
  record = @savanna.country.climate.record
  var span: (Int, Int?)? = none, year = max(53, @went_back_to / ticks_per_year + 1)
  while year < record.size {
    if record[year] >= 75 {
      closing = closing_year(record, year)
      span = (year, closing)
      year = closing else record.size
    }

    year += 1
  }

  span
}

fn closing_year(record: [Dryness], first: Int) -> Int? {
  for year in first + 2..record.size {
    if record[year - 1] < 55 and record[year] < 75 { return year }
  }

  none
}

// Each elephant is an id, each death has her age, and each well has the bead that led there.
data Account {
  began: List<Int>,
  holders: List<Int>,
  living: List<Int>,
  deaths: List<(Int, Int, Cause)>,
  wells: List<(Size, Recall?)> = [],
  joined: Int? = none,
}

fn deaths_among(these: [Int], events: [Event]) -> List<(Int, Int, Cause)> {
  events
    .filter_map(event => match event.what {
      :died(she, cause, _) if these.has(she.id) => (she.id, event.year - she.born, cause)
      else => none
    })
    .sorted_by(death => death.0)
}

fn ids_in(herds: [Herd]) -> List<Int> { herds.flat_map(ids).sorted() }

fn Log.account_of(self, herd: Herd, events: [Event], alive: [Int]) -> Account {
  began = ids_in([herd])
  holders = herd.family.members.filter(she => she.beads.any(bead => bead.dryness >= 75))
  var account = Account {
    began,
    holders: holders.map(she => she.id).sorted(),
    living: began.filter(id => alive.has(id)),
    deaths: deaths_among(began, events),
  }

  for event in events.filter(found => found.herd == herd.id) {
    if event.what is :joined(host) { account.joined = host }
    :drank(place, followed) = event.what else continue
    if @savanna.country.climate.record[event.year] < 75 { continue }
    if account.wells.any(well => well.0 == place) { continue }
    account.wells.push((place, if followed?.memory.place == place { followed } else { none }))
  }

  account
}

// There's an account for each family, and then one for the newcomers.
fn Log.accounts(self, first: Int, closing: Int?) -> List<Account> {
  events = @events.filter(event => first <= event.year < (closing else Int.max_value()))
  alive = ids_in(if closing is some(year) { @eves[year] } else { @savanna.herds() })
  dead = events.filter_map(event => if event.what is :died(she, _, _) { she.id } else { none })
  newcomers = (alive + dead).filter(id => not ids_in(@eves[first]).has(id)).sorted()
  @eves[first].map(herd => @account_of(herd, events, alive)) + [
    Account {
      began: newcomers,
      holders: [],
      living: newcomers.filter(id => alive.has(id)),
      deaths: deaths_among(newcomers, events),
    },
  ]
}

fn accounts_in(reckoning: Reckoning) -> List<Account> {
  families: List<Int?> = reckoning.journeys.keys().map(id => some(id)) + [none]
  families.map(family => {
    members = reckoning.roll.members(family).sorted_by(entry => entry.id)
    journey = reckoning.journeys.get(family else -1)
    Account {
      began: members.map(entry => entry.id),
      holders: members.filter(entry => entry.held_drought_bead).map(entry => entry.id),
      living: members.filter(entry => entry.death is none).map(entry => entry.id),
      deaths: members.filter_map(entry => entry.death.map(end => (entry.id, end.age, end.cause))),
      wells: (journey?.drinks else []).map(drink => (drink.place, drink.led_by)),
      joined: journey?.joined,
    }
  })
}

// Runs both for a month with the same rain, and compares them.
fn pass_month(edit game: Game, edit log: Log) {
  log.savanna.set_year(log.savanna.today().year + 1, game.world.savanna.country.climate.plan[0])
  for _ in 0..ticks_per_month {
    game.step()
    log.step()
  }

  expect_same_history(game.world.savanna, log.savanna)
  (first, closing) = log.latest_span() else {
    expect game.tries.current is none
    return
  }

  reckoning = game.tries.current else panic("the rains have failed")
  last = (closing else log.savanna.today().year + 1) - 1
  expect (reckoning.first_year, reckoning.last_year) == (first, last)
  expect reckoning.is_open() == (closing is none)
  expect accounts_in(reckoning) == log.accounts(first, closing)
  expect reckoning.taps.map(named => named.tap) == log.taps_standing(first - 1, last)
}

// The slow way back is to play the land again from its opening, and stop in time. A tap from
// before then that was taken back later is taken back on arriving.
fn go_back(edit game: Game, edit log: Log, opening: Savanna) {
  to = log.latest_span().map(span => max((span.0 - 1) * ticks_per_year, opening.tick))
    else log.went_back_to
  expect game.year_to_try_from() == if to == 0 { none } else { to / ticks_per_year }
  if to == 0 { return }

  rain = game.world.savanna.country.climate.record + game.world.savanna.country.climate.plan
  abandoned = replace(edit log, Log { savanna: opening, went_back_to: to })
  while log.savanna.tick < to {
    for k, (tick, tap) in abandoned.taps {
      if tick == log.savanna.tick { log.apply(tap) }
      if abandoned.undos.get(k) == log.savanna.tick { log.undo() }
    }

    next_year = log.savanna.today().year + 1
    log.savanna.set_year(next_year, rain[next_year])
    log.step()
  }

  if abandoned.undos.get(log.taps.size - 1) is some(undone) and undone >= to { log.undo() }
  game.try_again()
  expect_same_history(game.world.savanna, log.savanna)
  expect game.world.savanna.tap_to_undo() == log.savanna.tap_to_undo()
  expect game.world.savanna.country.climate.plan == rain[to / ticks_per_year + 1..][..30]
}

type Years = Int where 1 <= it <= 6

type Meddling =
  | wait(months: u8)
  | rain(Dryness, Years)
  | dig(site: u8)
  | fill(well: u8)
  | undo
  | go_back

fn play(seed: Int, meddlings: [Meddling]) {
  var game = Game(seed), log = Log { savanna: game.world.savanna }
  opening = copy game.world.savanna
  for meddling in meddlings {
    country = copy log.savanna.country
    match meddling {
      :wait(months) => for _ in 0..months % 40 { pass_month(edit game, edit log) }
      :rain(dryness, years) => for ahead in 1..=years {
        game.world.savanna.set_year(country.climate.today().year + ahead, dryness)
      }
      :dig(site) => {
        tap = Tap(:dig, Int(site) % country.land.places.size)
        game.apply(tap)
        log.apply(tap)
      }
      :fill(well) => {
        tap = Tap(:fill, country.wells[Int(well) % country.wells.size].place)
        game.apply(tap)
        log.apply(tap)
      }
      :undo => if log.savanna.tap_to_undo() is not none {
        game.undo()
        log.undo()
      }
      :go_back => go_back(edit game, edit log, opening)
    }
  }
}

test "whatever the viewer does, the reckoning agrees with a slow one, and changes nothing" (
  seed: u8,
  meddlings: List<Meddling>,
) {
  set_time_limit(8m)
  play(seed, meddlings.first_items(12) + [:wait(39), :go_back, :wait(39)])
}

// The land opens 22 months before year 54, which is where going back leads.
test "any early tap that's taken back, at any time, is gone after going back, and nothing else is" (
  seed: u8,
  act: Act,
  site: u8,
  months: u8,
  meanwhile: Meddling,
) {
  set_time_limit(8m)
  tap: Meddling = if act == :dig { :dig(site) } else { :fill(site) }
  play(seed, [
    tap,
    :wait(20),
    :wait(months),
    :undo,
    meanwhile,
    :wait(15),
    :go_back,
    :undo,
    :wait(13),
    :go_back,
  ])
}

// The things that have to happen while a reckoning is open, or else a long run has shown little.
type Occasion = split | joined | strangers | calf | newcomer_died | died_at_once | lost_its_leader

test "through decades of fitful rain on twelve lands, the reckoning agrees with a slow one" {
  set_time_limit(8m)
  var seen = Set<Occasion>()
  for seed in 0..12 {
    var game = Game(seed)

    // Strangers only come once families have died out, so some lands lose their springs.
    for well in copy game.world.savanna.country.wells {
      if seed % 3 == 0 and well.kind == :spring { game.world.savanna.apply(Tap(:fill, well.place)) }
    }

    var log = Log { savanna: game.world.savanna }
    for year in 53..100 {
      rain: [Dryness; 11] = [90, 30, 88, 20, 90, 85, 60, 95, 80, 10, 25]
      game.world.savanna.set_year(year, rain[(year + seed) % rain.size])
      (events_before, orphaned_before) = (log.events.size, log.orphaned_drinks)
      for _ in 0..12 { pass_month(edit game, edit log) }

      reckoning = game.tries.current else continue
      if not reckoning.is_open() or reckoning.first_year == year { continue }
      if log.orphaned_drinks > orphaned_before { _ = seen.add(:lost_its_leader) }
      for occasion in occasions(reckoning, log.events[events_before..]) { _ = seen.add(occasion) }
    }
  }

  expect Occasion.all.filter(occasion => not seen.has(occasion)) == []
}

fn occasions(reckoning: Reckoning, events: [Event]) -> List<Occasion> {
  first_tick = reckoning.first_year * ticks_per_year
  Occasion.all.filter(occasion => match occasion {
    :split => events.any(event => event.what is :split_from(_))
    :joined => events.any(event => event.what is :joined(_))
    :strangers => events.any(event => event.what is :wandered_in)
    :calf => events.any(event => event.what is :born(_))
    :newcomer_died => reckoning.roll.members(none).any(entry => entry.death is not none)
    :died_at_once => reckoning.roll.entries.any(entry => entry.death?.tick == first_tick)
    :lost_its_leader => false
  })
}
