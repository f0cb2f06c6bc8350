// The rules of a family's turn, which Herd.step claims. They're in the order of a trip to water.
part of herd

// A family and its country as a turn begins. Each rule is given them as it ends, in `now` and
// `country`.
spec data Turn { was: Herd, country_was: Country }

// ## What kind of turn it is

spec fn Turn.is_ready(self) -> Bool { @was.leg is none and @was.pause <= 0 }

spec fn Turn.water_here(self) -> Int { @country_was.water_at(@was.place) }

spec fn Turn.has_gathered(self) -> Bool { @is_ready() and @was.activity == :gathering }

spec fn Turn.drinks(self) -> Bool { @has_gathered() and @water_here() > 0 }

// It has just drunk this well dry, and is still thirsty. Any water here now is a trickle.
spec fn Turn.has_drunk_it_dry(self) -> Bool {
  @was.activity == :drinking and @was.found_dry.has(@was.place)
}

spec fn Turn.wants_water(self) -> Bool {
  @is_ready() and (@was.activity is :grazing | :puzzled | :seeking or @has_drunk_it_dry())
}

spec fn Turn.chooses(self) -> Bool {
  @wants_water() and (@water_here() == 0 or @has_drunk_it_dry())
}

spec fn Turn.stays_put(self, now: Herd) -> Bool { now.place == @was.place and now.leg is none }

// ## Waiting

// So a family that gathers stays until it's time to drink.
spec fn Turn.only_waits_in_a_pause(self, now: Herd) -> Bool {
  if @was.leg is none and @was.pause > 0 { identical(now, Herd { ..@was, pause: @was.pause - 1 }) }
}

// ## Gathering

// At any well that it comes to, it stops to drink, or else crosses that well off.
spec fn Turn.stops_at_every_well(self, now: Herd, country: Country) -> Bool {
  has_come = (@wants_water() or @was.leg is not none) and now.leg is none
  if has_come and country.well_index(now.place) is not none {
    if country.has_water(now.place) {
      now.activity == :gathering
    } else {
      now.found_dry.has(now.place)
    }
  }
}

// If it wants water and stands at some, it gathers there, whatever it remembers or has crossed off.
// The one exception is a trickle, which it may leave to follow a memory, but never to explore.
spec fn Turn.gathers_at_water_that_it_wants(self, now: Herd) -> Bool {
  may_leave = @has_drunk_it_dry() and now.family.following is not none
  if @wants_water() and @water_here() > 0 and not may_leave {
    now.activity == :gathering and @stays_put(now)
  }
}

// This is the harm that the rule above prevents. It's judged by what the family did, and not by
// what it wanted, so it would catch a mistake in `wants_water` too.
spec fn Turn.never_leaves_water_to_look_for_some(self, now: Herd) -> Bool {
  sets_out = @was.leg is none and now.leg is not none
  if sets_out and now.activity == :seeking { @water_here() == 0 or @has_drunk_it_dry() }
}

// ## Drinking

// It's only said to be drinking if there was water. If that has gone while it gathered, it finds
// the well dry.
spec fn Turn.drinks_only_if_there_is_water(self, now: Herd) -> Bool {
  begins_to_drink = now.activity == :drinking and @was.activity != :drinking
  (if begins_to_drink { @country_was.water_at(now.place) > 0 })
    and if @has_gathered() and not @drinks() {
      now.activity == :puzzled and now.found_dry.has(@was.place)
    }
}

// What it drinks comes out of the well at that place, and it touches no other water.
spec fn Turn.subtracts_its_drink_exactly(self, now: Herd, country: Country) -> Bool {
  amount = if @drinks() { min(@was.family.thirst(), @water_here()) } else { 0 }
  now.family.thirst() == @was.family.thirst() - amount
    and now.family.drunk() == @was.family.drunk() + amount
    and country.drunk() == @country_was.drunk() + amount
    and country.wells.size == @country_was.wells.size
    and every k, well in @country_was.wells {
      if @drinks() and @country_was.well_index(now.place) == k {
        country.wells[k].water == well.water - amount and country.wells[k].place == well.place
      } else {
        identical(country.wells[k], well)
      }
    }
}

// Any new bead is of this year, and of the place where the family stands drinking.
spec fn Turn.learns_only_by_drinking(self, now: Herd, country: Country) -> Bool {
  today = @country_was.climate.today()
  visit = Memory { place: @was.place, year: today.year, dryness: today.dryness }
  has_no_false_new_bead(now.family, @was.family, country)
    and if @drinks() {
      @stays_put(now) and has_learned_only(now.family, @was.family, visit)
    } else {
      identical(now.family.members, @was.family.members)
    }
}

// So a well that anybody remembers has been drunk from.
spec fn has_no_false_new_bead(now: Family, was: Family, country: Country) -> Bool {
  every k, member in now.members {
    every bead in member.beads { was.members[k].beads.has(bead) or country.bears_out(bead) }
  }
}

// ## Choosing

// It never sets out to look for water without choosing.
spec fn Turn.chooses_the_best_memory(self, now: Herd) -> Bool {
  if @chooses() {
    @was.is_best_choice(now.family, @country_was)
  } else if now.activity == :seeking {
    @was.activity == :seeking and now.place == @was.place and identical(now.family, @was.family)
  }
}

spec fn Turn.takes_the_road_to_its_choice(self, now: Herd, country: Country) -> Bool {
  if @chooses() and now.family.following is some(recall) {
    if recall.memory.place == @was.place {
      @stays_put(now)
    } else {
      now.leg == country.land.first_leg(@was.place, recall.memory.place)
    }
  }
}

// ## Crossing off

// It only crosses off the place where it stands, and only if there's no water there.
spec fn Turn.crosses_off_only_where_it_is_dry(self, now: Herd, country: Country) -> Bool {
  every place, year in now.found_dry {
    @was.found_dry.get(place) == year
      or (place == now.place
        and now.leg is none
        and not country.has_water(place)
        and year == country.climate.today().year)
  }
}

// Drinking its fill at a well restores that well, and no other.
spec fn Turn.restores_only_where_it_drinks_its_fill(self, now: Herd) -> Bool {
  (if @drinks() { now.found_dry.has(now.place) == not now.is_sated() })
    and every place, _ in @was.found_dry {
      now.found_dry.has(place) or (@drinks() and place == now.place)
    }
}

spec fn Herd.is_sated(self) -> Bool {
  every member in @family.members { member.thirst == 0 }
}
