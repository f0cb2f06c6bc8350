// One elephant: its age, its thirst and its string of memories.
import ./climate { Today }
import ./memory { Memory, forgets_little, most_beads, remembers_drought }
import ./well { Well }

// The very young and the old are the first to give out in a drought.
pub table Stage | months_without_water: Int {
  calf          | 30
  young         | 38
  grown         | 50
  elder         | 44
}

pub table stage(age: Int) -> Stage {
  ..=3    => :calf
  4..=11  => :young
  12..=49 => :grown
  else    => :elder
}

// `born` is a year, `thirst` is the water that it would drink, and `drunk` is all that it has
// drunk. `visits` exists only for the proofs, and lists every drink that this elephant has had.
pub type Elephant {
  pub readonly id: Int,
  pub readonly born: Int,
  pub readonly thirst: Size = 0,
  pub readonly drunk: Int = 0,
  pub readonly beads: List<Memory> = [],
  visits: ProofOnly<List<Memory>> = proof_only([]),
}
  claim @beads.size <= most_beads
  // Every memory comes from a visit that this elephant made.
  claim every bead in @beads { @visits.has(bead) }
  // Once it has known a drought, it has a memory of one for the rest of its life.
  claim every method {
    not remembers_drought(old @beads) or remembers_drought(@beads)
  }
  // Only a drink lessens its thirst, or changes what it has drunk or remembers.
  claim every method except [drink] {
    @thirst >= old @thirst and identical(self, Elephant { ..old self, thirst: @thirst })
  }

// Nothing is inherited. A calf knows only the places that it's taken to.
pub fn Elephant.new(id: Int, born: Int) -> Elephant {
  claim result.id == id and result.born == born
  claim result.beads.is_empty() and result.visits.is_empty() and result.drunk == 0

  Elephant { id, born }
}

pub fn Elephant.age(self, year: Int) -> Int { year - @born }

pub fn Elephant.holds_drought_bead(self) -> Bool {
  claim result == remembers_drought(@beads)

  @beads.any(bead => bead.is_of_drought())
}

// Drinks its fill, or all that there is. It remembers the well only if it got some water.
pub fn Elephant.drink(edit self, edit well: Well, today: Today) {
  spec amount = min(old @thirst, old well.water)
  spec visit = Memory { place: old well.place, year: today.year, dryness: today.dryness }

  claim @thirst == old @thirst - amount and well.water == old well.water - amount
  claim well.drunk == old well.drunk + amount and well.place == old well.place
  claim @drunk == old @drunk + amount and @id == old @id and @born == old @born
  claim if amount == 0 { @beads == old @beads and @visits == old @visits }
  claim if amount > 0 { @beads.has(visit) and @visits == old @visits + [visit] }
  claim every bead in @beads { bead == visit or (old @beads).has(bead) }
  claim forgets_little(@beads, old @beads, visit)

  drunk = well.draw(@thirst)
  if drunk == 0 { return }
  @thirst -= drunk
  @drunk += drunk
  @visits = proof_only(@visits + [Memory.of(well.place, today)])
  memory.remember(edit @beads, Memory.of(well.place, today))
}

const monthly_need = 10

pub fn Elephant.pass_month(edit self) { @thirst += monthly_need }

// The most thirst that it can bear. Each elephant has a little more or less than its sisters, so
// that they don't all fall in the same month.
pub fn Elephant.endurance(self, year: Int) -> Int {
  (stage(@age(year)).months_without_water + @id * 5 % 7) * monthly_need
}
