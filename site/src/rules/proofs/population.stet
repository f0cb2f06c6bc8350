// Lemmas that get from counts of beads back to the beads themselves.
part of population

// If nobody has gained a bead, and all the beads were true, then they still are.
pub proof fn stays_true(after: Population, before: Population, country: Country) {
  require before.remembers_truly(country)
  require every id: Int {
    every bead: Memory { after.holders(id, bead) <= before.holders(id, bead) }
  }

  claim after.remembers_truly(country)

  prove every herd in after.herds {
    every member in herd.family.members {
      every bead in member.beads { country.bears_out(bead) }
    }
  } by {
    is_true(before, country, member.id, bead)
  }
}

proof fn is_true(population: Population, country: Country, id: Int, bead: Memory) {
  require population.remembers_truly(country) and population.holders(id, bead) > 0
  claim country.bears_out(bead)
}
