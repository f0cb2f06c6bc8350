// Gathers all that's drawn in ink.
import ../world { World }
import ./beads
import ./birds
import ./focus { Focus }
import ./ink { Ink }
import ./way

pub fn on_the_ground(world: World, focus: Focus) -> List<Ink> {
  var inks = List<Ink>()
  (land, year) = (world.savanna.country.land, world.savanna.today().year)
  for herd in world.savanna.herds() { way.add_way(edit inks, herd, land, year, world.season.time) }
  focus.add_sites(edit inks, world)
  focus.add_rings(edit inks, world)
  inks
}

pub fn in_the_air(world: World, focus: Focus) -> List<Ink> {
  var inks = List<Ink>()
  (land, year, time) = (world.savanna.country.land, world.savanna.today().year, world.season.time)
  focus.add_threads(edit inks, world)
  birds.add_egrets(edit inks, world.ponds, time)
  for herd in world.savanna.herds() {
    birds.add_vultures(edit inks, herd, world.cast.middle_of(herd), year, time)
    for member in herd.family.members {
      beads.add_string(edit inks, herd, member, world.cast.walkers[member.id], land, time)
    }
  }

  for remains in world.remains { remains.add_beads(edit inks) }
  inks
}
