// The bodies of all the living elephants, kept in step with the rules.
import shading { Vec2, vec2 }
import ../rules/herd { Herd }
import ../rules/savanna { Savanna, ticks_per_year }
import ./pond { Pond }
import ./procession { Procession, marching_order }
import ./walker { Walker }

const elbow_room = vec2(32, 20)

// Walkers are found by their elephant's id, and processions by their herd's.
pub type Cast {
  pub readonly walkers: Map<Int, Walker> = Map(),
  processions: Map<Int, Procession> = Map(),
}

pub fn Cast.new() -> Cast { Cast {} }

pub fn Cast.step(edit self, savanna: Savanna) {
  herds = savanna.herds()
  @walkers.retain((id, _) => herds.any(herd => herd.family.members.any(member => member.id == id)))
  @processions.retain((id, _) => herds.any(herd => herd.id == id))
  for herd in herds {
    @enlist(herd, savanna)
    @move(herd, savanna)
  }

  @jostle(leaders: herds.filter_map(herd => herd.family.following?.leader))
}

// Elephants that would stand in each other ease apart, and the smaller gives more ground.
// A leader holds her course.
fn Cast.jostle(edit self, leaders: [Int]) {
  bodies = @walkers.values().map(walker => (walker.at, walker.size()))
  for id, edit walker in @walkers {
    if leaders.has(id) { continue }
    at = walker.at
    for (other, size) in bodies {
      apart = (at - other).over(elbow_room)
      if apart.length_squared() >= 1 { continue }
      walker.at += apart.normalize_or_zero() * ((1 - apart.length()) * size * 1.6)
    }
  }
}

// A newborn appears beside the eldest, and a new family wherever the rules have put it.
fn Cast.enlist(edit self, herd: Herd, savanna: Savanna) {
  var at = herd.position(savanna.country.land)
  for rank, member in herd.family.members {
    edit walker = @walkers.get_or_insert(member.id, Walker { id: member.id, at, age: 0 })
    walker.age = F32(savanna.tick - member.born * ticks_per_year) / ticks_per_year
    walker.ticks_since_drink = if member.drunk > walker.drunk {
      0
    } else {
      walker.ticks_since_drink + 1
    }

    walker.drunk = member.drunk
    if rank == 0 { at = walker.at }
  }
}

fn Cast.move(edit self, herd: Herd, savanna: Savanna) {
  edit procession = @processions.get_or_insert(herd.id, Procession())
  procession.follow(herd, savanna.country)
  for rank, id in marching_order(herd) {
    if edit @walkers.get(id) is some(walker) {
      walker.step(procession.station(herd, savanna.country, rank, id, walker.at))
    }
  }
}

// The elephant that a tap here is meant for. Its aim needn't be exact.
pub fn Cast.near(self, at: Vec2) -> Int? {
  walker = try @walkers.values().min_by(walker => (walker.middle() - at).length())
  if (walker.middle() - at).length() < 45 { walker.id } else { none }
}

pub fn Cast.middle_of(self, herd: Herd) -> Vec2 {
  var sum = Vec2.zero()
  for member in herd.family.members { sum += @walkers[member.id].at }
  sum / F32(herd.family.members.size)
}

pub fn Cast.wade(edit self, ponds: [Pond]) {
  for _, edit walker in @walkers { walker.wading = pond.depth_at(ponds, walker.at) }
}
