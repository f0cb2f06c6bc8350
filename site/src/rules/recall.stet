// Which memory a thirsty family follows.
import ./climate { Dryness }
import ./elephant { Elephant }
import ./memory { Memory }

// The longest walk that a family will set out on.
pub const range = 900

// All that a family knows when it chooses. `distances` has the walk to each place, and `found_dry`
// has the places where it has lately looked for water in vain.
pub data Outlook { dryness: Dryness, distances: List<Size>, found_dry: List<Size> }

// A memory, and the elephant that holds it.
pub data Recall { leader: Int, born: Int, memory: Memory }

pub spec fn is_usable(bead: Memory, outlook: Outlook) -> Bool {
  bead.place < outlook.distances.size
    and outlook.distances[bead.place] <= range
    and not outlook.found_dry.has(bead.place)
}

pub spec fn is_held(recall: Recall, members: [Elephant]) -> Bool {
  any member in members {
    member.id == recall.leader and member.born == recall.born and member.beads.has(recall.memory)
  }
}

pub spec fn remembers_nothing_usable(members: [Elephant], outlook: Outlook) -> Bool {
  every member in members {
    every bead in member.beads { not is_usable(bead, outlook) }
  }
}

// No usable memory is of a year more like this one, and no older elephant has one that's as good.
pub spec fn is_best(recall: Recall, members: [Elephant], outlook: Outlook) -> Bool {
  is_usable(recall.memory, outlook) and every member in members {
    every bead in member.beads {
      not is_usable(bead, outlook) or is_no_better(bead, member.born, recall, outlook.dryness)
    }
  }
}

spec fn is_no_better(bead: Memory, born: Int, recall: Recall, today: Dryness) -> Bool {
  (theirs, chosen) = ((bead.dryness - today).abs(), (recall.memory.dryness - today).abs())
  theirs > chosen or (theirs == chosen and born >= recall.born)
}

pub fn best(members: [Elephant], outlook: Outlook) -> Recall? {
  claim (result is none) == remembers_nothing_usable(members, outlook)
  claim if result is some(recall) {
    is_held(recall, members) and is_best(recall, members, outlook)
  }

  var chosen: Recall? = none
  for member in members {
    for bead in member.beads {
      if not outlook.allows(bead.place) { continue }
      recall = Recall { leader: member.id, born: member.born, memory: bead }
      if chosen is some(rival) and outlook.rank(rival) <= outlook.rank(recall) { continue }
      chosen = recall
    }
  }

  chosen
}

pub fn Outlook.allows(self, place: Size) -> Bool {
  @distances.get(place) is some(distance) and distance <= range and not @found_dry.has(place)
}

// Lower is better. Between equal matches the elder leads, and she takes the shorter walk.
fn Outlook.rank(self, recall: Recall) -> (Int, Int, Int) {
  (recall.memory.mismatch(@dryness), recall.born, @distances[recall.memory.place])
}
