// An elephant's memories, which are few, and how it chooses what to forget.
import ./climate { Dryness, Today }

pub const most_beads = 6

// Water was found at `place` in `year`, which was this dry.
pub data Memory { place: Size, year: Size, dryness: Dryness }

pub fn Memory.of(place: Size, today: Today) -> Memory {
  Memory { place, year: today.year, dryness: today.dryness }
}

// The smaller this is, the better the memory matches a year of that dryness.
pub fn Memory.mismatch(self, dryness: Dryness) -> Int { (@dryness - dryness).abs() }

// Two years that are closer than this blur together, if they were spent at the same well.
const blur = 6

// Adds a memory to the end of a string, which runs from the oldest to the newest.
pub fn remember(edit beads: List<Memory>, new: Memory) {
  proved require beads.size <= most_beads
  claim beads.size <= most_beads and beads.has(new)
  claim every bead in beads { bead == new or (old beads).has(bead) }

  blurred = beads.find_where(bead => bead.place == new.place and bead.mismatch(new.dryness) < blur)
  beads.push(new)
  if blurred is some(at) {
    _ = beads.remove(at)
  } else if beads.size > most_beads {
    _ = beads.remove(most_ordinary(beads))
  }
}

// Finds the memory that is most like a newer one. Forgetting that one costs the least, and it lets
// a single drought outlast a lifetime of good years.
fn most_ordinary(beads: [Memory]) -> Size {
  proved require beads.size >= 2
  claim result < beads.size - 1

  var ordinary: Size = 0, least = Int.max_value()
  for older in 0..beads.size {
    for newer in older + 1..beads.size {
      mismatch = beads[older].mismatch(beads[newer].dryness)
      if mismatch < least { (ordinary, least) = (older, mismatch) }
    }
  }

  ordinary
}
