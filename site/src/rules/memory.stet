// An elephant's memories, which are few, and how it chooses what to forget.
import ./climate { Dryness, Today, weather }

pub const most_beads = 6

// Water was found at `place` in `year`, which was this dry.
pub data Memory { place: Size, year: Size, dryness: Dryness }

pub fn Memory.of(place: Size, today: Today) -> Memory {
  Memory { place, year: today.year, dryness: today.dryness }
}

// The smaller this is, the better the memory matches a year of that dryness.
pub fn Memory.mismatch(self, dryness: Dryness) -> Int { (@dryness - dryness).abs() }

pub fn Memory.is_of_drought(self) -> Bool { weather(@dryness) == :drought }

// A memory this many years old is of a road that has faded.
const long_ago = 20

pub fn Memory.is_old(self, year: Int) -> Bool { year - @year >= long_ago }

const blur = 6

// Two like years blur together if they were spent at the same well. But only another drought can
// take the place of a drought.
fn Memory.blurs_into(self, new: Memory) -> Bool {
  @place == new.place
    and @mismatch(new.dryness) < blur
    and (new.is_of_drought() or not @is_of_drought())
}

// A visit costs her one memory at most, and only if her string was full or the two were alike.
pub spec fn forgets_little(after: [Memory], before: [Memory], visit: Memory) -> Bool {
  every k, bead in before {
    is_alike = bead.place == visit.place and (bead.dryness - visit.dryness).abs() <= 5
    after.has(bead)
      or ((before.size == 6 or is_alike)
        and every j, other in before { j == k or after.has(other) })
  }
}

pub spec fn remembers_drought(beads: [Memory]) -> Bool {
  any bead in beads { weather(bead.dryness) == :drought }
}

// Adds a memory to the end of a string, which runs from the oldest to the newest.
pub fn remember(edit beads: List<Memory>, new: Memory) {
  proved require beads.size <= most_beads
  claim beads.size <= most_beads and beads.has(new)
  claim every bead in beads { bead == new or (old beads).has(bead) }
  claim beads.size >= old beads.size and forgets_little(beads, old beads, new)
  claim if remembers_drought(old beads) { remembers_drought(beads) }

  blurred = beads.find_where(bead => bead.blurs_into(new))
  beads.push(new)
  if blurred is some(at) {
    _ = beads.remove(at)
  } else if beads.size > most_beads {
    _ = beads.remove(most_ordinary(beads))
  }
}

// Finds the memory that is most like a newer one, since forgetting that one costs the least. It's
// never the only memory of a drought, which has to outlast a lifetime of good years.
fn most_ordinary(beads: [Memory]) -> Size {
  proved require beads.size >= 3
  claim result < beads.size - 1 and not is_only_drought(beads, result)

  var ordinary: Size = 0, least = Int.max_value()
  for older in 0..beads.size {
    invariant if least <= 100 {
      not is_only_drought(beads, ordinary)
    } else {
      older == 0 or (older == 1 and is_only_drought(beads, 0))
    }

    if is_only_drought(beads, older) { continue }
    for newer in older + 1..beads.size {
      invariant if least <= 100 { not is_only_drought(beads, ordinary) } else { newer == older + 1 }

      mismatch = beads[older].mismatch(beads[newer].dryness)
      if mismatch < least { (ordinary, least) = (older, mismatch) }
    }
  }

  ordinary
}

fn is_only_drought(beads: [Memory], at: Size) -> Bool {
  beads[at].is_of_drought()
    and not beads[..at].any(bead => bead.is_of_drought())
    and not beads[at + 1..].any(bead => bead.is_of_drought())
}
