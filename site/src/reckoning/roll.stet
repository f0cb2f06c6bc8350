// Every elephant that a reckoning counts, and what became of her.
import ../rules/elephant { Elephant }
import ../rules/event { Cause }
import ../rules/herd { Herd }

pub data Death { cause: Cause, age: Int, tick: Size }

// `family` is the id of the herd that she began in, and is none for a newcomer.
pub data Entry { id: Int, family: Int?, held_drought_bead: Bool = false, death: Death? = none }

pub data Totals { began: Int, newcomers: Int, died_of_thirst: Int, died_of_age: Int, living: Int }

pub type Roll { pub readonly entries: List<Entry> = [] }
  // Nobody is counted twice.
  claim every later in 0..@entries.size {
    every earlier in 0..later { @entries[earlier].id != @entries[later].id }
  }
  claim every method { @carries_on(old self) }

// Nobody has been dropped, changed family or died twice.
pub spec fn Roll.carries_on(self, before: Roll) -> Bool {
  @entries.size >= before.entries.size and every k, was in before.entries {
    @entries[k] == Entry { ..was, death: was.death else @entries[k].death }
  }
}

pub fn Roll.new(herds: [Herd]) -> Roll {
  // Everyone who's there at the beginning is on it, and it has no newcomers and no dead.
  claim every herd in herds {
    every member in herd.family.members { result.entries.any(entry => entry.id == member.id) }
  }

  claim every entry in result.entries { entry.family is not none and entry.death is none }

  var roll = Roll {}
  for herd in herds {
    for member in herd.family.members {
      held_drought_bead = member.holds_drought_bead()
      roll.add(Entry { id: member.id, family: herd.id, held_drought_bead })
    }
  }

  roll
}

fn Roll.add(edit self, entry: Entry) {
  if not @entries.any(other => other.id == entry.id) { @entries.push(entry) }
}

// Any of these who isn't on the roll yet is a newcomer.
pub fn Roll.add_newcomers(edit self, living: [Elephant]) {
  for elephant in living { @add(Entry { id: elephant.id, family: none }) }
}

pub fn Roll.note_death(edit self, id: Int, death: Death) {
  at = @entries.find_where(entry => entry.id == id and entry.death is none)
    else panic("she was alive, and so on the roll")
  @entries[at].death = death
}

// Those who began in this family, from the eldest. For none, it's the newcomers.
pub fn Roll.members(self, family: Int?) -> List<Entry> {
  @entries.filter(entry => entry.family == family)
}

pub fn Roll.totals(self) -> Totals {
  // Every elephant is counted once as she came, and once as she ended.
  claim result.began + result.newcomers == @entries.size
  claim result.died_of_thirst + result.died_of_age + result.living == @entries.size

  Totals {
    began: @entries.count(entry => entry.family is not none),
    newcomers: @entries.count(entry => entry.family is none),
    died_of_thirst: @entries.count(entry => entry.death?.cause == :thirst),
    died_of_age: @entries.count(entry => entry.death?.cause == :old_age),
    living: @entries.count(entry => entry.death is none),
  }
}
