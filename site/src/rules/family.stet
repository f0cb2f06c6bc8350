// Elephants that travel and drink together, and the memory that they're following.
import ./climate { Today }
import ./elephant { Elephant }
import ./memory { Memory }
import ./recall { Outlook, Recall, is_best, is_held, remembers_nothing_usable }
import ./well { Well }

// `members` runs from the eldest to the youngest. A family has no memories besides theirs.
pub type Family { pub readonly members: List<Elephant>, pub readonly following: Recall? = none }
  // A memory goes with its owner, so a family never follows one that no member holds.
  claim if @following is some(recall) { is_held(recall, @members) }
  claim every later in 0..@members.size {
    every earlier in 0..later { @members[earlier].born <= @members[later].born }
  }

pub fn Family.new(take members: List<Elephant>) -> Family {
  claim is_permutation(result.members, old members)

  Family { members: members.sorted_by(member => member.born) }
}

// Takes up the best memory that the members have. If that leaves it following none, it explores.
pub fn Family.choose(edit self, outlook: Outlook) {
  claim identical(@members, old @members)
  claim (@following is none) == remembers_nothing_usable(@members, outlook)
  claim if @following is some(chosen) { is_best(chosen, @members, outlook) }

  @following = recall.best(@members, outlook)
}

pub fn Family.is_following(self, leader: Int, memory: Memory) -> Bool {
  @following is some(recall) and recall.leader == leader and recall.memory == memory
}

pub fn Family.remembers(self, place: Size) -> Bool {
  @members.any(member => member.beads.any(bead => bead.place == place))
}

pub spec fn Family.thirst(self) -> Int { @members.sum(member => member.thirst) }

pub spec fn Family.drunk(self) -> Int { @members.sum(member => member.drunk) }

// How many of the members have this id, and hold this bead.
pub spec fn Family.holders(self, id: Int, bead: Memory) -> Int {
  @members.count(member => member.id == id and member.beads.has(bead))
}

pub spec fn Family.copies_of(self, elephant: Elephant) -> Int {
  @members.count(member => identical(member, elephant))
}

// The whole family has just the elephants of the two parts, and so their memories and their drinks.
pub spec fn is_made_of(whole: Family, one: Family, other: Family) -> Bool {
  whole.drunk() == one.drunk() + other.drunk()
    and (every elephant: Elephant {
      whole.copies_of(elephant) == one.copies_of(elephant) + other.copies_of(elephant)
    })
    and every id: Int {
      every bead: Memory {
        whole.holders(id, bead) == one.holders(id, bead) + other.holders(id, bead)
      }
    }
}

// The same elephants, in which only one who drank has a new bead, and it's of this visit.
pub spec fn has_learned_only(after: Family, before: Family, visit: Memory) -> Bool {
  after.members.size == before.members.size and every k, member in after.members {
    was = before.members[k]
    member.id == was.id
      and if member.thirst < was.thirst {
        member.beads.has(visit)
          and every bead in member.beads { bead == visit or was.beads.has(bead) }
      } else {
        member.beads == was.beads
      }
  }
}

// The youngest drinks first, so if the water runs out, it's the old who go without.
pub fn Family.drink(edit self, edit well: Well, today: Today) {
  spec amount = min(old @thirst(), old well.water)
  spec visit = Memory { place: old well.place, year: today.year, dryness: today.dryness }

  claim well.water == old well.water - amount and well.drunk == old well.drunk + amount
  claim @thirst() == old @thirst() - amount and @drunk() == old @drunk() + amount

  // Whoever drinks remembers it, calves too, and the others' memories don't change.
  claim has_learned_only(self, old self, visit)

  // Nobody drinks while someone younger goes thirsty.
  claim every k, elder in @members {
    elder.thirst == (old @members)[k].thirst
      or every younger in @members { younger.born <= elder.born or younger.thirst == 0 }
  }

  @following = none
  for k in reverse 0..@members.size {
    invariant @thirst() - well.water == old @thirst() - old well.water
    invariant @drunk() - well.drunk == old @drunk() - old well.drunk
    invariant well.water == 0 or every done in k..@members.size { @members[done].thirst == 0 }

    @members[k].drink(edit well, today)
  }
}

pub fn Family.pass_month(edit self) {
  claim @drunk() == old @drunk()
  claim every id: Int {
    every bead: Memory { @holders(id, bead) == old @holders(id, bead) }
  }

  for edit member in @members { member.pass_month() }
}

pub fn Family.add(edit self, take newcomer: Elephant) {
  claim is_permutation(@members, old @members + [old newcomer])

  @members.insert(@members.partition_point(member => member.born <= newcomer.born), newcomer)
}

// Takes a member out, with all of her memories, and leaves the others' as they were.
pub fn Family.remove(edit self, at: Size) -> Elephant {
  require at < @members.size
  claim identical(result, (old @members)[at])
  claim identical(@members, (old @members)[..at] + (old @members)[at + 1..])

  if @following?.leader == @members[at].id { @following = none }
  @members.remove(at)
}

pub fn Family.take_in(edit self, strays: Family) {
  claim is_made_of(self, old self, strays)

  for done, member in strays.members {
    invariant is_permutation(@members, old @members + strays.members[..done])

    @add(member)
  }
}

// Every other one of the younger members leaves, to start a family of their own.
pub fn Family.part(edit self) -> Family {
  claim is_made_of(old self, self, result)

  Family([@remove(6), @remove(4), @remove(2)])
}
