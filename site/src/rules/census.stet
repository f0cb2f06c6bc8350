// Hands out ids. An id also picks a name, so no two that are alive together may pick the same one.
import ./herd { Herd }

pub const elephant_name_count = 96
pub const herd_name_count = 16

pub type Census { last_elephant: Int = 0, last_herd: Int = 0 }

pub fn Census.new() -> Census { Census {} }

pub fn Census.elephant_id(edit self, herds: [Herd]) -> Int {
  living = herds.flat_map(herd => herd.family.members.map(member => member.id))
  @last_elephant = next_free(@last_elephant, living, elephant_name_count)
  @last_elephant
}

pub fn Census.herd_id(edit self, herds: [Herd]) -> Int {
  @last_herd = next_free(@last_herd, herds.map(herd => herd.id), herd_name_count)
  @last_herd
}

fn next_free(last: Int, living: [Int], name_count: Int) -> Int {
  for id in last + 1..=last + name_count {
    if living.all(other => other % name_count != id % name_count) { return id }
  }

  panic("there are more names than there can be owners")
}

expect next_free(4, [1, 2, 4], 4) == 7
