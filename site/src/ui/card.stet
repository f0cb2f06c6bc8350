// The chosen elephant's memories, and the rest of her family.
import icons { Icon }
import ../rules/climate { weather }
import ../rules/country { Country }
import ../rules/elephant { Elephant }
import ../rules/herd { Herd }
import ../rules/memory { Memory }
import ../rules/recall
import ../state
import ../story/names
import ./more_below { MoreBelow }
import ./swatch { Bead }

// The card is drawn from this, which changes far less often than the world does.
data Portrait {
  name: Text,
  family: Text,
  doing: Text,
  memories: List<MemoryRow>,
  members: List<MemberRow>,
}

data MemoryRow { memory: Memory, well: Text, note: Text }
data MemberRow { key id: Int, age: Int, beads: List<Memory>, percent_thirsty: Int }

live portrait = state.chosen()
  .map(((herd, elephant)) => portray(herd, elephant, state.game.world.savanna.country))

// This is -1 in the left third of the window, 1 in the right third, and otherwise 0.
live side_she_is_near = {
  walker = state.game.world.cast.walkers.get(state.focus.chosen else -1)
  x = walker.map(found => state.camera.pixel_of(found.at).0 / state.camera.width) else 0.5
  (x * 3.0).floor().to_int_clamped(0, 2) - 1
}

fn portray(herd: Herd, elephant: Elephant, country: Country) -> Portrait {
  year = country.climate.today().year
  Portrait {
    name: "{names.of_elephant(elephant.id)}, {elephant.age(year)}",
    family: names.of_family(herd.id),
    doing: doing(herd, country),
    memories: elephant.beads.map(memory => MemoryRow {
      memory,
      well: names.of_well(country, memory.place),
      note: note_on(memory, elephant, herd, country),
    }),
    members: herd.family.members.map(member => MemberRow {
      id: member.id,
      age: member.age(year),
      beads: member.beads,
      percent_thirsty: member.thirst * 100 / member.endurance(year),
    }),
  }
}

fn doing(herd: Herd, country: Country) -> Text {
  // A well can be taken back while they gather round it, until they've drunk.
  is_bare = country.well_at(herd.place) is none
  match herd.activity {
    :roaming(_) => "Walking to pasture"
    :grazing => "Grazing"
    :gathering if is_bare => "Gathering on bare ground"
    :puzzled if is_bare => "Finding only bare ground"
    :gathering => "Gathering at {names.of_well(country, herd.place)}"
    :drinking => "Drinking at {names.of_well(country, herd.place)}"
    :puzzled => "Finding {names.of_well(country, herd.place)} dry"
    :seeking => {
      recall = herd.family.following else return "Searching, with no memory left to try"
      "Following {names.of_elephant(recall.leader)} to {names.of_well(country, recall.memory.place)}"
    }
  }
}

// Says why the family is or isn't going there.
fn note_on(memory: Memory, owner: Elephant, herd: Herd, country: Country) -> Str {
  if herd.has_found_dry(memory.place) { return "found dry" }
  if herd.family.is_following(owner.id, memory) { return "best match" }
  if country.land.distances[herd.place][memory.place] > recall.range { "too far" } else { "" }
}

pub view Card() {
  var is_on_the_left = false

  // The card moves out of her way when she comes near it.
  task dodge {
    restart on @side_she_is_near
    if @side_she_is_near != 0 { @is_on_the_left = @side_she_is_near > 0 }
  }

  // Each elephant's card opens at her name, wherever the last one was scrolled to.
  task open_at_top {
    restart on state.focus.chosen
    Window.scroll("card", 0, 0)
  }

  shown = @portrait else return

  <aside id="card" aria-label="The chosen elephant" class.left={@is_on_the_left}>
    <header>
      <h2>{shown.name}</h2>
      <button
        class="ghost small"
        aria-pressed={state.is_following}
        on.click={state.toggle_following()}
      >
        <Icon name={icons.footprints}/>"Follow"
      </button>
      <button class="ghost icon small" aria-label="Close" on.click={state.choose(none)}>
        <Icon name={icons.x}/>
      </button>
    </header>
    <Memories rows={shown.memories}/>
    <h3>{shown.family}</h3>
    <p class="doing">{shown.doing}</p>
    <div class="members">
      for member in shown.members { <Member member={member}/> }
    </div>
    <MoreBelow/>
  </aside>
}

view Memories(rows: List<MemoryRow>) {
  if rows.is_empty() { <p class="doing">"She has no memories yet."</p> }
  <ul class="memories">
    for k, row in rows key k {
      <li>
        <Bead dryness={row.memory.dryness}/>
        <span>"{row.well} " <em>{row.note}</em></span>
        <small>"year {row.memory.year}, {weather(row.memory.dryness).label}"</small>
      </li>
    }
  </ul>
}

view Member(member: MemberRow) {
  <button
    class="member"
    aria-pressed={state.focus.chosen == member.id}
    on.click={state.choose(member.id)}
  >
    <span>"{names.of_elephant(member.id)}, {member.age}"</span>
    <span class="string">
      for k, bead in member.beads key k { <Bead dryness={bead.dryness}/> }
    </span>
    <progress
      aria-label="Thirst"
      data-tip="Thirst"
      max="100"
      value={member.percent_thirsty}
    ></progress>
  </button>
}
