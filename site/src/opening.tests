// What a viewer finds as a land opens.
import ./game { Game }
import ./rules/savanna { ticks_per_year }
import ./state { first_seed }
import ./world { World }

test "any land opens with families on it, and runs through its first drought" {
  set_time_limit(2m)
  for seed in 0..40 {
    var game = Game(seed * 24_989)
    expect game.world.savanna.herds().size >= 4
    for _ in 0..8 * ticks_per_year { game.step() }
    expect game.world.cast.walkers.size == game.world.savanna.elephants().size
  }
}

// Any change to the rules changes every land's history. If this fails, pick another `first_seed`.
test "in the opening drought, old memories lead five families to water, and the sixth has to search" {
  var savanna = World(first_seed).savanna
  expect savanna.herds().size == 6
  for _ in 0..8 * ticks_per_year { savanna.step() }

  var led = Set<Int>(), searching = Set<Int>()
  for event in savanna.take_events() {
    match event.what {
      :drank(place, some(recall))
        if place == recall.memory.place and event.year - recall.memory.year > 40 =>
          _ = led.add(event.herd)
      :began_exploring => _ = searching.add(event.herd)
      else => {}
    }
  }

  expect led.size == 5 and searching.size == 1 and not searching.any(herd => led.has(herd))
}
