import ../rules/savanna { ticks_per_month }

test "everyone is at the well when the family drinks, and each living elephant has one body" {
  var savanna = Savanna.with_history(each(1..=3)), cast = Cast(), drinks = 0
  for _ in 0..16 * ticks_per_year {
    savanna.step()
    cast.step(savanna)
    expect cast.walkers.size == savanna.herds().sum(herd => herd.family.members.size)
    for event in savanna.take_events() {
      :drank(place, _) = event.what else continue
      herd = savanna.herds().first_where(herd => herd.id == event.herd) else panic("it just drank")
      drinks += 1
      for member in herd.family.members {
        expect (cast.walkers[member.id].at - savanna.country.land.places[place]).length() < 80
      }
    }
  }

  expect drinks > 40
}

test "the one who remembers the way walks at the head of the line" {
  var savanna = Savanna.with_history(1), cast = Cast(), led_for = Map<(Int, Int), Int>(), seen = 0
  for _ in 0..6 * ticks_per_year {
    savanna.step()
    cast.step(savanna)
    led_before = replace(edit led_for, Map())
    for herd in savanna.herds() {
      recall = herd.family.following else continue
      if herd.activity != :seeking { continue }
      ticks = (led_before.get((herd.id, recall.leader)) else 0) + 1
      led_for[(herd.id, recall.leader)] = ticks

      // She may have to come up from the back of the line first.
      if ticks < 4 * ticks_per_month { continue }
      seen += 1
      expect (cast.walkers[recall.leader].at - herd.position(savanna.country.land)).length() < 15
    }
  }

  expect seen > 100
}
