import shading { vec2 }
import test_tabs { open_tab, wait }
import ./page_helpers { Page, is_earth, is_gray, is_green, is_pale, is_water, open_page }
import ./rules/trails { stretches_per_road }

with test_tabs

test "the heart of the plain is green until the drought, and the rim never is" {
  set_time_limit(2m)
  var page = open_page()
  page.draw()
  expect is_green(page.color_at(vec2(214, -60))) and is_earth(page.color_at(vec2(840, 0)))

  page.run(60s)
  page.draw()
  expect is_earth(page.color_at(vec2(214, -60)))
}

test "the pools hold water until the drought, and only the springs do in it" {
  set_time_limit(2m)
  var page = open_page()
  (wells, places) = (page.twin.savanna.country.wells, page.twin.savanna.country.land.places)
  page.draw()
  expect wells
    .filter(well => well.kind == :pool)
    .any(well => is_water(page.color_at(places[well.place])))

  page.run(70s)
  page.draw()
  wet = wells.filter(well => is_water(page.color_at(places[well.place])))
  expect wet.size >= 2 and wet.all(well => well.kind == :spring)
}

// The share of the roads with this much wear that show as bare dust at their middles.
fn percent_bare(page: Page, least_wear: Int, most_wear: Int) -> Int {
  country = page.twin.savanna.country
  var bare = 0, count = 0
  for k, road in country.land.roads {
    wear = country.trails.wear[k * stretches_per_road + stretches_per_road / 2]
    if wear < least_wear or wear > most_wear { continue }
    count += 1
    if is_pale(page.color_at(country.land.point_on_road(road, 0.55))) { bare += 1 }
  }

  bare * 100 / count
}

test "busy roads are bare, and forgotten ones have grown over" {
  set_time_limit(2m)
  var page = open_page()
  page.draw()
  expect percent_bare(page, 5000, 10_000) >= 60
  expect percent_bare(page, 300, 900) == 0
}

test "each elephant is drawn where it stands, and has left that spot a while later" {
  set_time_limit(2m)
  var page = open_page()
  page.draw()
  flanks = page.twin.cast.walkers.values().map(walker => walker.at + vec2(0, -15) * walker.size())
  expect flanks.count(flank => is_gray(page.color_at(flank))) * 10 >= flanks.size * 8

  page.run(8s)
  page.draw()
  expect flanks.count(flank => is_gray(page.color_at(flank))) * 2 < flanks.size
}

test "a browser without WebGPU is told so" {
  tab = open_tab("/")
  wait(1s)
  expect tab.is_visible("This page needs WebGPU.")
}
