import shading { Vec2, vec2 }
import test_tabs { css, open_tab, wait }
import ./page_helpers {
  Page, card, is_earth, is_gray, is_green, is_leaf, is_pale, is_red, is_water, messages,
  name_on_card, open_page,
}
import ./rules/trails { stretches_per_road }
import ./scene/beads
import ./scene/flora { Prop }
import ./scene/focus { Focus }
import ./scene/ink { Ink }
import ./scene/overlay
import ./scene/sky
import ./scene/way
import ./state { first_seed }
import ./story/names
import ./world { World }

with test_tabs

test "the heart of the plain is green until the drought, and the rim never is" {
  set_time_limit(8m)
  var page = open_page()
  page.draw()
  heart = List.filled_by(20, k => vec2(F32(k) * 40 - 400, F32(k % 5) * 50 - 100))
  expect heart.count(at => is_green(page.color_at(at))) >= 10
  expect is_earth(page.color_at(vec2(860, 0)))

  page.run(60s)
  page.draw()
  expect heart.count(at => is_green(page.color_at(at))) == 0
}

// A palm's fronds are thin, so this finds the thickest part of the one that points straight up.
fn top_frond(palm: Prop) -> Vec2 {
  palm.at + vec2((6.5 + palm.seed * 4) * (if palm.seed < 0.5 { -1 } else { 1 }), -51) * palm.size
}

test "the acacias are in leaf until the drought, and the palms by the springs always are" {
  set_time_limit(8m)
  var page = open_page(1400, 900)
  in_view = page.twin.props.filter(prop => prop.at.x.abs() < 800 and prop.at.y.abs() < 400)
  acacias =
    in_view.filter(prop => prop.kind == :acacia).map(tree => tree.at + vec2(0, -40) * tree.size)
  palms = in_view.filter(prop => prop.kind == :palm).map(top_frond)
  page.draw()
  expect acacias.count(at => is_leaf(page.color_at(at))) * 10 >= acacias.size * 8

  page.run(60s)
  page.draw()
  expect acacias.count(at => is_leaf(page.color_at(at))) == 0
  expect palms.count(at => is_leaf(page.color_at(at))) * 2 >= palms.size > 0
}

test "the pools hold water until the drought, and only the springs do in it" {
  set_time_limit(8m)
  var page = open_page()
  (wells, places) = (page.twin.savanna.country.wells, page.twin.savanna.country.land.places)
  page.draw()
  expect wells
    .filter(well => well.kind == :pool)
    .any(well => is_water(page.color_at(places[well.place])))

  page.run(70s)
  page.draw()
  wet = wells.filter(well => is_water(page.color_at(places[well.place])))
  expect wet.size >= 2 and wet.all(well => well.kind == :spring)
}

// The share of the roads with this much wear that show as bare dust at their middles, leaving out
// any that an elephant may hide.
fn percent_bare(page: Page, least_wear: Int, most_wear: Int) -> Int {
  country = page.twin.savanna.country
  var bare = 0, count = 0
  for k, road in country.land.roads {
    wear = country.trails.wear[k * stretches_per_road + stretches_per_road / 2]
    if wear < least_wear or wear > most_wear { continue }
    at = country.land.point_on_road(road, 0.55)
    if page.twin.cast.walkers.any((_, walker) => (walker.at - at).length() < 70) { continue }
    count += 1

    // The dots of a leader's way may cover one point, but not all three.
    samples: [F32; 3] = [0.51, 0.55, 0.59]
    if samples.any(along => is_pale(page.color_at(country.land.point_on_road(road, along)))) {
      bare += 1
    }
  }

  bare * 100 / count
}

test "busy roads are bare, and forgotten ones have grown over" {
  set_time_limit(8m)
  var page = open_page()
  page.draw()
  expect percent_bare(page, 5000, 10_000) >= 60
  expect percent_bare(page, 300, 900) == 0
}

test "each elephant is drawn where it stands, and has left that spot a while later" {
  set_time_limit(8m)
  var page = open_page()
  page.draw()
  flanks = page.twin.cast.walkers.values().map(walker => walker.middle())
  expect flanks.count(flank => is_gray(page.color_at(flank))) * 10 >= flanks.size * 8

  page.run(8s)
  page.draw()
  expect flanks.count(flank => is_gray(page.color_at(flank))) * 2 < flanks.size
}

// Where the beads of years this dry hang.
fn beads_of(page: Page, least: Int, most: Int) -> List<Vec2> {
  var places = List<Vec2>()
  for member in page.twin.savanna.herds().flat_map(herd => herd.family.members) {
    for k, bead in member.beads {
      if bead.dryness < least or bead.dryness > most { continue }
      walker = page.twin.cast.walkers[member.id]
      places.push(beads.place(walker, k, member.beads.size, page.twin.season.time))
    }
  }

  places
}

test "a memory of drought is a red bead, and one of a wet year is blue" {
  set_time_limit(8m)
  var page = open_page(1400, 900)
  page.draw()
  (droughts, floods) = (beads_of(page, 75, 100), beads_of(page, 0, 20))
  expect droughts.count(at => is_red(page.color_at(at))) * 4 > droughts.size * 3
  expect floods.count(at => is_water(page.color_at(at))) * 4 > floods.size * 3
}

// The dots of the way to a well that someone remembers from a drought long ago.
fn old_way(page: Page) -> List<Vec2> {
  for herd in page.twin.savanna.herds() {
    memory = herd.family.following?.memory else continue
    if memory.dryness < 75 or not memory.is_old(page.twin.savanna.today().year) { continue }
    dots = way.dots(herd, page.twin.savanna.country.land, memory.place).map(dot => dot.0)
    if dots.size > 20 { return dots }
  }

  []
}

test "in the drought, an elder's old road lights up ahead of her" {
  set_time_limit(8m)
  var page = open_page(1400, 900)
  while old_way(page).is_empty() { page.run(1s) }
  page.draw()
  expect old_way(page).count(at => is_red(page.color_at(at))) >= 12
}

test "when an elephant dies its beads float away, and then there are only bones" {
  set_time_limit(8m)
  var page = open_page(1400, 900)
  while page.twin.remains.is_empty() { page.run(1s) }
  page.draw()
  var inks = List<Ink>()
  page.twin.remains[0].add_beads(edit inks)
  blue_beads =
    inks.filter(ink => ink.style == :glass and ink.color.b > ink.color.r * 3).map(ink => ink.from)
  expect blue_beads.any(at => is_water(page.color_at(at)))

  page.run(8s)
  page.draw()
  bones = page.twin.remains[0].bones(page.twin.ponds)
  expect is_pale(page.color_at(bones.at + vec2(9 * bones.facing, -4) * bones.size))
}

// The inner halves of the wings of any vultures that are fully in view.
fn vultures(page: Page) -> List<Vec2> {
  overlay.in_the_air(page.twin, Focus {})
    .filter(ink => ink.style == :flat and ink.radius > 1.2 and ink.alpha == 1)
    .map(ink => ink.from.mix(ink.to, 0.5))
}

test "vultures gather in the drought" {
  set_time_limit(8m)
  var page = open_page(1400, 900)
  while vultures(page).is_empty() { page.run(1s) }
  page.draw()
  expect page.twin.savanna.today().dryness >= 75
  expect vultures(page).count(at => page.color_at(at).r < 110) >= 4
}

test "the viewer digs a well in bare ground, and fills a spring" {
  set_time_limit(8m)
  var page = open_page()
  country = page.twin.savanna.country
  site = page.place_near(vec2(-450, 350))
  spring = country.land.places[country.wells[0].place]
  page.draw()
  expect not is_water(page.color_at(site)) and is_water(page.color_at(spring))

  page.tab.click("Pause")
  page.tab.click("Dig")
  page.tap(site + vec2(25, 15))
  page.tab.click("Fill")
  page.tap(spring)
  page.run(3s)
  page.draw()
  expect is_water(page.color_at(site)) and is_earth(page.color_at(spring))
  expect page.tab.is_visible("You dug Weaver Well. No elephant remembers it.")
  expect page.tab.has_text(messages, "You filled Moon Spring.")

  // The new well's name is just below it.
  (label, (x, y)) =
    (page.tab.bounding_box(css(".labels .well", text: "Weaver Well")), page.camera.pixel_of(site))
  expect (label.x + label.width / 2.0 - x).abs() < 2.0 and y < label.y < y + 30.0
}

test "a dry pan and a filled spring show water when they're dug in a pause" {
  set_time_limit(8m)
  var page = open_page()
  page.run(45s)
  page.tab.click("Pause")
  country = page.twin.savanna.country
  dry = country.wells.first_where(well => well.kind == :pan and well.water == 0) else panic("none")
  sites = [dry, country.wells[0]].map(well => country.land.places[well.place])
  page.tab.click("Fill")
  page.tap(sites[1])
  page.run(3s)
  page.draw()
  expect not sites.any(site => is_water(page.color_at(site)))

  page.tab.click("Dig")
  for site in sites { page.tap(site) }
  page.run(3s)
  page.draw()
  expect sites.all(site => is_water(page.color_at(site)))
}

test "tapping an elephant shows her memories, and ties each bead to its well" {
  set_time_limit(8m)
  var page = open_page(1400, 900)
  page.tab.click("Pause")
  savanna = page.twin.savanna
  elder = savanna.elephants().min_by(elephant => elephant.born) else panic("there are elephants")
  (herd, _) = savanna.find(elder.id) else panic("she's alive")
  page.tap(page.twin.cast.walkers[elder.id].middle())

  expect page.tab.texts(name_on_card) == ["{names.of_elephant(elder.id)}, {52 - elder.born}"]
  expect page.tab.count(css("#card .member")) == herd.family.members.size
  expect page.tab.count(css(".remembered")) == Set.of(elder.beads.map(bead => bead.year)).size
  rows = page.tab.texts(css(".memories li"))
  expect rows.size == elder.beads.size
  for k, bead in elder.beads {
    expect rows[k].starts_with(names.of_well(savanna.country, bead.place))
    expect rows[k].contains("year {bead.year},")
  }

  // A red thread ends in the middle of the spring that she knew in the drought.
  drought = elder.beads.first_where(bead => bead.dryness >= 75) else panic("she saw it")
  page.draw()
  expect is_red(page.color_at(savanna.country.land.places[drought.place]))

  page.tab.click("Close")
  page.draw()
  expect page.tab.count(card) == 0
  expect is_water(page.color_at(savanna.country.land.places[drought.place]))
}

test "rain streaks the picture in the wet season, and egrets fly over the wells" {
  set_time_limit(8m)
  var page = open_page(1400, 900)
  page.run(14s)
  page.draw()
  pixel = page.camera.view().size.x / 1400
  centers = List.filled_by(
    60_000,
    k => page.camera.point_under(F64(k % 1200) + 100.5, F64(k / 1200 * 10) + 150.5),
  )
  drops = centers.filter(at => sky.air_at(at, page.twin.season, pixel).a > 0.35).first_items(10)
  expect drops.count(at => page.color_at(at).b > 125) >= 8

  wings = overlay.in_the_air(page.twin, Focus {})
    .filter(ink => ink.style == :flat and ink.radius == 0.8 and ink.alpha == 1)
    .map(ink => ink.from.mix(ink.to, 0.5))
  expect wings.count(at => is_pale(page.color_at(at))) * 2 > wings.size
}

test "the world is still there after the browser takes the GPU away for a while" {
  set_time_limit(8m)
  var page = open_page()
  page.run(15s)
  page.tab.lose_gpu()
  wait(10s)
  page.draw()
  country = page.twin.savanna.country
  expect page.tab.is_visible("Year 53")
  expect is_water(page.color_at(country.land.places[country.wells[0].place]))
}

test "a browser without WebGPU is told so, and shows no well's name" {
  tab = open_tab("/")
  wait(1s)
  expect tab.is_visible("This page needs WebGPU.")
  country = World(first_seed).savanna.country
  for well in country.wells {
    expect not tab.screen().contains(names.of_well(country, well.place))
  }
}
