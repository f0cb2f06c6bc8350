import shading { Vec2, vec2 }
import test_tabs { BrowserTab, css }
import ../page_helpers { Page, canvas, chart, messages, name_on_card, open_page }
import ../scene/ground { slant }
import ../story/names

with test_tabs

const mark = css(".middle")

// Presses a key on the plain, and moves the twin's camera as the page's should move.
fn steer(edit page: Page, key: Str) {
  page.tab.press_in(canvas, key)
  event = KeyEvent { key, target_is_self: true }
  motion = gestures.key(event, page.camera.width, page.camera.height) else panic("it steers")
  page.camera.follow(motion)
}

// Zooms in, and pans with the arrows until this point is as near the middle as they can bring it.
fn pan_to(edit page: Page, point: Vec2) {
  while page.camera.zoom.scale < 5.0 { steer(edit page, "+") }
  for _ in 0..50 {
    off = (point - page.camera.middle()).over(page.camera.view().size)
    if off.x.abs() > 0.05 {
      steer(edit page, if off.x > 0 { "ArrowRight" } else { "ArrowLeft" })
    }

    if off.y.abs() > 0.05 {
      steer(edit page, if off.y > 0 { "ArrowDown" } else { "ArrowUp" })
    }
  }
}

// The marks are in chalk, which is bluer than any ground.
fn blue_at(edit page: Page, point: Vec2) -> Int {
  page.draw()
  page.color_at(point).b
}

test "the keys mark the middle and light the pan that U digs, until the pointer moves" {
  set_time_limit(8m)
  var page = open_page()
  page.run(45s)
  page.tab.click("Pause")
  country = copy page.twin.savanna.country
  pan = country.wells.first_where(well => well.kind == :pan and well.water == 0) else panic("none")
  at = country.land.places[pan.place]
  page.tab.press("d")
  pan_to(edit page, at)

  (box, plain) = (page.tab.bounding_box(mark), page.tab.bounding_box(canvas))
  expect (box.x + box.width / 2.0).is_near(plain.width / 2.0, 1.0)
  expect (box.y + box.height / 2.0).is_near(plain.height / 2.0, 1.0)
  lit = blue_at(edit page, at)

  page.tab.point_at(canvas, 5.0, 100.0)
  expect not page.tab.is_visible(mark) and blue_at(edit page, at) < lit - 20

  (x, y) = page.camera.pixel_of(at)
  page.tab.point_at(canvas, x, y)
  expect blue_at(edit page, at) == lit

  page.tab.point_at(canvas, 5.0, 100.0)
  page.tab.press("u")
  name = names.of_well(country, pan.place).replace("Pan", "Well")
  expect page.tab.has_text(messages, "You dug {name}.")
}

test "the keys ring the elephant that U chooses" {
  set_time_limit(8m)
  var page = open_page()
  page.tab.click("Pause")
  cast = copy page.twin.cast
  pan_to(edit page, cast.walkers.values()[0].middle())
  walker = cast.walkers[cast.near(page.camera.middle()) else panic("she's near the middle")]
  ring = walker.at + vec2(0, 26 * walker.size() * slant)
  lit = blue_at(edit page, ring)

  page.tab.point_at(canvas, 5.0, 100.0)
  expect blue_at(edit page, ring) < lit - 20

  page.tab.press("u")
  expect page.tab.has_text(name_on_card, "{names.of_elephant(walker.id)}, ")
}

// What each input does to the mark. It's none for one that leaves the mark as it was.
table Input      | shows_mark: Bool? {
  shortcut       | true
  unbound_key    | true
  shift          | true
  key_on_plain   | true
  key_on_chart   | true
  key_in_help    | true
  move           | false
  touch          | false
  right_click    | false
  click_a_button | none
}

fn give(tab: BrowserTab, input: Input) {
  match input {
    :shortcut => tab.press("l")
    :unbound_key => tab.press("x")
    :shift => {
      tab.key_down("shift")
      tab.key_up("shift")
    }
    :key_on_plain => tab.press_in(canvas, "left")
    :key_on_chart => tab.press_in(chart, "right")
    :key_in_help => {
      tab.click("Help")
      tab.press("escape")
    }
    :move => {
      tab.point_at(canvas, 5.0, 100.0)
      tab.point_at(canvas, 9.0, 100.0)
    }
    :touch => {
      tab.finger_down(canvas, 5.0, 200.0)
      tab.finger_up()
    }
    :right_click => tab.right_click(canvas)
    :click_a_button => tab.click("Pause")
  }
}

test "the middle is marked from any key until the pointer moves or presses on the plain" {
  set_time_limit(8m)
  tab = open_page().tab
  expect not tab.is_visible(mark)
  for before in [Input.shortcut, :move] {
    for input in Input.all {
      give(tab, before)
      give(tab, input)
      expect (input, tab.is_visible(mark)) == (input, input.shows_mark else (before == :shortcut))
    }
  }
}

test "a right click doesn't use the tool, where a left click does" {
  set_time_limit(8m)
  tab = open_page().tab
  tab.click("Dig")
  tab.right_click(canvas)
  expect not tab.has_text(css("main"), "You dug")
  tab.click(canvas)
  expect tab.has_text(css("main"), "You dug")
}
