import shading { vec2 }
import test_tabs { css, wait }
import ../page_helpers {
  card, chart, is_pressed, is_water, messages, open_page, open_page_in_year_54, open_without_gpu,
  taps_told, totals, try_again, watch_until, well_names,
}

with test_tabs

test "there's nothing to undo as the page opens, or on another land" {
  set_time_limit(8m)
  page = open_page()
  tab = page.tab
  tab.press("z")
  expect tab.is_disabled("Undo") and not tab.has_text(css("main"), "You took back")
  page.use("Fill", "Honey Spring")
  expect not tab.is_disabled("Undo")

  tab.click("Another land")
  tab.click("Move")
  tab.press("z")
  expect tab.is_disabled("Undo") and not tab.has_text(css("main"), "You took back")
}

test "Z takes back a fill without asking, and leaves the speed, the tool and the view alone" {
  set_time_limit(20m)
  page = open_page_in_year_54()
  tab = page.tab
  page.use("Fill", "Honey Spring")
  tab.click("Zoom in")
  view = tab.bounding_boxes(well_names)
  tab.press("z")
  wait(1s)
  expect tab.is_visible("You took back filling Honey Spring. It's open again.")
  expect tab.is_disabled("Undo") and tab.bounding_boxes(well_names) == view
  expect is_pressed(tab, "Pause") and is_pressed(tab, "Fill")

  watch_until(tab, 60)
  tab.press("r")
  expect totals(tab) == "40 0 2 1 37" and taps_told(tab) == "You dug and filled nothing."
}

test "a well in bare ground leaves no water, hollow or name, and the next one takes its name" {
  set_time_limit(20m)
  var page = open_page_in_year_54()
  (tab, site) = (page.tab, page.place_near(vec2(-450, 350)))
  points = [site, site + vec2(30, 0), site + vec2(-39, 0)]
  page.draw()
  (bare, names) = (points.map(point => page.color_at(point)), tab.texts(well_names))

  tab.click("Dig")
  page.tap(site)
  tab.click("Look")
  wait(2s)
  page.draw()
  expect is_water(page.color_at(site)) and tab.texts(well_names) == names + ["Weaver Well"]
  expect page.color_at(points[1]) != bare[1] and page.color_at(points[2]) != bare[2]

  tab.click("Undo")
  page.draw()
  expect tab.is_visible("You took back digging Weaver Well. It's bare ground again.")
  expect points.map(point => page.color_at(point)) == bare and tab.texts(well_names) == names

  tab.click("Dig")
  page.tap(page.place_near(vec2(450, 350)))
  expect tab.texts(well_names) == names + ["Weaver Well"]
}

test "a second Z takes back nothing more" {
  set_time_limit(20m)
  page = open_page_in_year_54()
  tab = page.tab
  for pool in ["Heron Pool", "Jackal Pool"] { page.use("Dig", pool) }
  for _ in 0..2 { tab.press("z") }
  expect tab.is_visible("You took back digging Jackal Well. It's Jackal Pool again.")
  expect tab.texts(well_names).has("Jackal Pool") and tab.texts(well_names).has("Heron Well")

  watch_until(tab, 55)
  tab.press("r")
  expect taps_told(tab) == "You dug Heron Well."
}

test "a fill is taken back years later while the world runs, and the panel drops it" {
  set_time_limit(20m)
  page = open_page_in_year_54()
  tab = page.tab
  page.use("Fill", "Echo Spring")
  watch_until(tab, 57)
  for key in ["r", "1"] { tab.press(key) }
  expect taps_told(tab) == "You filled Echo Spring."
  tab.press("z")
  expect taps_told(tab) == "You dug and filled nothing." and is_pressed(tab, "Walking pace")

  watch_until(tab, 60)
  expect totals(tab).ends_with(" 37") and taps_told(tab) == "You dug and filled nothing."
}

test "a tap that changes nothing, a card and painted rain don't count as the latest" {
  set_time_limit(20m)
  page = open_page_in_year_54()
  tab = page.tab
  page.use("Fill", "Moon Spring")
  page.use("Dig", "Moon Spring")
  page.use("Dig", "Leopard Spring")
  tab.press("o")
  for _ in 55..70 { tab.press_in(chart, "right") }
  for _ in 0..10 { tab.press("down") }

  tab.click("Undo")
  expect tab.is_visible("You took back digging Moon Spring. It's filled again.")
  expect tab.attribute(chart, "aria-valuetext") == "Year 70: drought" and tab.count(card) == 1
  watch_until(tab, 55)
  tab.press("r")
  expect taps_told(tab) == "You filled Moon Spring."
}

test "Undo is disabled once a family has drunk what only the digging brought" {
  set_time_limit(20m)
  page = open_page_in_year_54()
  tab = page.tab
  page.use("Dig", "Oryx Pool")
  watch_until(tab, 55)
  expect not tab.is_disabled("Undo")
  watch_until(tab, 58)
  tab.press("z")
  expect tab.is_disabled("Undo") and tab.texts(well_names).has("Oryx Well")
}

test "Try again leaves an early fill to be taken back, and never brings it back after that" {
  set_time_limit(20m)
  page = open_page()
  tab = page.tab
  page.use("Fill", "Honey Spring")
  watch_until(tab, 60)
  tab.press("r")
  try_again(tab)
  expect not tab.is_disabled("Undo")

  tab.press("z")
  watch_until(tab, 55)
  try_again(tab)
  expect tab.is_disabled("Undo")
  watch_until(tab, 60)
  expect totals(tab) == "40 0 2 1 37" and tab.texts(css(".earlier dd"))[2] == "14"
}

test "on a phone, Undo is reached by touch or by keyboard, and the keys still work after it" {
  set_time_limit(8m)
  by_touch = each(true, false)
  tab = open_without_gpu(320, 640, has_touch_screen: by_touch)
  for key in ["d", "u"] { tab.press(key) }
  expect tab.bounding_box("Undo").width >= 32.0
  if by_touch {
    tab.tap("Undo")
  } else {
    tab.press_in("Fill", "tab")
    expect tab.is_focused("Undo")
    tab.press("enter")
  }

  expect tab.has_text(messages, "You took back digging ") and tab.is_disabled("Undo")
  tab.press("l")
  expect is_pressed(tab, "Look")
}
