import test_tabs { BrowserTab, becomes_true, css, open_blank_tab, open_tab, wait }
import ../page_helpers {
  canvas, card, chart, is_pressed, messages, name_on_card, open_page, open_without_gpu,
}
import ../state { first_seed }
import ../world { World }
import ./layout_helpers { expect_clear_of, expect_within, window }

with test_tabs

// The year and its weather, as the panel shows them.
fn date(tab: BrowserTab) -> List<Text> { tab.texts(css(".date h2, .date .weather")) }

test "a year takes fifteen seconds, or less at speed, and none passes in a pause" {
  set_time_limit(8m)
  tab = open_page().tab
  expect date(tab) == ["Year 52", "good"]
  wait(15s)
  expect date(tab)[0] == "Year 53"

  tab.click("Pause")
  wait(16s)
  expect date(tab)[0] == "Year 53"

  tab.click("Watch the decades")
  wait(3s)
  expect date(tab) == ["Year 56", "drought"]
}

test "good years call off the drought, and the other button brings one next year" {
  set_time_limit(8m)
  tab = open_page().tab
  tab.click("Good years")
  tab.click("Watch the decades")
  wait(4s)
  expect date(tab)[0] == "Year 56" and ["lush", "good", "lean"].has(date(tab)[1])

  tab.click("Drought")
  wait(2s)
  expect date(tab) == ["Year 58", "drought"]
}

test "one quick drag along the foot of the chart dries every year that it passes" {
  set_time_limit(8m)
  tab = open_page().tab
  box = tab.bounding_box(chart)
  tab.point_at(chart, box.width * 10.5 / 30.0, box.height * 0.9)
  tab.pointer_down()
  tab.point_at(chart, box.width * 20.5 / 30.0, box.height * 0.9)
  tab.pointer_up()
  tab.point_at(chart, box.width * 25.5 / 30.0, box.height * 0.9)

  // The drought that was already planned has its four worst years near the start.
  bars = tab.bounding_boxes(css(".plan .bar > div"))
  driest = List.filled_by(30, k => k).filter(k => bars[k].height < box.height * 0.25)
  expect driest == [2, 3, 4, 5, 10, 11, 12, 13, 14, 15, 16, 17, 18, 19, 20]
}

test "a right click doesn't paint the rain" {
  tab = open_tab("/")
  rain = tab.bounding_boxes(css(".plan .bar > div"))
  tab.right_click(chart)
  expect tab.bounding_boxes(css(".plan .bar > div")) == rain
}

test "a right click doesn't use the tool, where a left click does" {
  set_time_limit(8m)
  tab = open_page().tab
  tab.click("Dig")
  tab.right_click(canvas)
  expect not tab.has_text(css("main"), "You dug")
  tab.click(canvas)
  expect tab.has_text(css("main"), "You dug")
}

test "the arrow keys plan the rain too" {
  tab = open_tab("/")
  tab.press_in(chart, "right")
  expect tab.attribute(chart, "aria-valuetext") == "Year 54: dry"
  for _ in 0..5 { tab.press("down") }
  expect tab.attribute(chart, "aria-valuetext") == "Year 54: drought"
  expect tab.attribute(chart, "aria-valuenow") == "0"
}

test "it starts paused for someone who has asked for less motion" {
  tab = open_blank_tab()
  tab.set_reduced_motion(true)
  tab.visit("/")
  expect is_pressed(tab, "Pause")
}

test "the story tells of an elder who turns for a spring, and pressing the line finds her" {
  set_time_limit(8m)
  tab = open_page().tab
  tab.click("Watch the years")
  expect becomes_true(20s, () => tab.has_text(css(".story"), " turns for "))

  tab.click("Pause")
  line = tab.texts(css(".story button")).first_where(text => text.contains(" turns for ")) else ""
  tab.click(line)
  expect line.starts_with("{tab.texts(name_on_card)[0]}, turns for ")
  expect tab.has_text(css(".memories"), "best match")
}

test "the keys pause, pick a tool and find the oldest elephant" {
  tab = open_tab("/")
  tab.press("p")
  tab.press("d")
  expect is_pressed(tab, "Pause") and is_pressed(tab, "Dig")

  tab.press("u")
  expect tab.has_text(messages, "You dug ")

  tab.press("o")
  oldest_age = World(first_seed).savanna.elephants().map(elephant => elephant.age(52)).max() else 0
  expect tab.texts(name_on_card)[0].ends_with(", {oldest_age}")
  tab.press("escape")
  expect tab.count(card) == 0
}

test "the help opens and closes" {
  tab = open_tab("/")
  tab.click("Help")
  expect tab.is_visible("How they find water") and tab.is_visible("Reckon up a drought")
  expect tab.is_visible("Take back a wrong tap")
  tab.click("Back to the plain")
  expect not tab.is_visible("How they find water")
}

test "the help opens at its top, though it's taller than the window" {
  tab = open_without_gpu(320, 640)
  tab.click("Help")
  expect 0.0 < tab.bounding_box(css(".help h2:first-child")).y < 100.0
  expect tab.bounding_box("Back to the plain").y > 640.0
}

test "moving to another land asks first, and leaves the dug wells behind" {
  set_time_limit(8m)
  tab = open_page().tab
  tab.press("d")
  tab.press("u")
  tab.click("Another land")
  expect tab.has_text(css(".labels"), " Well")
  tab.click("Move")
  expect not tab.has_text(css(".labels"), " Well")
}

test "everything fits on a phone" {
  set_time_limit(8m)
  tab = open_page(390, 800).tab
  tab.click("Find the oldest")
  boxes = tab.bounding_boxes(css("footer button, .masthead button, .bars, aside"))
  expect_within(boxes, window(390, 800))
}

test "on a phone, a card says that there's more below until its end is reached, clear of the title" {
  (width, height) = each((320, 640), (390, 780))
  tab = open_without_gpu(width, height)
  tab.click("Find the oldest")
  (sign, cover) = (css("aside .more-below"), css("aside .no-more"))
  box = tab.bounding_box(card)
  expect not tab.bounding_box(css("h1")).overlaps(box)
  expect tab.bounding_box(sign).overlaps(box) and not tab.bounding_box(cover).overlaps(box)

  tab.scroll_by(card, 0.0, 1000.0)
  last_member = tab.bounding_box(css(".member:last-child"))
  expect last_member.overlaps(box)
    and last_member.y + last_member.height <= tab.bounding_box(sign).y + 1.0
  expect tab.bounding_box(sign).y.is_near(tab.bounding_box(cover).y, 1.0)

  // A card that fits has nothing more to show.
  tab.resize(1000, 680)
  expect tab.bounding_box(sign) == tab.bounding_box(cover)
}

test "at any width, the whole chart and its words are on the screen, and clear of the buttons" {
  set_time_limit(8m)
  tab = open_tab("/")
  for width in 320..=1400 by 20 {
    tab.resize(width, 640)
    expect not tab.overflows_horizontally(css(".rain figure, .rain figcaption"))
    boxes = tab.bounding_boxes(css(".bars, .rain figcaption"))
    expect_within(boxes, window(width, 640))
    expect_clear_of(boxes, tab.bounding_boxes(css("footer button")))
  }
}
