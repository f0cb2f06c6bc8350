import shading { vec2 }
import test_tabs { BrowserTab, css, open_tab, role, wait }
import ../page_helpers {
  card, chart, is_pressed, name_on_card, open_page, open_page_in_year_54, panel, totals, try_again,
  watch_until,
}
import ./layout_helpers { expect_apart, expect_within, window }

with test_tabs

test "the button and R open and close the reckoning, and Escape closes a card before it" {
  tab = open_tab("/")
  tab.click("Reckoning")
  expect tab.is_visible("No drought has come yet.") and tab.is_focused(panel)
  tab.press("r")
  expect not tab.is_visible(panel) and tab.is_focused("Reckoning")
  tab.press("r")
  expect tab.attribute("Reckoning", "aria-expanded") == "true"
  tab.click("Reckoning")
  expect not tab.is_visible(panel)

  for key in ["r", "o", "escape"] { tab.press(key) }
  expect tab.is_visible(panel) and tab.count(card) == 0
  tab.press("escape")
  expect not tab.is_visible(panel)
}

test "the panel keeps up with the opening drought, and a name opens a card while she's alive" {
  set_time_limit(20m)
  tab = open_page().tab
  tab.press("r")
  expect is_pressed(tab, "Walking pace")
  watch_until(tab, 53)
  expect tab.is_visible("No drought has come yet.")

  watch_until(tab, 55)
  expect tab.texts(css(".current h3")) == ["Try 1, year 55"] and totals(tab) == "40 0 0 0 40"
  expect tab.has_text(panel, "Still counting")
  tab.click("Chiku")
  expect tab.texts(name_on_card) == ["Chiku, 56"]

  watch_until(tab, 60)
  expect tab.texts(css(".current h3")) == ["Try 1, years 55 to 59"]
  expect tab.texts(css(".totals dt"))
    == ["Began", "Newcomers", "Died of thirst", "Died of age", "Living"]
  expect totals(tab) == "40 0 2 1 37" and not tab.has_text(panel, "Still counting")
  expect tab.texts(css(".current h4"))[..2]
    == ["Baobab family 5 of 6 live", "Mopane family 6 of 7 live"]
  expect tab.texts(css(".current article p"))[3..6] == [
    "Bahati and Chiku held drought beads.",
    "Bahati led them to Honey Spring by a bead of year 10.",
    "Bahati died of age at 67.",
  ]
  expect Set.of(tab.texts(css(".current button"))) == Set.of<Text>(["Ayo", "Nuru", "Uzuri", "Kesi"])
}

test "at any width, the title, a card and the reckoning fit on the screen and keep off each other" {
  set_time_limit(20m)
  tab = open_page(has_touch_screen: each(false, true)).tab
  watch_until(tab, 60)
  for key in ["r", "o"] { tab.press(key) }
  for width in 320..=1400 by 20 {
    tab.resize(width, 640)
    expect not tab.overflows_horizontally(css(".reckoning, aside, .masthead"))
    boxes = tab.bounding_boxes(css("h1, .masthead button, aside, .reckoning, main > footer"))
    expect boxes.size == 8 and tab.bounding_box(panel).height > 200.0
    expect_within(boxes, window(width, 640))
    expect_apart(boxes)
  }
}

// The heading, totals, families and works of the earlier try at this place in the list, from 1.
fn earlier(tab: BrowserTab, place: Int) -> List<Text> {
  ["h4", "dd", "li", "p"].map(
    tag => tab.texts(css(".earlier article:nth-of-type({place}) {tag}")).join(", ")
  )
}

test "trying again goes back to year 54, paused, and the same drought comes at another speed" {
  set_time_limit(20m)
  tab = open_page().tab
  tab.press("r")
  watch_until(tab, 53)
  expect tab.is_disabled("Try again")
  watch_until(tab, 70)
  first_try = tab.texts(css(".current :is(dd, h4, p)"))
  tab.press("o")
  expect tab.count(css(".story button")) > 0

  try_again(tab)
  wait(1s)
  expect tab.texts(css(".date h2")) == ["Year 54"] and is_pressed(tab, "Pause")
  expect tab.count(css("aside, .story button, .current")) == 0
  expect tab.is_visible("The rains haven't failed again yet.")
  expect earlier(tab, 1) == [
    "Try 1, years 55 to 59",
    "40, 0, 2, 1, 37",
    "Baobab 5 of 6, Mopane 6 of 7, Tamarind 6 of 6, Ebony 7 of 7, Fig 7 of 7, Palm 6 of 7",
    "You dug and filled nothing.",
  ]

  watch_until(tab, 60, key: "2")
  expect tab.texts(css(".current h3")) == ["Try 2, years 55 to 59"]
  expect tab.texts(css(".current :is(dd, h4, p)")) == first_try
}

test "an earlier try still names the wells that going back has undone, until another land drops it" {
  set_time_limit(20m)
  page = open_page_in_year_54()
  tab = page.tab
  for name in ["Heron", "Jackal", "Oryx"] { page.use("Dig", "{name} Pool") }
  watch_until(tab, 60)
  page.tap(page.place_near(vec2(-450, 350)))
  tab.press("r")
  expect totals(tab) == "40 0 0 1 39" and tab.has_text(css(".labels"), "Weaver Well")

  try_again(tab)
  expect tab.texts(css(".earlier h4")) == ["Try 1, year 55 unfinished", "Try 2, years 55 to 59"]
  expect earlier(tab, 2)[1..] == [
    "40, 0, 0, 1, 39",
    "Baobab 6 of 6, Mopane 6 of 7, Tamarind 6 of 6, Ebony 7 of 7, Fig 7 of 7, Palm 7 of 7",
    "You dug Heron Well, Jackal Well, Oryx Well.",
  ]
  expect tab.has_text(css(".labels"), "Heron Pool") and not tab.has_text(css(".labels"), " Well")

  tab.click("Another land")
  tab.click("Move")
  expect tab.is_visible("No drought has come yet.") and tab.is_disabled("Try again")
  expect tab.count(css(".earlier")) == 0
}

test "the world waits while Try again asks, and goes on as it was if the answer is no" {
  set_time_limit(20m)
  tab = open_page().tab
  watch_until(tab, 55)
  for key in ["r", "3"] { tab.press(key) }
  tab.click("Try again")
  expect tab.has_text(role(:dialog), "goes back to year 54")
  wait(3s)
  tab.press("escape")
  expect tab.texts(css(".date h2")) == ["Year 55"]
    and tab.is_visible(panel)
    and tab.count(css(".earlier")) == 0
  expect is_pressed(tab, "Watch the decades")
}

test "on a phone, the whole panel can be read, and Try again is reached by touch or by keyboard" {
  set_time_limit(20m)
  by_touch = each(true, false)
  tab = open_page(320, 640, has_touch_screen: by_touch).tab
  for _ in 0..10 { tab.press_in(chart, "down") }
  watch_until(tab, 60)
  if by_touch { tab.tap("Reckoning") } else { tab.press("r") }
  expect tab.texts(css(".current h3")) == ["Try 1, years 53 to 59"]

  last_line = css(".current article:last-child > :last-child")
  box = tab.bounding_box(panel)
  expect not tab.overflows_horizontally(panel) and not tab.bounding_box(last_line).overlaps(box)
  tab.scroll_by(panel, 0.0, 5000.0)
  line = tab.bounding_box(last_line)
  expect line.y > box.y and line.y + line.height <= box.y + box.height <= 640.0

  if by_touch {
    for target in ["Try again", "Go back"] { tab.tap(target) }
  } else {
    for key in ["tab", "enter"] { tab.press(key) }
    tab.press_in("Go back", "enter")
    expect tab.is_focused("Try again")
  }

  // The page opened in the third month.
  expect tab.texts(css(".date h2")) == ["Year 52"]
  expect tab.value(css(".date progress")) == "3"
  expect tab.attribute(chart, "aria-valuetext") == "Year 53: drought"
}

test "the story's line of totals opens the panel, and leaves it open" {
  set_time_limit(20m)
  tab = open_page().tab
  watch_until(tab, 60)
  line = "The reckoning of years 55 to 59: 40 began, no newcomers, 2 died of thirst, 1 of age, 37 living."
  for _ in 0..2 {
    tab.click(line)
    expect totals(tab) == "40 0 2 1 37"
  }
}
