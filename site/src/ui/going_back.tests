// Try again asks first, goes back, and keeps the earlier tries.
import shading { vec2 }
import test_tabs { BrowserTab, css, role, wait }
import ../page_helpers {
  date, is_pressed, open_page, open_page_in_year_54, panel, totals, try_again, watch_until,
}

with test_tabs

// The heading, totals, families and taps of the earlier try at this place in the list, from 1.
fn earlier(tab: BrowserTab, place: Int) -> List<Text> {
  ["h4", "dd", "li", "p"].map(
    tag => tab.texts(css(".earlier article:nth-of-type({place}) {tag}")).join(", ")
  )
}

test "trying again goes back to year 54, paused, and the same drought comes at another speed" {
  set_time_limit(20m)
  tab = open_page().tab
  tab.press("r")
  watch_until(tab, 53)
  expect tab.is_disabled("Try again")
  watch_until(tab, 70)
  first_try = tab.texts(css(".current :is(dd, h4, p)"))
  tab.press("o")
  expect tab.count(css(".story button")) > 0

  try_again(tab)
  wait(1s)
  expect tab.texts(css(".date h2")) == ["Year 54"] and is_pressed(tab, "Pause")
  expect tab.count(css("#card, .story button, .current")) == 0
  expect tab.is_visible("The rains haven't failed again yet.")
  expect earlier(tab, 1) == [
    "Try 1, years 55 to 59",
    "40, 0, 2, 1, 37",
    "Baobab 5 of 6, Mopane 6 of 7, Tamarind 6 of 6, Ebony 7 of 7, Fig 7 of 7, Palm 6 of 7",
    "You dug and filled nothing.",
  ]

  watch_until(tab, 60, key: "2")
  expect tab.texts(css(".current h3")) == ["Try 2, years 55 to 59"]
  expect tab.texts(css(".current :is(dd, h4, p)")) == first_try
}

test "an earlier try still names the wells that going back has undone, until another land drops it" {
  set_time_limit(20m)
  page = open_page_in_year_54()
  tab = page.tab
  for name in ["Heron", "Jackal", "Oryx"] { page.use("Dig", "{name} Pool") }
  watch_until(tab, 60)
  page.tap(page.place_near(vec2(-450, 350)))
  tab.press("r")
  expect totals(tab) == "40 0 0 1 39" and tab.has_text(css(".labels"), "Weaver Well")

  try_again(tab)
  expect tab.texts(css(".earlier h4")) == ["Try 1, year 55 unfinished", "Try 2, years 55 to 59"]
  expect earlier(tab, 2)[1..] == [
    "40, 0, 0, 1, 39",
    "Baobab 6 of 6, Mopane 6 of 7, Tamarind 6 of 6, Ebony 7 of 7, Fig 7 of 7, Palm 7 of 7",
    "You dug Heron Well, Jackal Well, Oryx Well.",
  ]
  expect tab.has_text(css(".labels"), "Heron Pool") and not tab.has_text(css(".labels"), " Well")

  tab.click("Another land")
  tab.click("Move")
  expect tab.is_visible("No drought has come yet.") and tab.is_disabled("Try again")
  expect tab.count(css(".earlier")) == 0
}

test "the world waits while Try again asks, and goes on as it was if the answer is no" {
  set_time_limit(20m)
  tab = open_page().tab
  watch_until(tab, 55)
  for key in ["r", "3"] { tab.press(key) }
  tab.click("Try again")
  expect tab.has_text(role(:dialog), "goes back to year 54")
  wait(3s)
  tab.press("escape")
  expect tab.texts(css(".date h2")) == ["Year 55"]
    and tab.is_visible(panel)
    and tab.count(css(".earlier")) == 0
  expect is_pressed(tab, "Watch the decades")
}

test "a drought that's sent after going back comes a year later, and drops the earlier try" {
  set_time_limit(20m)
  tab = open_page_in_year_54().tab
  for key in ["s", "r"] { tab.press(key) }
  watch_until(tab, 55)
  expect date(tab) == ["Year 55", "dry"] and tab.count(css(".current")) == 0
  expect tab.texts(css(".earlier h4")) == ["Try 1, year 55 unfinished"]

  watch_until(tab, 56)
  expect date(tab) == ["Year 56", "drought"] and tab.is_visible("The rains fail.")
  expect tab.texts(css(".current h3")) == ["Try 1, year 56"] and tab.count(css(".earlier")) == 0
}

test "the README's example runs as shown" {
  set_time_limit(20m)
  page = open_page()
  tab = page.tab
  watch_until(tab, 60)
  tab.press("r")
  expect totals(tab) == "40 0 2 1 37"

  try_again(tab)
  tab.press("r")
  wait(1s)
  expect date(tab)[0] == "Year 54"
  for pool in ["Heron Pool", "Jackal Pool", "Oryx Pool"] { page.use("Dig", pool) }
  watch_until(tab, 60)
  tab.press("r")
  expect totals(tab) == "40 0 0 1 39"
}
