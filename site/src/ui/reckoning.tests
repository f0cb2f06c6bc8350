import test_tabs { css, open_tab }
import ../page_helpers {
  card, chart, is_pressed, name_on_card, open_page, panel, totals, watch_until,
}

with test_tabs

test "the button and R open and close the reckoning, and Escape closes a card before it" {
  tab = open_tab("/")
  tab.click("Reckoning")
  expect tab.is_visible("No drought has come yet.") and tab.is_focused(panel)
  tab.press("r")
  expect not tab.is_visible(panel) and tab.is_focused("Reckoning")
  tab.press("r")
  expect tab.attribute("Reckoning", "aria-expanded") == "true"
  tab.click("Reckoning")
  expect not tab.is_visible(panel)

  for key in ["r", "o", "escape"] { tab.press(key) }
  expect tab.is_visible(panel) and tab.count(card) == 0
  tab.press("escape")
  expect not tab.is_visible(panel)
}

test "the panel keeps up with the opening drought, and a name opens a card while she's alive" {
  set_time_limit(20m)
  tab = open_page().tab
  tab.press("r")
  expect is_pressed(tab, "Walking pace")
  watch_until(tab, 53)
  expect tab.is_visible("No drought has come yet.")

  watch_until(tab, 55)
  expect tab.texts(css(".current h3")) == ["Try 1, year 55"] and totals(tab) == "40 0 0 0 40"
  expect tab.has_text(panel, "Still counting")
  tab.click("Chiku")
  expect tab.texts(name_on_card) == ["Chiku, 56"]

  watch_until(tab, 60)
  expect tab.texts(css(".current h3")) == ["Try 1, years 55 to 59"]
  expect tab.texts(css(".totals dt"))
    == ["Began", "Newcomers", "Died of thirst", "Died of age", "Living"]
  expect totals(tab) == "40 0 2 1 37" and not tab.has_text(panel, "Still counting")
  expect tab.texts(css(".current h4"))[..2]
    == ["Baobab family 5 of 6 live", "Mopane family 6 of 7 live"]
  expect tab.texts(css(".current article p"))[3..6] == [
    "Bahati and Chiku held drought beads.",
    "Bahati led them to Honey Spring by a bead of year 10.",
    "Bahati died of age at 67.",
  ]
  expect Set.of(tab.texts(css(".current button"))) == Set.of<Text>(["Ayo", "Nuru", "Uzuri", "Kesi"])
}

test "on a phone, the whole panel can be read, and Try again is reached by touch or by keyboard" {
  set_time_limit(20m)
  by_touch = each(true, false)
  tab = open_page(320, 640, has_touch_screen: by_touch).tab
  for _ in 0..10 { tab.press_in(chart, "down") }
  watch_until(tab, 60)
  if by_touch { tab.tap("Reckoning") } else { tab.press("r") }
  expect tab.texts(css(".current h3")) == ["Try 1, years 53 to 59"]

  last_line = css(".current article:last-child > :last-child")
  box = tab.bounding_box(panel)
  expect not tab.overflows_horizontally(panel) and not tab.bounding_box(last_line).overlaps(box)
  tab.scroll_by(panel, 0.0, 5000.0)
  line = tab.bounding_box(last_line)
  expect line.y > box.y and line.y + line.height <= box.y + box.height <= 640.0

  if by_touch {
    for target in ["Try again", "Go back"] { tab.tap(target) }
  } else {
    for key in ["tab", "enter"] { tab.press(key) }
    tab.press_in("Go back", "enter")
    expect tab.is_focused("Try again")
  }

  // The page opened in the third month.
  expect tab.texts(css(".date h2")) == ["Year 52"]
  expect tab.value(css(".date progress")) == "3"
  expect tab.attribute(chart, "aria-valuetext") == "Year 53: drought"
}

test "after good years are sent, there's no drought to reckon up or to try again" {
  set_time_limit(20m)
  tab = open_page().tab
  tab.press("g")
  watch_until(tab, 80)
  tab.press("r")
  expect tab.is_visible("No drought has come yet.") and tab.is_disabled("Try again")
}
