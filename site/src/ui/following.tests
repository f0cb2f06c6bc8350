// The view follows the chosen elephant, until the viewer looks away or she dies.
import test_tabs { BrowserTab }
import ../page_helpers { canvas, card, is_pressed, name_on_card, open_page, watch_until }

with test_tabs

// Whose card is open, and whether Follow is pressed.
fn following(tab: BrowserTab) -> (Text, Bool) {
  (tab.texts(name_on_card).join(""), is_pressed(tab, "Follow"))
}

test "C follows the chosen elephant, until the view is zoomed out or panned" {
  set_time_limit(8m)
  tab = open_page().tab
  tab.press("c")
  expect tab.count(card) == 0
  tab.press("o")
  expect following(tab) == ("Bahati, 62", false)

  tab.press("c")
  expect following(tab) == ("Bahati, 62", true)
  tab.click("Zoom in")
  expect following(tab) == ("Bahati, 62", true)
  tab.click("Zoom out")
  expect following(tab) == ("Bahati, 62", false)

  tab.press("c")
  expect following(tab) == ("Bahati, 62", true)
  tab.press_in(canvas, "left")
  expect following(tab) == ("Bahati, 62", false)
}

test "her card closes when she dies, and the next elephant isn't followed" {
  set_time_limit(8m)
  tab = open_page().tab
  for key in ["o", "c"] { tab.press(key) }
  watch_until(tab, 56)
  expect following(tab) == ("Bahati, 66", true)

  watch_until(tab, 57)
  expect tab.is_visible("Bahati dies at 67.") and tab.count(card) == 0
  tab.press("o")
  expect following(tab) == ("Nuru, 67", false)
}
