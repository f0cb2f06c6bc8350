// A finger's tap on the plain does one thing, and only where that finger is.
import test_tabs { BrowserTab, css, wait }
import ../page_helpers { canvas, card, name_on_card, open_page, open_page_in_year_54 }
import ./layout_helpers { middle }

with test_tabs

fn tap_plain(tab: BrowserTab, at: (F64, F64)) {
  tab.finger_down(canvas, at.0, at.1)
  tab.finger_up()
}

fn drag_plain(tab: BrowserTab, from: (F64, F64), to: (F64, F64)) {
  tab.finger_down(canvas, from.0, from.1)
  tab.finger_move(canvas, to.0, to.1)
  tab.finger_up()
}

test "a tap on a calf opens her own card, whichever of its buttons appears under the finger" {
  set_time_limit(20m)
  tab = open_page_in_year_54(390, 844, has_touch_screen: true).tab
  var calf = (267.0, 240.0)
  tap_plain(tab, calf)
  expect tab.texts(name_on_card) == ["Lindiwe, 3"]

  buttons = ["Close", "Follow", css(".member:first-child")].map(button => tab.bounding_box(button))
  tab.tap("Close")
  for button in buttons {
    drag_plain(tab, calf, middle(button))
    calf = middle(button)
    tap_plain(tab, calf)
    wait(1s)
    expect tab.texts(name_on_card) == ["Lindiwe, 3"]
    expect tab.attribute("Follow", "aria-pressed") == "false"
    tab.tap("Close")
    expect tab.count(card) == 0
  }
}

// Presses the plain, returns all that the page then shows, and takes back any card or dig.
fn outcome(tab: BrowserTab, at: (F64, F64), by_finger: Bool) -> Text {
  tab.focus("Pause")
  before = tab.screen()
  if by_finger {
    tap_plain(tab, at)
  } else {
    tab.point_at(canvas, at.0, at.1)
    tab.pointer_down()
    tab.pointer_up()
  }

  // It does something, and the plain takes the focus without showing a ring.
  after = tab.screen()
  expect after != before and tab.count(css("canvas:focus:not(:focus-visible)")) == 1

  for key in ["escape", "z"] { tab.press(key) }
  while tab.count(css(".toast")) > 0 { tab.click(css(".toast:first-child button")) }
  after
}

test "wherever it lands and whatever it brings up, a tap does just what a click there does" {
  set_time_limit(20m)
  (width, height, tool) = each((390, 844, "Look"), (390, 844, "Dig"), (844, 390, "Look"))
  tab = open_page(width, height, has_touch_screen: true).tab

  // An elephant is brought to the middle, and then dragged under each point in turn.
  for button in ["Pause", tool, "Find the oldest", "Follow"] { tab.tap(button) }
  wait(3s)
  tab.tap("Close")
  var she = middle(tab.bounding_box(canvas))
  for y in [85.0, 190.0] {
    for from_right in [240.0, 100.0, 45.0] {
      at = (F64(width) - from_right, y)
      drag_plain(tab, she, at)
      she = at
      expect outcome(tab, at, true) == outcome(tab, at, false)
    }
  }
}
