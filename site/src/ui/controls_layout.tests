// The controls and the story fit the window, and keep off each other.
import test_tabs { BrowserTab, becomes_true, css, open_tab }
import ../page_helpers { canvas, open_page, watch_until }
import ./layout_helpers { expect_apart, expect_clear_of, expect_within, window }

with test_tabs

test "at any width, the whole chart and its words are on the screen, and clear of the buttons" {
  set_time_limit(8m)
  tab = open_tab("/")
  for width in 320..=1400 by 20 {
    tab.resize(width, 640)
    expect not tab.overflows_horizontally(css(".rain figure, .rain figcaption"))
    boxes = tab.bounding_boxes(css(".bars, .rain figcaption"))
    expect_within(boxes, window(width, 640))
    expect_clear_of(boxes, tab.bounding_boxes(css("footer button")))
  }
}

// The date is at its widest in a drought, and once its year has three digits.
test "at any width, Undo is beside the tools and covers nothing, and their words fit" {
  set_time_limit(40m)
  tab = open_page(has_touch_screen: each(false, true)).tab
  watch_until(tab, 104)
  expect tab.texts(css(".date .weather")) == ["drought"]
  for width in 320..=1400 by 20 {
    tab.resize(width, 640)
    (undo, fill) = (tab.bounding_box("Undo"), tab.bounding_box("Fill"))
    expect undo.x > fill.x and undo.y <= fill.y and fill.y + fill.height <= undo.y + undo.height
    expect not tab.overflows_horizontally(css(".actions button, .date, .clock"))
    boxes =
      tab.bounding_boxes(css(".actions button, [aria-label=Speed], .date h2, .weather, .bars"))
    expect_within(boxes, window(width, 640))
    expect_apart(boxes)
  }
}

const zoom_buttons = css(".zoomable-buttons button")

// Runs until the story's last line is a long one, and pauses there.
fn pause_on_a_long_line(tab: BrowserTab) {
  tab.click("Watch the years")
  expect becomes_true(30s, () => tab.has_text(css(".story button:last-child"), "knows the way"))
  tab.click("Pause")
}

fn expect_story_clear(tab: BrowserTab) {
  (lines, buttons) = (tab.bounding_boxes(css(".story button")), tab.bounding_boxes(zoom_buttons))
  expect buttons.size == 3 and not tab.overflows_horizontally(css(".story button"))
  expect_clear_of(lines, buttons)
  expect_within(lines + buttons, tab.bounding_box(canvas))
}

test "on a phone, a long line of the story can be read and the zoom buttons can be pressed" {
  set_time_limit(8m)
  (width, height) = each((390, 780), (320, 640))
  tab = open_page(width, height).tab
  pause_on_a_long_line(tab)
  expect tab.bounding_box(css(".story button:last-child")).height > 40.0
  expect_story_clear(tab)
  for button in ["Zoom in", "Zoom out", "Show all"] { tab.click(button) }
  expect tab.is_disabled("Zoom out")
}

test "the zoom buttons never overlap the story at any width, with a mouse or a touch screen" {
  set_time_limit(8m)
  tab = open_page(has_touch_screen: each(false, true)).tab
  pause_on_a_long_line(tab)
  for width in 320..=1400 by 20 {
    tab.resize(width, 640)
    expect_story_clear(tab)
  }
}
