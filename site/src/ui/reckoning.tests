import test_tabs { BrowserTab, becomes_true, css, open_blank_tab }
import ../page_helpers { open_page }

with test_tabs

const panel = css(".reckoning")

// Runs at the speed that this key picks, and pauses soon after the year has begun.
fn run_to(tab: BrowserTab, year: Int, key: Str = "3") {
  tab.press(key)
  expect becomes_true(5m, () => tab.texts(css(".date h2")) == ["Year {year}"])
  tab.press("p")
}

// Began, newcomers, died of thirst, died of age, and living.
fn totals(tab: BrowserTab) -> Text { tab.texts(css(".current .totals dd")).join(" ") }

test "the button and R open and close the reckoning, and Escape closes a card before it" {
  tab = open_blank_tab()
  tab.visit("/")
  tab.click("Reckoning")
  expect tab.is_visible("No drought has come yet.") and tab.is_focused(panel)
  tab.press("r")
  expect not tab.is_visible(panel) and tab.is_focused("Reckoning")
  tab.press("r")
  expect tab.attribute("Reckoning", "aria-expanded") == "true"
  tab.click("Reckoning")
  expect not tab.is_visible(panel)

  for key in ["r", "o", "escape"] { tab.press(key) }
  expect tab.is_visible(panel) and tab.count(css("aside")) == 0
  tab.press("escape")
  expect not tab.is_visible(panel)
}

test "the panel keeps up with the opening drought, and a name opens a card while she's alive" {
  set_time_limit(8m)
  tab = open_page().tab
  tab.press("r")
  expect tab.attribute("Walking pace", "aria-pressed") == "true"
  run_to(tab, 53)
  expect tab.is_visible("No drought has come yet.")

  run_to(tab, 55)
  expect tab.texts(css(".current h3")) == ["Try 1, year 55"] and totals(tab) == "40 0 0 0 40"
  expect tab.has_text(panel, "Still counting")
  tab.click("Chiku")
  expect tab.texts(css("aside h2")) == ["Chiku, 56"]

  run_to(tab, 60)
  expect tab.texts(css(".current h3")) == ["Try 1, years 55 to 59"]
  expect tab.texts(css(".totals dt"))
    == ["Began", "Newcomers", "Died of thirst", "Died of age", "Living"]
  expect totals(tab) == "40 0 2 1 37" and not tab.has_text(panel, "Still counting")
  expect tab.texts(css(".current h4"))[..2]
    == ["Baobab family 5 of 6 live", "Mopane family 6 of 7 live"]
  expect tab.texts(css(".current article p"))[3..6] == [
    "Bahati and Chiku held drought beads.",
    "Bahati led them to Honey Spring by a bead of year 10.",
    "Bahati died of age at 67.",
  ]
  expect Set.of(tab.texts(css(".current button"))) == Set.of<Text>(["Ayo", "Nuru", "Uzuri", "Kesi"])
}

test "at any width, the title, a card and the reckoning fit on the screen and keep off each other" {
  set_time_limit(8m)
  tab = open_blank_tab()
  tab.add_gpu()
  if each(false, true) { tab.add_touch_screen() }
  tab.set_frame_rate(5)
  tab.set_gpu_drawing(false)
  tab.visit("/")
  run_to(tab, 60)
  for key in ["r", "o"] { tab.press(key) }
  for width in 320..=1400 by 20 {
    tab.resize(width, 640)
    expect not tab.overflows_horizontally(css(".reckoning, aside, .masthead"))
    boxes = tab.bounding_boxes(css("h1, .masthead button, aside, .reckoning, main > footer"))
    expect boxes.size == 8 and tab.bounding_box(panel).height > 200.0
    for k, box in boxes {
      expect box.x >= 0.0 and box.x + box.width <= F64(width) and box.y + box.height <= 640.0
      expect not boxes[..k].any(other => other.overlaps(box))
    }
  }
}
