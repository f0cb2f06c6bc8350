// One touch does one thing, and only where that finger is.
import random
import test_tabs { BoundingBox, BrowserTab, css, wait }
import ../page_helpers {
  canvas, card, chart, name_on_card, open_page, open_page_in_year_54, open_without_gpu,
}
import ./layout_helpers { middle }

with test_tabs

fn tap_plain(tab: BrowserTab, at: (F64, F64)) {
  tab.finger_down(canvas, at.0, at.1)
  tab.finger_up()
}

fn drag_plain(tab: BrowserTab, from: (F64, F64), to: (F64, F64)) {
  tab.finger_down(canvas, from.0, from.1)
  tab.finger_move(canvas, to.0, to.1)
  tab.finger_up()
}

test "a tap on a calf opens her own card, whichever of its buttons appears under the finger" {
  set_time_limit(20m)
  tab = open_page_in_year_54(390, 844, has_touch_screen: true).tab
  var calf = (267.0, 240.0)
  tap_plain(tab, calf)
  expect tab.texts(name_on_card) == ["Lindiwe, 3"]

  buttons = ["Close", "Follow", css(".member:first-child")].map(button => tab.bounding_box(button))
  tab.tap("Close")
  for button in buttons {
    drag_plain(tab, calf, middle(button))
    calf = middle(button)
    tap_plain(tab, calf)
    wait(1s)
    expect tab.texts(name_on_card) == ["Lindiwe, 3"]
    expect tab.attribute("Follow", "aria-pressed") == "false"
    tab.tap("Close")
    expect tab.count(card) == 0
  }
}

// Presses the plain, returns all that the page then shows, and takes back any card or dig.
fn outcome(tab: BrowserTab, at: (F64, F64), by_finger: Bool) -> Text {
  tab.focus("Pause")
  before = tab.screen()
  if by_finger {
    tap_plain(tab, at)
  } else {
    tab.point_at(canvas, at.0, at.1)
    tab.pointer_down()
    tab.pointer_up()
  }

  // It does something, and the plain takes the focus without showing a ring.
  after = tab.screen()
  expect after != before and tab.count(css("canvas:focus:not(:focus-visible)")) == 1

  for key in ["escape", "z"] { tab.press(key) }
  while tab.count(css(".toast")) > 0 { tab.click(css(".toast:first-child button")) }
  after
}

test "wherever it lands and whatever it brings up, a tap does just what a click there does" {
  set_time_limit(20m)
  (width, height, tool) = each((390, 844, "Look"), (390, 844, "Dig"), (844, 390, "Look"))
  tab = open_page(width, height, has_touch_screen: true).tab

  // An elephant is brought to the middle, and then dragged under each point in turn.
  for button in ["Pause", tool, "Find the oldest", "Follow"] { tab.tap(button) }
  wait(3s)
  tab.tap("Close")
  var she = middle(tab.bounding_box(canvas))
  for y in [85.0, 190.0] {
    for from_right in [240.0, 100.0, 45.0] {
      at = (F64(width) - from_right, y)
      drag_plain(tab, she, at)
      she = at
      expect outcome(tab, at, true) == outcome(tab, at, false)
    }
  }
}

// The height of each planned year's bar.
fn rain(tab: BrowserTab) -> List<F64> {
  tab.bounding_boxes(css(".plan .bar > div")).map(bar => bar.height)
}

// A point near the foot of a bar. `ahead` is 0 for next year.
fn foot_of(box: BoundingBox, ahead: Int) -> (F64, F64) {
  (box.width * (F64(ahead) + 0.5) / 30.0, box.height * 0.9)
}

// The years that have changed since `before`, each of which is now a drought.
fn dried_years(tab: BrowserTab, before: [F64]) -> List<Int> {
  (now, full) = (rain(tab), tab.bounding_box(chart).height)
  changed = List.filled_by(30, k => k).filter(k => now[k] != before[k])
  expect changed.all(k => now[k] < full * 0.25)
  changed.map(k => 55 + k)
}

test "a second finger on the chart paints nothing, and one finger paints all that it passes" {
  set_time_limit(20m)
  tab = open_page_in_year_54(390, 844, has_touch_screen: true).tab
  (box, before) = (tab.bounding_box(chart), rain(tab))
  [at_63, at_70, at_77] = [63, 70, 77].map(year => foot_of(box, year - 55)) else panic("three")
  tab.finger_down(chart, at_63.0, at_63.1)
  tab.finger_down(chart, at_77.0, at_77.1, finger: 2)
  tab.finger_move(chart, at_70.0, at_70.1, finger: 2)
  for finger in each([1, 2], [2, 1]) { tab.finger_up(finger: finger) }
  expect dried_years(tab, before) == [63]

  tab.finger_down(chart, at_63.0, at_63.1)
  tab.finger_move(chart, at_77.0, at_77.1)
  tab.finger_up()
  expect dried_years(tab, before) == List.filled_by(15, k => 63 + k)
}

test "however fingers and a mouse come and go, only the first one down paints, and where it goes" {
  set_time_limit(20m)
  tab = open_without_gpu(390, 844, has_touch_screen: true)
  box = tab.bounding_box(chart)

  // `fingers` has the year that each finger is on, while it's down.
  var rng = random.new(1), fingers = Map<Int, Int>(), painter: Int? = none, before = rain(tab)
  for _ in 0..120 {
    (finger, to, depth) = (1 + rng.below(3), rng.below(30), 0.1 + rng.float() * 0.8)
    (x, y, from) = (foot_of(box, to).0, box.height * depth, copy fingers.get(finger))
    var paints = false
    match rng.below(12) {
      0 => tab.point_at(chart, x, y)
      1 if not fingers.is_empty() => {
        tab.cancel_touch()
        fingers.clear()
        painter = none
      }
      2..=6 if from is not none => {
        tab.finger_up(finger: finger)
        _ = fingers.swap_remove(finger)
        if painter == finger { painter = none }
      }
      else => {
        if from is none {
          tab.finger_down(chart, x, y, finger: finger)
          painter = painter else finger
        } else {
          tab.finger_move(chart, x, y, finger: finger)
        }

        fingers[finger] = to
        paints = painter == finger
      }
    }

    after = rain(tab)
    if paints { expect after[to].is_near(box.height - y, 1.5) }
    for k in 0..30 {
      is_passed = paints and min(from else to, to) <= k <= max(from else to, to)
      expect is_passed or after[k] == before[k]
    }

    before = after
  }
}
