// Painting the rain, with a mouse, the keys or fingers.
import random
import test_tabs { BoundingBox, BrowserTab, css, open_tab }
import ../page_helpers { chart, open_page, open_page_in_year_54, open_without_gpu }

with test_tabs

test "one quick drag along the foot of the chart dries every year that it passes" {
  set_time_limit(8m)
  tab = open_page().tab
  box = tab.bounding_box(chart)
  tab.point_at(chart, box.width * 10.5 / 30.0, box.height * 0.9)
  tab.pointer_down()
  tab.point_at(chart, box.width * 20.5 / 30.0, box.height * 0.9)
  tab.pointer_up()
  tab.point_at(chart, box.width * 25.5 / 30.0, box.height * 0.9)

  // The drought that was already planned has its four worst years near the start.
  bars = tab.bounding_boxes(css(".plan .bar > div"))
  driest = List.filled_by(30, k => k).filter(k => bars[k].height < box.height * 0.25)
  expect driest == [2, 3, 4, 5, 10, 11, 12, 13, 14, 15, 16, 17, 18, 19, 20]
}

test "a right click doesn't paint the rain" {
  tab = open_tab("/")
  rain = tab.bounding_boxes(css(".plan .bar > div"))
  tab.right_click(chart)
  expect tab.bounding_boxes(css(".plan .bar > div")) == rain
}

test "the arrow keys plan the rain too" {
  tab = open_tab("/")
  tab.press_in(chart, "right")
  expect tab.attribute(chart, "aria-valuetext") == "Year 54: dry"
  for _ in 0..5 { tab.press("down") }
  expect tab.attribute(chart, "aria-valuetext") == "Year 54: drought"
  expect tab.attribute(chart, "aria-valuenow") == "0"
}

// The height of each planned year's bar.
fn rain(tab: BrowserTab) -> List<F64> {
  tab.bounding_boxes(css(".plan .bar > div")).map(bar => bar.height)
}

// A point near the foot of a bar. `ahead` is 0 for next year.
fn foot_of(box: BoundingBox, ahead: Int) -> (F64, F64) {
  (box.width * (F64(ahead) + 0.5) / 30.0, box.height * 0.9)
}

// The years that have changed since `before`, each of which is now a drought.
fn dried_years(tab: BrowserTab, before: [F64]) -> List<Int> {
  (now, full) = (rain(tab), tab.bounding_box(chart).height)
  changed = List.filled_by(30, k => k).filter(k => now[k] != before[k])
  expect changed.all(k => now[k] < full * 0.25)
  changed.map(k => 55 + k)
}

test "a second finger on the chart paints nothing, and one finger paints all that it passes" {
  set_time_limit(20m)
  tab = open_page_in_year_54(390, 844, has_touch_screen: true).tab
  (box, before) = (tab.bounding_box(chart), rain(tab))
  [at_63, at_70, at_77] = [63, 70, 77].map(year => foot_of(box, year - 55)) else panic("three")
  tab.finger_down(chart, at_63.0, at_63.1)
  tab.finger_down(chart, at_77.0, at_77.1, finger: 2)
  tab.finger_move(chart, at_70.0, at_70.1, finger: 2)
  for finger in each([1, 2], [2, 1]) { tab.finger_up(finger: finger) }
  expect dried_years(tab, before) == [63]

  tab.finger_down(chart, at_63.0, at_63.1)
  tab.finger_move(chart, at_77.0, at_77.1)
  tab.finger_up()
  expect dried_years(tab, before) == List.filled_by(15, k => 63 + k)
}

test "however fingers and a mouse come and go, only the first one down paints, and where it goes" {
  set_time_limit(20m)
  tab = open_without_gpu(390, 844, has_touch_screen: true)
  box = tab.bounding_box(chart)

  // `fingers` has the year that each finger is on, while it's down.
  var rng = random.new(1), fingers = Map<Int, Int>(), painter: Int? = none, before = rain(tab)
  for _ in 0..120 {
    (finger, to, depth) = (1 + rng.below(3), rng.below(30), 0.1 + rng.float() * 0.8)
    (x, y, from) = (foot_of(box, to).0, box.height * depth, copy fingers.get(finger))
    var paints = false
    match rng.below(12) {
      0 => tab.point_at(chart, x, y)
      1 if not fingers.is_empty() => {
        tab.cancel_touch()
        fingers.clear()
        painter = none
      }
      2..=6 if from is not none => {
        tab.finger_up(finger: finger)
        _ = fingers.swap_remove(finger)
        if painter == finger { painter = none }
      }
      else => {
        if from is none {
          tab.finger_down(chart, x, y, finger: finger)
          painter = painter else finger
        } else {
          tab.finger_move(chart, x, y, finger: finger)
        }

        fingers[finger] = to
        paints = painter == finger
      }
    }

    after = rain(tab)
    if paints { expect after[to].is_near(box.height - y, 1.5) }
    for k in 0..30 {
      is_passed = paints and min(from else to, to) <= k <= max(from else to, to)
      expect is_passed or after[k] == before[k]
    }

    before = after
  }
}
