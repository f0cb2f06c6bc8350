// The card can be read in any window from 568 by 320 up, and on a phone held upright.
import test_tabs { BoundingBox, BrowserTab, css }
import ../page_helpers {
  card, is_pressed, name_on_card, open_page, open_without_gpu, panel, watch_until,
}
import ./layout_helpers { expect_apart, expect_clear_of, expect_within, window }

with test_tabs

// The part of the card that "More below" doesn't hide, with half a pixel to spare for rounding.
fn readable_part(tab: BrowserTab) -> BoundingBox {
  box = tab.bounding_box(card)
  BoundingBox { ..box, height: tab.bounding_box(css("#card .more-below")).y - box.y + 0.5 }
}

// Her name, Follow, Close and her first three memories.
fn expect_top_shown(tab: BrowserTab, width: Int, height: Int) {
  parts = tab.bounding_boxes(css("#card header > *, .memories li:nth-child(-n+3)"))
  expect parts.size == 6
  expect_within([tab.bounding_box(card)], window(width, height))
  expect_within(parts, readable_part(tab))
}

// Wherever a control shares the card's place, the card is on top, or else `point_at` fails.
fn expect_uncovered(tab: BrowserTab) {
  box = tab.bounding_box(card)
  for other in tab.bounding_boxes(css("button:not(#card *), .bars, .reckoning, .toast")) {
    if not other.overlaps(box) { continue }
    x = (max(other.x, box.x) + min(other.x + other.width, box.x + box.width)) / 2.0
    y = (max(other.y, box.y) + min(other.y + other.height, box.y + box.height)) / 2.0
    tab.point_at(card, x - box.x, y - box.y)
  }
}

test "on a phone held sideways, the oldest's card can be read, pressed and scrolled to its end" {
  set_time_limit(8m)
  (width, height) = each((568, 320), (667, 375), (844, 390))
  tab = open_without_gpu(width, height, has_touch_screen: true)
  tab.tap("Find the oldest")
  expect tab.texts(name_on_card) == ["Bahati, 62"]
  expect tab.texts(css(".memories small"))[..3]
    == ["year 3, lean", "year 6, dry", "year 10, drought"]
  expect_top_shown(tab, width, height)
  tab.tap("Follow")
  expect is_pressed(tab, "Follow")

  tab.scroll_by(card, 0.0, 1000.0)
  last = css(".member:last-child")
  expect tab.has_text(last, "Isoke")
  expect_within([tab.bounding_box(last)], readable_part(tab))
  expect_uncovered(tab)

  tab.scroll_by(card, 0.0, -1000.0)
  tab.tap("Close")
  expect tab.count(card) == 0
}

// The sizes are on both sides of the style sheet's limits.
test "in any window, the card opens whole at its top, and no control or message covers it" {
  set_time_limit(20m)
  (has_touch_screen, has_reckoning) =
    each((true, false), (true, true), (false, false), (false, true))
  tab = open_without_gpu(has_touch_screen: has_touch_screen)
  if has_reckoning { tab.press("r") }
  for key in ["d", "u", "z", "o"] { tab.press(key) }
  for height in [320, 375, 430, 480, 481, 600, 601, 900] {
    for width in [568, 667, 820, 821, 1200] {
      tab.resize(width, height)
      expect tab.is_visible(css(".toast")) and not tab.overflows_horizontally(card)
      expect_top_shown(tab, width, height)
      expect_uncovered(tab)

      // Where there's room, it keeps off the controls.
      if height > 480 {
        controls = tab.bounding_boxes(css(".masthead button, .zoomable-buttons, main > footer"))
        expect_clear_of([tab.bounding_box(card)], controls)
      }
    }
  }
}

test "another elephant's card opens at its top, though the last was scrolled to its end" {
  tab = open_without_gpu(667, 375)
  tab.click("Find the oldest")
  tab.scroll_by(card, 0.0, 1000.0)
  tab.click(css(".member", showing: "Desta"))
  expect tab.texts(name_on_card) == ["Desta, 13"]
  expect_top_shown(tab, 667, 375)
}

test "on a phone, a card says that there's more below until its end is reached, clear of the title" {
  (width, height) = each((320, 640), (390, 780))
  tab = open_without_gpu(width, height)
  tab.click("Find the oldest")
  (sign, cover) = (css("#card .more-below"), css("#card .no-more"))
  box = tab.bounding_box(card)
  expect not tab.bounding_box(css("h1")).overlaps(box)
  expect tab.bounding_box(sign).overlaps(box) and not tab.bounding_box(cover).overlaps(box)

  tab.scroll_by(card, 0.0, 1000.0)
  last_member = tab.bounding_box(css(".member:last-child"))
  expect last_member.overlaps(box)
    and last_member.y + last_member.height <= tab.bounding_box(sign).y + 1.0
  expect tab.bounding_box(sign).y.is_near(tab.bounding_box(cover).y, 1.0)

  // A card that fits has nothing more to show.
  tab.resize(1000, 680)
  expect tab.bounding_box(sign) == tab.bounding_box(cover)
}

test "everything fits on a phone" {
  set_time_limit(8m)
  tab = open_page(390, 800).tab
  tab.click("Find the oldest")
  boxes = tab.bounding_boxes(css("footer button, .masthead button, .bars, #card"))
  expect_within(boxes, window(390, 800))
}

test "at any width, the title, a card and the reckoning fit on the screen and keep off each other" {
  set_time_limit(20m)
  tab = open_page(has_touch_screen: each(false, true)).tab
  watch_until(tab, 60)
  for key in ["r", "o"] { tab.press(key) }
  for width in 320..=1400 by 20 {
    tab.resize(width, 640)
    expect not tab.overflows_horizontally(css(".reckoning, #card, .masthead"))
    boxes = tab.bounding_boxes(css("h1, .masthead button, #card, .reckoning, main > footer"))
    expect boxes.size == 8 and tab.bounding_box(panel).height > 200.0
    expect_within(boxes, window(width, 640))
    expect_apart(boxes)
  }
}
