import test_tabs { css, open_tab }
import ../page_helpers { open_page, open_without_gpu }

with test_tabs

test "the help opens and closes" {
  tab = open_tab("/")
  tab.click("Help")
  expect tab.is_visible("How they find water") and tab.is_visible("Reckon up a drought")
  expect tab.is_visible("Take back a wrong tap")
  tab.click("Back to the plain")
  expect not tab.is_visible("How they find water")
}

test "the help opens at its top, though it's taller than the window" {
  tab = open_without_gpu(320, 640)
  tab.click("Help")
  expect 0.0 < tab.bounding_box(css(".help h2:first-child")).y < 100.0
  expect tab.bounding_box("Back to the plain").y > 640.0
}

test "moving to another land asks first, and leaves the dug wells behind" {
  set_time_limit(8m)
  tab = open_page().tab
  tab.press("d")
  tab.press("u")
  tab.click("Another land")
  expect tab.has_text(css(".labels"), " Well")
  tab.click("Move")
  expect not tab.has_text(css(".labels"), " Well")
}
