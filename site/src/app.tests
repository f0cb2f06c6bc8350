import shading { vec2 }
import test_tabs { open_tab, wait }
import ./page_helpers { is_earth, is_green, open_page }

with test_tabs

test "the heart of the plain is green until the drought, and the rim never is" {
  set_time_limit(2m)
  var page = open_page()
  page.draw()
  expect is_green(page.color_at(vec2(-190, -60))) and is_earth(page.color_at(vec2(840, 0)))

  page.run(60s)
  page.draw()
  expect is_earth(page.color_at(vec2(-190, -60)))
}

test "a browser without WebGPU is told so" {
  tab = open_tab("/")
  wait(1s)
  expect tab.is_visible("This page needs WebGPU.")
}
