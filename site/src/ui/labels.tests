// The names of wells and families on the plain.
import test_tabs { css, wait }
import ../page_helpers { blank_tab_with_gpu, open_page, well_names }
import ../world { World }
import ./layout_helpers { expect_apart, expect_clear_of }

with test_tabs

const family_names = css(".labels .family")

test "the wells' names show only once a frame is drawn, at first and after the GPU was lost" {
  set_time_limit(8m)
  tab = blank_tab_with_gpu()
  tab.hide()  // A hidden tab gets its GPU, but no frames.
  tab.visit("/")
  for _ in 0..2 {
    wait(10s)
    expect tab.count(well_names) == 0
    tab.show()
    wait(1s)
    expect tab.count(well_names) == World(state.first_seed).savanna.country.wells.size

    tab.lose_gpu()
    wait(1s)
    expect tab.count(well_names) == 0
    tab.hide()
  }
}

test "in year 53 six families carry their names, and all but one a red bead" {
  set_time_limit(8m)
  var page = open_page()
  page.run(15s)
  expect page.tab.texts(family_names) == ["Baobab", "Mopane", "Tamarind", "Ebony", "Fig", "Palm"]
  expect page.tab.texts(css(".labels .family:not(:has(.bead))")) == ["Baobab"]
  for k, box in page.tab.bounding_boxes(family_names) {
    (x, y) = page.camera.pixel_of(page.twin.cast.middle_of(page.twin.savanna.herds()[k]))
    expect (box.x + box.width / 2.0).is_near(x, 2.0) and y < box.y < y + 90.0
  }
}

test "no family's name lies over another name, though they crowd the springs in the drought" {
  set_time_limit(8m)
  (width, height) = each((1000, 680), (320, 640))
  tab = open_page(width, height).tab
  tab.press("3")
  for _ in 0..35 {
    wait(200ms)
    families = tab.bounding_boxes(family_names)
    expect families.size == 6 and not tab.overflows_horizontally(family_names)
    expect_apart(families)
    expect_clear_of(families, tab.bounding_boxes(well_names))
  }
}
