import test_tabs { becomes_true, css }
import ../page_helpers { name_on_card, open_page, totals, watch_until }

with test_tabs

test "the story tells of an elder who turns for a spring, and pressing the line finds her" {
  set_time_limit(8m)
  tab = open_page().tab
  tab.click("Watch the years")
  expect becomes_true(20s, () => tab.has_text(css(".story"), " turns for "))

  tab.click("Pause")
  line = tab.texts(css(".story button")).first_where(text => text.contains(" turns for ")) else ""
  tab.click(line)
  expect line.starts_with("{tab.texts(name_on_card)[0]}, turns for ")
  expect tab.has_text(css(".memories"), "best match")
}

test "the story's line of totals opens the panel, and leaves it open" {
  set_time_limit(20m)
  tab = open_page().tab
  watch_until(tab, 60)
  line = "The reckoning of years 55 to 59: 40 began, no newcomers, 2 died of thirst, 1 of age, 37 living."
  for _ in 0..2 {
    tab.click(line)
    expect totals(tab) == "40 0 2 1 37"
  }
}
