// What the page says of a dig or a fill. What it draws is in app.tests.
import test_tabs
import ../page_helpers { open_page_in_year_54 }

with test_tabs

test "a fill's message says how many elephants remember the well" {
  set_time_limit(20m)
  page = open_page_in_year_54()
  for (well, who) in [
    ("Honey Spring", "3 elephants remember it."),
    ("Leopard Spring", "One elephant remembers it."),
    ("Heron Pool", "No elephant remembers it."),
  ] {
    page.use("Fill", well)
    expect page.tab.is_visible("You filled {well}. {who}")
  }
}
