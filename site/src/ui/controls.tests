import test_tabs { open_blank_tab, open_tab, wait }
import ../page_helpers { card, date, is_pressed, messages, name_on_card, open_page }
import ../state { first_seed }
import ../world { World }

with test_tabs

test "a year takes fifteen seconds, or less at speed, and none passes in a pause" {
  set_time_limit(8m)
  tab = open_page().tab
  expect date(tab) == ["Year 52", "good"]
  wait(15s)
  expect date(tab)[0] == "Year 53"

  tab.click("Pause")
  wait(16s)
  expect date(tab)[0] == "Year 53"

  tab.click("Watch the decades")
  wait(3s)
  expect date(tab) == ["Year 56", "drought"]
}

test "good years call off the drought, and the other button brings one next year" {
  set_time_limit(8m)
  tab = open_page().tab
  tab.click("Good years")
  tab.click("Watch the decades")
  wait(4s)
  expect date(tab)[0] == "Year 56" and ["lush", "good", "lean"].has(date(tab)[1])

  tab.click("Drought")
  wait(2s)
  expect date(tab) == ["Year 58", "drought"]
}

test "it starts paused for someone who has asked for less motion" {
  tab = open_blank_tab()
  tab.set_reduced_motion(true)
  tab.visit("/")
  expect is_pressed(tab, "Pause")
}

test "the keys pause, pick a tool and find the oldest elephant" {
  tab = open_tab("/")
  tab.press("p")
  tab.press("d")
  expect is_pressed(tab, "Pause") and is_pressed(tab, "Dig")

  tab.press("u")
  expect tab.has_text(messages, "You dug ")

  tab.press("o")
  oldest_age = World(first_seed).savanna.elephants().map(elephant => elephant.age(52)).max() else 0
  expect tab.texts(name_on_card)[0].ends_with(", {oldest_age}")
  tab.press("escape")
  expect tab.count(card) == 0
}

test "P goes on at walking pace, whatever the speed was before the pause" {
  set_time_limit(8m)
  tab = open_page().tab
  for key in ["3", "p"] { tab.press(key) }
  expect is_pressed(tab, "Pause")
  tab.press("p")
  expect is_pressed(tab, "Walking pace")
  wait(15s)
  expect date(tab)[0] == "Year 53"
}
