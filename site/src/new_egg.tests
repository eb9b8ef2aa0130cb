import test_tabs { css, open_tab, wait }
import ./helpers { NoSpeakers, cells, chalked }
import ./speakers { Speakers }

with test_tabs, Speakers = NoSpeakers {}

test "a new egg replaces the chalk and the cracks, but only once it's chosen" {
  tab = open_tab("/")
  tab.type("Scale", "Blues")
  tab.press_in("Pip 1", "enter")
  tab.click("Play")
  wait(200ms)
  tab.click("New egg")

  // Nothing cracks unseen behind the dialog.
  wait(20s)
  tab.click("Keep this egg")
  expect cells(tab, ".cracked") == "Pip 1"

  tab.click("New egg")
  tab.click("Lullaby")
  expect chalked(tab) == "Dot 5, Olive 2, Mabel 4, Iris 10, Rosie 7"
  expect tab.count(css(".cracked, dialog")) == 0 and tab.is_visible("Play")
  expect tab.value("Scale") == "blues"
}

test "a double click on Clean shell leaves no chalk" {
  set_time_limit(120s)
  tab = open_tab("/")
  tab.click("New egg")
  tab.point_at("Clean shell", 60.0, 60.0)
  tab.double_click("Clean shell")
  expect chalked(tab) == ""
}
