import test_tabs { open_tab, role }
import ./helpers { NoSpeakers }
import ./speakers { Speakers }

with test_tabs, Speakers = NoSpeakers {}

test "a browser that can't make sound says so" {
  tab = open_tab("/")
  tab.click("Play")
  expect tab.has_text(role(:alert), "The hens are miming")
}
