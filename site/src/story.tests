import test_tabs { css, open_tab, role, wait }
import ./helpers { NoSpeakers, first_tune }
import ./speakers { Speakers }

with test_tabs, Speakers = NoSpeakers {}

test "the cracks are counted" {
  tab = open_tab("/")
  tab.click("Play")
  wait(200ms + 400ms * 21)
  expect tab.texts(css("#cracks b")) == ["3 of 21"] and tab.count(css("#cracks .made")) == 3
  expect tab.has_text(role(:status), "something growls")
}

test "the ninth empty beat cools the egg, and chalk warms it again" {
  tab = open_tab("/")
  for name in first_tune.split_text(", ") { tab.click(name) }
  tab.click("Play")
  wait(200ms + 400ms * 7)
  expect tab.is_visible("Snug") and tab.count(css(".snowflake")) == 0
  wait(400ms)
  expect tab.is_visible("Muffled") and tab.count(css(".snowflake")) == 1
  expect tab.attribute(css(".tube"), "aria-valuenow") == "15"
  expect tab.attribute(css(".tube div"), "style") == "width: 62%;"
  expect tab.has_text(role(:status), "The egg is cooling")
  tab.press_in("Pip 5", "enter")
  wait(400ms)
  expect tab.is_visible("Snug") and tab.attribute(css(".tube"), "aria-valuenow") == "17"
  tab.reload()
  expect tab.attribute(css(".tube"), "aria-valuenow") == "17"
}
