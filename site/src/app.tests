import test_tabs { css, open_tab, wait }
import ./helpers { NoSpeakers, open_page }
import ./hens { Hen }

with test_tabs, Speakers = NoSpeakers {}

test "P plays from the egg, and Space still pauses after the mouse has chalked" {
  tab = open_tab("/")
  tab.press_in("Pip 1", "p")
  tab.click("Pause")
  tab.click("Play")
  tab.click("Iris 11")
  tab.press("space")
  expect tab.is_visible("Play") and tab.is_checked("Iris 11")
}

test "holding P starts the tune, and it stays playing" {
  tab = open_tab("/")
  tab.focus("Pip 1")
  tab.key_down("p")
  for _ in 0..3 {
    tab.key_repeat("p")
    expect tab.is_visible("Pause")
  }

  tab.key_up("p")
  wait(1s)
  expect tab.is_visible("Pause") and tab.count(css(".hopping")) == 7
}

test "P pauses after a voice has been chosen, and doesn't choose Peep" {
  tab = open_tab("/")
  tab.click("Play")
  tab.type("Dot's voice", "Bell")
  tab.press_in("Dot's voice", "p")
  expect tab.is_visible("Play") and tab.value("Dot's voice") == "bell"
}

test "wherever Tab takes the focus, P plays or pauses and changes no choice" {
  set_time_limit(120s)
  tab = open_tab("/")
  fields = Hen.all.map(hen => "{hen.title}'s voice") + ["Scale", "Key", "Tempo", "Volume"]
  before = fields.map(field => tab.value(field))

  // Measuring moves the test to Chromium, whose lists choose by a typed letter.
  stops = tab.bounding_boxes(css("main :is(button, select, input, [tabindex='0'])")).size
  for stop in 0..stops {
    tab.press("tab")
    tab.press("p")
    expect tab.is_visible(if stop % 2 == 0 { "Pause" } else { "Play" })
  }

  expect tab.is_focused("Volume") and fields.map(field => tab.value(field)) == before
}

test "nothing that a person does at random breaks the page" {
  set_time_limit(180s)
  tab = open_page()
  tab.run_random_steps(40)
}
