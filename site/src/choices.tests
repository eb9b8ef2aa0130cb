import test_tabs { css, open_tab }
import ./helpers { NoSpeakers, cells, wait_for_beat }
import ./speakers { Speakers }

with test_tabs, Speakers = NoSpeakers {}

test "the scale and the key rename each hen's note" {
  tab = open_tab("/")
  tab.type("Scale", "Hijaz")
  tab.type("Key", "D")
  expect tab.texts(css(".note")) == ["C5", "B♭4", "A4", "G4", "F♯4", "E♭4", "D4"]
}

test "a voice is chosen for one hen alone" {
  tab = open_tab("/")
  tab.type("Dot's voice", "Bell")
  voices = Hen.all.map(hen => tab.value("{hen.title}'s voice"))
  expect voices == ["peep", "bell", "cluck", "banjo", "cluck", "coo", "cluck"]
}

test "at a tempo of 60, there's a beat a second" {
  tab = open_tab("/")
  tab.type("Tempo", "60")
  tab.type("Volume", "35")
  expect tab.texts(css(".amount span")) == ["60", "35"]
  tab.click("Play")
  wait_for_beat(4, each_one: 1s)
  expect cells(tab, ".sounding") == "Dot 4"
}
