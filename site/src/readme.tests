import test_tabs { css, open_tab }
import ./helpers { NoSpeakers, cells, copy_from, life_length, open_page, play_beats }
import ./speakers { Speakers }

with test_tabs, Speakers = NoSpeakers {}

test "the first session in README.md goes as it says" {
  tab = open_page()
  expect tab.is_visible("No clash")
  tab.click("Pip 3")
  expect tab.is_visible("Clash in 8")
  tab.type("Tempo", "60")

  play_beats(tab, 4, each_one: 1s)
  expect cells(tab, ".trembling") == "Pip 3, Iris 8" and tab.texts(css(".countdown")) == ["4", "4"]
  play_beats(tab, 4, each_one: 1s)
  expect cells(tab, ".cracked") == "Pip 3" and tab.is_visible("1 of 21")
  expect tab.count(css("[data-part=tail]")) == 1
  play_beats(tab, 2, each_one: 1s)
  expect life_length(tab) == "10 beats"

  link = copy_from(tab)
  expect link == "/#AQAAAAoCAQQBCAEUARYBJgEvATIBOAE7Az0CWlpaWlpaWloCBFpaWlccwGk"
  visitor = open_tab(link, browser: "visitor")
  expect life_length(visitor) == "0 of 10" and visitor.is_visible("Play")
}
