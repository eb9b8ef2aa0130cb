import test_tabs { BrowserTab, becomes_true, css }
import ./helpers { NoSpeakers, open_page }
import ./speakers { Speakers }

with test_tabs, Speakers = NoSpeakers {}

fn parts(tab: BrowserTab) -> List<Int> {
  ["tail", "horn", "wing"].map(part => tab.count(css("[data-part={part}]")))
}

fn crack(tab: BrowserTab, count: Int) {
  expect becomes_true(40s, () => tab.count(css(".cracked")) == count)
}

test "the dragon comes out bit by bit, and at last its eye opens and the hens step down" {
  set_time_limit(120s)
  tab = open_page()
  for hen in [Hen.olive, Hen.mabel, Hen.iris] {
    for number in 1..=hen.row_length {
      name = "{hen.title} {number}"
      if not tab.is_checked(name) { tab.press_in(name, "enter") }
    }
  }

  expect parts(tab) == [0, 0, 0]
  tab.click("Play")
  crack(tab, 1)
  expect parts(tab) == [1, 0, 0]
  expect tab.attribute(css("[data-part=tail]"), "style") == "scale: 0.5;"
  crack(tab, 6)
  expect parts(tab) == [1, 2, 0]
  expect tab.attribute(css("[data-part=tail]"), "style") == "scale: 1;"
  crack(tab, 20)
  expect parts(tab) == [1, 2, 2] and tab.count(css(".eye.open, .flame, .listener")) == 0
  crack(tab, 21)
  expect tab.count(css(".eye.open")) == 1 and tab.count(css(".flame")) == 7
  expect tab.count(css(".board .hen")) == 7 and tab.count(css(".listener .hen.pose-rest")) == 7
}
