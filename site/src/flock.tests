import test_tabs { BrowserTab, css, open_tab, wait }
import ./helpers { NoSpeakers, play_to_beat }
import ./speakers { Speakers }

with test_tabs, Speakers = NoSpeakers {}

// The number of the cell that each hen is drawn on.
fn places(tab: BrowserTab) -> List<Int> {
  Hen.all.map(hen => {
    drawn = tab.attribute(css("#pacer-{hen.name}"), "transform")
    perches = hen.row().map(cell => shell.perch(cell))
    step =
      perches.find_where(at => drawn == "translate({at.x} {at.y})") else panic("she's off her row")
    step + 1
  })
}

test "each hen goes round her own row, and sits where there's chalk" {
  tab = open_tab("/")
  expect places(tab) == [1, 1, 1, 1, 1, 1, 1]
  play_to_beat(tab, 10)
  expect places(tab) == [5, 3, 1, 10, 10, 2, 4]
  expect tab.count(css(".board .pose-cluck")) == 1 and tab.count(css("#pacer-pip .pose-cluck")) == 1
}

test "a pause, or hiding the tab, leaves the hens on the cells that play next" {
  tab = open_tab("/")
  play_to_beat(tab, 2)
  if each(true, false) {
    tab.click("Pause")
  } else {
    tab.hide()
    tab.show()
  }

  wait(5s)
  expect places(tab) == [3, 3, 3, 3, 3, 3, 3] and tab.is_visible("Play")
}

test "a hen's hop ends on the cell that she plays next" {
  tab = open_tab("/")
  play_to_beat(tab, 5)
  way_back = shell.perch(Hen.pip.cell_on(0)).x - shell.perch(Hen.pip.cell_on(4)).x
  style = tab.attribute(css("#pacer-pip .returning"), "style") else panic("she isn't hopping")
  expect style.starts_with("--right: {way_back}px")
}
