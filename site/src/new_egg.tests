import test_tabs { BrowserTab, css, open_tab, wait }
import ./helpers { NoSpeakers, cells, chalked, lay, lullaby, play_to_beat }
import ./speakers { Speakers }

with test_tabs, Speakers = NoSpeakers {}

test "a new egg replaces the chalk and the cracks, but only once it's chosen" {
  tab = open_tab("/")
  tab.type("Scale", "Blues")
  tab.press_in("Pip 1", "enter")
  play_to_beat(tab, 1)
  tab.click("New egg")

  // Nothing cracks unseen behind the dialog.
  wait(20s)
  tab.click("Keep this egg")
  expect cells(tab, ".cracked") == "Pip 1"

  lay(tab, "Lullaby")
  expect chalked(tab) == lullaby
  expect tab.count(css(".cracked, dialog")) == 0 and tab.is_visible("Play")
  expect tab.value("Scale") == "blues"
}

test "a double click on Clean shell leaves no chalk" {
  set_time_limit(120s)
  tab = open_tab("/")
  tab.click("New egg")
  tab.point_at("Clean shell", 60.0, 60.0)
  tab.double_click("Clean shell")
  expect chalked(tab) == ""
}

// `x` and `y` are measured from the corner of the window.
fn press_at(tab: BrowserTab, x: F64, y: F64, is_finger: Bool) {
  front = if tab.count(css("dialog")) == 1 { css("dialog") } else { css("html") }
  corner = tab.bounding_box(front)
  if is_finger {
    tab.finger_down(front, x - corner.x, y - corner.y)
    tab.finger_up()
  } else {
    tab.point_at(front, x - corner.x, y - corner.y)
    tab.pointer_down()
    tab.pointer_up()
  }
}

test "however a press closes the dialog, its double marks nothing, and a later press does" {
  set_time_limit(180s)
  is_finger = each(false, true)
  tab = open_tab("/")
  tab.set_reduced_motion(true)

  // At this size, the ends of Iris's row are outside the dialog.
  tab.resize(1000, 1200)
  for target in Tune.all.map(tune => tune.title) + ["Keep this egg", "Iris 1"] {
    tab.click("New egg")
    box = tab.bounding_box(if target == "Iris 1" { css("#cell-iris-1") } else { target })
    (x, y) = (box.x + box.width * 0.7, box.y + box.height * 0.3)
    press_at(tab, x, y, is_finger)
    marks = tab.count(css(".scribble"))
    press_at(tab, x + 2.0, y, is_finger)
    expect tab.count(css("dialog")) == 0 and tab.count(css(".scribble")) == marks

    wait(600ms)
    press_at(tab, x, y, is_finger)
    expect (tab.count(css(".scribble")) - marks).abs() == 1
  }
}
