import random
import test_tabs { BrowserTab, css, open_tab, wait }
import ./helpers { are_just, chalked, first_tune }
import ./shell
import ./tunes { Tune }

with test_tabs

fn open_clean_shell() -> BrowserTab {
  tab = open_tab("/")
  tab.click("New egg")
  tab.click("Clean shell")
  wait(1s)
  tab
}

// The mouse is pressed at the first place, and reported only at the others.
fn stroke_through(tab: BrowserTab, places: [shell.Point]) {
  for index, place in places {
    tab.point_at(css(".board"), place.x, place.y)
    if index == 0 { tab.pointer_down() }
  }

  tab.pointer_up()
}

test "the egg opens with a tune, and a click chalks a cell or rubs it out" {
  tab = open_tab("/")
  expect tab.count(css(".cell")) == 56 and chalked(tab) == first_tune
  tab.click("Pip 2")
  tab.click("Iris 8")
  expect chalked(tab) == "Pip 2, Pip 5, Dot 4, Olive 9, Mabel 2, Rosie 6, Bertha 1"
  expect tab.is_checked("Pip 2") and not tab.is_checked("Iris 8")
}

test "a stroke goes on as it began, and ends even if it's let go off the egg" {
  tab = open_tab("/")
  tab.hover("Dot 3")
  tab.pointer_down()
  for target in ["Dot 4", "Dot 5", css("h1")] { tab.hover(target) }
  tab.pointer_up()
  tab.hover("Dot 6")
  expect chalked(tab) == first_tune.replace("Dot 4", "Dot 3, Dot 4, Dot 5")

  tab.hover("Dot 4")
  tab.pointer_down()
  for target in ["Dot 3", "Dot 2"] { tab.hover(target) }
  tab.pointer_up()
  expect chalked(tab) == first_tune.replace("Dot 4", "Dot 5")
}

test "a quick stroke along a row rubs out the cells that it jumps over" {
  tab = open_tab("/")
  tab.hover("Iris 10")
  tab.pointer_down()
  for target in ["Iris 9", "Iris 8"] { tab.hover(target) }
  tab.pointer_up()
  tab.pointer_down()
  tab.hover("Iris 10")
  tab.pointer_up()
  expect chalked(tab) == first_tune.replace("Iris 8, ", "")
}

test "in strides of any length, a stroke marks just the stretch of its row that it crosses" {
  set_time_limit(120s)
  tab = open_tab("/")
  var model = Tune.strut.egg(), dice = random.new(each(1, 2))
  for hen in Hen.all {
    stops = List.filled_by(3, _ => dice.below(hen.row_length))
    tab.hover("{hen.title} {stops[0] + 1}")
    tab.pointer_down()
    for step in stops[1..] { tab.hover("{hen.title} {step + 1}") }
    tab.pointer_up()

    is_chalking = not model.chalked.has(hen.cell_on(stops[0]))
    ends = stops.sorted()
    for step in ends[0]..=ends[2] { model.mark(hen.cell_on(step), is_chalking) }
    expect are_just(tab, " .scribble", cell => model.chalked.has(cell))
  }
}

test "a stroke that leaves a row and comes back doesn't mark the cells that it went round" {
  tab = open_tab("/")
  tab.hover("Pip 1")
  tab.pointer_down()
  for target in [each(css("h1"), css("#cell-dot-4")), "Pip 4"] { tab.hover(target) }
  tab.pointer_up()
  expect chalked(tab) == "Pip 1, Pip 4, {first_tune}"
}

test "a flick across rows marks the cell that it jumps over, and another rubs all three out" {
  tab = open_clean_shell()
  for wanted in ["Pip 3, Dot 4, Olive 5", ""] {
    stroke_through(tab, [shell.middle(Hen.pip.cell_on(2)), shell.middle(Hen.olive.cell_on(4))])
    expect chalked(tab) == wanted
  }
}

test "a tap marks a cell once, and a right click or an interrupted touch marks nothing" {
  tab = open_tab("/")
  tab.right_click("Pip 1")
  tab.finger_down(css(".board"), 0.0, 110.0)
  tab.cancel_touch()
  tab.tap("Pip 3")
  expect chalked(tab) == "Pip 3, {first_tune}"
}

test "the arrow keys go round a row and between rows, and Enter chalks" {
  tab = open_tab("/")
  tab.focus("Pip 1")
  for key in ["up", "left", "down", "enter"] { tab.press(key) }
  expect tab.is_focused("Dot 7") and tab.is_checked("Dot 7")
  expect tab.attribute(css(".cell[tabindex='0']"), "aria-label") == "Dot 7"
}
