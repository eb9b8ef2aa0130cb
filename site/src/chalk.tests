import random
import test_tabs { BrowserTab, css, open_tab }
import ./helpers {
  NoSpeakers, are_just, cells, chalked, first_tune, open_tune, play_to_beat, wait_beats,
}
import ./speakers { Speakers }
import ./tunes { Tune }

with test_tabs, Speakers = NoSpeakers {}

// The mouse is pressed at the first place, and reported only at the others.
fn stroke_through(tab: BrowserTab, places: [Point]) {
  for index, place in places {
    tab.point_at(css(".board"), place.x, place.y)
    if index == 0 { tab.pointer_down() }
  }

  tab.pointer_up()
}

test "the egg opens with a tune, and a click chalks a cell or rubs it out" {
  tab = open_tab("/")
  expect tab.count(css(".cell")) == 56 and chalked(tab) == first_tune
  tab.click("Pip 2")
  tab.click("Iris 8")
  expect chalked(tab) == "Pip 2, Pip 5, Dot 4, Olive 9, Mabel 2, Rosie 6, Bertha 1"
  expect tab.is_checked("Pip 2") and not tab.is_checked("Iris 8")
}

test "a stroke goes on as it began, and ends even if it's let go off the egg" {
  set_time_limit(120s)
  tab = open_tab("/")
  tab.hover("Dot 3")
  tab.pointer_down()
  for target in ["Dot 4", "Dot 5"] { tab.hover(target) }

  // It goes straight up through Pip 4, and off the egg.
  tab.point_at(css(".board"), middle_of(:dot, 5).x, -480.0)
  tab.pointer_up()
  tab.hover("Dot 6")
  expect chalked(tab) == "Pip 4, " + first_tune.replace("Dot 4", "Dot 3, Dot 4, Dot 5")

  tab.hover("Dot 4")
  tab.pointer_down()
  for target in ["Dot 3", "Dot 2"] { tab.hover(target) }
  tab.pointer_up()
  expect chalked(tab) == "Pip 4, " + first_tune.replace("Dot 4", "Dot 5")
}

test "a quick stroke along a row rubs out the cells that it jumps over" {
  set_time_limit(120s)
  tab = open_tab("/")
  tab.hover("Iris 10")
  tab.pointer_down()
  for target in ["Iris 9", "Iris 8"] { tab.hover(target) }
  tab.pointer_up()
  tab.pointer_down()
  tab.hover("Iris 10")
  tab.pointer_up()
  expect chalked(tab) == first_tune.replace("Iris 8, ", "")
}

test "in strides of any length, a stroke marks just the stretch of its row that it crosses" {
  set_time_limit(120s)
  tab = open_tab("/")
  var model = Tune.strut.egg(), dice = random.new(each(1, 2))
  for hen in Hen.all {
    stops = List.filled_by(3, _ => dice.below(hen.row_length))
    tab.hover("{hen.title} {stops[0] + 1}")
    tab.pointer_down()
    for step in stops[1..] { tab.hover("{hen.title} {step + 1}") }
    tab.pointer_up()

    is_chalking = not model.chalked.has(hen.cell_on(stops[0]))
    ends = stops.sorted()
    for step in ends[0]..=ends[2] { model.mark(hen.cell_on(step), is_chalking) }
    expect are_just(tab, " .scribble", cell => model.chalked.has(cell))
  }
}

fn middle_of(hen: Hen, number: Int) -> Point { shell.middle(hen.cell_on(number - 1)) }

test "a stroke that leaves a row and comes back doesn't mark the cells that it went round" {
  set_time_limit(120s)
  tab = open_tab("/")
  (first, last) = (middle_of(:pip, 1), middle_of(:pip, 4))
  (detour, marked): (List<Point>, Str) = each(
    (
      [
        Point { x: -300.0, y: -330.0 },
        Point { x: -100.0, y: -480.0 },
        Point { x: last.x, y: -480.0 },
      ],
      "Dot 4",
    ),
    ([middle_of(:dot, 2), middle_of(:dot, 5)], "Dot 2, Dot 3, Dot 4, Dot 5"),
  )
  stroke_through(tab, [first] + detour + [last])
  expect chalked(tab) == "Pip 1, Pip 4, {first_tune}".replace("Dot 4", marked)
}

test "a flick across rows marks the cell that it jumps over, and another rubs all three out" {
  set_time_limit(120s)
  tab = open_tune("Clean shell")
  for wanted in ["Pip 3, Dot 4, Olive 5", ""] {
    stroke_through(tab, [middle_of(:pip, 3), middle_of(:olive, 5)])
    expect chalked(tab) == wanted
  }
}

test "a stroke chalks in the order that it goes, so its later cells wait for its earlier ones" {
  set_time_limit(120s)
  tab = open_tune("Clean shell")
  play_to_beat(tab, 1)
  (from, to, waiting) =
    each((Hen.pip, Hen.olive, "Dot 2, Olive 2"), (Hen.olive, Hen.pip, "Pip 2, Dot 2"))
  stroke_through(tab, [middle_of(from, 2), middle_of(:dot, 2), middle_of(to, 2)])
  expect cells(tab, ".faint") == waiting
}

test "dragging back over chalk that's counting down leaves its count alone" {
  set_time_limit(120s)
  tab = open_tune("Clean shell")
  tab.click("Pip 5")
  play_to_beat(tab, 1)
  tab.click("Dot 5")
  expect tab.texts(css(".countdown")) == ["4", "4"]
  wait_beats(2)
  for hen in [Hen.olive, Hen.dot] { stroke_through(tab, [middle_of(hen, 6), middle_of(hen, 5)]) }
  expect cells(tab, ".faint") == "Dot 6, Olive 5" and tab.texts(css(".countdown")) == ["2", "2"]
  wait_beats(2)
  expect cells(tab, ".sounding") == "Pip 5, Dot 5" and cells(tab, ".cracked") == "Pip 5"
  wait_beats(1)
  expect cells(tab, ".sounding") == "Olive 6"
}

test "a tap marks a cell once, and a right click or an interrupted touch marks nothing" {
  tab = open_tab("/")
  tab.right_click("Pip 1")
  tab.finger_down(css(".board"), 0.0, 110.0)
  tab.cancel_touch()
  tab.tap("Pip 3")
  expect chalked(tab) == "Pip 3, {first_tune}"
}

test "the arrow keys go round a row and between rows, and Enter chalks" {
  tab = open_tab("/")
  tab.focus("Pip 1")
  for key in ["up", "left", "down", "enter"] { tab.press(key) }
  expect tab.is_focused("Dot 7") and tab.is_checked("Dot 7")
  expect tab.attribute(css(".cell[tabindex='0']"), "aria-label") == "Dot 7"
}

test "holding Enter chalks a cell just once" {
  tab = open_tab("/")
  tab.focus("Pip 1")
  tab.key_down("enter")
  for _ in 0..3 {
    tab.key_repeat("enter")
    expect chalked(tab) == "Pip 1, {first_tune}"
  }

  tab.key_up("enter")
  expect chalked(tab) == "Pip 1, {first_tune}"
}

test "with Ctrl, Alt or Meta held, the keys don't chalk, nudge or move the focus" {
  tab = open_tab("/")
  tab.focus("Pip 1")
  for modifier in ["ctrl", "alt", "meta"] {
    for keys in ["enter", "shift+right"] {
      tab.press("{modifier}+{keys}")
      expect chalked(tab) == first_tune and tab.is_focused("Pip 1")
    }
  }
}
