// What a finger does on a phone's screen, where any touch may be the start of a scroll.
import random
import test_tabs { BrowserTab, css, open_tab }
import ./helpers {
  NoSpeakers, life_length, open_on, open_page, storage_of, wait_beats, wait_for_beat,
}
import ./sessions { life_of }
import ./speakers { Speakers }
import ./tunes { Tune }

with test_tabs, Speakers = NoSpeakers {}

fn top_of_page(tab: BrowserTab) -> F64 { tab.bounding_box(css("main")).y }

// Where a slider's thumb is when it's this far along. It stops 8 pixels short of each end.
fn spot_on(tab: BrowserTab, slider: Str, share: F64) -> (F64, F64) {
  box = tab.bounding_box(slider)
  (8.0 + (box.width - 16.0) * share, box.height / 2.0)
}

fn tap_at(tab: BrowserTab, slider: Str, share: F64) {
  (x, y) = spot_on(tab, slider, share)
  tab.finger_down(slider, x, y)
  tab.finger_up()
}

fn reads(tab: BrowserTab, tempo: Str, volume: Str) -> Bool {
  tab.texts(css(".amount span")) == [tempo, volume]
    and tab.value("Tempo") == tempo
    and tab.value("Volume") == volume
}

test "a swipe from Tempo or Volume only scrolls, and a tap or a sideways drag sets it" {
  set_time_limit(180s)
  tab = open_page()
  tab.resize(390, 740)
  tab.type("Volume", "20")
  tab.click("Play")
  swipes = [
    ("Volume", 0.95, 0.0), ("Tempo", 0.95, 0.0), ("Volume", 0.2, 5.0), ("Tempo", 0.375, -5.0),
  ]
  for (slider, share, wander) in swipes {
    tab.scroll_by("Pause", 0.0, 2000.0)
    (top, (x, y)) = (top_of_page(tab), spot_on(tab, slider, share))
    tab.finger_down(slider, x, y)
    expect reads(tab, "150", "20")
    tab.finger_move(slider, x + wander, y)
    expect reads(tab, "150", "20")
    tab.finger_move(slider, x + wander, y + 40.0)
    tab.finger_up()
    expect reads(tab, "150", "20") and top_of_page(tab) > top and tab.is_visible("Pause")
  }

  tab.scroll_by("Pause", 0.0, 2000.0)
  tap_at(tab, "Volume", 1.0)
  expect reads(tab, "150", "100")
  (x, y) = spot_on(tab, "Tempo", 0.375)
  tab.finger_down("Tempo", x, y)
  tab.finger_move("Tempo", 0.0, y)
  expect reads(tab, "60", "100")
  tab.finger_up()
  expect reads(tab, "60", "100") and tab.is_visible("Pause")
}

test "a touch isn't a tap if it's interrupted, or if the page moves under it" {
  set_time_limit(120s)
  tab = open_tab("/")
  tab.resize(390, 740)
  for is_interrupted in [true, false] {
    tab.scroll_by("Play", 0.0, 2000.0)
    (x, y) = spot_on(tab, "Volume", 1.0)
    tab.finger_down("Volume", x, y)
    if is_interrupted {
      tab.cancel_touch()
    } else {
      tab.scroll_by("Play", 0.0, -5.0)
      tab.finger_up()
    }

    expect reads(tab, "150", "80")
  }

  tab.press_in("Volume", "left")
  expect reads(tab, "150", "75")
}

fn is_at(tab: BrowserTab, position: Int) -> Bool {
  life_length(tab) == "{position} of 20" and tab.value("Position") == "{position}"
}

test "a replay plays on through a swipe from its slider, and a tap there pauses it" {
  set_time_limit(180s)
  tab = open_on(life_of(Tune.lullaby.egg(), 20))
  tab.resize(390, 740)
  tab.click("Replay")
  wait_for_beat(3)
  (x, y) = spot_on(tab, "Position", 0.8)
  tab.finger_down("Position", x, y)
  for position in 3..=8 {
    expect is_at(tab, position) and tab.is_visible("Pause")
    if position == 4 { tab.finger_move("Position", x, y - 40.0) }
    if position == 6 { tab.finger_up() }
    wait_beats(1)
  }

  expect top_of_page(tab) < 0.0
  tab.scroll_by("Pause", 0.0, -2000.0)
  tap_at(tab, "Position", 0.8)
  expect is_at(tab, 16) and tab.is_visible("Play")

  // The thumb follows the replay again.
  tab.press("p")
  wait_for_beat(2)
  expect is_at(tab, 18)
}

// All that can be pressed, but only one cell in each row.
const controls = "main :is(input, select, button, .cell[id$='-3'])"

// This finds the controls on the page, so it covers any that are added.
test "whatever control a scroll starts on, it changes nothing in the egg, its settings or a replay" {
  set_time_limit(240s)
  tab = open_on(life_of(Tune.strut.egg(), 3000))
  tab.resize(390, 740)
  if each(false, true) {
    tab.click("Replay")
    tab.type("Position", "17")
  }

  (screen, save) = (tab.screen(), storage_of(tab))
  var dice = random.new(1), scrolls = 0
  count = tab.count(css(controls))
  for index in 0..count {
    // It's brought toward the middle of the window. The bar stays put, and needs room to swipe
    // down.
    height = tab.bounding_boxes(css(controls))[index].y
    tab.scroll_by("Play", 0.0, if 0.0 < height < 20.0 { 100.0 } else { height - 370.0 })
    (box, top) = (tab.bounding_boxes(css(controls))[index], top_of_page(tab))
    x = box.x + box.width * (0.2 + 0.6 * dice.float())
    y = box.y + box.height / 2.0 - top
    (across, down) = (20.0 * dice.float() - 10.0, if top < -40.0 { 35.0 } else { -35.0 })
    tab.finger_down(css("main"), x, y)
    expect tab.screen() == screen
    tab.finger_move(css("main"), x + across, y + down)
    tab.finger_up()
    expect tab.screen() == screen and storage_of(tab) == save
    if top_of_page(tab) != top { scrolls += 1 }
  }

  expect scrolls == count
}
