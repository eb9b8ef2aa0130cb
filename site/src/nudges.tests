// Nudging a row, from the buttons to the save and the replay. Beats and cells count from 1.
import test_tabs { BrowserTab, css, open_tab }
import ./helpers {
  NoSpeakers, cells, chalked, copy_from, first_tune, open_page, open_tune, play_beats, play_to_beat,
  saved_in, storage_of, wait_beats, wait_for_beat,
}
import ./hens { Hen }
import ./speakers { Speakers }

with test_tabs, Speakers = NoSpeakers {}

// The numbers of the cells in one row that match a selector.
fn row(tab: BrowserTab, hen: Hen, selector: Str = " .scribble") -> List<Int> {
  numbers = hen.row().map(cell => cell.step + 1)
  numbers.filter(number => tab.count(css("#cell-{hen.name}-{number}{selector}")) > 0)
}

fn is_coming(tab: BrowserTab, column: Int, hen: Hen, call: Str) -> Bool {
  tab.count(css("#coming-{column} .call-{call}[data-hen={hen.name}]")) == 1
}

test "a nudge moves one row's chalk round its ends, and is saved" {
  tab = open_tune("Squabble")
  before = chalked(tab)
  expect row(tab, :dot) == [2, 5, 7]
  tab.click("Nudge Dot right")
  expect row(tab, :dot) == [1, 3, 6]
  tab.double_click("Nudge Dot left")
  expect row(tab, :dot) == [1, 4, 6]

  // These tabs have no speakers, so the page would say so if it had tried to make a sound.
  expect tab.count(css(".sounding, .alert")) == 0 and tab.is_visible("Play")
  tab.reload()
  expect chalked(tab) == before.replace("Dot 2, Dot 5, Dot 7", "Dot 1, Dot 4, Dot 6")
}

test "a nudge calls off a clash" {
  set_time_limit(120s)
  tab = open_tune("Morning strut")
  play_beats(tab, 17)
  expect tab.texts(css("#cell-dot-4-count, #cell-olive-9-count")) == ["1", "1"]
  tab.click("Nudge Dot left")
  expect row(tab, :dot) == [3] and cells(tab, ".trembling") == "Iris 8, Bertha 1"
  expect tab.texts(css(".countdown")) == ["2", "2"]
  play_beats(tab, 9)
  expect cells(tab, ".cracked") == "Pip 5, Mabel 2, Iris 8"
  expect saved_in(tab).restore_life().cracks() == [(19, 1), (22, 2), (25, 3)]
}

test "a nudge leaves a crack where it is, and that growls while it has chalk" {
  set_time_limit(120s)
  tab = open_tune("Morning strut")
  play_beats(tab, 26)
  expect row(tab, :dot) == [4] and row(tab, :dot, selector: ".cracked") == [4]
  tab.click("Nudge Dot right")
  expect row(tab, :dot) == [5] and row(tab, :dot, selector: ".cracked") == [4]
  expect is_coming(tab, 32 - 26, :dot, "rest") and is_coming(tab, 33 - 26, :dot, "cluck")
  tab.click("Nudge Dot left")
  expect is_coming(tab, 32 - 26, :dot, "growl") and is_coming(tab, 33 - 26, :dot, "rest")
}

// Presses Play and watches fifteen beats, and returns those on which a cell sounded.
fn watch(tab: BrowserTab, after_beat: fn(Int)) -> List<Int> {
  var heard = List<Int>()
  tab.click("Play")
  for beat in 1..=15 {
    if beat == 1 { wait_for_beat(1) } else { wait_beats(1) }
    if tab.count(css(".sounding")) > 0 { heard.push(beat) }
    after_beat(beat)
  }

  tab.click("Pause")
  heard
}

fn is_locked(tab: BrowserTab) -> Bool {
  Hen.all.all(hen => ["left", "right"].all(side => tab.is_disabled("Nudge {hen.title} {side}")))
}

test "nudges in play are heard, and are replayed here or from a link" {
  set_time_limit(120s)
  own = open_tune("Clean shell")
  own.press_in("Bertha 1", "enter")
  played = watch(own, beat => if beat is 2 | 8 { own.click("Nudge Bertha right") })
  expect played == [1, 8, 9, 15] and not is_locked(own)

  is_from_link = each(false, true)
  tab = if is_from_link { open_page(address: copy_from(own), browser: "visitor") } else { own }
  if not is_from_link { tab.click("Replay") }
  for position in reverse 0..=15 {
    tab.type("Position", "{position}")
    expect row(tab, :bertha) == [if position < 2 { 1 } else if position < 8 { 2 } else { 3 }]
  }

  for key in ["shift+left", "shift+right"] {
    tab.press_in("Bertha 1", key)
    expect chalked(tab) == "Bertha 1" and tab.is_focused("Bertha 1")
  }

  expect tab.is_visible("A replay can't be chalked. Go back, or carry on from here.")
  expect is_locked(tab) and watch(tab, _ => {}) == played
}

test "Shift and an arrow nudge the hatchling's row, and the focus stays" {
  set_time_limit(120s)
  tab = open_tune("Squabble")
  play_beats(tab, 40)
  expect tab.is_visible("Hatched") and row(tab, :bertha) == [1, 4, 6]
  tab.press_in("Bertha 2", "shift+left")
  expect row(tab, :bertha) == [3, 5, 6] and row(tab, :bertha, selector: ".cracked") == [4, 6]
  expect tab.is_focused("Bertha 2")
  songs = [41, 42, 43, 44, 45, 46].filter(beat => is_coming(tab, beat - 40, :bertha, "song"))
  expect songs == [41, 42, 45]
  tab.press("shift+right")
  expect row(tab, :bertha) == [1, 4, 6] and tab.is_focused("Bertha 2")
}

test "a held arrow goes on nudging, and Shift with up or down still moves the focus" {
  tab = open_tab("/")
  tab.focus("Pip 1")
  for key in ["shift", "right"] { tab.key_down(key) }
  tab.key_repeat("right")
  for key in ["right", "shift"] { tab.key_up(key) }
  tab.press("shift+down")
  expect chalked(tab) == first_tune.replace("Pip 5", "Pip 2") and tab.is_focused("Dot 1")
}

test "nudges don't change a full row or an empty one, and every quick press counts" {
  set_time_limit(120s)
  tab = open_tune("Clean shell")
  for label in ["Pip 1", "Pip 2", "Pip 3", "Pip 4", "Pip 5", "Iris 1"] {
    tab.press_in(label, "enter")
  }

  (before, save) = (chalked(tab), storage_of(tab))
  for label in ["Pip left", "Pip right", "Dot left", "Dot right"] {
    tab.click("Nudge {label}")
    expect chalked(tab) == before and storage_of(tab) == save
  }

  for _ in 0..11 { tab.click("Nudge Iris right") }
  expect row(tab, :iris) == [1]
  tab.click("Nudge Iris right")
  expect row(tab, :iris) == [2]
}

test "chalk that's nudged in too late for a warning waits, says why, and cracks nothing" {
  tab = open_page()
  play_to_beat(tab, 2)

  // Dot now reaches her chalk on beat 5, as Pip does hers.
  tab.click("Nudge Dot right")
  expect chalked(tab) == first_tune.replace("Dot 4", "Dot 5")
  expect cells(tab, ".faint") == "Dot 5" and cells(tab, ".trembling") == ""
  expect tab.is_visible("Faint chalk waits a lap: it came too late to warn of a clash.")
  wait_beats(3)
  expect cells(tab, ".sounding") == "Pip 5" and cells(tab, ".cracked") == ""
}
