import test_tabs { BrowserTab, css, wait }
import ./helpers { NoSpeakers, cells, open_page, open_tune, play_to_beat, wait_beats }
import ./speakers { Speakers }

with test_tabs, Speakers = NoSpeakers {}

// In the first tune, Dot meets Olive on beat 18, and Iris meets Bertha on beat 19.
test "cells tremble for four beats, and then the hens squawk and one cell cracks" {
  tab = open_page()
  play_to_beat(tab, 13)
  expect cells(tab, ".trembling") == ""
  wait_beats(1)
  expect cells(tab, ".trembling") == "Dot 4, Olive 9"
  expect tab.texts(css(".countdown")) == ["4", "4"]
  wait_beats(3)
  expect cells(tab, ".trembling") == "Dot 4, Olive 9, Iris 8, Bertha 1"
  expect tab.texts(css(".countdown")) == ["1", "1", "2", "2"] and cells(tab, ".cracked") == ""
  wait_beats(1)
  expect cells(tab, ".sounding") == "Dot 4, Olive 9" and tab.count(css(".board .pose-squawk")) == 2
  expect cells(tab, ".cracked") == "Dot 4"
}

test "a quick hand saves them, and the beat goes on in time" {
  set_time_limit(120s)
  tab = open_page()
  play_to_beat(tab, 17)
  tab.click("Olive 9")
  expect cells(tab, ".trembling") == "Iris 8, Bertha 1"
  wait_beats(1)
  expect cells(tab, ".sounding") == "Dot 4" and cells(tab, ".cracked") == ""
}

test "chalk that's put right in a hen's way trembles at once, but only while it's paused" {
  tab = open_page()
  play_to_beat(tab, 1)
  is_paused = each(false, true)
  if is_paused { tab.click("Pause") }
  tab.click("Pip 2")
  expect cells(tab, ".trembling") == (if is_paused { "Pip 2, Mabel 2" } else { "" })
}

// Pip 4 is the only chalk, and she's one beat from it. So chalk on Dot 4 would be late.
fn open_just_before_pip_sits() -> BrowserTab {
  tab = open_tune("Clean shell")
  tab.press_in("Pip 4", "enter")
  play_to_beat(tab, 3)
  tab
}

test "chalk that comes too late for a warning cracks nothing" {
  tab = open_just_before_pip_sits()
  tab.press_in("Dot 4", "enter")
  wait_beats(1)
  expect cells(tab, ".cracked") == "" and cells(tab, ".sounding") == "Pip 4"
}

test "a wait outlasts a pause and a reload, but chalk that's made again in the pause is ordinary" {
  tab = open_just_before_pip_sits()
  tab.press_in("Dot 4", "enter")
  tab.click("Pause")
  tab.reload()
  expect cells(tab, ".faint") == "Dot 4"
  (presses, counts, sounding, cracked) =
    each((0, "", "Pip 4", ""), (2, "1 1", "Pip 4, Dot 4", "Pip 4"))

  for _ in 0..presses { tab.press_in("Dot 4", "enter") }
  expect tab.texts(css(".countdown")).join(" ") == counts
  play_to_beat(tab, 1)
  expect cells(tab, ".sounding") == sounding and cells(tab, ".cracked") == cracked
}

const why = "Faint chalk waits a lap: it came too late to warn of a clash."

test "waiting chalk is faint, is explained, and is left out of the next beats until its second lap" {
  tab = open_just_before_pip_sits()
  expect tab.count(css(".waiting-note *")) == 0
  tab.press_in("Dot 4", "enter")
  expect cells(tab, ".faint") == "Dot 4" and cells(tab, ".trembling") == ""
  expect tab.is_checked("Dot 4") and tab.is_visible("No clash")
  expect tab.attribute("Dot 4", "aria-description")?.starts_with("waiting a lap") == true
  expect tab.texts(css("[aria-live].waiting-note *")) == ["Dot 4 is waiting.", why]

  // Dot comes by on the first of those beats, the eighth and the fifteenth.
  dots = [1, 8, 15].map(beat => tab.count(css("#coming-{beat} .call-cluck[data-hen=dot]")))
  expect dots == [0, 1, 1]

  wait_beats(1)
  expect cells(tab, ".faint") == "" and tab.attribute("Dot 4", "aria-description") == ""
  expect cells(tab, ".firming") == "Dot 4"
  expect tab.texts(css(".waiting-note *")) == [why]
  wait(3s)
  expect tab.count(css(".waiting-note *")) == 0
}

test "the note stays for as long as a pause keeps the chalk waiting" {
  tab = open_just_before_pip_sits()
  tab.press_in("Dot 4", "enter")
  tab.click("Pause")
  wait(10s)
  expect tab.is_visible(why)
}
