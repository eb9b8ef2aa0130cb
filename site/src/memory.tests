import test_tabs { BrowserTab, css, open_tab, wait }
import ./helpers {
  NoSpeakers, carry_on_from, cells, chalked, copy_from, first_tune, four_cracks, lay, life_length,
  open_on, open_page, open_tune, play_beats, play_to_beat, saved_in, slide, storage_of, wait_beats,
  wait_for_beat,
}
import ./hens { Hen }
import ./sessions { life_of }
import ./speakers { Speakers }
import ./tunes { Tune }

with test_tabs, Speakers = NoSpeakers {}

test "the beats are remembered and saved, in every tab, until a new egg is laid" {
  (tab, other) = (open_page(), open_page())
  expect life_length(tab) == "0 beats"
  play_beats(tab, 3)
  tab.reload()
  expect life_length(tab) == "3 beats" and life_length(other) == "3 beats"

  play_beats(other, 2)
  expect saved_in(tab).restore_life() == life_of(Tune.strut.egg(), 5)
  lay(tab, "Morning strut")
  expect life_length(tab) == "0 beats" and life_length(other) == "0 beats"
}

const full = "The life is full. The egg plays on, unremembered."

test "the page says when the life is full, and the egg plays on" {
  tab = open_on(life_of(Tune.strut.egg(), 2998))
  play_beats(tab, 1)
  expect not tab.is_visible(full)
  play_beats(tab, 3)
  tab.reload()
  expect tab.is_visible(full)
    and life_length(tab) == "3,000 beats"
    and saved_in(tab).next_beat == 3002
}

fn warmth_in(tab: BrowserTab) -> Text? { tab.attribute(css(".tube"), "aria-valuenow") }

fn has_marks(tab: BrowserTab, labels: [Str]) -> Bool {
  tab.count(css(".track i")) == labels.size
    and labels.all(label => tab.count(css(".track i[aria-label='{label}']")) == 1)
}

test "a replay slides, plays on from there, and leaves the egg as it was" {
  set_time_limit(120s)
  tab = open_page()
  play_beats(tab, 26)
  tab.reload()
  save = storage_of(tab)
  tab.click("Replay")
  expect tab.is_visible("Replaying") and tab.is_visible("Pause")
  expect tab.attribute("Position", "min") == "0" and tab.attribute("Position", "max") == "26"
  expect has_marks(tab, [18, 19, 22, 25].map(beat => "Cracks on beat {beat}").map(it => it[..]))

  slide(tab, 17)
  expect tab.is_visible("Play") and life_length(tab) == "17 of 26"
  expect cells(tab, ".cracked") == "" and warmth_in(tab) == "22"
  expect cells(tab, ".trembling") == "Dot 4, Olive 9, Iris 8, Bertha 1"
  expect tab.texts(css(".countdown")) == ["1", "1", "2", "2"]
  tab.click("Dot 4")
  expect chalked(tab) == first_tune

  play_to_beat(tab, 1)
  expect cells(tab, ".cracked") == "Dot 4"
  wait_beats(1)
  expect cells(tab, ".cracked") == "Dot 4, Iris 8"

  wait(4s)
  expect cells(tab, ".cracked") == four_cracks and life_length(tab) == "26 of 26"
  expect tab.is_visible("Play") and tab.value("Position") == "26"

  slide(tab, 3)
  tab.click("Back to my egg")
  expect cells(tab, ".cracked") == four_cracks and warmth_in(tab) == "23"
  expect tab.is_visible("Play") and storage_of(tab) == save
  play_beats(tab, 1)
  expect saved_in(tab).restore_life() == life_of(Tune.strut.egg(), 27)
}

// Each coming beat's callers, by their initials.
fn forecast(tab: BrowserTab) -> Text {
  columns = List.filled_by(tab.count(css("[id^=coming-]")), index => {
    callers = Hen.all.filter(
      hen => tab.count(css("#coming-{index + 1} [data-hen={hen.name}]:not(.call-rest)")) == 1
    )
    if callers.is_empty() { "." } else { callers.map(hen => hen.title.first_bytes(1)).join("") }
  })

  columns.join(" ")
}

fn replay_late_chalk(is_paused: Bool) -> BrowserTab {
  tab = open_tune("Clean shell")
  tab.press_in("Pip 4", "enter")
  play_to_beat(tab, 3)
  if is_paused { tab.click("Pause") }
  tab.press_in("Dot 4", "enter")
  if is_paused { play_to_beat(tab, 9) } else { wait_beats(9) }
  tab.click("Pause")
  tab.click("Replay")
  tab
}

test "in a replay, late chalk comes at its position, waits, and cracks nothing" {
  set_time_limit(120s)
  tab = replay_late_chalk(false)
  slide(tab, 2)
  expect chalked(tab) == "Pip 4" and forecast(tab) == ". P . . . . P . D ."
  slide(tab, 3)
  expect cells(tab, ".faint") == "Dot 4" and cells(tab, ".trembling") == ""
  slide(tab, each(0, 3))
  tab.click("Play")
  wait(6s)
  expect life_length(tab) == "12 of 12" and cells(tab, ".cracked") == "" and forecast(tab) == ""
}

test "in a replay, chalk from a pause doesn't wait, and cracks as it did" {
  tab = replay_late_chalk(true)
  slide(tab, 3)
  expect cells(tab, ".trembling") == "Pip 4, Dot 4" and tab.texts(css(".countdown")) == ["1", "1"]
  play_to_beat(tab, 1)
  expect life_length(tab) == "4 of 12" and cells(tab, ".cracked") == "Pip 4"
}

test "Replay pauses the egg, Play at the end starts again, and hiding the tab pauses" {
  tab = open_on(life_of(Tune.strut.egg(), 2))
  play_to_beat(tab, 1)
  tab.click("Replay")
  wait_for_beat(3)

  // The last beat is seen like any other.
  expect life_length(tab) == "3 of 3" and tab.count(css(".hopping")) == 7
  wait_beats(1)
  play_to_beat(tab, 1)
  tab.hide()
  tab.show()
  wait(1s)
  expect life_length(tab) == "1 of 3" and tab.is_visible("Play") and saved_in(tab).next_beat == 3
}

test "the keys and the buttons move one beat, and stop at the ends" {
  tab = open_on(life_of(Tune.strut.egg(), 2))
  tab.click("Replay")
  expect tab.is_focused("Position")
  tab.press("right")
  expect life_length(tab) == "1 of 2" and tab.is_visible("Play")
  for (button, positions) in [("One beat on", [2, 2, 2]), ("One beat back", [1, 0, 0])] {
    for position in positions {
      tab.click(button)
      expect life_length(tab) == "{position} of 2"
    }
  }
}

test "the slider follows the mouse and a finger" {
  set_time_limit(120s)
  tab = open_on(life_of(Tune.strut.egg(), 26))
  tab.resize(390, 740)
  tab.click("Replay")
  track = tab.bounding_box("Position")
  for (beat, is_finger) in [(18, false), (22, true)] {
    mark = tab.bounding_box(css("[aria-label='Cracks on beat {beat}']"))
    (x, y) = (mark.x + mark.width / 2.0 - track.x, track.height / 2.0)
    if is_finger {
      tab.finger_down("Position", x, y)
      tab.finger_up()
    } else {
      tab.point_at("Position", x, y)
      tab.pointer_down()
      tab.pointer_up()
    }

    expect life_length(tab) == "{beat} of 26" and tab.is_visible("Play")
  }
}

test "a volume that's chosen in a replay is kept" {
  tab = open_on(life_of(Tune.strut.egg(), 2))
  tab.click("Replay")
  tab.type("Volume", "30")
  slide(tab, 1)
  tab.click("Back to my egg")
  tab.reload()
  expect tab.value("Volume") == "30" and life_length(tab) == "2 beats"
}

const why_locked = "A replay can't be chalked. Go back, or carry on from here."

test "all is locked in a replay but the volume, and pressing a cell says why" {
  tab = open_on(life_of(Tune.strut.egg(), 2))
  locked = Hen.all.map(hen => "{hen.title}'s voice") + ["Scale", "Key", "Tempo", "New egg"]
  tab.click("Replay")
  expect locked.all(label => tab.is_disabled(label)) and tab.is_enabled("Volume")
  for is_by_key in [false, true] {
    wait(5s)
    expect not tab.is_visible(why_locked)
    if is_by_key { tab.press_in("Pip 1", "enter") } else { tab.click("Pip 1") }
    expect tab.is_visible(why_locked) and chalked(tab) == first_tune
  }

  tab.click("Back to my egg")
  expect locked.all(label => tab.is_enabled(label)) and not tab.is_visible(why_locked)
}

test "carrying on asks first, and then the later beats and their cracks are gone" {
  set_time_limit(120s)
  tab = open_on(life_of(Tune.strut.egg(), 26))
  save = storage_of(tab)
  tab.click("Replay")
  slide(tab, 17)
  tab.click("Carry on from here")
  tab.click("Cancel")
  expect life_length(tab) == "17 of 26" and storage_of(tab) == save

  carry_on_from(tab, 17)
  expect life_length(tab) == "17 beats" and cells(tab, ".cracked") == "" and tab.is_focused("Play")
  tab.press_in("Dot 4", "enter")
  play_beats(tab, 9)
  expect cells(tab, ".cracked") == "Pip 5, Mabel 2, Iris 8" and life_length(tab) == "26 beats"
  tab.click("Replay")
  expect has_marks(tab, ["Cracks on beat 19", "Cracks on beat 22", "Cracks on beat 25"])
  slide(tab, 16)
  expect tab.is_checked("Dot 4") and tab.texts(css("#cell-dot-4-count")) == ["2"]
  slide(tab, 17)
  expect not tab.is_checked("Dot 4")
}

test "carrying on from position 0 leaves an egg like one that's newly laid" {
  set_time_limit(120s)
  tab = open_page()
  play_beats(tab, 26)
  tab.click("Replay")
  carry_on_from(tab, 0)
  tab.reload()
  expect chalked(tab) == first_tune
    and cells(tab, ".cracked") == ""
    and life_length(tab) == "0 beats"

  other = open_tab("/", browser: "other")
  lay(other, "Morning strut")
  expect copy_from(tab) == copy_from(other)
}

fn sound_of(tab: BrowserTab) -> Text {
  ["Key", "Tempo", "Bertha's voice", "Volume"].map(label => tab.value(label)).join(" ")
}

test "in a replay the settings come and go as they did, but the volume is the person's own" {
  set_time_limit(120s)
  tab = open_tune("Clean shell")
  tab.type("Tempo", "120")
  tab.press_in("Bertha 1", "enter")
  play_beats(tab, 4, each_one: 500ms)
  wait(10s)
  for (label, choice) in [("Key", "D"), ("Tempo", "60"), ("Bertha's voice", "Bell")] {
    tab.type(label, choice)
  }

  play_beats(tab, 3, each_one: 1s)
  tab.type("Volume", "45")
  tab.click("Replay")
  wait_for_beat(1)
  expect cells(tab, ".sounding") == "Bertha 1" and sound_of(tab) == "c 120 cluck 45"

  // The seventh beat comes 4.5 seconds after the first: three gaps at 120, and three at 60.
  wait(4200ms)
  expect life_length(tab) == "6 of 7"
  wait(300ms)
  expect cells(tab, ".sounding") == "Bertha 1" and sound_of(tab) == "d 60 bell 45"
  tab.type("Volume", "55")
  carry_on_from(tab, 2)
  tab.reload()
  expect sound_of(tab) == "c 120 cluck 55" and life_length(tab) == "2 beats"
}

// The first 2,995 of its 3,010 beats are played beside the page.
test "a full life keeps its last position, and has room again once it's cut back" {
  set_time_limit(120s)
  tab = open_on(life_of(life_of(Tune.strut.egg(), 26).egg_at(26), 2995))
  play_beats(tab, 15)
  tab.click("Bertha 1")
  tab.reload()
  expect tab.is_visible(full)
  tab.click("Replay")
  slide(tab, 3000)
  expect tab.attribute("Position", "max") == "3000" and tab.is_checked("Bertha 1")
  tab.click("Back to my egg")
  expect not tab.is_checked("Bertha 1")

  tab.click("Replay")
  carry_on_from(tab, 2990)
  play_beats(tab, 2)
  expect not tab.is_visible(full) and life_length(tab) == "2,992 beats"
}
