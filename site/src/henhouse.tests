import json
import random
import test_tabs { css, open_blank_tab, open_tab, role, wait }
import ./helpers {
  NoSpeakers, are_just, cells, chalked, first_tune, lullaby, play_beats, play_to_beat, slot_key,
  wait_for_beat,
}
import ./hens { Hen }
import ./saving { Saved }
import ./sequencer { Scene }
import ./settings { Settings }
import ./speakers { Speakers }
import ./tunes { Tune }

with test_tabs, Speakers = NoSpeakers {}

test "a reload keeps the chalk, the cracks, the warnings and the choices, and waits for Play" {
  tab = open_tab("/")
  tab.type("Pip's voice", "Bell")
  tab.click("Pip 5")
  play_to_beat(tab, 18)
  tab.reload()
  wait(2s)
  expect "Pip 5, {chalked(tab)}" == first_tune and cells(tab, ".cracked") == "Dot 4"
  expect cells(tab, ".trembling") == "Mabel 2, Iris 8, Rosie 6, Bertha 1"
  expect tab.value("Pip's voice") == "bell" and tab.is_visible("Play")
}

test "an idle tab doesn't save over the one that's being used" {
  (idle, busy) = (open_tab("/"), open_tab("/"))
  busy.click("Pip 3")
  idle.hide()
  wait(1s)
  busy.reload()
  expect busy.is_checked("Pip 3")
}

test "going back to an old tab doesn't throw away what was made in a newer one" {
  (older, newer) = (open_tab("/"), open_tab("/"))
  newer.click("Pip 3")
  newer.close()
  older.type("Volume", "50")
  older.reload()
  expect older.is_checked("Pip 3") and older.value("Volume") == "50"
}

type Deed = press | nudge | turn_down | play_a_beat | lay | look_away | reload

// Tabs are slow to open, so this draws a few long sessions.
test "whichever tab each thing is done in, they all show the one egg" {
  set_time_limit(120s)
  tabs = [open_tab("/"), open_tab("/"), open_tab("/")]
  var model = Tune.strut.egg(), volume = 80, dice = random.new(each(1, 2, 3))
  var deeds = Deed.all.flat_map(deed => [deed, deed, deed])
  dice.shuffle(edit deeds)
  for deed in deeds {
    tab = tabs[dice.below(3)]
    match deed {
      :press => {
        hen = Hen.all[dice.below(Hen.all.size)]
        cell = hen.cell_on(model.next_beat)
        tab.press_in("{hen.title} {cell.step + 1}", "enter")
        model.mark(cell, not model.chalked.has(cell))
      }
      :nudge => {
        hen = Hen.all[dice.below(Hen.all.size)]
        tab.click("Nudge {hen.title} left")
        model.nudge(hen, :left)
      }
      :turn_down => {
        volume -= 5
        tab.type("Volume", "{volume}")
      }
      :play_a_beat => {
        play_beats(tab, 1)
        _ = model.step()
      }
      :lay => {
        helpers.lay(tab, "Squabble")
        model = Tune.squabble.egg()
      }
      :look_away => {
        tab.hide()
        tab.show()
      }
      :reload => tab.reload()
    }

    for other in tabs {
      expect are_just(other, " .scribble", cell => model.chalked.has(cell))
      expect are_just(other, ".cracked", cell => model.cracked.has(cell))
      expect are_just(other, ".trembling", cell => model.beats_to_clash(cell) is not none)
      expect other.value("Volume") == "{volume}"
    }
  }
}

test "a tab that slept through a save catches up as it wakes" {
  tab = open_tab("/")
  tab.hide()
  newer = Saved(Scene { egg: Tune.lullaby.egg(), settings: Settings {} })
  tab.store(:unsent, slot_key, json.encode(newer), is_heard: false)
  tab.show()
  tab.click("Pip 3")
  tab.reload()
  expect chalked(tab) == "Pip 3, {lullaby}"
}

test "a tab plays on while another watches, and stops when that one takes a turn" {
  first = open_tab("/")
  first.click("Play")
  second = open_tab("/")
  wait_for_beat(4)
  expect cells(first, ".sounding") == "Dot 4" and second.is_visible("Play")
  play_to_beat(second, 2)
  expect cells(second, ".sounding") == "Rosie 6" and first.is_visible("Play")
}

test "late chalk from another tab cracks nothing in one that's about to play its first beat" {
  (starting, other) = (open_tab("/"), open_tab("/"))
  starting.set_frame_rate(1)
  starting.click("Play")

  // These would clash on the first beat, the second and the fourth. Any change by hand pauses it.
  cell = each("Pip 1", "Pip 2", "Pip 4")
  other.press_in(cell, "enter")
  expect starting.is_checked(cell) and starting.count(css(".hopping")) == 0
  wait(3s)
  expect cells(starting, ".cracked") == "" and starting.is_visible("Play")
}

test "an egg that an earlier version saved is carried on" {
  tab = open_blank_tab()
  text = """
    \{"chalked":[\{"hen":"dot","step":3}],"cracked":[\{"hen":"iris","step":7}],"next_beat":19,
    "warmth":20,"settings":\{"scale":"blues","tonic":"c","tempo":150,"volume":80,
    "voices":["peep","cluck","cluck","banjo","cluck","coo","cluck"]}}
    """
  tab.store(:local, slot_key, text)
  tab.visit("/")
  tab.click("Pip 3")
  tab.reload()
  expect chalked(tab) == "Pip 3, Dot 4" and cells(tab, ".cracked") == "Iris 8"
  expect tab.value("Scale") == "blues" and tab.browser_messages().is_empty()
}

test "a save that has been damaged gives way to the first tune" {
  tab = open_tab("/")
  tab.click("Pip 3")
  text = tab.stored(:unsent, slot_key) else panic("nothing was saved")
  (good, bad) = each(
    (`"step":2`, `"step":99`),
    (`"tempo":150`, `"tempo":0`),
    (`"waiting":[]`, `"waiting":[{"hen":"pip","step":0}]`),
    ("[", ""),
  )

  tab.store(:unsent, slot_key, text.replace(good, bad))
  tab.reload()
  expect chalked(tab) == first_tune
}

test "whatever goes wrong with the save, the egg on the screen is kept" {
  tab = open_tab("/")
  tab.click("Pip 2")
  mishap = each("full", "erased", "damaged")
  tab.set_storage_full(mishap == "full")
  tab.click("Pip 3")
  if mishap == "erased" { tab.store(:unsent, slot_key, none) }
  if mishap == "damaged" { tab.store(:unsent, slot_key, "[") }
  tab.hide()
  tab.show()
  expect chalked(tab) == "Pip 2, Pip 3, {first_tune}"
}

test "a browser that can't make sound says so" {
  tab = open_tab("/")
  tab.click("Play")
  expect tab.has_text(role(:alert), "The hens are miming")
}
