// Several windows on one egg, first as they hear of each other's saves at once, and then late.
import json
import random
import test_tabs { BrowserTab, css, open_tab, wait }
import ./helpers {
  NoSpeakers, are_just, carry_on_from, cells, chalked, copy_from, lay, life_in, life_length,
  lullaby, open_on, open_page, play_beats, play_to_beat, slot_key, storage_of, wait_beats,
  wait_for_beat,
}
import ./hens { Hen }
import ./saving { Saved }
import ./sequencer { Scene }
import ./sessions { life_of }
import ./settings { Settings }
import ./speakers { Speakers }
import ./tunes { Tune }

with test_tabs, Speakers = NoSpeakers {}

test "an idle tab doesn't save over the one that's being used" {
  (idle, busy) = (open_tab("/"), open_tab("/"))
  busy.click("Pip 3")
  idle.hide()
  wait(1s)
  busy.reload()
  expect busy.is_checked("Pip 3")
}

test "going back to an old tab doesn't throw away what was made in a newer one" {
  (older, newer) = (open_tab("/"), open_tab("/"))
  newer.click("Pip 3")
  newer.close()
  older.type("Volume", "50")
  older.reload()
  expect older.is_checked("Pip 3") and older.value("Volume") == "50"
}

test "a tab plays on while another watches, and stops when that one takes a turn" {
  first = open_tab("/")
  first.click("Play")
  second = open_tab("/")
  wait_for_beat(4)
  expect cells(first, ".sounding") == "Dot 4" and second.is_visible("Play")
  play_to_beat(second, 2)
  expect cells(second, ".sounding") == "Rosie 6" and first.is_visible("Play")
}

test "late chalk from another tab cracks nothing in one that's about to play its first beat" {
  (starting, other) = (open_tab("/"), open_tab("/"))
  starting.set_frame_rate(1)
  starting.click("Play")

  // These would clash on the first beat, the second and the fourth. Any change by hand pauses it.
  cell = each("Pip 1", "Pip 2", "Pip 4")
  other.press_in(cell, "enter")
  expect starting.is_checked(cell) and starting.count(css(".hopping")) == 0
  wait(3s)
  expect cells(starting, ".cracked") == "" and starting.is_visible("Play")
}

test "a replay and another window's tune don't disturb each other" {
  set_time_limit(120s)
  first = open_on(life_of(Tune.strut.egg(), 26))
  second = open_page()
  first.click("Replay")
  second.click("Pip 1")
  second.click("Play")
  wait(2s)
  first.type("Volume", "30")
  wait(2s)
  expect first.is_visible("Pause") and second.is_visible("Pause")
  first.type("Volume", "80")
  wait(7s)
  expect life_length(first) == "26 of 26" and not first.is_checked("Pip 1")
  first.click("Back to my egg")
  wait(1s)
  expect first.is_checked("Pip 1") and life_length(first) == life_length(second)
  expect first.is_visible("Play") and second.is_visible("Pause")
}

test "other windows take up an egg that's carried on, and one that's replaying does so later" {
  tab = open_on(life_of(Tune.strut.egg(), 26))
  (playing, replaying) = (open_tab("/"), open_tab("/"))
  for other in [tab, replaying] { other.click("Replay") }
  playing.click("Play")
  wait(1s)
  carry_on_from(tab, 18)
  wait(1s)
  expect playing.is_visible("Play") and life_length(playing) == "18 beats"
  expect cells(playing, ".cracked") == "Dot 4" and replaying.is_visible("Pause")
  replaying.click("Back to my egg")
  expect life_length(replaying) == "18 beats"
}

type Turn = press | nudge | turn_down | play_a_beat | lay | look_away | reload

// Tabs are slow to open, so this draws a few long sessions.
test "whichever tab each thing is done in, they all show the one egg" {
  set_time_limit(120s)
  tabs = [open_tab("/"), open_tab("/"), open_tab("/")]
  var model = Tune.strut.egg(), volume = 80, dice = random.new(each(1, 2, 3))
  var turns = Turn.all.flat_map(turn => [turn, turn, turn])
  dice.shuffle(edit turns)
  for turn in turns {
    tab = tabs[dice.below(3)]
    match turn {
      :press => {
        hen = Hen.all[dice.below(Hen.all.size)]
        cell = hen.cell_on(model.next_beat)
        tab.press_in("{hen.title} {cell.step + 1}", "enter")
        model.mark(cell, not model.chalked.has(cell))
      }
      :nudge => {
        hen = Hen.all[dice.below(Hen.all.size)]
        tab.click("Nudge {hen.title} left")
        model.nudge(hen, :left)
      }
      :turn_down => {
        volume -= 5
        tab.type("Volume", "{volume}")
      }
      :play_a_beat => {
        play_beats(tab, 1)
        _ = model.step()
      }
      :lay => {
        lay(tab, "Squabble")
        model = Tune.squabble.egg()
      }
      :look_away => {
        tab.hide()
        tab.show()
      }
      :reload => tab.reload()
    }

    for other in tabs {
      expect are_just(other, " .scribble", cell => model.chalked.has(cell))
      expect are_just(other, ".cracked", cell => model.cracked.has(cell))
      expect are_just(other, ".trembling", cell => model.beats_to_clash(cell) is not none)
      expect other.value("Volume") == "{volume}"
    }
  }
}

test "a tab that slept through a save catches up as it wakes" {
  tab = open_tab("/")
  tab.hide()
  newer = Saved(Scene { egg: Tune.lullaby.egg(), settings: Settings {} })
  tab.store(:unsent, slot_key, json.encode(newer), is_heard: false)
  tab.show()
  tab.click("Pip 3")
  tab.reload()
  expect chalked(tab) == "Pip 3, {lullaby}"
}

test "a tab that slept through a save in mid-tune takes it up, and saves no beat over it" {
  tab = open_tab("/")
  tab.click("Play")
  wait(1s)
  newer = Saved(Scene { egg: Tune.lullaby.egg(), settings: Settings {} })
  tab.store(:unsent, slot_key, json.encode(newer), is_heard: false)
  wait(1s)
  expect chalked(tab) == lullaby and life_length(tab) == "0 beats" and tab.is_visible("Play")
  tab.reload()
  expect chalked(tab) == lullaby and life_length(tab) == "0 beats" and cells(tab, ".cracked") == ""
}

// Each window of a browser has its own copy of the storage, which hears late of the others' writes.
// A test's tabs hear at once, so these are in two browsers, and `settled` is what both have heard.
data Pair { tabs: List<BrowserTab>, settled: Map<Text, Text> = Map() }

fn open_pair() -> Pair {
  Pair { tabs: [open_page(browser: "first"), open_page(browser: "second")] }
}

// Lets all the writes arrive. Where both windows have written one key, `last` has the last word.
fn Pair.settle(edit self, last: Int) {
  before = copy @settled
  for tab in [@tabs[1 - last], @tabs[last]] {
    own = storage_of(tab)
    @settled.retain((key, _) => own.has(key) or not before.has(key))
    for key, text in own {
      if before.get(key) != text { @settled[key] = text }
    }
  }

  for tab in @tabs {
    own = storage_of(tab)
    for key in @settled.keys() + own.keys() {
      if own.get(key) != @settled.get(key) { tab.store(:unsent, key, @settled.get(key)) }
    }
  }
}

test "a press counts, though the window that's playing saves a beat before it hears of it" {
  var pair = open_pair()
  (playing, pressed) = (pair.tabs[0], pair.tabs[1])
  play_to_beat(playing, 2)
  pair.settle(0)
  pressed.click("Bertha 3")
  wait_beats(1)
  pair.settle(0)
  for tab in pair.tabs {
    expect tab.is_checked("Bertha 3") and life_length(tab) == "2 beats" and tab.is_visible("Play")
  }
}

test "a new life wins over another window's beats, as any change by hand does" {
  set_time_limit(120s)
  full = life_of(Tune.strut.egg(), 3000)
  var pair = Pair { tabs: [open_on(full, browser: "first"), open_on(full, browser: "second")] }
  (playing, asked) = (pair.tabs[0], pair.tabs[1])
  play_to_beat(playing, 2)
  pair.settle(0)
  for button in ["Start a new life", "Start it"] { asked.click(button) }
  wanted = work_in(asked)
  wait_beats(2)
  pair.settle(0)
  for tab in pair.tabs {
    expect work_in(tab) == wanted and life_length(tab) == "0 beats" and tab.is_visible("Play")
  }
}

test "a Play that's yet to start outlasts another window's beats, unless they spring a clash on it" {
  set_time_limit(120s)
  var pair = open_pair()
  (playing, starting) = (pair.tabs[0], pair.tabs[1])
  play_beats(playing, 1)
  pair.settle(0)

  // The first clash is on beat 18.
  (beats, button) = each((14, "Pause"), (15, "Play"))
  play_beats(playing, beats - 1)
  starting.set_frame_rate(1)
  starting.click("Play")
  pair.settle(0)
  expect life_length(starting) == "{beats} beats" and starting.texts(css("#play")) == [button]
}

// A link holds the egg, its settings and its life. Only the volume is left out.
fn work_in(tab: BrowserTab) -> Text {
  link = copy_from(tab)
  expect life_in(link).could_be_lived()
  "{link} {tab.value("Volume")}"
}

type Deed = nothing | press | nudge | choose | turn_down | lay | carry_on

fn do_by_hand(tab: BrowserTab, deed: Deed, edit dice: random.Rng) {
  match deed {
    :nothing => {}
    :press => tab.press_in("Iris {1 + dice.below(11)}", "enter")
    :nudge => tab.click("Nudge Dot right")
    :choose => tab.type("Key", if tab.value("Key") == "d" { "E" } else { "D" })
    :turn_down => tab.type("Volume", if tab.value("Volume") == "20" { "25" } else { "20" })
    :lay => lay(tab, Tune.all[dice.below(3)].title)
    :carry_on => {
      tab.click("Replay")
      carry_on_from(tab, 1)
    }
  }
}

// In each round, one window only plays, and neither hears from the other until the end.
test "however late a window hears, its beats undo nothing, and both end on one egg and life" {
  set_time_limit(180s)
  var pair = open_pair(), dice = random.new(each(1, 2, 3))
  var deeds = Deed.all.flat_map(deed => [deed, deed])
  dice.shuffle(edit deeds)
  for deed in deeds {
    side = dice.below(2)
    (player, worker) = (pair.tabs[side], pair.tabs[1 - side])
    play_beats(player, 2)
    pair.settle(side)

    (unheard, played_on) = (1 + dice.below(3), dice.below(4))
    do_by_hand(worker, deed, edit dice)
    if played_on > 0 { play_beats(worker, played_on) }
    play_to_beat(player, unheard)
    if deed == :nothing { player.click("Pause") }

    // Without a change by hand there's just one tune, and no beat of it may be lost.
    wanted = work_in(if deed == :nothing and unheard > played_on { player } else { worker })
    pair.settle(dice.below(2))
    reloaded = pair.tabs[dice.below(2)]
    if dice.below(3) == 0 { reloaded.reload() }

    for tab in pair.tabs { expect work_in(tab) == wanted and tab.is_visible("Play") }
  }
}
