// Two windows on one egg, when they're slow to hear of each other's saves.
import json
import random
import test_tabs { BrowserTab, css, open_tab, wait }
import ./helpers {
  NoSpeakers, cells, chalked, copy_from, lay, life_in, life_length, lullaby, open_on, open_page,
  play_beats, play_to_beat, slot_key, storage_of, wait_beats,
}
import ./saving { Saved }
import ./sequencer { Scene }
import ./sessions { life_of }
import ./settings { Settings }
import ./speakers { Speakers }
import ./tunes { Tune }

with test_tabs, Speakers = NoSpeakers {}

test "a tab that slept through a save in mid-tune takes it up, and saves no beat over it" {
  tab = open_tab("/")
  tab.click("Play")
  wait(1s)
  newer = Saved(Scene { egg: Tune.lullaby.egg(), settings: Settings {} })
  tab.store(:unsent, slot_key, json.encode(newer), is_heard: false)
  wait(1s)
  expect chalked(tab) == lullaby and life_length(tab) == "0 beats" and tab.is_visible("Play")
  tab.reload()
  expect chalked(tab) == lullaby and life_length(tab) == "0 beats" and cells(tab, ".cracked") == ""
}

// Each window of a browser has its own copy of the storage, which hears late of the others' writes.
// A test's tabs hear at once, so these are in two browsers, and `settled` is what both have heard.
data Pair { tabs: List<BrowserTab>, settled: Map<Text, Text> = Map() }

fn open_pair() -> Pair {
  Pair { tabs: [open_page(browser: "first"), open_page(browser: "second")] }
}

// Lets all the writes arrive. Where both windows have written one key, `last` has the last word.
fn Pair.settle(edit self, last: Int) {
  before = copy @settled
  for tab in [@tabs[1 - last], @tabs[last]] {
    own = storage_of(tab)
    @settled.retain((key, _) => own.has(key) or not before.has(key))
    for key, text in own {
      if before.get(key) != text { @settled[key] = text }
    }
  }

  for tab in @tabs {
    own = storage_of(tab)
    for key in @settled.keys() + own.keys() {
      if own.get(key) != @settled.get(key) { tab.store(:unsent, key, @settled.get(key)) }
    }
  }
}

test "a press counts, though the window that's playing saves a beat before it hears of it" {
  var pair = open_pair()
  (playing, pressed) = (pair.tabs[0], pair.tabs[1])
  play_to_beat(playing, 2)
  pair.settle(0)
  pressed.click("Bertha 3")
  wait_beats(1)
  pair.settle(0)
  for tab in pair.tabs {
    expect tab.is_checked("Bertha 3") and life_length(tab) == "2 beats" and tab.is_visible("Play")
  }
}

test "a new life wins over another window's beats, as any change by hand does" {
  set_time_limit(120s)
  full = life_of(Tune.strut.egg(), 3000)
  var pair = Pair { tabs: [open_on(full, browser: "first"), open_on(full, browser: "second")] }
  (playing, asked) = (pair.tabs[0], pair.tabs[1])
  play_to_beat(playing, 2)
  pair.settle(0)
  for button in ["Start a new life", "Start it"] { asked.click(button) }
  wanted = work_in(asked)
  wait_beats(2)
  pair.settle(0)
  for tab in pair.tabs {
    expect work_in(tab) == wanted and life_length(tab) == "0 beats" and tab.is_visible("Play")
  }
}

test "a Play that's yet to start outlasts another window's beats, unless they spring a clash on it" {
  set_time_limit(120s)
  var pair = open_pair()
  (playing, starting) = (pair.tabs[0], pair.tabs[1])
  play_beats(playing, 1)
  pair.settle(0)

  // The first clash is on beat 18.
  (beats, button) = each((14, "Pause"), (15, "Play"))
  play_beats(playing, beats - 1)
  starting.set_frame_rate(1)
  starting.click("Play")
  pair.settle(0)
  expect life_length(starting) == "{beats} beats" and starting.texts(css("#play")) == [button]
}

// A link holds the egg, its settings and its life. Only the volume is left out.
fn work_in(tab: BrowserTab) -> Text {
  link = copy_from(tab)
  expect life_in(link).could_be_lived()
  "{link} {tab.value("Volume")}"
}

type Deed = nothing | press | nudge | choose | turn_down | lay | carry_on

fn do_by_hand(tab: BrowserTab, deed: Deed, edit dice: random.Rng) {
  match deed {
    :nothing => {}
    :press => tab.press_in("Iris {1 + dice.below(11)}", "enter")
    :nudge => tab.click("Nudge Dot right")
    :choose => tab.type("Key", if tab.value("Key") == "d" { "E" } else { "D" })
    :turn_down => tab.type("Volume", if tab.value("Volume") == "20" { "25" } else { "20" })
    :lay => lay(tab, Tune.all[dice.below(3)].title)
    :carry_on => {
      tab.click("Replay")
      tab.type("Position", "1")
      for button in ["Carry on from here", "Carry on"] { tab.click(button) }
    }
  }
}

// In each round, one window only plays, and neither hears from the other until the end.
test "however late a window hears, its beats undo nothing, and both end on one egg and life" {
  set_time_limit(180s)
  var pair = open_pair(), dice = random.new(each(1, 2, 3))
  var deeds = Deed.all.flat_map(deed => [deed, deed])
  dice.shuffle(edit deeds)
  for deed in deeds {
    side = dice.below(2)
    (player, worker) = (pair.tabs[side], pair.tabs[1 - side])
    play_beats(player, 2)
    pair.settle(side)

    (unheard, played_on) = (1 + dice.below(3), dice.below(4))
    do_by_hand(worker, deed, edit dice)
    if played_on > 0 { play_beats(worker, played_on) }
    play_to_beat(player, unheard)
    if deed == :nothing { player.click("Pause") }

    // Without a change by hand there's just one tune, and no beat of it may be lost.
    wanted = work_in(if deed == :nothing and unheard > played_on { player } else { worker })
    pair.settle(dice.below(2))
    reloaded = pair.tabs[dice.below(2)]
    if dice.below(3) == 0 { reloaded.reload() }

    for tab in pair.tabs { expect work_in(tab) == wanted and tab.is_visible("Play") }
  }
}
