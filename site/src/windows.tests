// Two windows on one egg, when they're slow to hear of each other's saves.
import json
import test_tabs { BrowserTab, css, open_tab, wait }
import ./helpers { NoSpeakers, cells, chalked, slot_key }
import ./saving { Saved }
import ./sequencer { Scene }
import ./settings { Settings }
import ./speakers { Speakers }
import ./tunes { Tune }

with test_tabs, Speakers = NoSpeakers {}

fn length(tab: BrowserTab) -> Text { tab.texts(css("#life b")).join("") }

const lullaby = "Dot 5, Olive 2, Mabel 4, Iris 10, Rosie 7"

test "a tab that slept through a save in mid-tune takes it up, and saves no beat over it" {
  tab = open_tab("/")
  tab.click("Play")
  wait(1s)
  newer = Saved(Scene { egg: Tune.lullaby.egg(), settings: Settings {} })
  tab.store(:unsent, slot_key, json.encode(newer), is_heard: false)
  wait(1s)
  expect chalked(tab) == lullaby and length(tab) == "0 beats" and tab.is_visible("Play")
  tab.reload()
  expect chalked(tab) == lullaby and length(tab) == "0 beats" and cells(tab, ".cracked") == ""
}

// Each window of a browser has its own copy of the storage, which hears late of the others' writes.
// A test's tabs hear at once, so these are in two browsers, and `settled` is what both have heard.
data Pair { tabs: List<BrowserTab>, settled: Map<Text, Text> = Map() }

fn open_pair() -> Pair {
  tabs = [open_tab("/", browser: "first"), open_tab("/", browser: "second")]
  for tab in tabs { tab.set_frame_rate(10) }
  Pair { tabs }
}

fn storage_of(tab: BrowserTab) -> Map<Text, Text> {
  Map.of(tab.stored_keys(:unsent), key => (key, tab.stored(:unsent, key) else panic("it's listed")))
}

// Lets all the writes arrive. Where both windows have written one key, `last` has the last word.
fn Pair.settle(edit self, last: Int) {
  before = copy @settled
  for tab in [@tabs[1 - last], @tabs[last]] {
    own = storage_of(tab)
    @settled.retain((key, _) => own.has(key) or not before.has(key))
    for key, text in own {
      if before.get(key) != text { @settled[key] = text }
    }
  }

  for tab in @tabs {
    own = storage_of(tab)
    for key in @settled.keys() + own.keys() {
      if own.get(key) != @settled.get(key) { tab.store(:unsent, key, @settled.get(key)) }
    }
  }
}

test "a press counts, though the window that's playing saves a beat before it hears of it" {
  var pair = open_pair()
  (playing, pressed) = (pair.tabs[0], pair.tabs[1])
  playing.click("Play")
  wait(700ms)
  pair.settle(0)
  pressed.click("Bertha 3")
  wait(400ms)
  pair.settle(0)
  for tab in pair.tabs {
    expect tab.is_checked("Bertha 3") and length(tab) == "2 beats" and tab.is_visible("Play")
  }
}
