// Two windows on one egg, when they're slow to hear of each other's saves.
import json
import test_tabs { BrowserTab, css, open_tab, wait }
import ./helpers { NoSpeakers, cells, chalked, slot_key }
import ./saving { Saved }
import ./sequencer { Scene }
import ./settings { Settings }
import ./speakers { Speakers }
import ./tunes { Tune }

with test_tabs, Speakers = NoSpeakers {}

fn length(tab: BrowserTab) -> Text { tab.texts(css("#life b")).join("") }

const lullaby = "Dot 5, Olive 2, Mabel 4, Iris 10, Rosie 7"

test "a tab that slept through a save in mid-tune takes it up, and saves no beat over it" {
  tab = open_tab("/")
  tab.click("Play")
  wait(1s)
  newer = Saved(Scene { egg: Tune.lullaby.egg(), settings: Settings {} })
  tab.store(:unsent, slot_key, json.encode(newer), is_heard: false)
  wait(1s)
  expect chalked(tab) == lullaby and length(tab) == "0 beats" and tab.is_visible("Play")
  tab.reload()
  expect chalked(tab) == lullaby and length(tab) == "0 beats" and cells(tab, ".cracked") == ""
}
