import test_tabs { BrowserTab, css, open_tab }
import ./helpers { NoSpeakers, lay, open_on, play_beats, saved_in, slot_key }
import ./sessions { life_of }
import ./speakers { Speakers }
import ./tunes { Tune }

with test_tabs, Speakers = NoSpeakers {}

fn length(tab: BrowserTab) -> Text { tab.texts(css("#life b")).join("") }

test "the beats are remembered and saved, in every tab, until a new egg is laid" {
  (tab, other) = (open_tab("/"), open_tab("/"))
  tab.set_frame_rate(10)
  expect length(tab) == "0 beats"
  play_beats(tab, 3)
  tab.reload()
  expect length(tab) == "3 beats" and length(other) == "3 beats"

  other.set_frame_rate(10)
  play_beats(other, 2)
  expect saved_in(tab).restore_life() == life_of(Tune.strut.egg(), 5)
  lay(tab, "Morning strut")
  expect length(tab) == "0 beats" and length(other) == "0 beats"
}

test "if just the life is damaged, the egg is kept and starts another" {
  tab = open_on(life_of(Tune.strut.egg(), 26))
  text = tab.stored(:unsent, slot_key) else panic("nothing was saved")
  tab.store(:unsent, slot_key, text.replace(`"life":"AQ`, `"life":"AR`))
  tab.reload()
  expect length(tab) == "0 beats" and tab.is_visible("4 of 21")
}

const full = "The life is full. The egg plays on, unremembered."

test "the page says when the life is full, and the egg plays on" {
  tab = open_on(life_of(Tune.strut.egg(), 2998))
  play_beats(tab, 1)
  expect not tab.is_visible(full)
  play_beats(tab, 3)
  tab.reload()
  expect tab.is_visible(full) and length(tab) == "3,000 beats" and saved_in(tab).next_beat == 3002
}
