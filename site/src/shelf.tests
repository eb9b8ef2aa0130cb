import test_tabs { css }
import ./helpers {
  NoSpeakers, chalked, first_tune, open_on, open_page, play_beats, play_to_beat, storage_of,
  wait_beats,
}
import ./sessions { life_of }
import ./speakers { Speakers }

with test_tabs, Speakers = NoSpeakers {}

test "beats leave the last change as it was written, and don't pile up" {
  tab = open_page()
  tab.click("Pip 3")
  change = tab.stored(:unsent, slot_key)
  play_beats(tab, 12)
  expect tab.stored(:unsent, slot_key) == change and storage_of(tab).size == 2
  tab.click("Pip 3")
  expect storage_of(tab).size == 1
  tab.reload()
  expect tab.is_visible("12 beats") and chalked(tab) == first_tune
}

test "a save with no stamp is played on from, and wins if an earlier version writes it again" {
  tab = open_on(life_of(Tune.strut.egg(), 26))
  older = (tab.stored(:unsent, slot_key) else panic("it was saved")).replace(`,"stamp":""`, "")
  for _ in 0..2 {
    tab.store(:unsent, slot_key, older)
    expect tab.is_visible("26 beats") and not older.contains("stamp")
    play_beats(tab, 2)
    tab.reload()
    expect tab.is_visible("28 beats")
  }
}

test "if just the beats are damaged, the egg opens as the last change left it, and plays on" {
  tab = open_on(life_of(Tune.strut.egg(), 26))
  play_beats(tab, 5)
  tab.store(:unsent, tab.stored_keys(:unsent)[1], "[")
  tab.reload()
  expect tab.is_visible("26 beats")
  play_beats(tab, 2)
  tab.reload()
  expect tab.is_visible("28 beats")
}

test "with the storage full, the page says so, plays on, and spoils nothing that was saved" {
  tab = open_on(life_of(Tune.strut.egg(), 26))
  play_beats(tab, 2)
  before = storage_of(tab)
  tab.set_storage_full(true)
  is_chalking = each(false, true)
  if is_chalking { tab.click("Pip 3") }
  play_beats(tab, 3)
  expect tab.count(css("[role=alert]"), showing: "couldn't be saved") == 1
  expect tab.is_visible("31 beats") and storage_of(tab) == before

  tab.set_storage_full(false)
  play_beats(tab, 1)
  expect tab.count(css("[role=alert]"), showing: "couldn't be saved") == 0
  tab.reload()
  expect tab.is_visible("32 beats") and tab.is_checked("Pip 3") == is_chalking
}

test "if the save is erased in mid-tune, the page says so, and the next Play saves it all again" {
  tab = open_on(life_of(Tune.strut.egg(), 26))
  play_to_beat(tab, 1)
  tab.store(:unsent, slot_key, none)
  wait_beats(1)
  expect tab.is_visible("The latest beats couldn't be saved on this device.")
  tab.click("Pause")
  play_beats(tab, 1)
  expect not tab.is_visible("The latest beats couldn't be saved on this device.")
  tab.reload()
  expect tab.is_visible("29 beats")
}
