import test_tabs { css, open_tab, wait }
import ./helpers {
  NoSpeakers, cells, chalked, first_tune, life_length, open_on, open_page, play_beats, play_to_beat,
  storage_of, wait_beats,
}
import ./sessions { life_of }
import ./speakers { Speakers }

with test_tabs, Speakers = NoSpeakers {}

test "a reload keeps the chalk, the cracks, the warnings and the choices, and waits for Play" {
  tab = open_tab("/")
  tab.type("Pip's voice", "Bell")
  tab.click("Pip 5")
  play_to_beat(tab, 18)
  tab.reload()
  wait(2s)
  expect "Pip 5, {chalked(tab)}" == first_tune and cells(tab, ".cracked") == "Dot 4"
  expect cells(tab, ".trembling") == "Mabel 2, Iris 8, Rosie 6, Bertha 1"
  expect tab.value("Pip's voice") == "bell" and tab.is_visible("Play")
}

test "beats leave the last change as it was written, and don't pile up" {
  tab = open_page()
  tab.click("Pip 3")
  change = tab.stored(:unsent, slot_key)
  play_beats(tab, 12)
  expect tab.stored(:unsent, slot_key) == change and storage_of(tab).size == 2
  tab.click("Pip 3")
  expect storage_of(tab).size == 1
  tab.reload()
  expect tab.is_visible("12 beats") and chalked(tab) == first_tune
}

test "a save that has been damaged gives way to the first tune" {
  tab = open_tab("/")
  tab.click("Pip 3")
  text = tab.stored(:unsent, slot_key) else panic("nothing was saved")
  (good, bad) = each(
    (`"step":2`, `"step":99`),
    (`"tempo":150`, `"tempo":0`),
    (`"waiting":[]`, `"waiting":[{"hen":"pip","step":0}]`),
    ("[", ""),
  )

  tab.store(:unsent, slot_key, text.replace(good, bad))
  tab.reload()
  expect chalked(tab) == first_tune
}

test "if just the life is damaged, the egg is kept and starts another" {
  tab = open_on(life_of(Tune.strut.egg(), 26))
  text = tab.stored(:unsent, slot_key) else panic("nothing was saved")
  tab.store(:unsent, slot_key, text.replace(`"life":"AQ`, `"life":"AR`))
  tab.reload()
  expect life_length(tab) == "0 beats" and tab.is_visible("4 of 21")
}

test "if just the beats are damaged, the egg opens as the last change left it, and plays on" {
  tab = open_on(life_of(Tune.strut.egg(), 26))
  play_beats(tab, 5)
  tab.store(:unsent, tab.stored_keys(:unsent)[1], "[")
  tab.reload()
  expect tab.is_visible("26 beats")
  play_beats(tab, 2)
  tab.reload()
  expect tab.is_visible("28 beats")
}

test "whatever goes wrong with the save, the egg on the screen is kept" {
  tab = open_tab("/")
  tab.click("Pip 2")
  mishap = each("full", "erased", "damaged")
  tab.set_storage_full(mishap == "full")
  tab.click("Pip 3")
  if mishap == "erased" { tab.store(:unsent, slot_key, none) }
  if mishap == "damaged" { tab.store(:unsent, slot_key, "[") }
  tab.hide()
  tab.show()
  expect chalked(tab) == "Pip 2, Pip 3, {first_tune}"
}

test "with the storage full, the page says so, plays on, and spoils nothing that was saved" {
  tab = open_on(life_of(Tune.strut.egg(), 26))
  play_beats(tab, 2)
  before = storage_of(tab)
  tab.set_storage_full(true)
  is_chalking = each(false, true)
  if is_chalking { tab.click("Pip 3") }
  play_beats(tab, 3)
  expect tab.count(css("[role=alert]"), showing: "couldn't be saved") == 1
  expect tab.is_visible("31 beats") and storage_of(tab) == before

  tab.set_storage_full(false)
  play_beats(tab, 1)
  expect tab.count(css("[role=alert]"), showing: "couldn't be saved") == 0
  tab.reload()
  expect tab.is_visible("32 beats") and tab.is_checked("Pip 3") == is_chalking
}

test "if the save is erased in mid-tune, the page says so, and the next Play saves it all again" {
  tab = open_on(life_of(Tune.strut.egg(), 26))
  play_to_beat(tab, 1)
  tab.store(:unsent, slot_key, none)
  wait_beats(1)
  expect tab.is_visible("The latest beats couldn't be saved on this device.")
  tab.click("Pause")
  play_beats(tab, 1)
  expect not tab.is_visible("The latest beats couldn't be saved on this device.")
  tab.reload()
  expect tab.is_visible("29 beats")
}
