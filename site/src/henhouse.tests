import test_tabs { css, open_tab, role, wait }
import ./helpers { NoSpeakers, cells, chalked, first_tune, slot_key }

with test_tabs, Speakers = NoSpeakers {}

test "a reload keeps the chalk, the cracks, the warnings and the choices, and waits for Play" {
  tab = open_tab("/")
  tab.type("Pip's voice", "Bell")
  tab.click("Pip 5")
  tab.click("Play")
  wait(200ms + 400ms * 17)
  tab.reload()
  wait(2s)
  expect "Pip 5, {chalked(tab)}" == first_tune and cells(tab, ".cracked") == "Dot 4"
  expect cells(tab, ".trembling") == "Mabel 2, Iris 8, Rosie 6, Bertha 1"
  expect tab.value("Pip's voice") == "bell" and tab.is_visible("Play")
}

test "an idle tab doesn't save over the one that's being used" {
  (idle, busy) = (open_tab("/"), open_tab("/"))
  busy.click("Pip 3")
  idle.hide()
  wait(1s)
  busy.reload()
  expect busy.is_checked("Pip 3")
}

test "going back to an old tab doesn't throw away what was made in a newer one" {
  (older, newer) = (open_tab("/"), open_tab("/"))
  newer.click("Pip 3")
  newer.close()
  older.type("Volume", "50")
  older.reload()
  expect older.is_checked("Pip 3") and older.value("Volume") == "50"
}

test "a save that has been damaged gives way to the first tune" {
  tab = open_tab("/")
  tab.click("Pip 3")
  text = tab.stored(:local, slot_key) else panic("nothing was saved")
  (good, bad) = each((`"step":2`, `"step":99`), (`"tempo":150`, `"tempo":0`), ("[", ""))
  tab.store(:local, slot_key, text.replace(good, bad))
  tab.reload()
  expect chalked(tab) == first_tune
}

test "a browser that can't make sound says so" {
  tab = open_tab("/")
  tab.click("Play")
  expect tab.has_text(role(:alert), "The hens are miming")
}
