// What earlier versions of the page saved or copied still opens.
import json
import test_tabs { css, open_blank_tab, open_tab }
import ./helpers {
  NoSpeakers, cells, chalked, first_tune, four_cracks, life_length, open_on, play_beats, slot_key,
}
import ./hens { Hen }
import ./saving { Saved }
import ./sequencer { Scene }
import ./sessions { life_of }
import ./settings { Settings }
import ./speakers { Speakers }
import ./tunes { Tune }

with test_tabs, Speakers = NoSpeakers {}

test "an egg that an earlier version saved is carried on" {
  tab = open_blank_tab()
  text = """
    \{"chalked":[\{"hen":"dot","step":3}],"cracked":[\{"hen":"iris","step":7}],"next_beat":19,
    "warmth":20,"settings":\{"scale":"blues","tonic":"c","tempo":150,"volume":80,
    "voices":["peep","cluck","cluck","banjo","cluck","coo","cluck"]}}
    """
  tab.store(:local, slot_key, text)
  tab.visit("/")
  tab.click("Pip 3")
  tab.reload()
  expect chalked(tab) == "Pip 3, Dot 4" and cells(tab, ".cracked") == "Iris 8"
  expect tab.value("Scale") == "blues" and tab.browser_messages().is_empty()
}

test "a save from before there were lives starts one on the egg as it stands" {
  tab = open_tab("/")
  old_egg = life_of(Tune.strut.egg(), 26).egg_at(26)
  text = json.encode(Saved(Scene { egg: old_egg, settings: Settings {} }))
  tab.store(:unsent, slot_key, text.replace(`,"life":""`, ""))
  tab.reload()
  places = Hen.all.map(hen => tab.attribute(css("#pacer-{hen.name}"), "transform"))
  tab.click("Replay")
  tab.click("Play")
  expect life_length(tab) == "0 of 0" and cells(tab, ".cracked") == four_cracks
  expect Hen.all.map(hen => tab.attribute(css("#pacer-{hen.name}"), "transform")) == places
  expect tab.is_visible("Play") and tab.stored(:unsent, slot_key)?.contains("life") == false
}

// The build before nudges wrote these, for Morning strut after 26 beats.
const older_life =
  "AQAAABoEAQgBFAEWASYBLwEyATgBOwM9AkFaWlpaWVpaWlpaWlpaWlpaWllYCARaJgRaWlkWBFpZWAQEWlm9VQ5M"

const older_save =
  `{"chalked":[{"hen":"pip","step":4},{"hen":"dot","step":3},{"hen":"olive","step":8},`
    + `{"hen":"mabel","step":1},{"hen":"iris","step":7},{"hen":"rosie","step":5},`
    + `{"hen":"bertha","step":0}],"waiting":[],"cracked":[{"hen":"pip","step":4},`
    + `{"hen":"dot","step":3},{"hen":"mabel","step":1},{"hen":"iris","step":7}],"next_beat":26,`
    + `"warmth":23,"settings":{"scale":"pentatonic","tonic":"c","voices":["peep","cluck","cluck",`
    + `"banjo","cluck","coo","cluck"],"tempo":150,"volume":80},"life":"`
    + older_life
    + `"}`

test "a save and a link from before there were nudges still open" {
  tab = open_tab("/#{older_life}")
  expect tab.is_visible("0 of 26") and chalked(tab) == first_tune
  tab.store(:unsent, slot_key, older_save)
  tab.visit("/?again")
  tab.click("Nudge Dot right")
  expect tab.is_visible("26 beats") and tab.is_visible("4 of 21")
  expect chalked(tab) == first_tune.replace("Dot 4", "Dot 5")
}

test "a save with no stamp is played on from, and wins if an earlier version writes it again" {
  tab = open_on(life_of(Tune.strut.egg(), 26))
  older = (tab.stored(:unsent, slot_key) else panic("it was saved")).replace(`,"stamp":""`, "")
  for _ in 0..2 {
    tab.store(:unsent, slot_key, older)
    expect tab.is_visible("26 beats") and not older.contains("stamp")
    play_beats(tab, 2)
    tab.reload()
    expect tab.is_visible("28 beats")
  }
}
