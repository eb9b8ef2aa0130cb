// Sending an egg whose life is full.
import json
import random
import test_tabs { BrowserTab, css, open_tab, wait }
import ./helpers {
  NoSpeakers, cells, chalked, copy_from, first_tune, lay, life_in, life_length, open_on, open_page,
  play_beats, play_to_beat, saved_in, slot_key, storage_of,
}
import ./hens { Hen }
import ./position { Position }
import ./saving { PackedLife, Saved }
import ./sequencer { Scene }
import ./sessions { callers_of, life_of, random_session }
import ./speakers { Speakers }
import ./tunes { Tune }

with test_tabs, Speakers = NoSpeakers {}

const link_ends = "The link ends at beat 3,000."

fn open_full_and_nudge() -> BrowserTab {
  tab = open_on(life_of(Tune.strut.egg(), 3000))
  tab.click("Nudge Iris right")
  tab
}

test "copying a full life says where the link ends, and that's before a later nudge" {
  set_time_limit(120s)
  tab = open_full_and_nudge()
  expect not tab.has_text(css(".memory"), link_ends)
  link = copy_from(tab)
  expect tab.has_text(css(".memory"), link_ends)

  visitor = open_tab(link, browser: "visitor")
  visitor.type("Position", "3000")
  expect chalked(visitor) == first_tune
  expect copy_from(visitor) == link and visitor.has_text(css(".memory"), link_ends)
}

const offer = "Start a new life"

// The egg as `open_full_and_nudge` leaves it, paused one beat before Iris meets Bertha.
fn shows_nudged_egg(tab: BrowserTab) -> Bool {
  chalked(tab) == "Pip 5, Dot 4, Olive 9, Mabel 2, Iris 9, Rosie 6, Bertha 1"
    and cells(tab, ".cracked") == "Pip 5, Dot 4, Olive 9, Mabel 2, Iris 8"
    and tab.texts(css("#cell-iris-9-count, #cell-bertha-1-count")) == ["1", "1"]
    and tab.is_visible("Play")
}

test "a new life starts on the egg as it stands, which can then be sent" {
  set_time_limit(180s)
  tab = open_full_and_nudge()
  second = open_tab("/")
  (old_link, save) = (copy_from(tab), storage_of(tab))
  tab.click(offer)
  expect tab.has_text(css("dialog"), "old life will be gone unless you've copied its link")
  tab.click("Cancel")
  expect life_length(tab) == "3,000 beats" and storage_of(tab) == save

  tab.click(offer)
  tab.double_click("Start it")
  expect tab.is_focused("Play") and life_length(tab) == "0 beats" and shows_nudged_egg(tab)
  tab.reload()
  for it in [tab, second] {
    expect life_length(it) == "0 beats" and not it.is_visible(offer) and shows_nudged_egg(it)
  }

  play_beats(tab, 7)
  link = copy_from(tab)
  visitor = open_tab(link, browser: "visitor")
  expect life_length(visitor) == "0 of 7" and shows_nudged_egg(visitor)
  beats = life_in(link).coming(0, 7)
  expect callers_of(beats[0]) == "Iris squawks, Bertha squawks"
    and beats[0].crack == Hen.bertha.cell_on(0)
  expect callers_of(beats[5]) == "Olive growls, Rosie clucks"
  expect callers_of(beats[6]) == "Dot growls, Bertha growls"
  visitor.visit(old_link)
  expect life_length(visitor) == "0 of 3,000"
}

test "a new life is offered only for a full life of one's own, and pauses the tune to ask" {
  set_time_limit(120s)
  tab = open_on(life_of(Tune.strut.egg(), 2999))
  expect not tab.is_visible(offer)
  play_to_beat(tab, 2)
  tab.click(offer)
  wait(2s)
  tab.click("Cancel")
  expect tab.is_visible("Play") and saved_in(tab).next_beat == 3001
  tab.click("Replay")
  expect life_length(tab) == "0 of 3,000" and not tab.is_visible(offer)
}

test "the question about a new life goes if another window does away with the full life" {
  set_time_limit(120s)
  tab = open_on(life_of(Tune.strut.egg(), 3000))
  other = open_page()
  tab.click(offer)
  lay(other, "Lullaby")
  play_beats(other, 2)
  expect tab.count(css("dialog")) == 0 and life_length(tab) == "2 beats"
}

test "the question stays if another window only chalks, and the new life has that chalk" {
  set_time_limit(120s)
  tab = open_on(life_of(Tune.strut.egg(), 3000))
  other = open_tab("/")
  tab.click(offer)
  other.click("Pip 3")
  expect tab.is_visible("Start a new life?")
  tab.click("Start it")
  for it in [tab, other] {
    expect it.is_visible("Play") and life_length(it) == "0 beats" and it.count(css(".cracked")) == 5
    expect chalked(it) == "Pip 3, Pip 5, Dot 4, Olive 9, Mabel 2, Iris 8, Rosie 6, Bertha 1"
  }
}

// The egg has gone on from the end of its life, with waits, settings and a chill of its own.
test "whatever the egg, starting a new life changes nothing but the life" {
  set_time_limit(180s)
  full = life_of(Tune.blank.egg(), 3000)
  tab = open_on(full)
  for seed in 1..=8 {
    scene = random_session(full.egg_at(3000), 6 * seed, u64(seed)).scenes[6 * seed]
    tab.store(:unsent, slot_key, json.encode(Saved(scene, life: PackedLife(full).text)))
    for button in [offer, "Start it"] { tab.click(button) }
    expect Saved { ..saved_in(tab), stamp: "" } == Saved(scene)
    expect life_length(tab) == "0 beats" and tab.is_visible("Play")
  }
}

type Deed = nothing | press | nudge | choose

test "a link ends on the egg as it stands, or else the page says where it does end" {
  set_time_limit(180s)
  tab = open_on(life_of(Tune.strut.egg(), 2997))
  var dice = random.new(each(1, 2, 3))
  for beats in 2998..=3002 {
    play_beats(tab, 1)
    match Deed.all[dice.below(Deed.all.size)] {
      :nothing => {}
      :press => tab.press_in("Iris {1 + dice.below(11)}", "enter")
      :nudge => tab.click("Nudge Dot left")
      :choose => tab.type("Tempo", if tab.value("Tempo") == "150" { "155" } else { "150" })
    }

    linked = life_in(copy_from(tab))
    Scene { egg, settings, .. } = saved_in(tab).restore().scene
    is_whole = linked.beats() == beats and linked.positions[beats] == Position(egg, settings)
    is_said = tab.has_text(css(".memory"), link_ends)
    expect is_whole or is_said
    expect is_said == (linked.beats() == 3000)
  }
}
