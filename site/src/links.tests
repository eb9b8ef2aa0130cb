import random
import test_tabs { BrowserTab, css, open_tab, role, wait }
import ./egg { Egg }
import ./helpers {
  NoSpeakers, cells, chalked, copy_from, life_length, lullaby, open_on, open_tune, play_to_beat,
  saved_in, storage_of, wait_beats,
}
import ./hens { all_cells }
import ./life { Life }
import ./position { Position }
import ./sessions { life_of }
import ./settings { Settings }
import ./speakers { Speakers }
import ./tunes { Tune }

with test_tabs, Speakers = NoSpeakers {}

fn link_to(it: Life) -> Text { "/#{packing.pack(it)}" }

fn squabble() -> Life { life_of(Tune.squabble.egg(), 40) }

fn open_lullaby() -> BrowserTab { open_on(life_of(Tune.lullaby.egg(), 10), browser: "visitor") }

fn shows_lullaby(tab: BrowserTab) -> Bool {
  life_length(tab) == "10 beats" and chalked(tab) == lullaby and tab.is_visible("Play")
}

// A tab that has the page isn't loaded again when only the part after the # changes.
fn follow(tab: BrowserTab, link: Str, is_fresh: Bool) {
  if is_fresh { tab.visit("/?elsewhere") }
  tab.visit(link)
}

test "a link opens as a paused replay, and the visitor's own egg stays" {
  set_time_limit(120s)
  tab = open_lullaby()
  save = storage_of(tab)
  follow(tab, link_to(squabble()), each(false, true))
  wait(1s)
  expect life_length(tab) == "0 of 40" and tab.is_visible("Play")
  expect tab.count(css(".track i")) == 21
  expect tab.attribute(css(".track .hatching"), "aria-label") == "Hatches on beat 35"

  tab.type("Position", "34")
  expect tab.is_visible("20 of 21") and not cells(tab, ".cracked").contains("Dot 7")
  play_to_beat(tab, 1)
  expect tab.is_visible("Hatched") and cells(tab, ".cracked").contains("Dot 7")
  wait_beats(1)
  expect cells(tab, ".sounding") == "Pip 1, Iris 3, Bertha 6" and tab.count(css(".singing")) == 3

  tab.click("Back to my egg")
  expect shows_lullaby(tab)
  tab.reload()
  expect shows_lullaby(tab) and storage_of(tab) == save
}

const refusal = "That link is cut short or can't be read, so this is your own egg."

test "a link that's cut short, unreadable or impossible is refused whole" {
  set_time_limit(120s)
  tab = open_lullaby()
  whole = link_to(squabble())
  var forged = squabble()
  forged.positions[40] = Position { ..forged.positions[0] }
  for link in [whole[..whole.size - 5], "/#%E0%A4%A", link_to(forged)] {
    for start in ["fresh", "playing", "replaying"] {
      if start != "fresh" {
        tab.click(if start == "playing" { "Play" } else { "Replay" })
      }

      expect start == "fresh" or not tab.is_visible(refusal)
      follow(tab, link, start == "fresh")
      expect tab.has_text(role(:status), refusal) and shows_lullaby(tab) and tab.address() == "/"
    }
  }
}

test "a refusal outlasts chalk, a setting and a wait, and goes when Play is pressed" {
  tab = open_lullaby()
  whole = link_to(squabble())
  follow(tab, whole[..whole.size - 5], each(false, true))
  tab.click("Pip 3")
  tab.type("Key", "D")
  wait(5s)
  expect tab.is_visible(refusal) and tab.is_checked("Pip 3") and tab.value("Key") == "d"
  tab.click("Play")
  expect not tab.is_visible(refusal)
}

test "carrying on from a link makes it the visitor's egg, after a reload too" {
  tab = open_lullaby()
  follow(tab, link_to(squabble()), true)
  tab.type("Position", "34")
  tab.click("Carry on from here")
  tab.click("Carry on")
  tab.reload()
  expect life_length(tab) == "34 beats" and saved_in(tab).restore_life() == squabble().up_to(34)
}

test "a link takes the place of a dialog or another replay, and the browser's Back leaves it" {
  tab = open_lullaby()
  tab.click("New egg")
  follow(tab, link_to(squabble()), false)
  tab.click("Carry on from here")
  follow(tab, link_to(squabble().up_to(7)), false)
  expect life_length(tab) == "0 of 7" and tab.count(css("dialog")) == 0
  tab.back()
  expect life_length(tab) == "0 of 40"
  tab.back()
  expect shows_lullaby(tab)
}

test "a volume goes from link to link, and is saved by the browser's Back but not by a reload" {
  set_time_limit(120s)
  tab = open_lullaby()
  expect tab.value("Volume") == "80"
  follow(tab, link_to(squabble()), false)
  tab.type("Volume", "30")
  follow(tab, link_to(squabble().up_to(7)), false)
  expect life_length(tab) == "0 of 7" and tab.value("Volume") == "30"
  for _ in 0..2 { tab.back() }
  expect shows_lullaby(tab) and tab.value("Volume") == "30"
  tab.reload()
  expect shows_lullaby(tab) and tab.value("Volume") == "30"

  tab.click("Replay")
  tab.type("Volume", "55")
  tab.reload()
  expect shows_lullaby(tab) and tab.value("Volume") == "30"
}

test "a first visit by a link saves nothing" {
  tab = open_tab(link_to(squabble()))
  tab.click("Play")
  wait(1s)
  tab.click("Back to my egg")
  expect life_length(tab) == "0 beats" and storage_of(tab).is_empty()
}

test "Copy link holds the whole life that's being played or replayed, and doesn't pause" {
  set_time_limit(120s)
  tab = open_tune("Squabble")
  play_to_beat(tab, 40)
  expect copy_from(tab) == link_to(squabble()) and tab.is_visible("Pause")

  visitor = open_lullaby()
  follow(visitor, link_to(squabble()), true)
  visitor.click("Play")
  wait(1s)
  expect copy_from(visitor) == link_to(squabble()) and visitor.is_visible("Pause")
  wait(3s)
  expect not visitor.is_visible("Copied")
}

test "a link to an egg that was never played has its chalk and settings, but no volume" {
  tab = open_tune("Clean shell")
  tab.press_in("Iris 3", "enter")
  tab.type("Scale", "Blues")
  tab.type("Volume", "5")
  visitor = open_tab(copy_from(tab), browser: "visitor")
  expect life_length(visitor) == "0 of 0" and chalked(visitor) == "Iris 3"
  expect visitor.value("Scale") == "blues" and visitor.value("Volume") == "80"
}

// A mark costs the most if it waits, since its cell then changes twice.
test "300 beats and 100 marks fit in 2,000 characters, with room for the site's name" {
  var egg = Egg(all_cells), it = Life {}
  for beat in 0..300 {
    it.remember(egg, Settings { tempo: 60 + beat / 3 }, 1)
    _ = egg.step()
  }

  // Whether or not it could be lived, no life of that size has more changes than this.
  for mark in 0..100 {
    number = 3 * mark + 1
    var patches = copy it.positions[number].patches
    index = patches.find_last_where(patch => not patch.is_cracked) else panic("35 cells are whole")
    patches[index] = :waiting
    it.positions[number] = Position { ..it.positions[number], patches }
  }

  expect it.cracks().size == 21 and link_to(it).size < 1600
}

type Deed = play | slide | press | nudge | turn_down | copy_it | decline | look_away | open_another

test "nothing that's done in a replay changes the saved egg or its life" {
  set_time_limit(120s)
  tab = open_lullaby()
  save = storage_of(tab)
  var dice = random.new(each(1, 2)), deeds = Deed.all.flat_map(deed => [deed, deed])
  dice.shuffle(edit deeds)
  tab.click("Replay")
  for deed in deeds {
    match deed {
      :play => tab.click(css("#play"))
      :slide => tab.type("Position", "{dice.below(11)}")
      :press => tab.press_in("Iris {1 + dice.below(11)}", "enter")
      :nudge => tab.press_in("Iris 1", "shift+right")
      :turn_down => tab.type("Volume", "{5 * dice.below(16)}")
      :copy_it => tab.click("Copy link")
      :decline => for button in ["Carry on from here", "Cancel"] { tab.click(button) }
      :look_away => {
        tab.hide()
        tab.show()
      }
      :open_another => follow(tab, link_to(squabble().up_to(10 + dice.below(30))), false)
    }

    wait(600ms)
    expect tab.is_visible("Replaying") and storage_of(tab) == save
  }

  tab.type("Volume", "80")
  tab.click("Back to my egg")
  expect shows_lullaby(tab) and storage_of(tab) == save
}
