import json
import test_tabs { BrowserTab, css, open_tab, wait }
import ./hens { Cell, Hen }
import ./life { Life }
import ./packing
import ./saving { PackedLife, Saved }
import ./sequencer { Scene }
import ./speakers { Speakers }

pub data NoSpeakers {}

pub NoSpeakers is Speakers {
  fn are_usable(self) -> Bool { false }
}

// The cells that match a CSS selector, from the top left, as in "Pip 1, Dot 4".
pub fn cells(tab: BrowserTab, selector: Str) -> Text {
  var found = List<Text>()
  for hen in Hen.all {
    for number in 1..=hen.row_length {
      if tab.count(css("#cell-{hen.name}-{number}{selector}")) > 0 {
        found.push("{hen.title} {number}")
      }
    }
  }

  found.join(", ")
}

// Whether just the wanted cells match a selector. That takes two queries, where `cells` takes 56.
pub fn are_just(tab: BrowserTab, selector: Str, is_wanted: fn(Cell) -> Bool) -> Bool {
  wanted = Hen.all.flat_map(hen => hen.row()).filter(cell => is_wanted(cell))
  each_one = wanted.map(cell => "#cell-{cell.hen.name}-{cell.step + 1}{selector}").join(", ")
  tab.count(css(".cell{selector}")) == wanted.size
    and (wanted.is_empty() or tab.count(css(each_one)) == wanted.size)
}

pub fn chalked(tab: BrowserTab) -> Text { cells(tab, " .scribble") }

pub const first_tune = "Pip 5, Dot 4, Olive 9, Mabel 2, Iris 8, Rosie 6, Bertha 1"

// The cracks that it has after 26 beats.
pub const four_cracks = "Pip 5, Dot 4, Mabel 2, Iris 8"

pub const lullaby = "Dot 5, Olive 2, Mabel 4, Iris 10, Rosie 7"

// What the page says of the life, as in "26 beats", or in a replay "17 of 26".
pub fn life_length(tab: BrowserTab) -> Text { tab.texts(css("#life b")).join("") }

pub const slot_key = "whose-turn-on-the-egg"

// The hens mime in these tabs, a frame at a time, and every frame has to run. So this lowers the
// rate, which lasts through a reload.
pub fn open_page(address: Str = "/", browser: Str = "tab") -> BrowserTab {
  tab = open_tab(address, browser: browser)
  tab.set_frame_rate(10)
  tab
}

pub fn lay(tab: BrowserTab, tune: Str) {
  tab.click("New egg")
  tab.click(tune)
}

// It waits, so that a press on a cell isn't taken for the second half of a double click.
pub fn open_tune(title: Str) -> BrowserTab {
  tab = open_page()
  lay(tab, title)
  wait(1s)
  tab
}

// Opens the page on a save of this life, at its last position.
pub fn open_on(life: Life, browser: Str = "tab") -> BrowserTab {
  settings = life.positions[life.beats()].settings(80)
  save = Saved(Scene { egg: life.egg_at(life.beats()), settings }, life: PackedLife(life).text)
  tab = open_page(browser: browser)
  tab.store(:unsent, slot_key, json.encode(save))
  tab.reload()
  tab
}

pub fn storage_of(tab: BrowserTab) -> Map<Text, Text> {
  Map.of(tab.stored_keys(:unsent), key => (key, tab.stored(:unsent, key) else panic("it's listed")))
}

// The last change by hand, or the one save of the beats since, whose key sorts after it.
pub fn saved_in(tab: BrowserTab) -> Saved {
  keys = tab.stored_keys(:unsent)
  expect 1 <= keys.size <= 2
  text = tab.stored(:unsent, keys[keys.size - 1]) else panic("it's listed")
  json.try_decode<Saved>(text) else panic("the save can't be read")
}

// At the usual tempo, which is 150.
const usual_beat = 400ms

// Waits until partway through a beat of a tune that has just been started, counting from 1. The
// first beat falls within two frames of Play, so 300 ms on is clear of both it and the next.
pub fn wait_for_beat(number: Int, each_one: Duration = usual_beat) {
  wait(300ms + each_one * (number - 1))
}

// Goes on from partway through one beat to the same point in a later one.
pub fn wait_beats(count: Int) { wait(usual_beat * count) }

pub fn play_to_beat(tab: BrowserTab, number: Int) {
  tab.click("Play")
  wait_for_beat(number)
}

// Plays some beats and pauses.
pub fn play_beats(tab: BrowserTab, count: Int, each_one: Duration = usual_beat) {
  tab.click("Play")
  wait_for_beat(count, each_one: each_one)
  tab.click("Pause")
}

// Presses Copy link, and gives the address without its origin.
pub fn copy_from(tab: BrowserTab) -> Text {
  tab.click("Copy link")
  address = tab.copied() else panic("nothing was copied")
  (origin, rest) = address.cut_text("/#")
  expect origin.starts_with("http") and tab.is_visible("Copied")
  "/#{rest else ""}"
}

pub fn life_in(link: Str) -> Life {
  packing.unpack(link[2..]) else panic("the link can't be read")
}

pub fn slide(tab: BrowserTab, position: Int) { tab.type("Position", "{position}") }

pub fn carry_on_from(tab: BrowserTab, position: Int) {
  slide(tab, position)
  tab.click("Carry on from here")
  tab.click("Carry on")
}
