// Keeps the one egg that all the browser's windows share.
//
// A window's view of the storage can be out of date, by any time at all if it has been frozen, and
// there's no lock. So a beat never writes where there could be something newer. A change by hand
// goes in the slot, with a new stamp. The beats after it go under keys of their own, which name
// that stamp and count the beats since. The egg is the slot's, as far on as any window has played
// it.
import json
import page
import storage
import ./saving { Saved }
import ./sequencer { Scene }
import ./settings { Settings }
import ./tunes { Tune }

pub const slot_key = "whose-turn-on-the-egg"

// Earlier versions saved here, so it's read until `last_change` has an egg of its own.
live older_save =
  storage.slot(slot_key, Saved(Scene { egg: Tune.strut.egg(), settings: Settings {} }))

// `:unsent` is the one area that outlasts a killed browser.
live last_change = storage.slot(slot_key, @older_save.value, area: :unsent)

// `save` is the egg, which is `beats` on from `change`.
data Kept { change: Saved, beats: Int = 0, save: Saved }

// The last that this window has read or made, even if it couldn't be written.
var kept = furthest_from(@last_change.value)
pub live last_save = @kept.save

// Whether this window has written beats since it last had news.
var has_written_beats = false

// The slot has a notice of its own, for a change that couldn't be saved.
pub var has_unsaved_beats = false

// Beats can be saved only if the slot holds a stamped change for them to follow.
pub live can_save_beats =
  not @last_change.has_failed and not (@last_change.found?.stamp else "").is_empty()

fn key_for(change: Saved, beats: Int) -> Text { "{slot_key}/{change.stamp}/{beats}" }

// How many beats on from this change a key is, if it's one of this change's.
fn beats_in(key: Str, change: Saved) -> Int? {
  (try key.strip_prefix("{slot_key}/{change.stamp}/")).to_int()
}

fn furthest_from(change: Saved) -> Kept {
  for beats in reverse Storage.keys(:unsent).filter_map(key => beats_in(key, change)).sorted() {
    text = Storage.get(:unsent, key_for(change, beats)) else continue
    if json.try_decode<Saved>(text) is some(save) { return Kept { change, beats, save } }
  }

  Kept { change, save: change }
}

pub type News = change | beats

// Reads what other windows have saved. If there's any news, `last_save` now has it.
pub fn take_in_news() -> News? {
  @last_change.read_again()
  found = furthest_from(try @last_change.found)
  news: News = if found.change == @kept.change { :beats } else { :change }
  if news == :beats and (found.beats < @kept.beats or found == @kept) { return none }
  @kept = found
  @has_unsaved_beats = false

  // Each write copies the whole area to disk, as this window sees it, for after a crash. If its
  // last beat was written too late, removing that makes a new copy, which has the news in it.
  if replace(edit @has_written_beats, false) { sweep() }
  news
}

// This wins over every beat that's on its way, so call it only in the handler of a press. A call
// that had waited might have been frozen meanwhile.
pub fn save_change(save: Saved) {
  change = Saved { ..save, stamp: page.uuid() }
  @kept = Kept { change, save: change }
  @last_change.set(change)
  @has_unsaved_beats = false
  if @can_save_beats { sweep() }
}

// Call `take_in_news` first, with no wait between.
pub fn save_beats(save: Saved, count: Size) {
  // No key that it writes or sweeps away is the slot's. This doesn't see a write through the slot
  // itself, which shelf.tests rules out.
  claim before Storage.set(_, key, _) { key != slot_key }

  @kept = Kept { ..@kept, beats: @kept.beats + count, save }
  is_saved =
    @can_save_beats and Storage.set(:unsent, key_for(@kept.change, @kept.beats), json.encode(save))
  @has_unsaved_beats = not is_saved and not @last_change.has_failed
  if not is_saved { return }
  @has_written_beats = true
  sweep()
}

// Removes the beats that have been overtaken, by later ones or by a change.
fn sweep() {
  for key in Storage.keys(:unsent) {
    is_needed = beats_in(key, @kept.change) is some(beats) and beats >= @kept.beats
    if key.starts_with("{slot_key}/") and not is_needed { _ = Storage.set(:unsent, key, none) }
  }
}
