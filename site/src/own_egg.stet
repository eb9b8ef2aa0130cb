// Keeps the life of the person's own egg, and saves the two together. The page remembers the beats,
// so that the audio thread has no more to do.
import ./life { Life }
import ./relay
import ./saving { PackedLife, Saved }
import ./sequencer { Scene }
import ./shelf

var packed = PackedLife.from_save(shelf.last_save)

pub live beats_lived = @packed.life.beats()
pub live has_full_life = @packed.life.is_full()

// What a save would hold now, outside a replay. A change is saved as it's made, before the audio
// thread has answered, so each later save has to have it too.
pub live as_saved = Saved(relay.expected, life: @packed.text)

// The life, with the changes since its last beat.
pub fn whole_life() -> Life {
  var whole = copy @packed.life
  whole.catch_up(relay.expected.egg, relay.expected.settings)
  whole
}

// No change comes between beats unless the page sends it, so `before` is all that's needed.
pub fn remember(before: Scene, beats: Size) {
  @packed.remember(before.egg, before.settings, beats)
  shelf.save_beats(@as_saved, beats)
}

// Gives the egg another life, and saves that as a change by hand.
pub fn replace_life(take other: Life) {
  @packed = PackedLife(other)
  shelf.save_change(@as_saved)
}

pub fn take_up_saved_life() {
  if shelf.last_save.life != @packed.text { @packed = PackedLife.from_save(shelf.last_save) }
}
