// Opens, moves and ends a replay. While one is open the sequencer plays that, and the person's own
// egg waits on the shelf.
import ./life { Life }
import ./own_egg
import ./picture
import ./relay
import ./replay
import ./sequencer { Sequencer }
import ./settings { Percent }
import ./shelf

pub data OpenReplay { life: Life, volume_before: Percent }

pub var current: OpenReplay? = none

pub live is_open = @current is not none

pub live shown_position = if @current is some(it) {
  replay.number_of(it.life, picture.scene)
} else {
  0
}

// A life has no volume, so that comes along from whatever was playing before.
live volume = relay.expected.settings.volume

pub fn open(take life: Life) {
  volume_before = @current?.volume_before else @volume
  cut_to(replay.open_at(life, 0, @volume))
  @current = OpenReplay { life, volume_before }
}

pub fn seek(number: Int) {
  if @current is some(it) { cut_to(replay.open_at(it.life, number, @volume)) }
}

// Goes back to the egg as it was last saved. If the replay ended at another volume than it began
// with, that's returned.
pub fn close() -> Percent? {
  volume_before = try @current?.volume_before
  volume_after = @volume
  _ = shelf.take_in_news()
  cut_to(shelf.last_save.restore())
  @current = none
  own_egg.take_up_saved_life()
  if volume_after == volume_before { none } else { volume_after }
}

// The one way that a replay changes the person's egg.
pub fn carry_on() {
  it = @current else return
  lived = it.life.up_to(@shown_position)
  seek(@shown_position)
  @current = none
  own_egg.replace_life(lived)
}

// Puts in another sequencer, and shows it at once.
fn cut_to(take sequencer: Sequencer) {
  relay.swap_in(sequencer)
  picture.skip_ahead()
}
