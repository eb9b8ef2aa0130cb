// Gets commands to the sequencer, wherever that is, and keeps what it last reported.
//
// The page keeps the sequencer itself until the audio thread has loaded, and then hands it over.
// From then on it goes only by the copies that come back, so it can't show a tune that isn't the
// one that's playing.
import ./life { Life }
import ./replay
import ./sequencer { Command, Samples, Sequencer }
import ./shelf

// The sequencer, or once that's handed over, the last copy of it that came back.
var sequencer = shelf.last_save.restore()
pub var is_handed_over = false

// Commands that the audio thread hasn't answered yet.
pub var outbox: List<Command> = []

// Where the sequencer has got to, as far as the page knows.
pub live reported = @sequencer.scene

// Where it will be once it has heard the outbox. The controls and the saves go by this, so that a
// second press builds on the first even before that has come back from the audio thread.
pub live expected = after_hearing(@sequencer, @outbox).scene

// A view that read `expected` for this would be drawn again at every beat and every press.
pub live is_asked_to_play = @expected.is_playing

pub live has_errand = not @is_handed_over or not @outbox.is_empty()
pub live is_awaiting_answer = @is_handed_over and not @outbox.is_empty()

fn after_hearing(take listener: Sequencer, commands: [Command]) -> Sequencer {
  for command in commands { listener.obey(command) }
  listener
}

// A command that makes a sound goes on to the audio thread even if the page has obeyed it already.
pub fn post(command: Command, makes_sound: Bool = false) {
  if not @is_handed_over { @sequencer.obey(command) }
  if @is_handed_over or makes_sound { @outbox.push(command) }
}

// Gives the sequencer for the audio thread to take, unless it has it already.
pub fn hand_over() -> Sequencer? {
  if replace(edit @is_handed_over, true) { none } else { @sequencer }
}

// Takes the audio thread's reply to the first commands in the outbox, and returns how many beats
// the egg has gained. It has none if a new egg is taking its place.
pub fn accept(take reply: Sequencer, answered: Size) -> Int {
  is_same_egg = not @outbox.any(command => command is :lay(_))
  beats = if is_same_egg { reply.scene.egg.next_beat - @reported.egg.next_beat } else { 0 }
  @outbox.remove_range(0, answered)
  if reply.scene != @reported { @sequencer = reply }
  beats
}

// The page keeps the sequencer again, so any reply that's on its way is out of date.
pub fn take_back() {
  @is_handed_over = false
  for command in replace(edit @outbox, []) { @sequencer.obey(command) }
}

pub fn swap_in(take other: Sequencer) {
  take_back()
  @sequencer = other
}

// These three keep the time when there's no audio thread to.
pub fn is_due(samples: Samples) -> Bool { @sequencer.is_due(samples) }

// Returns whether a beat fell in that time.
pub fn pass(samples: Samples) -> Bool { @sequencer.pass(samples) is not none }

pub fn pass_in_replay(replayed: Life, samples: Samples) {
  replay.pass(replayed, edit @sequencer, samples)
}
