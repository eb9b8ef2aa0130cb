// Carries out what a person asks of the egg, and saves each change as it's made.
import ./audio
import ./egg { Egg }
import ./life { Life }
import ./own_egg
import ./relay
import ./replay
import ./replayer
import ./sequencer { Change, Command }
import ./shelf
import ./windows

pub fn change(what: Change) { send(:change(what)) }

pub fn pause() { relay.post(:pause) }

pub fn play_or_pause() {
  if relay.is_asked_to_play { return pause() }
  if replayer.current is some(it) and replay.number_of(it.life, relay.reported) == it.life.beats() {
    if it.life.beats() == 0 { return }
    replayer.seek(0)
  }

  send(:play)
}

fn send(command: Command) {
  if replayer.is_open {
    if replay.allows(command) { deliver(command) }
    return
  }

  // It builds on the newest egg, and is saved before this window has any chance to be frozen.
  windows.follow_saves()
  before = copy own_egg.as_saved
  deliver(command)
  if own_egg.as_saved != before or not shelf.can_save_beats { shelf.save_change(own_egg.as_saved) }
}

fn deliver(command: Command) {
  // A hen tries out her new voice.
  is_voice = command is :change(:voice(_, _))
  if is_voice or command is :play { audio.start() }
  relay.post(command, makes_sound: is_voice and audio.is_aloud)
}

pub fn lay(fresh: Egg) {
  if replayer.is_open { return }
  windows.follow_saves()
  relay.post(:lay(fresh))
  own_egg.replace_life(Life {})
}

// The egg stays just as it stands. Another window may have done away with the full life already.
pub fn start_new_life() {
  windows.follow_saves()
  if replayer.is_open or not own_egg.has_full_life { return }
  pause()

  // A beat that's on its way back from the audio thread would be taken for the new life's first.
  if relay.reported.is_playing { relay.take_back() }
  own_egg.replace_life(Life {})
}

// The life that's being replayed, or else the egg's own.
pub fn whole_life() -> Life { replayer.current?.life else own_egg.whole_life() }

// A beat may be on its way back from the audio thread, and that belongs to the egg and its life.
pub fn come_to_rest() {
  loop {
    pause()
    await until not relay.is_awaiting_answer
    if not relay.reported.is_playing { return }
  }
}

pub action replay_own() {
  skip if running

  await come_to_rest()
  replayer.open(whole_life())
  play_or_pause()
}

// A new volume is saved only now, since any save pauses the other windows.
pub fn close_replay() {
  if replayer.close() is some(volume) { change(:volume(volume)) }
}
