// The page's link to the sequencer. The views change it only by commands.
import browser
import sound
import storage
import ./egg { Egg }
import ./life { Life }
import ./own_egg
import ./picture
import ./relay
import ./replay
import ./replayer
import ./sequencer { Change, Command, Samples, Sequencer, longest_stretch, sample_rate }
import ./shelf
import ./speakers { Speakers }
import ./synth { Synth }
import ./warnings { springs_a_clash }

type Output = not_started | aloud(AudioContext) | silent

live other_windows = storage.watch(shelf.slot_key, on.outside_change: follow_save())

var output = Output.not_started

pub live is_asked_to_play = relay.expected.is_playing
pub live is_silent = @output is :silent

pub fn change(what: Change) { send(:change(what)) }

pub fn pause() { relay.post(:pause) }

pub fn lay(fresh: Egg) {
  if replayer.is_open { return }
  follow_save()
  relay.post(:lay(fresh))
  own_egg.replace_life(Life {})
}

fn send(command: Command) {
  if replayer.is_open {
    if replay.allows(command) { deliver(command) }
    return
  }

  // It builds on the newest egg, and is saved before this window has any chance to be frozen.
  follow_save()
  before = copy own_egg.as_saved
  deliver(command)
  if own_egg.as_saved != before or not shelf.can_save_beats { shelf.save_change(own_egg.as_saved) }
}

fn deliver(command: Command) {
  // A hen tries out her new voice.
  is_voice = command is :change(:voice(_, _))
  if is_voice or command is :play { start_sound() }
  relay.post(command, makes_sound: is_voice and @output is :aloud(_))
}

pub fn play_or_pause() {
  if @is_asked_to_play { return pause() }
  if replayer.current is some(it) and replay.number_of(it.life, relay.reported) == it.life.beats() {
    if it.life.beats() == 0 { return }
    replayer.seek(0)
  }

  send(:play)
}

// The life that's being replayed, or else the egg's, with the changes since its last beat.
pub fn whole_life() -> Life { replayer.current?.life else own_egg.whole_life() }

// A beat may be on its way back from the audio thread, and that belongs to the egg and its life.
pub fn come_to_rest() {
  loop {
    pause()
    await until not relay.is_awaiting_answer
    if not relay.reported.is_playing { return }
  }
}

pub action replay_own() {
  skip if running

  await come_to_rest()
  replayer.open(whole_life())
  play_or_pause()
}

// A new volume is saved only now, since any save pauses the other windows.
pub fn close_replay() {
  if replayer.close() is some(volume) { change(:volume(volume)) }
}

// The egg stays just as it stands. Another window may have done away with the full life already.
pub fn start_new_life() {
  follow_save()
  if replayer.is_open or not own_egg.has_full_life { return }
  pause()

  // A beat that's on its way back from the audio thread would be taken for the new life's first.
  if relay.reported.is_playing { relay.take_back() }
  own_egg.replace_life(Life {})
}

// A browser allows sound only after a click or a key press. If it has failed before, it's tried
// again, but not in the middle of a tune, which would have to wait for it.
action start_sound() {
  overlap if running

  if @output is not :aloud(_) and not relay.reported.is_playing {
    if not Speakers.are_usable() { return go_silent() }
    made = AudioContext(sample_rate: sample_rate, latency_hint: :balanced) catch _ {
      return go_silent()
    }

    @output = :aloud(made)
  }

  if @output is :aloud(context) {
    await context.resume() catch _ { go_silent() }
  }
}

action go_silent() {
  overlap if running

  failed = replace(edit @output, :silent)
  relay.take_back()
  if failed is :aloud(context) {
    await context.close() catch _ {}
  }
}

task play_aloud {
  run while @output is :aloud(_)

  :aloud(context) = @output else return

  // It's paused, so that it plays nothing before the handover.
  start = Sequencer(relay.reported.egg, relay.reported.settings)
  var (node, kept) =
    await sound.keep(context, () => Synth(start), Synth.fill, channels: 2) else return go_silent()
  node.connect(context.destination)

  // A phone takes the sound away for a call, and Play asks for it back.
  context.on_statechange(_ => if context.state != :running { pause() })

  loop {
    await until relay.reported.is_playing or relay.has_errand
    handed = relay.hand_over().map(sequencer => (sequencer, replayer.current?.life))
    commands = copy relay.outbox
    reply = await kept.run((edit it) => {
      if handed is some((sequencer, replaying)) { it = Synth(sequencer, replaying: replaying) }
      for command in commands { it.obey(command) }
      it.sequencer
    })

    // If the page took the sequencer back meanwhile, or does so now, this reply is out of date.
    has_moved_on = reply.scene != relay.reported
    if has_moved_on { follow_save() }
    if not relay.is_handed_over { continue }
    before = copy relay.reported
    beats = relay.accept(reply, commands.size)
    if has_moved_on {
      // What's done during a pause has no sound to wait for.
      picture.hold(
        before,
        if before.is_playing or relay.reported.is_playing { lag(context) } else { 0ms },
      )
    }

    if beats > 0 and not replayer.is_open { own_egg.remember(before, beats) }

    // A command doesn't wait for the timer, which can take a second or more in a hidden tab.
    await race(() => await sleep(8ms), () => { await until relay.has_errand })
  }
}

// How far the ear would be behind the eye, which is a lot with wireless headphones. Asking for a
// scene and drawing it take up about 20 ms of that.
fn lag(context: AudioContext) -> Duration {
  heard_until = context.get_output_timestamp().context_time else context.current_time
  Duration.from_ms(((context.current_time - heard_until) * 1000.0 - 20.0).to_int_clamped(0, 400))
}

task play_silently {
  run while @is_silent and relay.reported.is_playing

  var last_frame = await Window.next_frame()
  loop {
    now = await Window.next_frame()
    samples = ((now - last_frame) * F64(sample_rate) / 1000.0).round()
    pass_here(samples.to_int_clamped(0, longest_stretch))
    last_frame = now
  }
}

fn pass_here(samples: Samples) {
  if replayer.current is some(it) { return relay.pass_in_replay(it.life, samples) }
  if relay.is_due(samples) { follow_save() }
  before = relay.reported
  if relay.pass(samples) { own_egg.remember(before, 1) }
}

// There's one egg, so a tab takes up what another has saved, and leaves the playing to that one. A
// Play that hasn't had its first beat yet outlasts another's beats, unless they spring a clash on
// it.
fn follow_save() {
  news = shelf.take_in_news() else return
  if replayer.is_open { return }
  restored = shelf.last_save.restore()
  keeps_play = news == :beats
    and @is_asked_to_play
    and relay.reported.heard is none
    and not springs_a_clash(relay.reported.egg, restored.scene.egg)

  // Any changes in the outbox have been saved already, so this save has them or came after them.
  relay.swap_in(restored)
  own_egg.take_up_saved_life()
  if keeps_play { relay.post(:play) }
}

// Nobody can see a cell tremble in a hidden tab, so nothing should crack there. A browser may
// freeze it too, and it then misses what other tabs save.
task watch_visibility {
  document.on("freeze", _ => pause())
  document.on("resume", _ => follow_save())
  loop {
    await Window.wait_for(["visibilitychange"])
    if Window.is_visible() { follow_save() } else { pause() }
  }
}
