// Starts the audio thread, takes the relay's commands to it, and brings back its replies.
import browser
import sound
import ./life { Life }
import ./own_egg
import ./picture
import ./relay
import ./replayer
import ./sequencer { Command, Sequencer, sample_rate }
import ./speakers { Speakers }
import ./synth { Synth }
import ./windows

type Output = not_started | aloud(AudioContext) | silent

var output = Output.not_started

pub live is_aloud = @output is :aloud(_)
pub live has_failed = @output is :silent

// A browser allows sound only after a click or a key press. If it has failed before, it's tried
// again, but not in the middle of a tune, which would have to wait for it.
pub action start() {
  overlap if running

  if not @is_aloud and not relay.reported.is_playing {
    if not Speakers.are_usable() { return go_silent() }
    made = AudioContext(sample_rate: sample_rate, latency_hint: :balanced) catch _ {
      return go_silent()
    }

    @output = :aloud(made)
  }

  if @output is :aloud(context) {
    await context.resume() catch _ { go_silent() }
  }
}

action go_silent() {
  overlap if running

  failed = replace(edit @output, :silent)
  relay.take_back()
  if failed is :aloud(context) {
    await context.close() catch _ {}
  }
}

task play_aloud {
  run while @is_aloud

  :aloud(context) = @output else return

  // It's paused, so that it plays nothing before the handover.
  idle = Sequencer(relay.reported.egg, relay.reported.settings)
  var (node, synth) =
    await sound.keep(context, () => Synth(idle), Synth.fill, channels: 2) else return go_silent()
  node.connect(context.destination)

  // A phone takes the sound away for a call, and Play asks for it back.
  context.on_statechange(_ => if context.state != :running { relay.post(:pause) })

  loop {
    await until relay.reported.is_playing or relay.has_errand
    errand = next_errand()
    reply = await synth.run((edit it) => errand.run_on(edit it))
    take_reply(reply, errand.commands.size, context)

    // A command doesn't wait for the timer, which can take a second or more in a hidden tab.
    await race(() => await sleep(8ms), () => { await until relay.has_errand })
  }
}

// One trip to the audio thread. A handover has the sequencer, and the life if it's a replay.
data Errand { handover: (Sequencer, Life?)?, commands: List<Command> }

fn next_errand() -> Errand {
  handover = relay.hand_over().map(sequencer => (sequencer, replayer.current?.life))
  Errand { handover, commands: relay.outbox }
}

// This part runs on the audio thread.
fn Errand.run_on(self, edit synth: Synth) -> Sequencer {
  if @handover is some((sequencer, life)) { synth = Synth(sequencer, replaying: life) }
  for command in @commands { synth.obey(command) }
  synth.sequencer
}

fn take_reply(take reply: Sequencer, answered: Size, context: AudioContext) {
  has_moved_on = reply.scene != relay.reported
  if has_moved_on { windows.follow_saves() }

  // If the page took the sequencer back meanwhile, or has just done so, the reply is out of date.
  if not relay.is_handed_over { return }
  before = copy relay.reported
  beats = relay.accept(reply, answered)
  if not has_moved_on { return }

  // What's done during a pause has no sound to wait for.
  is_sounding = before.is_playing or relay.reported.is_playing
  picture.hold(before, if is_sounding { lag(context) } else { 0ms })
  if beats > 0 and not replayer.is_open { own_egg.remember(before, beats) }
}

// How far the ear would be behind the eye, which is a lot with wireless headphones. Asking for a
// scene and drawing it take up about 20 ms of that.
fn lag(context: AudioContext) -> Duration {
  heard_until = context.get_output_timestamp().context_time else context.current_time
  Duration.from_ms(((context.current_time - heard_until) * 1000.0 - 20.0).to_int_clamped(0, 400))
}
