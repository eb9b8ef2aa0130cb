// When the sound won't start, the page keeps the beat itself, and says that the hens are miming.
import ./audio
import ./own_egg
import ./relay
import ./replayer
import ./sequencer { Samples, longest_stretch, sample_rate }
import ./windows

pub view MimingNotice() {
  if audio.has_failed {
    <p class="alert warning" role="alert">
      "The hens are miming: the sound wouldn't start. Pause and play to try again. It may need an https address."
    </p>
  }
}

task mime {
  run while audio.has_failed and relay.reported.is_playing

  var last_frame = await Window.next_frame()
  loop {
    now = await Window.next_frame()
    samples = ((now - last_frame) * F64(sample_rate) / 1000.0).round()
    pass(samples.to_int_clamped(0, longest_stretch))
    last_frame = now
  }
}

fn pass(samples: Samples) {
  if replayer.current is some(it) { return relay.pass_in_replay(it.life, samples) }
  if relay.is_due(samples) { windows.follow_saves() }
  before = relay.reported
  if relay.pass(samples) { own_egg.remember(before, 1) }
}
