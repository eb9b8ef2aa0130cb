// The page's link to the sequencer. The views draw `scene`, and change it only by `send`.
import ./sequencer { Change, Command, Sequencer, longest_stretch, sample_rate }
import ./settings { Settings }
import ./tunes { Tune }

var local = Sequencer(Tune.strut.egg(), Settings {})

pub live scene = @local.scene
pub live egg = @scene.egg

pub fn send(command: Command) { @local.obey(command) }

pub fn change(what: Change) { send(:change(what)) }

pub fn play_or_pause() {
  send(if @scene.is_playing { :pause } else { :play })
}

task keep_time {
  run while @scene.is_playing

  var last_frame = await Window.next_frame()
  loop {
    now = await Window.next_frame()
    samples = ((now - last_frame) * F64(sample_rate) / 1000.0).round()
    _ = @local.pass(samples.to_int_clamped(0, longest_stretch))
    last_frame = now
  }
}

// Nobody can see a cell tremble in a hidden tab, so nothing should crack there.
task pause_when_hidden {
  loop {
    await Window.wait_for(["visibilitychange"])
    if not Window.is_visible() { send(:pause) }
  }
}
