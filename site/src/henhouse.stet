// The page's link to the sequencer. The views draw `scene`, and change it only by `send`.
import ./sequencer { Change, Command, Sequencer }
import ./settings { Settings }
import ./tunes { Tune }

var local = Sequencer(Tune.strut.egg(), Settings {})

pub live scene = @local.scene
pub live egg = @scene.egg

pub fn send(command: Command) { @local.obey(command) }

pub fn change(what: Change) { send(:change(what)) }
