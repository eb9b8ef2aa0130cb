// What's kept in the browser between visits. Its limits are tested as it's read back.
import json { Json }
import ./egg { Egg, cracks_to_hatch }
import ./hens { Cell, Hen, full_cycle }
import ./life { Life }
import ./packing
import ./sequencer { Scene, Sequencer }
import ./settings { Settings }
import ./warmth { Warmth }

// `life` is kept packed, so that a press costs little however long that is. `stamp` tells one
// change by hand from another, and earlier versions wrote none.
pub data Saved {
  chalked: Set<Cell>,
  waiting: Set<Cell> = Set(),
  cracked: Set<Cell>,
  next_beat: Int,
  warmth: Warmth,
  settings: Settings,
  life: Text = "",
  stamp: Text = "",
}
  where cracked.size <= cracks_to_hatch
    and 0 <= next_beat < full_cycle
    and waiting.all(cell => chalked.has(cell) and not cracked.has(cell))

pub Saved is Json

pub fn Saved.new(scene: Scene, life: Str = "") -> Saved {
  Saved {
    chalked: scene.egg.chalked,
    waiting: scene.egg.waiting,
    cracked: scene.egg.cracked,
    next_beat: scene.egg.next_beat.floor_mod(full_cycle),
    warmth: scene.egg.warmth,
    settings: scene.settings,
    life,
  }
}

pub fn Saved.restore(self) -> Sequencer {
  Sequencer(Egg.restore(@chalked, @cracked, @next_beat, @warmth, waiting: @waiting), @settings)
}

// A damaged life isn't worth losing the egg for, so that starts again too.
pub fn Saved.restore_life(self) -> Life { packing.unpack(@life) else Life {} }

// A life together with its text, so that a press needn't pack it again. The two can only change
// together.
pub type PackedLife { pub readonly life: Life, pub readonly text: Text }

pub fn PackedLife.new(take life: Life) -> PackedLife { PackedLife { text: text_of(life), life } }

pub fn PackedLife.from_save(save: Saved) -> PackedLife {
  PackedLife { life: save.restore_life(), text: save.life }
}

pub fn PackedLife.remember(edit self, egg: Egg, settings: Settings, beats: Size) {
  if @life.is_full() { return }
  @life.remember(egg, settings, beats)
  @text = text_of(@life)
}

// A life with no beats is just the egg as it stands, as in a save from before there were lives.
fn text_of(life: Life) -> Text {
  if life.beats() == 0 { "" } else { packing.pack(life) }
}

// This stops short of the JSON and the browser's storage, which shelf.tests covers.
pub proof fn a_save_brings_back_the_same_egg_paused(scene: Scene, hen: Hen) {
  spec restored = Saved(scene).restore().scene

  claim identical(restored.egg.chalked, scene.egg.chalked)
  claim identical(restored.egg.waiting, scene.egg.waiting)
  claim identical(restored.egg.cracked, scene.egg.cracked)
  claim restored.egg.warmth == scene.egg.warmth and restored.settings == scene.settings
  claim hen.cell_on(restored.egg.next_beat) == hen.cell_on(scene.egg.next_beat)
  claim not restored.is_playing
}
