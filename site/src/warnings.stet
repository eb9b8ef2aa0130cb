// What a cell says about a clash. Slow speakers play a beat well after the sequencer has settled
// it, and the picture waits for them. A countdown that waited too would offer time that's gone.
import ./egg { Egg, warning_beats }
import ./hens { Cell, all_cells }
import ./sequencer { Scene }

// `too_late` is for a clash that has been played, and is still on its way to the ear.
pub type Warning = calm | counting(beats: Int) | too_late

// `held` has the scenes before `reported` that the picture hasn't got past, from the one that's
// shown.
pub fn warning_for(cell: Cell, held: [Scene], reported: Scene) -> Warning {
  // However far behind the picture is, the number on a cell is the reported egg's.
  claim match result {
    :counting(beats) => reported.egg.beats_to_clash(cell) == beats
    else => reported.egg.beats_to_clash(cell) is none
  }

  if reported.egg.beats_to_clash(cell) is some(beats) { return :counting(beats) }
  shown = held.first() else return :calm
  is_on_its_way =
    has_new_squawk(reported, shown, cell) or held.any(scene => has_new_squawk(scene, shown, cell))
  if is_on_its_way { :too_late } else { :calm }
}

fn has_new_squawk(scene: Scene, shown: Scene, cell: Cell) -> Bool {
  beat = scene.heard else return false
  shown.heard != beat and beat.sounds(cell) and beat.call(cell.hen) == :squawk
}

// Whether putting one egg in place of another would start some cell's countdown partway through.
pub fn springs_a_clash(before: Egg, after: Egg) -> Bool {
  all_cells.any(cell => {
    beats = after.beats_to_clash(cell) else return false
    beats < warning_beats and before.beats_to_clash(cell) is none
  })
}
