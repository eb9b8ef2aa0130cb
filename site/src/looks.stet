// How a cell's chalk is drawn. It follows the hand, while the hens wait for slow speakers. So a hen
// may yet be seen to play a cell as it was before a press, and until she has, it's drawn faint.
import ./hens { Cell }
import ./sequencer { Scene }

// A hen will be seen to walk over `faint` chalk in silence. It's `firming` while she does, and
// ordinary as she leaves. Chalk that's `fading` has been rubbed out too late to stop its note.
pub type Look = empty | ordinary | faint | firming | fading

// `held` has the scenes before `reported` that the picture hasn't got past, from the one that's
// shown.
pub fn look_of(cell: Cell, held: [Scene], reported: Scene) -> Look {
  spec is_waiting = reported.egg.waiting.has(cell)

  // However far behind the picture is, a press changes the look as soon as the sequencer hears it.
  claim (result is :empty | :fading) == (not reported.egg.chalked.has(cell))
  claim if is_waiting { result is :faint }

  // No hen is seen to pass ordinary chalk in silence, or to sound an empty cell.
  claim is_truthful(result, reported, cell)
  claim every scene in held { is_truthful(result, scene, cell) }

  // Nothing else is faint, so once a pause has been heard, the chalk itself comes or goes.
  claim is_waiting
    or is_walked_on(reported, cell)
    or held.any(scene => is_walked_on(scene, cell))
    or result is :empty | :ordinary

  is_chalked = reported.egg.chalked.has(cell)
  is_belied =
    belies(reported, cell, is_chalked) or held.any(scene => belies(scene, cell, is_chalked))
  if not is_chalked {
    return if is_belied { :fading } else { :empty }
  }

  if reported.egg.waiting.has(cell) { return :faint }
  if not is_belied { return :ordinary }
  if belies(held.first() else reported, cell, is_chalked) { :firming } else { :faint }
}

// Whether its hen is on the cell in this scene, and plays it as if its chalk were otherwise.
fn belies(scene: Scene, cell: Cell, is_chalked: Bool) -> Bool {
  beat = scene.heard else return false
  cell == cell.hen.cell_on(beat.number) and beat.sounds(cell) != is_chalked
}

spec fn is_walked_on(scene: Scene, cell: Cell) -> Bool {
  scene.heard is some(beat) and cell.step == beat.number.floor_mod(cell.hen.row_length)
}

spec fn is_truthful(look: Look, scene: Scene, cell: Cell) -> Bool {
  is_silent = scene.heard?.call(cell.hen) == :rest
  not is_walked_on(scene, cell) or look != (if is_silent { :ordinary } else { :empty })
}
