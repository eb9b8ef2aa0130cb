// Holds the picture back for slow speakers, so that it keeps time with the ear. The chalk and the
// warnings of a clash follow the hand, so they also go by `relay.reported`.
import ./hens { Cell }
import ./looks { Look, look_of }
import ./relay
import ./sequencer { Scene }
import ./warnings { Warning, warning_for }

// The scenes before the reported one which the speakers haven't got past, from the oldest.
var held: List<Scene> = []

pub live scene = @held.first() else relay.reported
pub live egg = @scene.egg

pub fn look(cell: Cell) -> Look { look_of(cell, @held, relay.reported) }

pub fn warning(cell: Cell) -> Warning { warning_for(cell, @held, relay.reported) }

// Goes on showing a scene that the sequencer has left, for this much longer.
pub fn hold(take left: Scene, delay: Duration) {
  @held.push(left)
  move_on_at(Clock.monotonic() + delay)
}

action move_on_at(due: MonotonicTime) {
  queue if running

  if Clock.monotonic() < due { await sleep(due - Clock.monotonic()) }
  _ = @held.remove(0)
}

// Shows the reported scene at once.
pub fn skip_ahead() {
  move_on_at.stop()
  @held = []
}
