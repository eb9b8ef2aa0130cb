// Keeps this window on the one egg that they all share, as the others change it and as this one is
// hidden, frozen or woken.
import browser
import storage
import ./own_egg
import ./relay
import ./replayer
import ./shelf
import ./warnings { springs_a_clash }

live other_windows = storage.watch(shelf.slot_key, on.outside_change: follow_saves())

// Takes up what another window has saved, and leaves the playing to that one. A Play that hasn't
// had its first beat yet outlasts another's beats, unless they spring a clash on it.
pub fn follow_saves() {
  news = shelf.take_in_news() else return
  if replayer.is_open { return }
  restored = shelf.last_save.restore()
  keeps_play = news == :beats
    and relay.is_asked_to_play
    and relay.reported.heard is none
    and not springs_a_clash(relay.reported.egg, restored.scene.egg)

  // Any changes in the outbox have been saved already, so this save has them or came after them.
  relay.swap_in(restored)
  own_egg.take_up_saved_life()
  if keeps_play { relay.post(:play) }
}

// Nobody can see a cell tremble in a hidden tab, so nothing should crack there. A browser may
// freeze it too, and it then misses what other tabs save.
task watch_visibility {
  document.on("freeze", _ => relay.post(:pause))
  document.on("resume", _ => follow_saves())
  loop {
    await Window.wait_for(["visibilitychange"])
    if Window.is_visible() { follow_saves() } else { relay.post(:pause) }
  }
}
