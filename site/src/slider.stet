// The browser's own slider, made to wait and see whether a finger is scrolling. Left alone, it
// jumps to a finger as soon as that lands.
import browser

// A finger that goes further than this many pixels isn't tapping.
const tap_reach = 10.0

// Where it came down, and how far the page was scrolled then.
data Landing { x: F64, y: F64, scroll: F64 }

// `wanted` is where the slider would have gone.
type Finger = away | undecided(landing: Landing, wanted: Int?) | dragging | scrolling

pub view Slider(at: Int, on.slide: Int, ...input) {
  var finger = Finger.away
  var field: HTMLInputElement? = none
  live is_held = @finger is :undecided(_, _) | :scrolling

  fn put_thumb_back() {
    if @field is some(field) { field.value = "{at}" }
  }

  // Stet leaves a thumb alone while it's being touched, but a replay plays on under the finger.
  task follow {
    run while @is_held
    restart on at

    put_thumb_back()
  }

  fn land(touch: Touch) {
    landing = Landing { x: touch.client_x, y: touch.client_y, scroll: window.scroll_y }
    @finger = :undecided(landing, none)
  }

  fn move(touch: Touch) {
    :undecided(landing, _) = @finger else return
    (across, down) = ((touch.client_x - landing.x).abs(), (touch.client_y - landing.y).abs())
    if max(across, down) > tap_reach {
      @finger = if across > down { :dragging } else { :scrolling }
    }
  }

  // It isn't a tap if the page has moved, as when a finger stops it from gliding.
  fn lift() {
    if replace(edit @finger, :away) is :undecided(landing, some(wanted))
        and landing.scroll == window.scroll_y {
      on.slide(wanted)
    }
  }

  // The browser cancels the pointer as it starts to scroll, but the touch lasts until it's lifted.
  fn listen(it: HTMLInputElement) {
    @field = it
    it.on_touchstart(event => land(event.changed_touches[0]), passive: true)
    it.on_touchmove(event => move(event.changed_touches[0]), passive: true)
    it.on_pointercancel(_ => if @finger is not :away { @finger = :scrolling })
    it.on_touchend(_ => lift())
    it.on_touchcancel(_ => @finger = :away)
  }

  fn hear(wanted: Int) {
    if not @is_held { return on.slide(wanted) }
    if @finger is :undecided(landing, _) { @finger = :undecided(landing, wanted) }
    put_thumb_back()
  }

  <input type="range" value={at} on.mount={listen(element)} on.input={hear(value)} .../>
}
