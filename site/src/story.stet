// How the egg is doing, in words and gauges.
import ./chalk
import ./egg { cracks_to_hatch }
import ./links
import ./picture
import ./relay
import ./replayer
import ./warmth { chill, warmest }

live cracks = picture.egg.cracked.size
live is_cool = chill(picture.egg.warmth) > 0.0

table narration(crack_count: Int, is_muffled: Bool) -> Str {
  _       | true => "Too many empty beats. The egg is cooling, and everything is muffled. Chalk more cells."
  0       | _    => "Press a cell to chalk it or rub it out. Hens sit and cluck on chalk. If two ever sit on the same beat…"
  1..=5   | _    => "Two hens sat on one beat, and now something growls. Rub out a trembling cell to save it, or don't."
  6..=10  | _    => "Chickens don't have horns. No hen will sit on a crack, so chalk fresh cells to keep them squabbling."
  11..=16 | _    => "Those are wings. The hens would like to know whose egg this is. Keep chalking."
  17..=20 | _    => "It's stirring in its sleep. Just a little more squabbling will wake it."
  _       | _    => "The eye is open, and the hatchling sings your loop alone. Chalk on to teach it more."
}

pub view Narration() {
  <p class="narration" role="status">
    if replayer.is_open {
      "This is a replay. It won't change your own egg unless you carry on from here."
    } else if links.was_refused {
      <b class="refusal">"That link is cut short or can't be read, so this is your own egg."</b>
    } else {
      {narration(@cracks, @is_cool)}
    }
  </p>
}

pub view WaitingNote() {
  live waiting = relay.reported.egg.waiting.keys()
  live is_any_waiting = not @waiting.is_empty()
  var is_shown = false

  // Most waits are over before the note could be read, so it stays a little longer.
  task linger {
    restart on @is_any_waiting

    if not @is_any_waiting { await sleep(3s) }
    @is_shown = @is_any_waiting
  }

  <div class="waiting-note" aria-live="polite">
    for cell in @waiting key cell {
      <span class="sr-only">"{cell.hen.title} {cell.step + 1} is waiting."</span>
    }
    if chalk.is_lock_explained {
      <p>"A replay can't be chalked. Go back, or carry on from here."</p>
    } else if @is_shown {
      <p>"Faint chalk waits a lap: it came too late to warn of a clash."</p>
    }
  </div>
}

pub view Gauges() {
  live heat = picture.egg.warmth

  <div class="gauge" id="cracks">
    <h2>"Cracks"</h2>
    <b>
      if picture.egg.is_hatched() { "Hatched" } else { "{@cracks} of {cracks_to_hatch}" }
    </b>
    <svg viewBox="0 0 {cracks_to_hatch * 12} 22" aria-hidden="true">
      for i in 0..cracks_to_hatch {
        <path class.made={i < @cracks} d="M{i * 12 + 8} 2l-5 7l6 4l-5 7"/>
      }
    </svg>
  </div>
  <div class="gauge" id="warmth" class.cool={@is_cool}>
    <h2>"Warmth"</h2>
    <b>
      if @is_cool { "Muffled" } else { "Snug" }
    </b>
    <div
      class="tube"
      role="meter"
      aria-label="Warmth"
      aria-valuemin="0"
      aria-valuemax={warmest}
      aria-valuenow={@heat}
    >
      <div style.width="{@heat * 100 / warmest}%"></div>
    </div>
  </div>
}
