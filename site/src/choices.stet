// The controls for the sound, and for each hen's rhythm.
import icons { Icon }
import ./hen_picture { HenPicture }
import ./henhouse { change }
import ./hens { Direction, Hen }
import ./picture
import ./relay
import ./replayer
import ./settings { Scale, Settings, Tonic, Voice, fastest, slowest }
import ./slider { Slider }

// A replay's settings come and go with its picture, but the volume is still the person's own.
live chosen = if replayer.is_open {
  Settings { ..picture.scene.settings, volume: relay.expected.settings.volume }
} else {
  relay.expected.settings
}

live is_locked = replayer.is_open

pub view Choices() {
  <section aria-labelledby="hens-heading">
    <h2 id="hens-heading">"The hens"</h2>
    <ul>
      for hen in Hen.all { <Singer hen={hen}/> }
    </ul>
  </section>
  <section class="tuning" aria-label="Tuning">
    <label>
      "Scale"
      <select disabled={@is_locked} value={@chosen.scale} on.change={change(:scale(value))}>
        for scale in Scale.all { <option value={scale.name}>{scale.title}</option> }
      </select>
    </label>
    <label>
      "Key"
      <select disabled={@is_locked} value={@chosen.tonic} on.change={change(:tonic(value))}>
        for tonic in Tonic.all { <option value={tonic.name}>{tonic.title}</option> }
      </select>
    </label>
    <label class="amount">
      "Tempo"
      <Slider
        class="range"
        aria-label="Tempo"
        min={slowest}
        max={fastest}
        step="5"
        disabled={@is_locked}
        at={@chosen.tempo}
        on.slide={change(:tempo(value))}
      />
      <span>{@chosen.tempo}</span>
    </label>
    <label class="amount">
      "Volume"
      <Slider
        class="range"
        aria-label="Volume"
        min="0"
        max="100"
        step="5"
        at={@chosen.volume}
        on.slide={change(:volume(value))}
      />
      <span>{@chosen.volume}</span>
    </label>
  </section>
}

view Singer(hen: Hen) {
  <li style.color={hen.color}>
    <svg viewBox="-38 -68 76 72" aria-hidden="true">
      <HenPicture hen={hen} call={picture.scene.heard?.call(hen) else :rest}/>
    </svg>
    <div class="name">
      <b>{hen.title}</b>
      <span class="note">{@chosen.note_name(hen)}</span>
    </div>
    for direction in Direction.all { <Nudge hen={hen} direction={direction}/> }
    <select
      aria-label="{hen.title}'s voice"
      disabled={@is_locked}
      value={@chosen.voice(hen)}
      on.change={change(:voice(hen, value))}
    >
      for voice in Voice.all { <option value={voice.name}>{voice.title}</option> }
    </select>
  </li>
}

view Nudge(hen: Hen, direction: Direction) {
  <button
    class="icon nudge"
    aria-label="Nudge {hen.title} {direction.name}"
    disabled={@is_locked}
    on.click={change(:nudge(hen, direction))}
  >
    <Icon name={if direction == :left { icons.arrow_left } else { icons.arrow_right }}/>
  </button>
}
