// The coming beats side by side, since rows of different lengths don't show what will line up.
import ./egg { Beat, warning_beats }
import ./hens { Hen }
import ./relay
import ./replay
import ./replayer

const beats_shown = 16
const column_width = 16
const row_height = 13
const height = 7 * row_height + 8

// In a replay they're the beats that were played, with the changes that were made between them.
fn coming_beats() -> List<Beat> {
  it = replayer.current else return relay.reported.egg.coming(beats_shown)
  it.life.coming(replay.number_of(it.life, relay.reported), beats_shown)
}

pub view Forecast() {
  live beats = coming_beats()
  live summary = match @beats.find_where(beat => beat.crack is not none) {
    some(index) => "Clash in {index + 1}"
    none => "No clash"
  }

  <div class="forecast">
    <h2>"Next {beats_shown} beats"</h2>
    <b>{@summary}</b>
    <svg viewBox="0 0 {beats_shown * column_width} {height}" aria-hidden="true">
      <rect class="soon" width={warning_beats * column_width} height={height} rx="7"/>
      for index, beat in @beats key beat.number { <Column index={index} beat={beat}/> }
    </svg>
    <Key/>
  </div>
}

// Like the picture that it explains, it's of no use to a screen reader.
view Key() {
  <div class="key" aria-hidden="true">
    if relay.reported.egg.is_hatched() {
      <span><i class="dot"></i>"Song"</span>
    } else {
      <span><i class="dot"></i>"Cluck"</span>
      <span><i class="ring"></i>"Growl"</span>
      <span><i class="bar"></i>"Clash"</span>
    }
  </div>
}

view Column(index: Int, beat: Beat) {
  <g id="coming-{index + 1}" transform="translate({index * column_width + column_width / 2} 0)">
    if beat.crack is not none {
      <rect class="clash" x="-7" width="14" height={height} rx="7"/>
    }
    for hen in Hen.all {
      call = beat.call(hen)
      <circle
        class="call-{call.name}"
        data-hen={hen.name}
        fill={hen.color}
        cy={Int(hen) * row_height + 10}
        r={if call == :rest { 1 } else { 5 }}
      />
    }
  </g>
}
