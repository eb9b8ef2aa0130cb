// The whole drawing, from the back to the front.
import ./dragon
import ./flock { Flock }
import ./grid { Countdowns, Grid }
import ./hens { Cell }
import ./picture
import ./shell { board_height, board_width }
import ./warmth

pub view Board() {
  <svg
    class="board"
    viewBox="{-board_width / 2.0} {-board_height / 2.0} {board_width} {board_height}"
    role="group"
    aria-label="The egg"
    style.--beat="{60_000 / picture.scene.settings.tempo}ms"
  >
    <Weather/>
    <dragon.Limbs/>
    <dragon.Inside/>
    <Eggshell/>
    <Nest/>
    <Grid/>
    <Flock/>
    <Countdowns/>
    if picture.scene.heard?.crack is some(cell) { <Shards key={cell} cell={cell}/> }
  </svg>
}

// A warm egg glows, and frost gathers round a cold one.
view Weather() {
  live chill = warmth.chill(picture.egg.warmth)

  <radialGradient id="glow" class.cold={@chill > 0.0}>
    <stop offset="0.6" stop-opacity={0.2 + 0.015 * F64(picture.egg.cracked.size)}/>
    <stop offset="1" stop-opacity="0"/>
  </radialGradient>
  <ellipse fill="url(#glow)" cy="10" rx="450" ry="500"/>
  for i in 0..(@chill * 16.0).to_int_clamped(0, 16) {
    (degrees, distance) = ((i * 97 + 40) % 230 - 115, 455 + i * 23 % 25)
    <path
      class="snowflake"
      transform="rotate({degrees}) translate(0 {-distance + degrees.abs() / 2})"
      d="M0-18V18M-16-9L16 9M-16 9L16-9M-5-15L0-10L5-15M-5 15L0 10L5 15"
    />
  }
}

view Eggshell() {
  live cracked = picture.egg.cracked.keys()

  <path
    class="eggshell"
    class.thin={picture.egg.is_hatched()}
    d={shell.outline() + @cracked.map(shell.hole).join("")}
  />
  <path class="rim" d={shell.outline()}/>
  <path class="sketch" transform="scale(1.02 1.01) rotate(1.5)" d={shell.outline()}/>
  <clipPath id="whole-shell"><path d={shell.outline()}/></clipPath>
  <path class="fissures" clip-path="url(#whole-shell)" d={@cracked.map(shell.fissures).join("")}/>
}

// The bits of shell that fly from a cell as it cracks.
view Shards(cell: Cell) {
  live at = shell.middle(cell)

  for i in 0..9 {
    <g transform="translate({@at.x} {@at.y}) rotate({i * 83}) scale({0.7 + F64(i % 3) * 0.3})">
      <path class="shard" d="M0-9L13-2L4 3L-2 11L-9-1Z"/>
    </g>
  }
}

view Nest() {
  <g class="nest">
    for i in 0..54 { <path d={shell.straw(i)}/> }
  </g>
}
