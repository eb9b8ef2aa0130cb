// The whole drawing, from the back to the front.
import ./flock { Flock }
import ./grid { Grid }
import ./henhouse
import ./hens { Cell }
import ./shell

pub view Board() {
  <svg
    class="board"
    viewBox="-470 -500 940 1000"
    role="group"
    aria-label="The egg"
    style.--beat="{60_000 / henhouse.scene.settings.tempo}ms"
  >
    <path class="eggshell" transform="scale(1.03)" d={shell.outline()}/>
    <path class="sketch" transform="scale(1.05 1.04) rotate(1.5)" d={shell.outline()}/>
    <Nest/>
    <Fissures/>
    <Grid/>
    <Flock/>
    if henhouse.scene.heard?.crack is some(cell) { <Shards key={cell} cell={cell}/> }
  </svg>
}

view Fissures() {
  <clipPath id="whole-shell"><path transform="scale(1.03)" d={shell.outline()}/></clipPath>
  <g class="fissures" clip-path="url(#whole-shell)">
    for cell in henhouse.egg.cracked key cell { <path d={shell.fissures(cell)}/> }
  </g>
}

// The bits of shell that fly from a cell as it cracks.
view Shards(cell: Cell) {
  live at = shell.middle(cell)

  for i in 0..9 {
    <g transform="translate({@at.x} {@at.y}) rotate({i * 83}) scale({0.7 + F64(i % 3) * 0.3})">
      <path class="shard" d="M0-9L13-2L4 3L-2 11L-9-1Z"/>
    </g>
  }
}

view Nest() {
  <g class="nest">
    for i in 0..54 { <path d={shell.straw(i)}/> }
  </g>
}
