// The whole drawing, from the back to the front.
import ./flock { Flock }
import ./grid { Grid }
import ./henhouse
import ./shell

pub view Board() {
  <svg
    class="board"
    viewBox="-470 -500 940 1000"
    role="group"
    aria-label="The egg"
    style.--beat="{60_000 / henhouse.scene.settings.tempo}ms"
  >
    <path class="eggshell" transform="scale(1.03)" d={shell.outline()}/>
    <path class="sketch" transform="scale(1.05 1.04) rotate(1.5)" d={shell.outline()}/>
    <Nest/>
    <Grid/>
    <Flock/>
  </svg>
}

view Nest() {
  <g class="nest">
    for i in 0..54 { <path d={shell.straw(i)}/> }
  </g>
}
