// The dragon. Each crack lets out a little more of it: its tail, then its horns, then its wings.
import ./egg { cracks_to_hatch }
import ./hens { Hen }
import ./picture
import ./shell { Point }

live cracks = picture.egg.cracked.size

// The middles of the cells that it's sounding on this beat.
live voiced = voiced_cells()

fn voiced_cells() -> List<Point> {
  beat = picture.scene.heard else return []
  rows = Hen.all.filter(hen => beat.call(hen) is :growl | :song)
  rows.map(hen => shell.middle(hen.cell_on(beat.number)))
}

// What sticks out of the shell.
pub view Limbs() {
  <g class="limbs" class.roaring={not @voiced.is_empty()}>
    for side in [-1, 1] {
      <g transform="scale({side} 1) translate(262 -70)">
        <Growing part="wing" from={11} until={cracks_to_hatch}><Wing/></Growing>
      </g>
      <g transform="scale({side} 1) translate(92 -392)">
        <Growing part="horn" from={6} until={10}><Horn/></Growing>
      </g>
    }
    <g transform="translate(272 255)"><Growing part="tail" from={1} until={5}><Tail/></Growing></g>
  </g>
}

// A part that appears at one number of cracks, and has doubled in size by another.
view Growing(part: Literal, from: Int, until: Int, children: view()) {
  live size = 0.5 + 0.5 * F64(min(@cracks, until) - from) / F64(until - from)

  if @cracks >= from {
    <g class="part" data-part={part} style.scale="{@size}">children()</g>
  }
}

view Wing() {
  <path
    class="web"
    d="M-20-10L62-130L28-350Q150-350 200-235Q150-190 192-75Q125-70 135 50Q70 35 30 120Z"
  />
  <path class="rib" d="M28-350Q150-250 192-75M28-350Q115-180 135 50"/>
  <path class="bone" d="M-20-10L62-130L28-350Q150-350 200-235"/>
  <path class="ivory" d="M20-346Q8-372-10-382Q28-384 40-352Z"/>
}

view Horn() {
  <path class="ivory" d="M-34 0Q-14-44 26-58Q50-70 44-102Q84-66 56-28Q38-8 34 34Z"/>
  <path class="ridge" d="M-10-32Q18-30 40-4M16-52Q40-50 54-28M42-70Q58-68 64-52"/>
}

view Tail() {
  <path class="ivory" d="M36 40L52 72L68 42L98 62L100 30L136 34L124 2L158-8L134-32Z"/>
  <path class="skin" d="M-20-30Q50 14 88-8Q116-28 122-80L136-80Q144 10 84 42Q30 62-40 36Z"/>
  <path class="skin" d="M128-76L96-66Q108-112 140-138Q162-100 160-60Z"/>
}

// What's inside the shell. It shows through the cracks, and at last glows through the rest too.
pub view Inside() {
  <defs>
    <pattern id="scales" width="36" height="36" patternUnits="userSpaceOnUse">
      <rect class="hide" width="36" height="36"/>
      <path class="scale" d="M0 0A18 17 0 0 0 36 0M-18 18A18 17 0 0 0 18 18A18 17 0 0 0 54 18"/>
    </pattern>
    <radialGradient id="iris">
      <stop offset="0.1" stop-color="#fff7b0"/>
      <stop offset="0.6" stop-color="#ffd23d"/>
      <stop offset="1" stop-color="#f08a1c"/>
    </radialGradient>
  </defs>
  <path fill="url(#scales)" d={shell.outline()}/>
  <Eye/>
}

// Once it's open, it looks toward the notes that it's singing.
view Eye() {
  live notes = F64(max(@voiced.size, 1))
  live gaze = Point {
    x: @voiced.sum(at => at.x) / @notes * 0.3,
    y: @voiced.sum(at => at.y) / @notes * 0.05,
  }

  <g class="eye" class.open={picture.egg.is_hatched()}>
    <path class="lids" d="M-315 50Q-190-215 60-185Q230-160 315-30Q210 205-20 200Q-200 190-315 50Z"/>
    <path
      fill="url(#iris)"
      d="M-280 45Q-165-165 50-145Q200-128 280-25Q185 172-15 168Q-175 160-280 45Z"
    />
    if picture.egg.is_hatched() {
      <path
        class="pupil"
        style.translate="{@gaze.x}px {@gaze.y}px"
        d="M0-128Q74 12 0 152Q-74 12 0-128Z"
      />
      <ellipse class="glint" cx="-70" cy="-62" rx="30" ry="17" transform="rotate(-25 -70 -62)"/>
    }
  </g>
}
