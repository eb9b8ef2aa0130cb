// The hens as they pace their rows. Once the egg has hatched they listen from the nest, and a flame
// keeps the place in each row.
import ./hen_picture { HenPicture }
import ./hens { Hen }
import ./picture
import ./shell

pub view Flock() {
  live heard = picture.scene.heard

  // While it's paused, the hens wait on the cells that will play next.
  live beat = @heard?.number else picture.egg.next_beat

  <g aria-hidden="true">
    for hen in Hen.all {
      call = @heard?.call(hen) else :rest
      <Pacer key={@beat} hen={hen} beat={@beat} is_walking={@heard is not none}>
        if picture.egg.is_hatched() {
          <Flame is_singing={call == :song}/>
        } else {
          <HenPicture hen={hen} call={call}/>
        }
      </Pacer>
      if picture.egg.is_hatched() { <Listener hen={hen}/> }
    }
  </g>
}

// Stands on one beat's cell, and then hops so as to land on the next just as that one sounds.
view Pacer(hen: Hen, beat: Int, is_walking: Bool, children: view()) {
  live here = shell.perch(hen.cell_on(beat))
  live next = shell.perch(hen.cell_on(beat + 1))

  <g id="pacer-{hen.name}" transform="translate({@here.x} {@here.y})">
    <g
      class.hopping={is_walking}
      class.returning={hen.cell_on(beat + 1).step == 0}
      style.--right="{@next.x - @here.x}px"
      style.--down="{@next.y - @here.y}px"
    >
      children()
    </g>
  </g>
}

view Flame(is_singing: Bool) {
  <g class="flame" class.singing={is_singing}>
    <path d="M0-6Q-17-8-14-25Q-12-32-7-36Q-6-30-3-29Q-5-44 5-52Q5-40 12-31Q20-9 0-6Z"/>
    <path class="heart" d="M0-10Q-11-14 1-29Q12-13 0-10Z"/>
  </g>
}

view Listener(hen: Hen) {
  live x = (Int(hen) - 3) * 112
  live facing = if @x > 0 { -1.2 } else { 1.2 }

  <g transform="translate({@x} {482 - @x * @x / 950}) scale({@facing} 1.2)">
    <g class="listener"><HenPicture hen={hen}/></g>
  </g>
}
