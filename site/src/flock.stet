// The hens as they pace their rows.
import ./hen_picture { HenPicture }
import ./henhouse
import ./hens { Hen }
import ./shell

pub view Flock() {
  live heard = henhouse.scene.heard

  // While it's paused, the hens wait on the cells that will play next.
  live beat = @heard?.number else henhouse.egg.next_beat

  <g aria-hidden="true">
    for hen in Hen.all {
      <Pacer key={@beat} hen={hen} beat={@beat} is_walking={@heard is not none}>
        <HenPicture hen={hen} call={@heard?.call(hen) else :rest}/>
      </Pacer>
    }
  </g>
}

// Stands on one beat's cell, and then hops so as to land on the next just as that one sounds.
view Pacer(hen: Hen, beat: Int, is_walking: Bool, children: view()) {
  live here = shell.perch(hen.cell_on(beat))
  live next = shell.perch(hen.cell_on(beat + 1))

  <g id="pacer-{hen.name}" transform="translate({@here.x} {@here.y})">
    <g
      class.hopping={is_walking}
      class.returning={hen.cell_on(beat + 1).step == 0}
      style.--right="{@next.x - @here.x}px"
      style.--down="{@next.y - @here.y}px"
    >
      children()
    </g>
  </g>
}
