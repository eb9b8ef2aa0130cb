// Starting again. The dialog is also what stops a stray press from throwing an egg away.
import widgets/dialog
import ./chalk
import ./henhouse
import ./replayer
import ./shell
import ./tunes { Tune }

pub view NewEgg() {
  var is_choosing = false

  fn open() {
    henhouse.pause()
    @is_choosing = true
  }

  fn lay(tune: Tune) {
    henhouse.lay(tune.egg())
    @is_choosing = false
  }

  <button class="opener" disabled={replayer.is_open} on.click={open()}>"New egg"</button>
  if @is_choosing {
    <dialog.Dialog
      class="chooser"
      aria-label="Lay a new egg"
      on.close={@is_choosing = false}
      on.pointerdown={chalk.note_covered_press(event)}
    >
      <h2>"Lay a new egg"</h2>
      <p>"It takes the place of this one, chalk, cracks and all."</p>
      <div class="tunes">
        for tune in Tune.all {
          <button class="plain" aria-label={tune.title} on.click={lay(tune)}>
            <Miniature tune={tune}/>
            <b>{tune.title}</b>
            <small>{tune.about}</small>
          </button>
        }
      </div>
      <button autofocus on.click={@is_choosing = false}>"Keep this egg"</button>
    </dialog.Dialog>
  }
}

view Miniature(tune: Tune) {
  <svg viewBox="-360 -450 720 900" aria-hidden="true">
    <path class="rim" d={shell.outline()}/>
    for cell in tune.egg().chalked key cell {
      <path style.fill={cell.hen.color} d={shell.border(cell)}/>
    }
  </svg>
}
