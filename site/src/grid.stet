// The cells of the egg, each of which is a checkbox.
import ./chalk
import ./henhouse
import ./hens { Cell, Hen }
import ./shell

pub view Grid() {
  for hen in Hen.all {
    <g role="group" aria-label="{hen.title}'s row" style.color={hen.color}>
      for cell in hen.row() key cell.step { <Patch cell={cell}/> }
    </g>
  }
}

view Patch(cell: Cell) {
  live is_chalked = henhouse.egg.chalked.has(cell)

  <g
    id={chalk.id_of(cell)}
    class="cell"
    role="checkbox"
    aria-label="{cell.hen.title} {cell.step + 1}"
    aria-checked={@is_chalked}
    tabindex={if chalk.cursor == cell { 0 } else { -1 }}
    on.pointerdown={chalk.press(cell, event)}
    on.pointerenter={chalk.enter(cell)}
    on.click={chalk.click(cell, event)}
    on.focusin={chalk.focus(cell)}
    on.keydown={chalk.press_key(cell, event)}
  >
    <path class="area" d={shell.area(cell)}/>
    <g class="marks">
      <path class="border" d={shell.border(cell)}/>
      if @is_chalked {
        <path class="scribble" pathLength="1" d={shell.scribble(cell)}/>
      }
    </g>
  </g>
}
