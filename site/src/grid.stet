// The cells of the egg, each of which is a checkbox.
import ./chalk
import ./hens { Cell, Hen, all_cells }
import ./picture
import ./relay
import ./replayer
import ./shell

live is_hatched = picture.egg.is_hatched()

pub view Grid() {
  for hen in Hen.all {
    <g role="group" aria-label="{hen.title}'s row" style.color={hen.color}>
      for cell in hen.row() key cell.step { <CellBox cell={cell}/> }
    </g>
  }
}

view CellBox(cell: Cell) {
  live is_chalked = relay.reported.egg.chalked.has(cell)
  live is_waiting = relay.reported.egg.waiting.has(cell)
  live look = picture.look(cell)
  live is_cracked = picture.egg.cracked.has(cell)
  live edge = if @is_cracked { shell.hole(cell) } else { shell.border(cell) }
  live warning = picture.warning(cell)
  live is_sounding = picture.scene.heard?.sounds(cell) else false
  live condition = match @warning {
    _ if @is_cracked => "cracked"
    _ if @is_waiting => "waiting a lap, since it came too late to warn of a clash"
    :calm => ""
    :counting(_) => "trembling"
    :too_late => "clashing"
  }

  <g
    id={chalk.id_of(cell)}
    class="cell"
    class.faint={@look is :faint}
    class.firming={@look is :firming}
    class.fading={@look is :fading}
    class.cracked={@is_cracked}
    class.trembling={@warning is :counting(_)}
    class.too-late={@warning is :too_late}
    class.sounding={@is_sounding}
    role="checkbox"
    aria-label="{cell.hen.title} {cell.step + 1}"
    aria-description={@condition}
    aria-checked={@is_chalked}
    aria-readonly={replayer.is_open}
    tabindex={if chalk.cursor == cell { 0 } else { -1 }}
    on.pointerdown={chalk.press(cell, event)}
    // The focus stays on Play, so that Space still pauses after some chalking.
    on.mousedown={event.prevent_default()}
    // The cell that was pressed follows the pointer, even off the egg.
    on.pointermove={chalk.drag(event)}
    on.pointerup={chalk.release(event)}
    on.click={chalk.click(cell, event)}
    on.focusin={chalk.focus(cell)}
    on.keydown={chalk.press_key(cell, event)}
  >
    <path class="area" d={shell.area(cell)}/>
    <g class="marks">
      if @is_hatched { <path class="casing" d={@edge}/> }
      <path class="border" d={@edge}/>
      if @look is not :empty { <Chalk cell={cell} is_rubbed_out={@look is :fading}/> }
    </g>
  </g>
}

view Chalk(cell: Cell, is_rubbed_out: Bool) {
  <g class="chalk" class.shrunk={@is_hatched}>
    if @is_hatched { <path class="shadow" d={shell.scribble(cell)}/> }
    <path
      class={if is_rubbed_out { "smudge" } else { "scribble" }}
      pathLength="1"
      d={shell.scribble(cell)}
    />
  </g>
}

// These are apart from their cells, so that they can be drawn in front of the hens.
pub view Countdowns() {
  <g aria-hidden="true">
    for cell in all_cells key cell {
      if picture.warning(cell) is :counting(beats) { <Countdown cell={cell} beats={beats}/> }
    }
  </g>
}

view Countdown(cell: Cell, beats: Int) {
  live at = shell.badge(cell)

  <g id="{chalk.id_of(cell)}-count" class="countdown" transform="translate({@at.x} {@at.y})">
    <circle r="19"/>
    <text y="10">{beats}</text>
  </g>
}
