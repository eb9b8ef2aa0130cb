// Turns the pointer and the keys into chalk marks.
import page
import ./henhouse
import ./hens { Cell, Direction, Hen }
import ./relay
import ./replayer
import ./shell { Point }

// It lasts while a mouse or a pen is held down. Once that has moved, `tip` is where on the egg.
data Stroke { is_chalking: Bool, began: PointerEvent, tip: Point? = none }

var stroke: Stroke? = none

// A mouse or a pen marks a cell as it's pressed, so the click that follows mustn't mark it again.
var is_click_spent = false

// The last press on a dialog that covered the egg, or on a button that the egg may move under.
var covered: PointerEvent? = none

// The one cell that Tab stops at. The arrow keys move it.
pub var cursor = Hen.pip.cell_on(0)

pub fn id_of(cell: Cell) -> HtmlName { "cell-{cell.hen.name}-{cell.step + 1}" }

pub live is_lock_explained = explain_lock.running and replayer.is_open

action explain_lock() {
  restart if running

  await sleep(4s)
}

fn is_chalked(cell: Cell) -> Bool { relay.expected.egg.chalked.has(cell) }

pub fn toggle(cell: Cell) {
  if replayer.is_open { return explain_lock() }
  henhouse.change(:mark(cell, not is_chalked(cell)))
}

fn nudge(hen: Hen, direction: Direction) {
  if replayer.is_open { return explain_lock() }
  henhouse.change(:nudge(hen, direction))
}

pub fn note_covered_press(event: PointerEvent) { @covered = event }

// If the first half of a double click closes the dialog, the second isn't meant for the egg.
fn doubles_covered_press(event: PointerEvent) -> Bool {
  first = @covered else return false
  pixels = (event.client_x - first.client_x).hypot(event.client_y - first.client_y)
  event.time_stamp - first.time_stamp < 500.0 and pixels < 20.0
}

// A finger may be starting to scroll, so it marks nothing until its click.
pub fn press(cell: Cell, event: PointerEvent) {
  is_stray = doubles_covered_press(event)
  @is_click_spent = is_stray or not event.touch
  if is_stray or event.touch or event.button != 0 { return }
  @stroke = Stroke { is_chalking: not is_chalked(cell), began: event }
  toggle(cell)
}

// A quick hand crosses cells that the browser never reports. Their order matters, since late chalk
// waits for a hen whose cell was chalked before it.
pub fn drag(event: PointerEvent) {
  Stroke { is_chalking, began, tip } = @stroke else return
  if event.touch { return }
  (from, to) = (tip else place_of(began), place_of(event))
  for cell in shell.cells_crossed(from, to) { henhouse.change(:mark(cell, is_chalking)) }
  @stroke = Stroke { is_chalking, began, tip: to }
}

// A flick can be let go beyond its last move.
pub fn release(event: PointerEvent) {
  if @stroke?.tip is not none { drag(event) }
}

// The drawing is centered in its box, and as large as will fit.
fn place_of(event: PointerEvent) -> Point {
  box = page.rect(".board") else panic("a cell was pressed, and there's no board")
  scale = min(box.width / shell.board_width, box.height / shell.board_height)
  Point {
    x: (event.client_x - box.x - box.width / 2.0) / scale,
    y: (event.client_y - box.y - box.height / 2.0) / scale,
  }
}

// A click with no count had no press before it, as when a screen reader sends one.
pub fn click(cell: Cell, event: PointerEvent) {
  if not @is_click_spent or event.click_count == 0 { toggle(cell) }
}

task end_strokes {
  loop {
    await Window.wait_for(["pointerup", "pointercancel", "contextmenu", "blur"])
    @stroke = none
  }
}

pub fn focus(cell: Cell) { @cursor = cell }

pub fn press_key(cell: Cell, event: KeyEvent) {
  if event.ctrl or event.alt or event.meta { return }
  match event.key {
    "Enter" | " " => if not event.repeat { toggle(cell) }
    "ArrowLeft" if event.shift => nudge(cell.hen, :left)
    "ArrowRight" if event.shift => nudge(cell.hen, :right)
    "ArrowLeft" => Window.focus(id_of(cell.hen.cell_on(cell.step - 1)))
    "ArrowRight" => Window.focus(id_of(cell.hen.cell_on(cell.step + 1)))
    "ArrowUp" => Window.focus(id_of(nearest(cell, rows_down: -1)))
    "ArrowDown" => Window.focus(id_of(nearest(cell, rows_down: 1)))
    else => return
  }

  event.prevent_default()
}

// The cell that's as far along another row as this one is along its own.
fn nearest(cell: Cell, rows_down: Int) -> Cell {
  hen = Hen.all.get(Int(cell.hen) + rows_down) else return cell
  hen.cell_on((2 * cell.step + 1) * hen.row_length / (2 * cell.hen.row_length))
}
