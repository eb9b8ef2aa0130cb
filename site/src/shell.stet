// Where things are on the shell, and the chalk strokes that draw them, as SVG paths. The middle of
// the egg is at (0, 0).
import math { pi, tau }
import ./hens { Cell, Hen, all_cells }

// The whole drawing, which has room round the egg for the dragon and the nest.
pub const board_width = 940.0
pub const board_height = 1000.0

const half_width = 325.0
const half_height = 415.0

// The rows fill the egg between these latitudes, where -1 is its top and 1 is its bottom.
const top_of_rows = -0.9
const bottom_of_rows = 0.86

pub data Point { x: F64, y: F64 }

// `across` goes from -1 at the left edge to 1 at the right. The rows sag in the middle, as lines
// drawn round a real egg would.
fn on_shell(across: F64, latitude: F64) -> Point {
  girth = max(1.0 - latitude * latitude, 0.0).sqrt() * (1.0 + 0.16 * latitude)
  sag = 26.0 * girth * (1.0 - across * across)
  Point { x: across * girth * half_width, y: latitude * half_height + sag }
}

// A point in a cell, where `x` and `y` each go from -1 to 1.
fn in_cell(cell: Cell, x: F64, y: F64) -> Point {
  along = (F64(cell.step) + 0.5 + x / 2.0) / F64(cell.hen.row_length)
  down = (F64(Int(cell.hen)) + 0.5 + y / 2.0) / F64(Hen.all.size)
  on_shell(along * 2.0 - 1.0, top_of_rows + down * (bottom_of_rows - top_of_rows))
}

pub fn middle(cell: Cell) -> Point { in_cell(cell, 0.0, 0.0) }

// Where a hen's feet go, so that her body is inside even a slanting cell.
pub fn perch(cell: Cell) -> Point {
  Point { x: in_cell(cell, 0.0, 0.2).x, y: in_cell(cell, 0.0, 0.72).y }
}

// Where a countdown goes, over the back of a hen who's standing there.
pub fn badge(cell: Cell) -> Point { in_cell(cell, -0.2, -0.55) }

// A number from -1 to 1 that looks random, but is the same each time that the cell is drawn.
fn wobble(cell: Cell, index: Int) -> F64 {
  seed = F64(Int(cell.hen) * 311 + cell.step * 47 + index * 13 + 1)
  (seed.sin() * 43758.5453).floor_mod(2.0) - 1.0
}

fn line_through(points: [Point]) -> Text {
  "M" + points.map(point => "{point.x.to_fixed(1)} {point.y.to_fixed(1)}").join(" ")
}

// The edge of the egg, a little way outside its cells.
pub fn outline() -> Text {
  margin = 1.03
  points = List.filled_by(120, i => {
    angle = tau * F64(i) / 120.0
    on_shell(if angle < pi { 1.0 } else { -1.0 }, -angle.cos())
  })

  line_through(points.map(point => Point { x: point.x * margin, y: point.y * margin })) + "Z"
}

// All of the cell, so that the pointer can't fall between two of them.
pub fn area(cell: Cell) -> Text { line_through(corners(cell)) + "Z" }

fn corners(cell: Cell) -> List<Point> {
  around = [(-1.0, -1.0), (1.0, -1.0), (1.0, 0.0), (1.0, 1.0), (-1.0, 1.0), (-1.0, 0.0)]
  around.map(((x, y)) => in_cell(cell, x, y))
}

// The cells that a straight line goes into or out of, in the order that it meets them.
pub fn cells_crossed(from: Point, to: Point) -> List<Cell> {
  var met = List<(F64, Cell)>()
  for cell in all_cells {
    points = corners(cell)
    crossings =
      List.filled_by(points.size, i => crossing(from, to, points[i], points[(i + 1) % points.size]))
    if crossings.filter_map(it => it).min() is some(first) { met.push((first, cell)) }
  }

  met.sorted_by(it => it.0).map(it => it.1)
}

// How far along a line it crosses an edge, from 0 to 1. A corner that's right on the line counts as
// being to one side, so a line that runs between two cells is in one of them.
fn crossing(from: Point, to: Point, corner: Point, next_corner: Point) -> F64? {
  if (side(from, to, corner) > 0.0) == (side(from, to, next_corner) > 0.0) { return none }
  (before, after) = (side(corner, next_corner, from), side(corner, next_corner, to))
  if (before > 0.0) == (after > 0.0) { none } else { before / (before - after) }
}

// This grows with a point's distance from a line, and is negative on one side of it.
fn side(from: Point, to: Point, point: Point) -> F64 {
  (to.x - from.x) * (point.y - from.y) - (to.y - from.y) * (point.x - from.x)
}

// A box with round corners, drawn by hand.
pub fn border(cell: Cell) -> Text {
  points = List.filled_by(28, i => {
    angle = tau * (F64(i) + 0.5) / 28.0
    x = squared_off(angle.cos()) * (0.9 + 0.025 * wobble(cell, i))
    in_cell(cell, x, squared_off(angle.sin()) * (0.93 + 0.015 * wobble(cell, i + 30)))
  })

  line_through(points) + "Z"
}

fn squared_off(x: F64) -> F64 { x.abs().pow(0.3).copysign(x) }

// The zigzag that chalks a cell in.
pub fn scribble(cell: Cell) -> Text {
  points = List.filled_by(16, i => {
    side = if i % 2 == 0 { -1.0 } else { 1.0 }
    y = F64(i) / 15.0 * 1.4 - 0.7 - 0.13 * side + 0.03 * wobble(cell, i)
    in_cell(cell, side * (0.64 + 0.08 * wobble(cell, i + 20)), y)
  })

  line_through(points)
}

// One of the straws in the nest. Multiples of irrational numbers scatter them evenly.
pub fn straw(index: Int) -> Text {
  x = ((F64(index) * 0.618).floor_mod(1.0) - 0.5) * 560.0
  y = 432.0 + (F64(index) * 0.414).floor_mod(1.0) * 42.0 - x * x / 900.0
  rise = (F64(index) * 2.4).sin() * 18.0 - x / 8.0
  "M{x - 62.0} {y - rise} Q{x} {y + 12.0} {x + 62.0} {y + rise}"
}

// The jagged hole in a cracked cell.
pub fn hole(cell: Cell) -> Text {
  points = List.filled_by(18, i => {
    angle = tau * (F64(i) + 0.3 * wobble(cell, i)) / 18.0
    reach = (if i % 2 == 0 { 1.02 } else { 0.8 }) + 0.08 * wobble(cell, i + 40)
    in_cell(cell, squared_off(angle.cos()) * reach, squared_off(angle.sin()) * reach)
  })

  line_through(points) + "Z"
}

// The hairlines that run out from that hole.
pub fn fissures(cell: Cell) -> Text { List.filled_by(5, ray => fissure(cell, ray)).join(" ") }

fn fissure(cell: Cell, ray: Int) -> Text {
  points = List.filled_by(5, i => {
    angle = tau * (F64(ray) + wobble(cell, 0)) / 5.0 + 0.16 * wobble(cell, ray * 5 + i)
    reach = 0.8 + F64(i) * 0.27
    in_cell(cell, angle.cos() * reach * 1.15, angle.sin() * reach)
  })

  line_through(points)
}
