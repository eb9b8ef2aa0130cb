fn crossed(from: Point, to: Point) -> Text {
  cells_crossed(from, to).map(cell => "{cell.hen.title} {cell.step + 1}").join(", ")
}

test "a line down the middle meets one cell in each row, in order, even where it runs between two" {
  (top, bottom) = (Point { x: 0.0, y: -490.0 }, Point { x: 0.0, y: 490.0 })
  expect cells_crossed(top, bottom).map(cell => cell.hen) == Hen.all
  expect cells_crossed(bottom, top).map(cell => cell.hen) == Hen.all.reversed()
}

test "a line that stays in one cell, or misses the egg, crosses nothing" {
  here = middle(Hen.iris.cell_on(5))
  expect crossed(here, here) == "" and crossed(here, Point { ..here, x: 20.0 }) == ""
  expect crossed(here, Point { ..here, x: 40.0 }) == "Iris 6, Iris 7"
  expect crossed(Point { x: -400.0, y: -400.0 }, Point { x: -400.0, y: 400.0 }) == ""
}
