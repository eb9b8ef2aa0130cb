// The seven hens, and the row of the egg that each one paces.
import json { Json }

// They're listed from the top of the egg to the bottom. No two rows are the same length, which is
// what makes a rhythm drift.
pub table Hen | title: Str | row_length: Int | color: Literal {
  pip         | "Pip"      | 5               | "#f7e58b"
  dot         | "Dot"      | 7               | "#b9e89b"
  olive       | "Olive"    | 9               | "#8fe3cf"
  mabel       | "Mabel"    | 10              | "#93cdf7"
  iris        | "Iris"     | 11              | "#b9b2fa"
  rosie       | "Rosie"    | 8               | "#f3aee0"
  bertha      | "Bertha"   | 6               | "#eadfcd"
}

claim every a: Hen {
  every b: Hen { a == b or a.row_length != b.row_length }
}

// After this many beats, all the hens are back where they started.
pub const full_cycle = 27_720

claim every hen: Hen { full_cycle % hen.row_length == 0 }

// One cell of the egg. `step` counts from the left of the hen's row.
pub data Cell { hen: Hen, step: Int } where 0 <= step < hen.row_length

pub Hen is Json
pub Cell is Json

// A way along a row.
pub table Direction | steps: Int {
  left              | -1
  right             | 1
}

// The cell that she reaches on this beat. All the hens set out from the left on beat 0.
pub fn Hen.cell_on(self, beat: Int) -> Cell {
  claim result.hen == self and result.step == beat.floor_mod(@row_length)

  Cell { hen: self, step: beat.floor_mod(@row_length) }
}

pub fn Hen.row(self) -> List<Cell> {
  claim result.size == @row_length
  claim every step, cell in result { cell.hen == self and cell.step == step }

  List.filled_by(@row_length, step => @cell_on(step))
}

// How many beats after this one its hen gets here. That's 0 if she's here on this beat.
pub fn Cell.wait_from(self, beat: Int) -> Int {
  ahead = @step - @hen.cell_on(beat).step
  if ahead < 0 { ahead + @hen.row_length } else { ahead }
}

pub const cell_count = 56

// Every cell, row by row from the top left.
pub const all_cells: List<Cell> = Hen.all.flat_map(hen => hen.row())

// Its place in `all_cells`.
pub fn Cell.index(self) -> Int {
  claim 0 <= result < cell_count and all_cells[result] == self
  claim every index, cell in all_cells { cell != self or index == result }

  Hen.all[..Int(@hen)].sum(hen => hen.row_length) + @step
}
