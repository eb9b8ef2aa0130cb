// Steps that the proofs in promises.stet and life_promises.stet lean on. They promise a person
// nothing by themselves.
import ./egg { Egg, goes_first }
import ./hens { Cell, Hen }
import ./promises { stepped }

pub proof fn a_hen_comes_one_step_closer(cell: Cell, beat: Int) {
  require beat < Int.max_value()

  spec wait = cell.wait_from(beat)
  claim (wait == 0) == (cell == cell.hen.cell_on(beat))
  claim cell.wait_from(beat + 1) == (if wait == 0 { cell.hen.row_length } else { wait }) - 1
}

proof fn a_hen_does_not_come_back_soon(hen: Hen, beat: Int, later: Int) {
  require beat < later <= beat + 4
  claim hen.cell_on(beat) != hen.cell_on(later)
}

pub proof fn a_beat_unseats_no_hen_soon(before: Egg, hen: Hen, later: Int) {
  require before.next_beat < later <= before.next_beat + 4 and not stepped(before).0.is_hatched()
  claim stepped(before).0.sits(hen, later) == before.sits(hen, later)

  // A beat cracks only a cell that a hen is on, and she isn't back there in four beats.
  a_hen_does_not_come_back_soon(hen, before.next_beat, later)
}

pub proof fn just_the_first_of_the_rivals_cracks(egg: Egg, cell: Cell) {
  spec beat = egg.next_beat
  spec is_her_turn = egg.clashes(cell.hen, beat) and every rival: Hen {
    not egg.clashes(rival, beat) or goes_first(egg, cell.hen, rival)
  }

  claim (stepped(egg).1.crack == cell) == (is_her_turn and cell == cell.hen.cell_on(beat))
}
