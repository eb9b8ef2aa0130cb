// What the brief promises about the egg, proved for every egg there can be. None of this is built
// into the page. It's worded in chalk and cracks, so that it doesn't lean on the code's helpers.
import ./egg { Beat, Egg, goes_first }
import ./hens { Cell, Hen }

// The claims in sequencer.stet say that the page changes an egg in just these two ways.
pub fn stepped(before: Egg) -> (Egg, Beat) {
  var egg = before
  beat = egg.step()
  (egg, beat)
}

pub fn marked(before: Egg, cell: Cell, is_chalked: Bool) -> Egg {
  var egg = before
  egg.mark(cell, is_chalked)
  egg
}

spec fn has_hatched(egg: Egg) -> Bool { egg.cracked.size >= 21 }

spec fn is_sitting(egg: Egg, hen: Hen) -> Bool {
  cell = hen.cell_on(egg.next_beat)
  egg.chalked.has(cell) and not egg.cracked.has(cell) and not has_hatched(egg)
}

spec fn has_company(egg: Egg, hen: Hen) -> Bool {
  is_sitting(egg, hen) and any other: Hen { other != hen and is_sitting(egg, other) }
}

pub proof fn what_is_chalked_is_what_plays(before: Egg, hen: Hen) {
  spec call = stepped(before).1.call(hen)
  spec cell = hen.cell_on(before.next_beat)
  spec is_chalked = before.chalked.has(cell)

  claim (call == :rest) == (not is_chalked)
  claim (call == :cluck) == (is_sitting(before, hen) and not has_company(before, hen))
  claim (call == :squawk) == has_company(before, hen)
  claim (call == :growl) == (is_chalked and before.cracked.has(cell) and not has_hatched(before))
  claim (call == :song) == (is_chalked and has_hatched(before))
}

pub proof fn just_the_cells_that_play_light_up(before: Egg, cell: Cell) {
  spec is_reached = cell.step == before.next_beat.floor_mod(cell.hen.row_length)

  claim stepped(before).1.sounds(cell) == (is_reached and before.chalked.has(cell))
}

pub proof fn each_clash_cracks_one_of_its_cells_and_nothing_else_does(before: Egg, cell: Cell) {
  spec egg = stepped(before).0
  spec beat = stepped(before).1
  spec is_clash = any hen: Hen { has_company(before, hen) }

  claim egg.cracked.size == before.cracked.size + (if is_clash { 1 } else { 0 })
  claim egg.cracked.has(cell) == (before.cracked.has(cell) or beat.crack == cell)
  claim if beat.crack == cell {
    has_company(before, cell.hen) and cell == cell.hen.cell_on(before.next_beat)
  }

  claim identical(egg.chalked, before.chalked) and egg.next_beat == before.next_beat + 1
}

pub proof fn it_is_the_turn_of_the_least_cracked_and_then_the_highest(before: Egg, rival: Hen) {
  claim if stepped(before).1.crack is some(cell) and has_company(before, rival) {
    goes_first(before, cell.hen, rival)
  }
}

pub proof fn empty_beats_cool_the_egg_and_all_others_warm_it(before: Egg) {
  spec warmth = stepped(before).0.warmth
  spec is_empty = every hen: Hen { not before.chalked.has(hen.cell_on(before.next_beat)) }

  claim if is_empty { warmth == max(before.warmth - 1, 0) }
  claim if not is_empty { warmth == min(before.warmth + 2, 24) }
}

// Left alone, a cell counts down 4, 3, 2, 1 and then squawks. So no clash comes without its
// warning, and no warning is a false alarm, unless the egg hatches first.
pub proof fn every_clash_is_counted_down(before: Egg, cell: Cell) {
  require before.next_beat < Int.max_value() - 4

  spec egg = stepped(before).0
  spec beat = stepped(before).1
  spec count = before.beats_to_clash(cell)
  spec squawks = beat.call(cell.hen) == :squawk and cell == cell.hen.cell_on(beat.number)

  claim if count is some(beats) { 1 <= beats <= 4 }
  claim has_hatched(egg) or (count == 4) == (egg.beats_to_clash(cell) == 3)
  claim has_hatched(egg) or (count == 3) == (egg.beats_to_clash(cell) == 2)
  claim has_hatched(egg) or (count == 2) == (egg.beats_to_clash(cell) == 1)
  claim (count == 1) == squawks
  claim if beat.crack == cell { count == 1 }

  spec wait = cell.wait_from(before.next_beat)
  a_hen_comes_one_step_closer(cell, before.next_beat)
  if 1 <= wait <= 3 and not egg.is_hatched() {
    spec later = before.next_beat + wait
    prove every hen: Hen { egg.sits(hen, later) == before.sits(hen, later) } by {
      a_beat_unseats_no_hen_soon(before, hen, later)
    }
  }

  what_is_chalked_is_what_plays(before, cell.hen)
}

proof fn a_hen_comes_one_step_closer(cell: Cell, beat: Int) {
  require beat < Int.max_value()

  spec wait = cell.wait_from(beat)
  claim (wait == 0) == (cell == cell.hen.cell_on(beat))
  claim cell.wait_from(beat + 1) == (if wait == 0 { cell.hen.row_length } else { wait }) - 1
}

proof fn a_hen_does_not_come_back_soon(hen: Hen, beat: Int, later: Int) {
  require beat < later <= beat + 4
  claim hen.cell_on(beat) != hen.cell_on(later)
}

proof fn a_beat_unseats_no_hen_soon(before: Egg, hen: Hen, later: Int) {
  require before.next_beat < later <= before.next_beat + 4 and not stepped(before).0.is_hatched()
  claim stepped(before).0.sits(hen, later) == before.sits(hen, later)

  // A beat cracks only a cell that a hen is on, and she isn't back there in four beats.
  a_hen_does_not_come_back_soon(hen, before.next_beat, later)
}

pub proof fn a_quick_hand_saves_a_cell_and_endangers_no_other(
  before: Egg,
  cell: Cell,
  other: Cell,
) {
  spec egg = marked(before, cell, false)

  claim egg.beats_to_clash(cell) is none
  claim stepped(egg).0.cracked.has(cell) == before.cracked.has(cell)
  claim if before.beats_to_clash(other) is none { egg.beats_to_clash(other) is none }
}
