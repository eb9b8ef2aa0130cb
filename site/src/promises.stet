// What the brief promises about the egg, proved for every egg there can be. None of this is built
// into the page. It's worded in chalk and cracks, so that it doesn't lean on the code's helpers.
import ./egg { Beat, Egg, goes_first }
import ./hens { Cell, Direction, Hen }
import ./lemmas { a_beat_unseats_no_hen_soon, a_hen_comes_one_step_closer }

// The claims in sequencer.stet say that the page changes a person's egg in just these three ways.
pub fn stepped(before: Egg) -> (Egg, Beat) {
  var egg = before
  beat = egg.step()
  (egg, beat)
}

pub fn marked(before: Egg, cell: Cell, is_chalked: Bool, is_playing: Bool) -> Egg {
  var egg = before
  egg.mark(cell, is_chalked, is_playing: is_playing)
  egg
}

pub fn nudged(before: Egg, hen: Hen, direction: Direction, is_playing: Bool) -> Egg {
  var egg = before
  egg.nudge(hen, direction, is_playing: is_playing)
  egg
}

spec fn has_hatched(egg: Egg) -> Bool { egg.cracked.size >= 21 }

spec fn has_ordinary_chalk(egg: Egg, cell: Cell) -> Bool {
  egg.chalked.has(cell) and not egg.waiting.has(cell)
}

spec fn is_seat(egg: Egg, cell: Cell) -> Bool {
  has_ordinary_chalk(egg, cell) and not egg.cracked.has(cell) and not has_hatched(egg)
}

spec fn is_sitting(egg: Egg, hen: Hen) -> Bool { is_seat(egg, hen.cell_on(egg.next_beat)) }

spec fn has_company(egg: Egg, hen: Hen) -> Bool {
  is_sitting(egg, hen) and any other: Hen { other != hen and is_sitting(egg, other) }
}

pub proof fn what_is_chalked_is_what_plays(before: Egg, hen: Hen) {
  spec call = stepped(before).1.call(hen)
  spec cell = hen.cell_on(before.next_beat)
  spec is_chalked = has_ordinary_chalk(before, cell)

  claim (call == :rest) == (not is_chalked)
  claim (call == :cluck) == (is_sitting(before, hen) and not has_company(before, hen))
  claim (call == :squawk) == has_company(before, hen)
  claim (call == :growl) == (is_chalked and before.cracked.has(cell) and not has_hatched(before))
  claim (call == :song) == (is_chalked and has_hatched(before))
}

pub proof fn just_the_cells_that_play_light_up(before: Egg, cell: Cell) {
  spec is_reached = cell.step == before.next_beat.floor_mod(cell.hen.row_length)

  claim stepped(before).1.sounds(cell) == (is_reached and has_ordinary_chalk(before, cell))
}

// Whether its hen reaches the cell this many beats after the next, just as another is due to sit.
spec fn meets_a_sitter(egg: Egg, cell: Cell, later: Int) -> Bool {
  beat = egg.next_beat + later
  cell == cell.hen.cell_on(beat)
    and any other: Hen { other != cell.hen and is_seat(egg, other.cell_on(beat)) }
}

pub proof fn just_late_chalk_waits(before: Egg, cell: Cell, is_playing: Bool) {
  require before.next_beat < Int.max_value() - 4

  spec egg = marked(before, cell, true, is_playing)
  spec could_crack = is_playing and not has_hatched(before) and not before.cracked.has(cell)
  spec is_late = meets_a_sitter(before, cell, 0)
    or meets_a_sitter(before, cell, 1)
    or meets_a_sitter(before, cell, 2)

  claim before.chalked.has(cell) or egg.waiting.has(cell) == (could_crack and is_late)
  claim if before.chalked.has(cell) { identical(egg, before) }
}

// So waiting chalk is passed over exactly once, unless it's rubbed out first.
pub proof fn only_her_walk_or_a_rubbing_out_ends_a_wait(
  before: Egg,
  cell: Cell,
  other: Cell,
  is_chalked: Bool,
  is_playing: Bool,
) {
  spec was_waiting = before.waiting.has(cell)
  spec is_reached = cell.step == before.next_beat.floor_mod(cell.hen.row_length)

  claim stepped(before).0.waiting.has(cell) == (was_waiting and not is_reached)
  claim not marked(before, cell, false, is_playing).waiting.has(cell)
  claim other == cell
    or marked(before, other, is_chalked, is_playing).waiting.has(cell) == was_waiting
}

pub proof fn waiting_chalk_never_trembles(egg: Egg, cell: Cell) {
  claim if egg.waiting.has(cell) { egg.beats_to_clash(cell) is none }
}

pub proof fn each_clash_cracks_one_of_its_cells_and_nothing_else_does(before: Egg, cell: Cell) {
  spec egg = stepped(before).0
  spec beat = stepped(before).1
  spec is_clash = any hen: Hen { has_company(before, hen) }

  claim egg.cracked.size == before.cracked.size + (if is_clash { 1 } else { 0 })
  claim egg.cracked.has(cell) == (before.cracked.has(cell) or beat.crack == cell)
  claim if beat.crack == cell {
    has_company(before, cell.hen) and cell == cell.hen.cell_on(before.next_beat)
  }

  claim identical(egg.chalked, before.chalked) and egg.next_beat == before.next_beat + 1
}

pub proof fn it_is_the_turn_of_the_least_cracked_and_then_the_highest(before: Egg, rival: Hen) {
  claim if stepped(before).1.crack is some(cell) and has_company(before, rival) {
    goes_first(before, cell.hen, rival)
  }
}

pub proof fn empty_beats_cool_the_egg_and_all_others_warm_it(before: Egg) {
  spec warmth = stepped(before).0.warmth
  spec is_empty = every hen: Hen {
    not has_ordinary_chalk(before, hen.cell_on(before.next_beat))
  }

  claim if is_empty { warmth == max(before.warmth - 1, 0) }
  claim if not is_empty { warmth == min(before.warmth + 2, 24) }
}

// Left alone, a cell counts down 4, 3, 2, 1 and then squawks. So no clash comes without its
// warning, and no warning is a false alarm, unless the egg hatches first.
pub proof fn every_clash_is_counted_down(before: Egg, cell: Cell) {
  require before.next_beat < Int.max_value() - 4

  spec egg = stepped(before).0
  spec beat = stepped(before).1
  spec count = before.beats_to_clash(cell)
  spec squawks = beat.call(cell.hen) == :squawk and cell == cell.hen.cell_on(beat.number)

  claim if count is some(beats) { 1 <= beats <= 4 }
  claim has_hatched(egg) or (count == 4) == (egg.beats_to_clash(cell) == 3)
  claim has_hatched(egg) or (count == 3) == (egg.beats_to_clash(cell) == 2)
  claim has_hatched(egg) or (count == 2) == (egg.beats_to_clash(cell) == 1)
  claim (count == 1) == squawks
  claim if beat.crack == cell { count == 1 }

  spec wait = cell.wait_from(before.next_beat)
  a_hen_comes_one_step_closer(cell, before.next_beat)
  if 1 <= wait <= 3 and not egg.is_hatched() {
    spec later = before.next_beat + wait
    prove every hen: Hen { egg.sits(hen, later) == before.sits(hen, later) } by {
      a_beat_unseats_no_hen_soon(before, hen, later)
    }
  }

  what_is_chalked_is_what_plays(before, cell.hen)
}

pub spec fn cuts_no_warning_short(before: Egg, after: Egg, cell: Cell) -> Bool {
  count = after.beats_to_clash(cell)
  count is none or count == 4 or count == before.beats_to_clash(cell)
}

pub proof fn a_mark_in_play_cuts_no_warning_short(
  before: Egg,
  pressed: Cell,
  is_chalked: Bool,
  cell: Cell,
) {
  spec egg = marked(before, pressed, is_chalked, true)
  claim cuts_no_warning_short(before, egg, cell)

  spec wait = cell.wait_from(before.next_beat)
  spec later = before.next_beat + wait
  if wait < 3 and later <= Int.max_value() {
    // The mark seats at most its own hen on that beat, and only if she'd be alone.
    if pressed == pressed.hen.cell_on(later) { prove pressed.wait_from(before.next_beat) == wait }
    prove every hen: Hen {
      hen == pressed.hen or egg.sits(hen, later) == before.sits(hen, later)
    }

    prove if egg.sits(pressed.hen, later) and not before.sits(pressed.hen, later) {
      every hen: Hen { not before.sits(hen, later) }
    }

    prove if egg.clashes(cell.hen, later) { before.clashes(cell.hen, later) }
  }
}

pub proof fn a_nudge_in_play_cuts_no_warning_short(
  before: Egg,
  hen: Hen,
  direction: Direction,
  cell: Cell,
) {
  spec egg = nudged(before, hen, direction, true)
  claim cuts_no_warning_short(before, egg, cell)

  spec wait = cell.wait_from(before.next_beat)
  spec later = before.next_beat + wait
  if wait < 3 and later <= Int.max_value() {
    // Like a mark, it seats at most its own hen on that beat, and only if she'd be alone.
    prove hen.cell_on(later).wait_from(before.next_beat) == wait
    prove every other: Hen {
      other == hen or egg.sits(other, later) == before.sits(other, later)
    }

    prove if egg.sits(hen, later) and not before.sits(hen, later) {
      every other: Hen { not before.sits(other, later) }
    }

    prove if egg.clashes(cell.hen, later) { before.clashes(cell.hen, later) }
  }
}

pub proof fn a_quick_hand_saves_a_cell_and_endangers_no_other(
  before: Egg,
  cell: Cell,
  other: Cell,
  is_playing: Bool,
) {
  spec egg = marked(before, cell, false, is_playing)

  claim egg.beats_to_clash(cell) is none
  claim stepped(egg).0.cracked.has(cell) == before.cracked.has(cell)
  claim if before.beats_to_clash(other) is none { egg.beats_to_clash(other) is none }
}

pub proof fn a_nudge_moves_its_row_by_one_cell_and_no_other_row(
  before: Egg,
  hen: Hen,
  is_playing: Bool,
  cell: Cell,
) {
  spec left = nudged(before, hen, :left, is_playing)
  spec right = nudged(before, hen, :right, is_playing)
  spec next = Cell {
    hen: cell.hen,
    step: if cell.step == cell.hen.row_length - 1 { 0 } else { cell.step + 1 },
  }

  claim if cell.hen == hen { right.chalked.has(next) == before.chalked.has(cell) }
  claim if cell.hen == hen { left.chalked.has(cell) == before.chalked.has(next) }
  claim if cell.hen != hen {
    left.chalked.has(cell) == before.chalked.has(cell)
      and right.chalked.has(cell) == before.chalked.has(cell)
  }
}

pub proof fn a_nudge_the_other_way_puts_the_chalk_back(
  before: Egg,
  hen: Hen,
  there: Direction,
  back: Direction,
  was_playing: Bool,
  is_playing: Bool,
  cell: Cell,
) {
  require there != back

  spec egg = nudged(nudged(before, hen, there, was_playing), hen, back, is_playing)
  claim egg.chalked.has(cell) == before.chalked.has(cell)
}

pub proof fn nudging_an_empty_row_or_a_full_one_changes_nothing(
  before: Egg,
  hen: Hen,
  direction: Direction,
  is_playing: Bool,
  is_full: Bool,
) {
  require every cell: Cell { cell.hen != hen or before.chalked.has(cell) == is_full }
  claim identical(nudged(before, hen, direction, is_playing), before)
}

// A cell that has chalk after a nudge waits just if it would after being chalked by hand. So by
// `just_late_chalk_waits`, one that had chalk already keeps its wait, or its lack of one.
pub proof fn nudged_chalk_waits_as_any_other_does(
  before: Egg,
  hen: Hen,
  direction: Direction,
  is_playing: Bool,
  cell: Cell,
) {
  spec egg = nudged(before, hen, direction, is_playing)
  spec by_hand = marked(before, cell, true, is_playing)

  claim egg.waiting.has(cell) == (egg.chalked.has(cell) and by_hand.waiting.has(cell))
}
