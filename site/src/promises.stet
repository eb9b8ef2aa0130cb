// What the brief promises about the egg, proved for every egg there can be. None of this is built
// into the page. It's worded in chalk and cracks, so that it doesn't lean on the code's helpers.
import ./egg { Beat, Egg }
import ./hens { Cell, Hen }

fn stepped(before: Egg) -> (Egg, Beat) {
  var egg = before
  beat = egg.step()
  (egg, beat)
}

spec fn has_hatched(egg: Egg) -> Bool { egg.cracked.size >= 21 }

spec fn is_sitting(egg: Egg, hen: Hen) -> Bool {
  cell = hen.cell_on(egg.next_beat)
  egg.chalked.has(cell) and not egg.cracked.has(cell) and not has_hatched(egg)
}

spec fn has_company(egg: Egg, hen: Hen) -> Bool {
  is_sitting(egg, hen) and any other: Hen { other != hen and is_sitting(egg, other) }
}

pub proof fn what_is_chalked_is_what_plays(before: Egg, hen: Hen) {
  spec call = stepped(before).1.call(hen)
  spec cell = hen.cell_on(before.next_beat)
  spec is_chalked = before.chalked.has(cell)

  claim (call == :rest) == (not is_chalked)
  claim (call == :cluck) == (is_sitting(before, hen) and not has_company(before, hen))
  claim (call == :squawk) == has_company(before, hen)
  claim (call == :growl) == (is_chalked and before.cracked.has(cell) and not has_hatched(before))
  claim (call == :song) == (is_chalked and has_hatched(before))
}

pub proof fn each_clash_cracks_one_of_its_cells_and_nothing_else_does(before: Egg, cell: Cell) {
  spec egg = stepped(before).0
  spec beat = stepped(before).1
  spec is_clash = any hen: Hen { has_company(before, hen) }

  claim egg.cracked.size == before.cracked.size + (if is_clash { 1 } else { 0 })
  claim egg.cracked.has(cell) == (before.cracked.has(cell) or beat.crack == cell)
  claim if beat.crack == cell {
    has_company(before, cell.hen) and cell == cell.hen.cell_on(before.next_beat)
  }

  claim identical(egg.chalked, before.chalked) and egg.next_beat == before.next_beat + 1
}
