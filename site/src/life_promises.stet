// What's promised of a replay, proved for every life there can be. None of this is built into the
// page. The claims in life.stet say that each beat's egg and settings are kept as a position.
import ./egg { Egg, goes_first }
import ./hens { Cell, Hen, full_cycle }
import ./lemmas { just_the_first_of_the_rivals_cracks }
import ./position { Position, holds }
import ./promises { stepped, what_is_chalked_is_what_plays }
import ./replay
import ./sequencer { Command, Sequencer, obeyed }
import ./settings { Settings }

// One egg is the one that was played, and the other is what its position gives back. A save keeps
// only where the hens are in their cycle.
pub proof fn a_position_plays_the_calls_and_the_crack_that_it_first_did(
  it: Position,
  first: Egg,
  again: Egg,
  row: Hen,
  cracked: Cell,
) {
  require holds(it, first) and holds(it, again)
  require first.next_beat.floor_mod(full_cycle) == again.next_beat.floor_mod(full_cycle)

  claim stepped(again).1.call(row) == stepped(first).1.call(row)
  claim (stepped(again).1.crack == cracked) == (stepped(first).1.crack == cracked)

  prove every hen: Hen { hen.cell_on(first.next_beat) == hen.cell_on(again.next_beat) }

  prove every cell: Cell { first.cracked.has(cell) == again.cracked.has(cell) }
  prove first.cracked.size == again.cracked.size
  prove every hen: Hen {
    first.sits(hen, first.next_beat) == again.sits(hen, again.next_beat)
  }

  prove every hen: Hen {
    first.clashes(hen, first.next_beat) == again.clashes(hen, again.next_beat)
  }

  prove every hen: Hen {
    every rival: Hen {
      goes_first(first, hen, rival) == goes_first(again, hen, rival)
    }
  }

  what_is_chalked_is_what_plays(first, row)
  what_is_chalked_is_what_plays(again, row)
  just_the_first_of_the_rivals_cracks(first, cracked)
  just_the_first_of_the_rivals_cracks(again, cracked)
}

pub proof fn no_command_that_a_replay_allows_changes_more_than_the_volume(
  before: Sequencer,
  command: Command,
) {
  require replay.allows(command)

  spec after = obeyed(before, command).scene
  claim identical(after.egg, before.scene.egg)
  claim after.settings == Settings { ..before.scene.settings, volume: after.settings.volume }
}
