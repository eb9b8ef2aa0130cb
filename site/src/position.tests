import ./hens { Hen }
import ./tunes { Tune }

test "a position gives back any egg and its settings" (egg: Egg, settings: Settings) {
  position = Position(egg, settings)
  expect position.egg(egg.next_beat) == egg and position.settings(settings.volume) == settings
}

test "it tells apart all that a cell can be, and leaves out the volume" {
  row = Hen.pip.row()
  (chalked, cracked) = (Set.of([row[1], row[2], row[4]]), Set.of(row[3..]))
  egg = Egg.restore(chalked, cracked, 7, 3, waiting: Set.of([row[2]]))
  position = Position(egg, Settings { volume: 10 })
  expect position.patches[..5] == Patch.all and position.egg(7) == egg
  expect position == Position(egg, Settings { volume: 90 })
}

test "a hatched egg comes back hatched" {
  var egg = Tune.squabble.egg()
  for _ in 0..40 { _ = egg.step() }
  restored = Position(egg, Settings {}).egg(40)
  expect restored == egg and restored.is_hatched()
}
