import ./hens { Hen, all_cells }
import ./sessions { life_of, random_session }
import ./tunes { Tune }

test "each position is the egg just before the next beat, however it was changed" (
  tune: Tune,
  seed: u64,
) {
  session = random_session(tune.egg(), 50, seed)
  expect session.life.beats() == 50
  for number, scene in session.scenes {
    expect session.life.egg_at(number) == scene.egg
    expect session.life.positions[number].settings(scene.settings.volume) == scene.settings
  }

  expect session.life.could_be_lived()
  for from in [0, 33, 34, 35, 50] {
    expect session.life.coming(from, 16) == session.beats[from..min(from + 16, 50)]
  }

  cracking = session.beats.filter(beat => beat.crack is not none).map(beat => beat.number + 1)
  expect session.life.cracks().map(it => it.0) == cracking
}

test "it finds the cracks and the hatching" {
  expect life_of(Tune.strut.egg(), 26).cracks() == [(18, 1), (19, 2), (22, 3), (25, 4)]
  expect life_of(Tune.squabble.egg(), 40).cracks().last() == (35, 21)
}

test "a life that starts on an old egg has its cracks and the hens' places, and marks none" {
  old_egg = life_of(Tune.strut.egg(), 26).egg_at(26)
  life = life_of(old_egg, 0)
  expect life.beats() == 0 and life.egg_at(0) == old_egg and life.cracks().is_empty()
}

test "a full life stays as its last beat left it, until it's cut back" {
  bertha = Hen.bertha.cell_on(0)
  var life = life_of(Tune.strut.egg(), 2999), egg = life.egg_at(2999)
  expect not life.is_full()
  life.remember(egg, Settings {}, 11)
  full = copy life
  _ = egg.step()
  expect full.is_full() and full.beats() == 3000 and full.egg_at(3000) == egg

  egg.mark(bertha, false)
  life.catch_up(egg, Settings { tempo: 60 })
  life.remember(egg, Settings { tempo: 60 }, 1)
  expect life == full

  life = full.up_to(2990)
  life.remember(life.egg_at(2990), Settings {}, 1)
  expect not life.is_full() and life == full.up_to(2991)
}

test "no life could have a crack that comes from nowhere, mends or moves, or the wrong warmth" {
  var life = life_of(Tune.strut.egg(), 26)
  (pip, dot) = (Hen.pip.cell_on(0).index(), Hen.dot.cell_on(3).index())
  var patches = copy life.positions[26].patches, warmth = life.positions[26].warmth
  harm = each("added", "mended", "moved", "warmed")
  if harm is "added" | "moved" { patches[pip] = :quiet_crack }
  if harm is "mended" | "moved" { patches[dot] = :chalk }
  if harm == "warmed" { warmth += 1 }
  expect life.could_be_lived()
  life.positions[26] = Position { ..life.positions[26], patches, warmth }
  expect not life.could_be_lived()
}

expect all_cells.map(cell => cell.index()) == List.filled_by(56, index => index)
