fn play(edit egg: Egg, count: Size) -> List<Beat> {
  var beats = List<Beat>()
  for _ in 0..count { beats.push(egg.step()) }
  beats
}

fn numbers_of(beats: [Beat], hen: Hen, call: Call) -> List<Int> {
  beats.filter(beat => beat.call(hen) == call).map(beat => beat.number)
}

// Pip sits on beats 0, 5, 10 and 15, and Dot on 3, 10 and 17.
fn drifting_pair() -> Egg { Egg([Hen.pip.cell_on(0), Hen.dot.cell_on(3)]) }

test "a hen by herself clucks once a lap, and cracks nothing" {
  var egg = Egg([Hen.dot.cell_on(2)])
  expect numbers_of(play(edit egg, 20), :dot, :cluck) == [2, 9, 16]
  expect egg.cracked.size == 0
}

test "two hens drift into a clash, and the cracked cell growls from then on" {
  var egg = drifting_pair()
  beats = play(edit egg, 46)
  expect numbers_of(beats, :pip, :squawk) == [10] and numbers_of(beats, :dot, :squawk) == [10]
  expect beats.filter_map(beat => beat.crack) == [Hen.pip.cell_on(0)]
  expect numbers_of(beats, :pip, :growl) == [15, 20, 25, 30, 35, 40, 45]

  // On beat 45 Dot meets the dragon, which is no clash.
  expect numbers_of(beats, :dot, :cluck) == [3, 17, 24, 31, 38, 45]
}

test "a cracked cell can be rubbed quiet, and is still the dragon's when it's rechalked" {
  var egg = drifting_pair()
  _ = play(edit egg, 11)
  egg.mark(Hen.pip.cell_on(0), false)
  expect play(edit egg, 5).all(beat => beat.call(:pip) == :rest)
  egg.mark(Hen.pip.cell_on(0), true)
  expect numbers_of(play(edit egg, 5), :pip, :growl) == [20]
}

test "when all the hens clash on every beat, they take turns to crack" {
  var egg = Egg(Hen.all.flat_map(hen => hen.row()))
  expect play(edit egg, 7).filter_map(beat => beat.crack?.hen) == Hen.all
}

test "after the 21st crack the hatchling sings alone" {
  var egg = Egg(Hen.all.flat_map(hen => hen.row()))
  _ = play(edit egg, 20)
  expect not egg.is_hatched()
  _ = egg.step()
  expect egg.is_hatched()
  expect play(edit egg, 30).all(beat => beat.crack is none and beat.calls.all(it => it == :song))
}

test "both cells count down the four beats before their clash" {
  var egg = drifting_pair()
  cell = each(Hen.pip.cell_on(0), Hen.dot.cell_on(3))
  var counts = List<Int>()
  for _ in 0..12 {
    counts.push(egg.beats_to_clash(cell) else 0)
    _ = egg.step()
  }

  expect counts == [0, 0, 0, 0, 0, 0, 0, 4, 3, 2, 1, 0]
}

test "rubbing out either cell at the last moment saves them both" {
  var egg = drifting_pair()
  _ = play(edit egg, 10)
  egg.mark(each(Hen.pip.cell_on(0), Hen.dot.cell_on(3)), false)
  beat = egg.step()
  expect beat.crack is none and beat.calls.count(call => call == :cluck) == 1
}

test "one note in five beats lets the egg go cold, and two bring it back" {
  var egg = Egg([Hen.pip.cell_on(0)])
  _ = play(edit egg, 60)
  expect egg.warmth == 0
  egg.mark(Hen.pip.cell_on(4), true)
  _ = play(edit egg, 120)
  expect egg.warmth == 23
}

test "the beats that are forecast are the ones that then play, through a hatching too" {
  var egg = each(drifting_pair(), Egg(Hen.all.flat_map(hen => hen.row())))
  for _ in 0..3 {
    forecast = egg.coming(16)
    expect play(edit egg, 16) == forecast
  }
}
