import ./sessions { callers_of }

fn play(edit egg: Egg, count: Size) -> List<Beat> {
  var beats = List<Beat>()
  for _ in 0..count { beats.push(egg.step()) }
  beats
}

fn numbers_of(beats: [Beat], hen: Hen, call: Call) -> List<Int> {
  beats.filter(beat => beat.call(hen) == call).map(beat => beat.number)
}

// Pip sits on beats 0, 5, 10 and 15, and Dot on 3, 10 and 17.
fn drifting_pair() -> Egg { Egg([Hen.pip.cell_on(0), Hen.dot.cell_on(3)]) }

test "a hen by herself clucks once a lap, and cracks nothing" {
  var egg = Egg([Hen.dot.cell_on(2)])
  expect numbers_of(play(edit egg, 20), :dot, :cluck) == [2, 9, 16]
  expect egg.cracked.size == 0
}

test "two hens drift into a clash, and the cracked cell growls from then on" {
  var egg = drifting_pair()
  beats = play(edit egg, 46)
  expect numbers_of(beats, :pip, :squawk) == [10] and numbers_of(beats, :dot, :squawk) == [10]
  expect beats.filter_map(beat => beat.crack) == [Hen.pip.cell_on(0)]
  expect numbers_of(beats, :pip, :growl) == [15, 20, 25, 30, 35, 40, 45]

  // On beat 45 Dot meets the dragon, which is no clash.
  expect numbers_of(beats, :dot, :cluck) == [3, 17, 24, 31, 38, 45]
}

test "a cracked cell can be rubbed quiet, and is still the dragon's when it's rechalked" {
  var egg = drifting_pair()
  _ = play(edit egg, 11)
  egg.mark(Hen.pip.cell_on(0), false)
  expect play(edit egg, 5).all(beat => beat.call(:pip) == :rest)
  egg.mark(Hen.pip.cell_on(0), true)
  expect numbers_of(play(edit egg, 5), :pip, :growl) == [20]
}

test "when all the hens clash on every beat, they take turns to crack" {
  var egg = Egg(Hen.all.flat_map(hen => hen.row()))
  expect play(edit egg, 7).filter_map(beat => beat.crack?.hen) == Hen.all
}

test "after the 21st crack the hatchling sings alone" {
  var egg = Egg(Hen.all.flat_map(hen => hen.row()))
  _ = play(edit egg, 20)
  expect not egg.is_hatched()
  _ = egg.step()
  expect egg.is_hatched()
  expect play(edit egg, 30).all(beat => beat.crack is none and beat.calls.all(it => it == :song))
}

test "both cells count down the four beats before their clash" {
  var egg = drifting_pair()
  cell = each(Hen.pip.cell_on(0), Hen.dot.cell_on(3))
  var counts = List<Int>()
  for _ in 0..12 {
    counts.push(egg.beats_to_clash(cell) else 0)
    _ = egg.step()
  }

  expect counts == [0, 0, 0, 0, 0, 0, 0, 4, 3, 2, 1, 0]
}

test "rubbing out either cell at the last moment saves them both" {
  var egg = drifting_pair()
  _ = play(edit egg, 10)
  egg.mark(each(Hen.pip.cell_on(0), Hen.dot.cell_on(3)), false)
  beat = egg.step()
  expect beat.crack is none and beat.calls.count(call => call == :cluck) == 1
}

test "one note in five beats lets the egg go cold, and two bring it back" {
  var egg = Egg([Hen.pip.cell_on(0)])
  _ = play(edit egg, 60)
  expect egg.warmth == 0
  egg.mark(Hen.pip.cell_on(4), true)
  _ = play(edit egg, 120)
  expect egg.warmth == 23
}

test "the beats that are forecast are the ones that then play, through a hatching too" {
  var egg = each(drifting_pair(), Egg(Hen.all.flat_map(hen => hen.row())))
  for _ in 0..3 {
    forecast = egg.coming(16)
    expect play(edit egg, 16) == forecast
  }
}

// These count cells from 1, as the page does.
fn at(hen: Hen, number: Int) -> Cell { hen.cell_on(number - 1) }

fn Egg.chalk_in_play(edit self, cells: [Cell]) {
  for cell in cells { @mark(cell, true, is_playing: true) }
}

fn Egg.counts(self) -> List<Int> {
  Hen.all.flat_map(hen => hen.row()).filter_map(cell => @beats_to_clash(cell))
}

// Dot 4 is chalked some beats into a tune that has just Pip 4.
fn chalked_late(after_beats: Size) -> Egg {
  var egg = Egg([at(:pip, 4)])
  _ = play(edit egg, after_beats)
  egg.chalk_in_play([at(:dot, 4)])
  egg
}

test "late chalk is walked over once, and its own clash then gets a whole countdown" {
  var egg = chalked_late(each(1, 2, 3))
  while egg.next_beat < 4 {
    expect egg.waiting.keys() == [at(:dot, 4)] and egg.counts().is_empty()
    beat = egg.step()
    expect callers_of(beat) == (if beat.number == 3 { "Pip clucks" } else { "" })
  }

  expect egg.waiting.is_empty() and egg.cracked.is_empty()

  // A beat's number counts from 0, so this is the eleventh.
  expect numbers_of(play(edit egg, 31), :dot, :cluck).first() == 10
  expect egg.counts() == [4, 4]
  expect play(edit egg, 4).map(beat => beat.crack) == [none, none, none, at(:pip, 4)]
}

test "chalk waits for any hen who will really sit, and chalking over it changes nothing" {
  var egg = Egg([at(:pip, 5)])
  _ = egg.step()
  egg.chalk_in_play([at(:dot, 5)])
  expect egg.waiting.is_empty() and egg.counts() == [4, 4]
  _ = play(edit egg, 2)
  egg.chalk_in_play([at(:olive, 6), at(:olive, 5), at(:dot, 6), at(:dot, 5), at(:olive, 5)])
  expect egg.waiting.keys() == [at(:olive, 5), at(:dot, 6)] and egg.counts() == [2, 2]
  beats = play(edit egg, 3)
  expect beats.map(beat => callers_of(beat)) == ["", "Pip squawks, Dot squawks", "Olive clucks"]
  expect egg.cracked.keys() == [at(:pip, 5)]
}

test "chalk waits on after its rival is rubbed out, and gives neither warmth nor company" {
  var egg = chalked_late(3)
  egg.mark(at(:pip, 4), false, is_playing: true)
  (added, callers, warmth) = each((0, "", 20), (1, "Olive clucks", 23))
  egg.chalk_in_play([at(:olive, 4)][..added])
  expect egg.waiting.keys() == [at(:dot, 4)]
  expect callers_of(egg.step()) == callers and egg.warmth == warmth
}

test "chalk that's waiting as the egg hatches is still passed over once" {
  cracked = Set.of(Hen.mabel.row() + Hen.iris.row()[1..])
  var egg = Egg.restore(Set.of([at(:pip, 1), at(:dot, 1), at(:olive, 2)]), cracked, 0, 24)
  egg.chalk_in_play([at(:bertha, 2)])
  beats = play(edit egg, 8)
  expect egg.is_hatched() and numbers_of(beats, :olive, :song) == [1]
  expect numbers_of(beats, :bertha, :song) == [7]
}

// A row with an x for each chalked cell.
fn Egg.drawn(self, hen: Hen) -> Text {
  hen.row().map(cell => if @chalked.has(cell) { "x" } else { "." }).join("")
}

test "a nudge turns one row round by a cell, and a nudge the other way turns it back" (
  before: Egg,
  hen: Hen,
  direction: Direction,
  is_playing: Bool,
) {
  var egg = Egg { ..before, next_beat: before.next_beat.floor_mod(1000) }
  egg.nudge(hen, direction, is_playing: is_playing)
  for other in Hen.all {
    row = before.drawn(other)
    cut = if other != hen { 0 } else if direction == :left { 1 } else { row.size - 1 }
    expect egg.drawn(other) == row[cut..] + row[..cut]
  }

  egg.nudge(hen, if direction == :left { :right } else { :left }, is_playing: is_playing)
  expect egg.chalked == before.chalked and egg.cracked == before.cracked
}

test "chalk that's nudged into a near clash waits, but only while it's playing" {
  (beats, is_playing, waits, counts): (Size, Bool, Bool, List<Int>) = each(
    (0, true, false, [4, 4]),
    (1, true, true, []),
    (3, true, true, []),
    (3, false, false, [1, 1]),
  )
  var egg = Egg([at(:pip, 4), at(:dot, 5)])
  _ = play(edit egg, beats)
  egg.nudge(:dot, :left, is_playing: is_playing)
  expect egg.waiting.has(at(:dot, 4)) == waits and egg.counts() == counts
  _ = play(edit egg, 4)
  expect egg.cracked.is_empty() == waits
}

test "a wait doesn't travel with the chalk, and lasts while its cell has any" {
  var egg = chalked_late(2)
  egg.chalk_in_play([at(:dot, 3)])
  egg.nudge(:dot, :right, is_playing: true)
  expect egg.drawn(:dot) == "...xx.." and egg.waiting.keys() == [at(:dot, 4)]
  egg.nudge(:dot, :right, is_playing: true)
  expect egg.drawn(:dot) == "....xx." and egg.waiting.is_empty()
}

test "nudging a full row or an empty one changes nothing, not even a wait or a countdown" {
  var egg = Egg([at(:pip, 3), at(:pip, 4), at(:dot, 3)])
  _ = egg.step()
  egg.chalk_in_play(Hen.dot.row())
  before = copy egg
  expect egg.waiting.has(at(:dot, 4)) and egg.counts() == [2, 2]
  egg.nudge(each(Hen.dot, Hen.iris), each(Direction.left, Direction.right), is_playing: true)
  expect egg == before
}
