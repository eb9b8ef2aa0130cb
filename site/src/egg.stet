// The rules of the egg: what each beat plays, when a cell cracks, and when the egg hatches.
import ./hens { Cell, Direction, Hen }
import ./warmth { Warmth, after_beat, warmest }

// A hen's egg takes 21 days.
pub const cracks_to_hatch = 21

// How many beats ahead a clash is shown. It's less than the shortest row, so no hen comes to a
// cell twice in that time, and one clash can't call off another that's being shown.
pub const warning_beats = 4

// What's heard from one row on one beat.
pub type Call = rest | cluck | squawk | growl | song

// One beat as it was played. It has a call for each hen, from the top row down.
pub data Beat { number: Int, calls: List<Call>, crack: Cell? } where calls.size == Hen.all.size

pub fn Beat.call(self, hen: Hen) -> Call { @calls[Int(hen)] }

pub fn Beat.sounds(self, cell: Cell) -> Bool {
  @call(cell.hen) != :rest and cell == cell.hen.cell_on(@number)
}

// `waiting` is the chalk that came too late to warn of its clash. Its hen walks over it once, as
// over an empty cell, and it's then ordinary.
pub type Egg {
  pub readonly chalked: Set<Cell> = Set(),
  pub readonly waiting: Set<Cell> = Set(),
  pub readonly cracked: Set<Cell> = Set(),
  pub readonly next_beat: Int = 0,
  pub readonly warmth: Warmth = warmest,
}
  claim @cracked.size <= cracks_to_hatch
  claim every cell in @waiting { @chalked.has(cell) and not @cracked.has(cell) }

pub fn Egg.new(chalked: [Cell]) -> Egg {
  claim result.warmth == 24 and result.cracked.size == 0 and result.next_beat == 0

  Egg { chalked: Set.of(chalked) }
}

pub fn Egg.restore(
  chalked: Set<Cell>,
  cracked: Set<Cell>,
  next_beat: Int,
  heat: Warmth,
  waiting: Set<Cell> = Set(),
) -> Egg {
  require cracked.size <= cracks_to_hatch
  require waiting.all(cell => chalked.has(cell) and not cracked.has(cell))

  Egg { chalked, waiting, cracked, next_beat, warmth: heat }
}

pub fn Egg.is_hatched(self) -> Bool { @cracked.size == cracks_to_hatch }

// Chalks a cell or rubs it out. Neither mends a crack, or moves a hen.
pub fn Egg.mark(edit self, cell: Cell, is_chalked: Bool, is_playing: Bool = false) {
  claim @chalked.has(cell) == is_chalked
  claim every other: Cell {
    other == cell or @chalked.has(other) == (old @chalked).has(other)
  }

  claim identical(self, Egg { ..old self, chalked: @chalked, waiting: @waiting })

  if not is_chalked {
    @waiting.swap_remove(cell)
    @chalked.swap_remove(cell)
  } else if not @chalked.has(cell) {
    must_wait = is_playing and @would_clash_unwarned(cell)
    @chalked.add(cell)
    if must_wait { @waiting.add(cell) }
  }
}

// Moves a row's chalk along by one cell. It's made of marks, so chalk that lands too late to warn
// of its clash waits, and a cell that still has chalk afterward is left as it was.
pub fn Egg.nudge(edit self, hen: Hen, direction: Direction, is_playing: Bool = false) {
  claim identical(self, Egg { ..old self, chalked: @chalked, waiting: @waiting })
  claim every cell: Cell {
    source = if cell.hen == hen { hen.cell_on(cell.step - direction.steps) } else { cell }
    @chalked.has(cell) == (old @chalked).has(source)
  }

  claim every cell: Cell {
    @waiting.has(cell) == (@chalked.has(cell) and waits_once_chalked(old self, cell, is_playing))
  }

  claim if is_uniform(old self, hen) { identical(self, old self) }

  before = copy @chalked
  for step, cell in hen.row() {
    invariant identical(self, Egg { ..old self, chalked: @chalked, waiting: @waiting })
    invariant if is_uniform(old self, hen) { identical(self, old self) }
    invariant every it: Cell {
      is_done = it.hen == hen and it.step < step
      source = if is_done { hen.cell_on(it.step - direction.steps) } else { it }
      @chalked.has(it) == before.has(source)
    }

    invariant every it: Cell {
      @waiting.has(it) == (@chalked.has(it) and waits_once_chalked(old self, it, is_playing))
    }

    // Whether it's late goes by the other rows, which haven't changed.
    prove every other: Hen {
      every beat: Int {
        other == hen or @sits(other, beat) == (old self).sits(other, beat)
      }
    }

    @mark(cell, before.has(hen.cell_on(cell.step - direction.steps)), is_playing: is_playing)
  }
}

// Whether her row is empty or full.
spec fn is_uniform(egg: Egg, hen: Hen) -> Bool {
  every cell: Cell {
    cell.hen != hen or egg.chalked.has(cell) == egg.chalked.has(hen.cell_on(0))
  }
}

spec fn waits_once_chalked(egg: Egg, cell: Cell, is_playing: Bool) -> Bool {
  if egg.chalked.has(cell) { return egg.waiting.has(cell) }
  is_playing and egg.would_clash_unwarned(cell)
}

// Whether chalk on this cell would be in a clash that's too near for a whole countdown.
fn Egg.would_clash_unwarned(self, cell: Cell) -> Bool {
  wait = cell.wait_from(@next_beat)
  wait + 1 < warning_beats and not @cracked.has(cell) and @has_rival(cell.hen, @next_beat + wait)
}

fn Egg.plays(self, cell: Cell) -> Bool { @chalked.has(cell) and not @waiting.has(cell) }

// A hen sits on chalk, but never on a crack, and the hens all leave once the egg has hatched.
pub fn Egg.sits(self, hen: Hen, beat: Int) -> Bool {
  cell = hen.cell_on(beat)
  @plays(cell) and not @cracked.has(cell) and not @is_hatched()
}

fn Egg.has_rival(self, hen: Hen, beat: Int) -> Bool {
  Hen.all.any(other => other != hen and @sits(other, beat))
}

// Whether she and another hen both sit on this beat, as the egg is now.
pub fn Egg.clashes(self, hen: Hen, beat: Int) -> Bool { @sits(hen, beat) and @has_rival(hen, beat) }

// If the cell is trembling, this is how many beats away its clash is. The next beat counts as 1.
pub fn Egg.beats_to_clash(self, cell: Cell) -> Int? {
  wait = cell.wait_from(@next_beat)
  if wait < warning_beats and @clashes(cell.hen, @next_beat + wait) { wait + 1 } else { none }
}

fn Egg.next_call(self, hen: Hen) -> Call {
  cell = hen.cell_on(@next_beat)
  if not @plays(cell) { return :rest }
  if @is_hatched() { return :song }
  if @cracked.has(cell) { return :growl }
  if @clashes(hen, @next_beat) { :squawk } else { :cluck }
}

// Of the hens who clash, it's the turn of the one with the fewest cracks, and then of the highest.
fn Egg.next_crack(self) -> Cell? {
  claim if result is some(cell) {
    every rival: Hen {
      not @clashes(rival, @next_beat) or goes_first(self, cell.hen, rival)
    }
  }

  rivals = Hen.all.filter(hen => @clashes(hen, @next_beat))

  // They're in order from the top, and `min_by` takes the first in a tie.
  prove every j in 0..rivals.size {
    every i in 0..j { Int(rivals[i]) < Int(rivals[j]) }
  }

  loser = try rivals.min_by(hen => @cracks_in_row(hen))
  prove every rival in rivals { goes_first(self, loser, rival) }
  loser.cell_on(@next_beat)
}

pub spec fn goes_first(egg: Egg, hen: Hen, rival: Hen) -> Bool {
  hers = cracks_of(egg, hen)
  theirs = cracks_of(egg, rival)
  hers < theirs or (hers == theirs and Int(hen) <= Int(rival))
}

spec fn cracks_of(egg: Egg, hen: Hen) -> Int { hen.row().count(cell => egg.cracked.has(cell)) }

fn Egg.cracks_in_row(self, hen: Hen) -> Int {
  claim result == cracks_of(self, hen)

  hen.row().count(cell => @cracked.has(cell))
}

// Plays the next beat.
pub fn Egg.step(edit self) -> Beat {
  calls = Hen.all.map(hen => @next_call(hen))
  beat = Beat { number: @next_beat, calls, crack: @next_crack() }
  @waiting.retain(cell => cell != cell.hen.cell_on(beat.number))
  if beat.crack is some(cell) { @cracked.add(cell) }
  @warmth = after_beat(@warmth, calls.all(call => call == :rest))
  @next_beat += 1
  beat
}

// The beats that will be played if nothing is changed.
pub fn Egg.coming(self, count: Size) -> List<Beat> {
  var future = copy self, beats = List<Beat>()
  for _ in 0..count { beats.push(future.step()) }
  beats
}
