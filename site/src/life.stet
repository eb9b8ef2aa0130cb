// What an egg remembers. Position N is the egg after N beats, with every change made before the
// next. A press doesn't touch the life: its last position catches up only when that's needed.
import ./egg { Beat, Egg }
import ./hens { full_cycle }
import ./position { Position, cracks_in }
import ./promises { stepped }
import ./settings { Settings }

pub const most_beats = 3000

// `first_beat` says where the hens are at position 0.
pub data Life { first_beat: Int = 0, positions: List<Position> = [position.blank] }
  where 0 <= first_beat < full_cycle and 1 <= positions.size <= most_beats + 1

pub fn Life.beats(self) -> Int { @positions.size - 1 }

pub fn Life.is_full(self) -> Bool { @beats() == most_beats }

pub fn Life.egg_at(self, number: Int) -> Egg { @positions[number].egg(@first_beat + number) }

// A position that a beat was played from never changes, and nor does a full life.
spec fn keeps_its_past(before: Life, after: Life) -> Bool {
  after.beats() >= before.beats()
    and (before.beats() == 0 or after.first_beat == before.first_beat)
    and (before.beats() < 3000 or after == before)
    and every number in 0..before.beats() { after.positions[number] == before.positions[number] }
}

// Takes in the changes that have been made since the last beat.
pub fn Life.catch_up(edit self, egg: Egg, settings: Settings) {
  claim keeps_its_past(old self, self) and @beats() == old @beats()
  claim old @beats() == 3000 or @positions[@beats()] == Position(egg, settings)
  claim if old @beats() == 0 { @first_beat == egg.next_beat.floor_mod(full_cycle) }

  if @is_full() { return }
  if @beats() == 0 { @first_beat = egg.next_beat.floor_mod(full_cycle) }
  @positions[@beats()] = Position(egg, settings)
}

// Plays one beat of this egg, and remembers it.
fn Life.remember_one(edit self, edit egg: Egg, settings: Settings) {
  spec number = old @beats()
  claim identical(egg, stepped(old egg).0)
  claim keeps_its_past(old self, self) and @beats() == min(number + 1, 3000)
  claim if number == 0 { @first_beat == (old egg).next_beat.floor_mod(full_cycle) }
  claim if number < 3000 {
    @positions[number] == Position(old egg, settings)
      and @positions[number + 1] == Position(egg, settings)
  }

  @catch_up(egg, settings)
  _ = egg.step()
  if not @is_full() { @positions.push(Position(egg, settings)) }
}

// Remembers that this egg played some beats, with no change between them.
pub fn Life.remember(edit self, take egg: Egg, settings: Settings, beats: Size) {
  claim keeps_its_past(old self, self) and @beats() == min(old @beats() + beats, 3000)

  for _ in 0..beats { @remember_one(edit egg, settings) }
}

pub fn Life.up_to(self, number: Int) -> Life {
  require 0 <= number <= @beats()
  claim result.beats() == number and result.first_beat == @first_beat
  claim every kept in 0..=number { result.positions[kept] == @positions[kept] }

  Life { first_beat: @first_beat, positions: @positions[..=number] }
}

// The beats that were played after a position, or as many of them as there are.
pub fn Life.coming(self, from: Int, count: Size) -> List<Beat> {
  require 0 <= from <= @beats()

  List.filled_by(min(count, @beats() - from), later => @egg_at(from + later).coming(1)[0])
}

// Whether each position has just the cracks and the warmth that the beat before it would leave.
pub fn Life.could_be_lived(self) -> Bool {
  for number in 0..@beats() {
    var egg = @egg_at(number)
    _ = egg.step()
    if not @positions[number + 1].could_be_chalked_from(egg) { return false }
  }

  true
}

// The beats that cracked the egg, each with how many cracks it then had.
pub fn Life.cracks(self) -> List<(Int, Int)> {
  var found = List<(Int, Int)>(), before = cracks_in(@positions[0].patches)
  for number, it in @positions {
    now = cracks_in(it.patches)
    if now > before { found.push((number, now)) }
    before = now
  }

  found
}
