// An egg and its settings at one position of its life. It holds no sets, so that thousands are
// quick to copy and compare. The life knows where the hens are, and the volume isn't remembered.
import ./egg { Egg, cracks_to_hatch }
import ./hens { Cell, all_cells, cell_count }
import ./settings { Percent, Scale, Settings, Tempo, Tonic, Voice }
import ./warmth { Warmth }

// All that one cell can be.
pub table Patch  | is_chalked: Bool | is_cracked: Bool {
  empty          | false            | false
  chalk          | true             | false
  waiting        | true             | false
  quiet_crack    | false            | true
  growling_crack | true             | true
}

// `patches` is in the order of `all_cells`.
pub data Position {
  patches: List<Patch>,
  warmth: Warmth,
  scale: Scale,
  tonic: Tonic,
  voices: [Voice; 7],
  tempo: Tempo,
} where patches.size == cell_count and cracks_in(patches) <= cracks_to_hatch

pub const blank = Position {
  patches: List.filled(cell_count, Patch.empty),
  warmth: 0,
  scale: :pentatonic,
  tonic: :c,
  voices: [:cluck; 7],
  tempo: 60,
}

pub fn cracks_in(patches: [Patch]) -> Int { patches.count(patch => patch.is_cracked) }

// Whether it has just this egg's chalk, waits, cracks and warmth.
pub spec fn holds(it: Position, egg: Egg) -> Bool {
  it.warmth == egg.warmth and every cell: Cell {
    patch = it.patches[cell.index()]
    egg.chalked.has(cell) == patch.is_chalked
      and egg.waiting.has(cell) == (patch is :waiting)
      and egg.cracked.has(cell) == patch.is_cracked
  }
}

pub fn Position.new(egg: Egg, settings: Settings) -> Position {
  claim holds(result, egg)
  claim every volume: Percent { result.settings(volume) == Settings { ..settings, volume } }

  Settings { scale, tonic, voices, tempo, .. } = settings
  patches = all_cells.map(cell => patch_of(egg, cell))
  Position { patches, warmth: egg.warmth, scale, tonic, voices, tempo }
}

fn patch_of(egg: Egg, cell: Cell) -> Patch {
  is_chalked = egg.chalked.has(cell)
  if egg.cracked.has(cell) {
    return if is_chalked { :growling_crack } else { :quiet_crack }
  }

  if egg.waiting.has(cell) { :waiting } else if is_chalked { :chalk } else { :empty }
}

pub fn Position.egg(self, next_beat: Int) -> Egg {
  claim holds(self, result) and result.next_beat == next_beat

  var chalked = Set<Cell>(), waiting = Set<Cell>(), cracked = Set<Cell>()
  for index, patch in @patches {
    invariant every cell: Cell {
      done = if cell.index() < index { @patches[cell.index()] } else { Patch.empty }
      chalked.has(cell) == done.is_chalked
        and waiting.has(cell) == (done is :waiting)
        and cracked.has(cell) == done.is_cracked
    }

    if patch.is_chalked { chalked.add(all_cells[index]) }
    if patch is :waiting { waiting.add(all_cells[index]) }
    if patch.is_cracked { cracked.add(all_cells[index]) }
  }

  Egg.restore(chalked, cracked, next_beat, @warmth, waiting: waiting)
}

// Whether changes to the chalk and the settings could turn this egg into this position.
pub fn Position.could_be_chalked_from(self, egg: Egg) -> Bool {
  @warmth == egg.warmth
    and cracks_in(@patches) == egg.cracked.size
    and egg.cracked.all(cell => @patches[cell.index()].is_cracked)
}

pub fn Position.settings(self, volume: Percent) -> Settings {
  Settings { scale: @scale, tonic: @tonic, voices: @voices, tempo: @tempo, volume }
}
