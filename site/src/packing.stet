// A life as text, for a save or a link. It's URL-safe base64 of these bytes:
//
//     the version, the first beat (2), the number of beats (2), the positions, a CRC-32 (4)
//
// A position is a tag and a value for each part that differs from the position before, in the order
// of their tags, and then one byte for its warmth. So a beat with no change takes one byte.
import codec
import crc
import cursor { Cursor }
import ./egg { cracks_to_hatch }
import ./hens { Hen, cell_count, full_cycle }
import ./life { Life, most_beats }
import ./position { Patch, Position, cracks_in }
import ./settings { Scale, Tempo, Tonic, Voice, slowest }
import ./warmth { Warmth }

const version = 1

// A cell's tag is its place in `all_cells`. The warmth is added to its tag, and has no value.
const voice_tag = cell_count
const scale_tag = voice_tag + 7
const tonic_tag = scale_tag + 1
const tempo_tag = tonic_tag + 1
const warmth_tag = tempo_tag + 1

data Unreadable {}

pub fn pack(life: Life) -> Text {
  var bytes: List<u8> = [version]
  bytes.put_be16(u16(life.first_beat))
  bytes.put_be16(u16(life.beats()))
  put_position(edit bytes, position.blank, life.positions[0])
  for number in 1..life.positions.size {
    put_position(edit bytes, life.positions[number - 1], life.positions[number])
  }

  bytes.put_be32(crc.crc32(0, bytes))
  codec.base64_url(bytes)
}

fn put_position(edit bytes: List<u8>, before: Position, it: Position) {
  for index, patch in it.patches {
    if patch != before.patches[index] { put_part(edit bytes, index, Int(patch)) }
  }

  for row, voice in it.voices {
    if voice != before.voices[row] { put_part(edit bytes, voice_tag + row, Int(voice)) }
  }

  if it.scale != before.scale { put_part(edit bytes, scale_tag, Int(it.scale)) }
  if it.tonic != before.tonic { put_part(edit bytes, tonic_tag, Int(it.tonic)) }
  if it.tempo != before.tempo { put_part(edit bytes, tempo_tag, it.tempo - slowest) }
  bytes.push(u8(warmth_tag + it.warmth))
}

fn put_part(edit bytes: List<u8>, tag: Int, value: Int) {
  bytes.push(u8(tag))
  bytes.push(u8(value))
}

// Gives none unless the text is a whole life, within the limits.
pub fn unpack(text: Str) -> Life? {
  bytes = try codec.from_base64_exact(text, codec.base64_url_safe)
  if bytes.size < 4 { return none }
  body = bytes[..bytes.size - 4]
  if bytes.be32(body.size) != crc.crc32(0, body) { return none }
  read_life(body) catch _ { none }
}

fn read_life(bytes: [u8]) -> Life {
  var input = cursor.new(bytes)
  if input.u8() != version { fail Unreadable {} }
  first_beat = Int(input.be16())
  beats = Int(input.be16())
  if first_beat >= full_cycle or beats > most_beats { fail Unreadable {} }

  var positions: List<Position> = [read_position(edit input, position.blank)]
  for number in 0..beats { positions.push(read_position(edit input, positions[number])) }
  if not input.is_at_end() { fail Unreadable {} }
  Life { first_beat, positions }
}

fn read_position(edit input: Cursor, before: Position) -> Position {
  var patches = copy before.patches, voices = before.voices
  var scale = before.scale, tonic = before.tonic, tempo = before.tempo
  var tag = Int(input.u8())
  while tag < warmth_tag {
    value = Int(input.u8())
    match tag {
      packing.scale_tag => scale = Scale.all.get(value) else fail Unreadable {}
      packing.tonic_tag => tonic = Tonic.all.get(value) else fail Unreadable {}
      packing.tempo_tag => tempo = Tempo.of(slowest + value) else fail Unreadable {}
      _ if tag < voice_tag => patches[tag] = Patch.all.get(value) else fail Unreadable {}
      else => voices[tag - voice_tag] = Voice.all.get(value) else fail Unreadable {}
    }

    next = Int(input.u8())
    if next <= tag { fail Unreadable {} }
    tag = next
  }

  heat = Warmth.of(tag - warmth_tag) else fail Unreadable {}
  if cracks_in(patches) > cracks_to_hatch { fail Unreadable {} }
  Position { patches, warmth: heat, scale, tonic, voices, tempo }
}
