import ./egg { Egg }
import ./sessions { life_of, random_session }
import ./settings { Settings }
import ./tunes { Tune }

test "a life comes back as it was packed" (egg: Egg, first_beat: u16, beats: u8, seed: u64) {
  start = Egg.restore(egg.chalked, egg.cracked, first_beat, egg.warmth, waiting: egg.waiting)
  life = random_session(start, beats % 40, seed).life
  expect unpack(pack(life)) == life
}

test "a full life comes back, and takes about a byte a beat if it's left alone" {
  life = life_of(Tune.squabble.egg(), 3000)
  expect unpack(pack(life)) == life and pack(life).size < 4200
}

test "a text is refused wherever it's cut, and whichever character is changed" {
  text = pack(random_session(Tune.strut.egg(), 30, 1).life)
  for at in 0..text.size {
    expect unpack(text[..at]) is none
    for other in ["A", "_", "%"].filter(it => it != text[at..at + 1]) {
      expect unpack(text[..at] + other + text[at + 1..]) is none
    }
  }

  expect unpack(text + "A") is none and unpack(text) is not none
}

fn sealed(take bytes: List<u8>) -> Text {
  bytes.put_be32(crc.crc32(0, bytes))
  codec.base64_url(bytes)
}

// A text with a good checksum, and one position that has these bytes.
fn holding(parts: [u8]) -> Text { sealed(concat([[1, 0, 0, 0, 0], parts])) }

test "each limit is held, though the checksum is good" {
  (within, beyond): (List<u8>, List<u8>) = each(
    ([55, 4, 66], [55, 5, 66]),
    ([62, 5, 66], [62, 6, 66]),
    ([63, 7, 66], [63, 8, 66]),
    ([64, 11, 66], [64, 12, 66]),
    ([65, 240, 66], [65, 241, 66]),
    ([90], [91]),
    ([66], [66, 66]),
    ([3, 1, 4, 1, 66], [3, 1, 3, 1, 66]),
  )

  expect unpack(holding(within)) is not none and unpack(holding(beyond)) is none
}

test "so are the limits on cracks, beats, the hens' places and the version" {
  for (count, is_read) in [(21, true), (22, false)] {
    cracks = List.filled_by(2 * count, at => u8(if at % 2 == 0 { at / 2 } else { 3 }))
    expect (unpack(holding(concat([cracks, [66]]))) is not none) == is_read
  }

  for (first_beat, beats, is_read) in [(27_719, 3000, true), (27_720, 0, false), (0, 3001, false)] {
    var bytes: List<u8> = [1]
    bytes.put_be16(u16(first_beat))
    bytes.put_be16(u16(beats))
    bytes.grow_by(beats + 1, 66)
    expect (unpack(sealed(bytes)) is not none) == is_read
  }

  expect unpack(sealed([2, 0, 0, 0, 0, 66])) is none
}

test "whatever has a good checksum is refused or read, and never panics" (parts: List<u8>) {
  if unpack(holding(parts)) is some(life) { expect life.egg_at(0).cracked.size <= 21 }
  expect unpack(sealed(parts))?.beats() != 3001
}

// Saves and links that are out there have this text, so the tables' orders mustn't change.
test "the first version's text stays as it is" {
  settings = Settings { scale: :hijaz, tonic: :f, tempo: 95 }
  life = life_of(life_of(Tune.strut.egg(), 16).egg_at(16), 3, settings: settings)
  expect pack(life) == "AQAQAAMEAQgBFAEWASYBLwEyATgBOwM9Aj8GQAVBI1lYCARaJgRaIIO6vQ"
}
