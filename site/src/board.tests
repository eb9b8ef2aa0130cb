import test_tabs { BrowserTab, css }
import ./egg { Egg }
import ./helpers { NoSpeakers, are_just, open_on, wait_beats, wait_for_beat }
import ./hens { Hen }
import ./sessions { life_of }
import ./speakers { Speakers }
import ./tunes { Tune }

with test_tabs, Speakers = NoSpeakers {}

fn squabbled(cracks: Size) -> Egg {
  var egg = Tune.squabble.egg()
  while egg.cracked.size < cracks { _ = egg.step() }
  egg
}

// The egg's rules are proved, so an egg that's played beside the page says what it has to show.
test "the picture follows an egg that's edited on every beat, before and after it hatches" {
  set_time_limit(120s)
  var egg = squabbled(each(2, 10, 19, 21))
  tab = open_on(life_of(egg, 0))
  tab.click("Play")
  for round in 0..12 {
    if round == 0 { wait_for_beat(1) } else { wait_beats(1) }
    beat = egg.step()

    // The oldest crack is rubbed out and rechalked, and in between, some hen's next cell is
    // pressed.
    pressed = if round % 2 == 0 {
      egg.cracked.keys()[0]
    } else {
      Hen.all[round % 7].cell_on(egg.next_beat)
    }

    tab.press_in("{pressed.hen.title} {pressed.step + 1}", "enter")
    egg.mark(pressed, not egg.chalked.has(pressed), is_playing: true)

    expect are_just(tab, " .scribble", cell => egg.chalked.has(cell))
    expect are_just(tab, ".faint", cell => egg.waiting.has(cell))
    expect are_just(tab, " .smudge", cell => beat.sounds(cell) and not egg.chalked.has(cell))
    expect are_just(tab, ".cracked", cell => egg.cracked.has(cell))
    expect are_just(tab, ".sounding", cell => beat.sounds(cell))
    expect are_just(tab, ".trembling", cell => egg.beats_to_clash(cell) is not none)
    counts = Hen.all.flat_map(hen => hen.row().filter_map(cell => egg.beats_to_clash(cell)))
    expect tab.texts(css(".countdown")) == counts.map(count => "{count}")
    key = tab.texts(css(".key span")).join(", ")
    expect key == (if egg.is_hatched() { "Song" } else { "Cluck, Growl, Clash" })
    for hen in Hen.all {
      pose = match beat.call(hen) {
        :song => ".flame.singing"
        _ if egg.is_hatched() => ".flame:not(.singing)"
        call => ".pose-{call.name}"
      }

      expect tab.count(css("#pacer-{hen.name} {pose}")) == 1
    }
  }
}

// Whether the middle of one thing is within another.
fn is_on(tab: BrowserTab, inner: Str, outer: Str) -> Bool {
  (small, big) = (tab.bounding_box(css(inner)), tab.bounding_box(css(outer)))
  big.x < small.x + small.width / 2.0 < big.x + big.width
    and big.y < small.y + small.height / 2.0 < big.y + big.height
}

test "a hen, her chalk and its countdown are all drawn on her own cell" {
  set_time_limit(120s)
  chalk = Set.of(Hen.all.map(hen => hen.cell_on(13)))
  tab = open_on(life_of(Egg.restore(chalk, Set(), 13, 24), 0))
  for hen in Hen.all {
    cell = "#cell-{hen.name}-{13 % hen.row_length + 1}"
    for part in ["{cell} .scribble", "{cell}-count", "#pacer-{hen.name}"] {
      expect is_on(tab, part, "{cell} .area")
    }
  }
}
