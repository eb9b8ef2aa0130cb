import test_tabs { BoundingBox, css, open_tab, wait }
import ./helpers { NoSpeakers, chalked, life_length, open_on, open_page, play_to_beat, wait_beats }
import ./hens { Hen }
import ./packing
import ./sessions { life_of }
import ./tunes { Tune }

with test_tabs, Speakers = NoSpeakers {}

test "P plays from the egg, and Space still pauses after the mouse has chalked" {
  tab = open_tab("/")
  tab.press_in("Pip 1", "p")
  tab.click("Pause")
  tab.click("Play")
  tab.click("Iris 11")
  tab.press("space")
  expect tab.is_visible("Play") and tab.is_checked("Iris 11")
}

test "holding P starts the tune, and it stays playing" {
  tab = open_tab("/")
  tab.focus("Pip 1")
  tab.key_down("p")
  for _ in 0..3 {
    tab.key_repeat("p")
    expect tab.is_visible("Pause")
  }

  tab.key_up("p")
  wait(1s)
  expect tab.is_visible("Pause") and tab.count(css(".hopping")) == 7
}

test "P pauses after a voice has been chosen, and doesn't choose Peep" {
  tab = open_tab("/")
  tab.click("Play")
  tab.type("Dot's voice", "Bell")
  tab.press_in("Dot's voice", "p")
  expect tab.is_visible("Play") and tab.value("Dot's voice") == "bell"
}

test "wherever Tab takes the focus, P plays or pauses and changes no choice" {
  set_time_limit(120s)
  tab = open_tab("/")
  fields = Hen.all.map(hen => "{hen.title}'s voice") + ["Scale", "Key", "Tempo", "Volume"]
  before = fields.map(field => tab.value(field))

  // Measuring moves the test to Chromium, whose lists choose by a typed letter.
  stops = tab.bounding_boxes(css("main :is(button, select, input, [tabindex='0'])")).size
  for stop in 0..stops {
    tab.press("tab")
    tab.press("p")
    expect tab.is_visible(if stop % 2 == 0 { "Pause" } else { "Play" })
  }

  expect tab.is_focused("Volume") and fields.map(field => tab.value(field)) == before
}

test "the egg and Play fit on the first screen, with cells that can be hit" {
  set_time_limit(120s)
  tab = open_tab("/")
  (width, height) = each(
    (360, 700),
    (390, 740),
    (844, 390),
    (932, 430),
    (820, 1100),
    (1024, 768),
    (1280, 720),
    (1280, 800),
  )
  tab.resize(width, height)
  expect not tab.overflows_horizontally(css("html"))
  for box in tab.bounding_boxes(css(".cell, .transport button")) {
    expect box.width >= 24.0 and is_in_sight(box, width, height)
  }
}

test "each nudge button is big enough, covers nothing, and takes a press" {
  set_time_limit(180s)
  tab = open_tab("/")
  (width, height) = each((1280, 800), (390, 740), (844, 390), (320, 568))
  tab.resize(width, height)
  tab.scroll_by("Play", 0.0, 2000.0)
  nudges = tab.bounding_boxes(css(".nudge"))
  others = tab.bounding_boxes(css(".cell, .name *, li > svg, select, input"))
  expect nudges.size == 14 and not tab.overflows_horizontally(css("html"))
  for index, box in nudges {
    expect box.width >= 24.0 and box.height >= 24.0
    expect not (others + nudges[..index]).any(other => other.overlaps(box))
  }

  for hen in Hen.all {
    for side in ["left", "right", "right"] { tab.click("Nudge {hen.title} {side}") }
  }

  expect chalked(tab) == "Pip 1, Dot 5, Olive 1, Mabel 3, Iris 9, Rosie 7, Bertha 2"
}

// The life is full and the hens are miming, so the page has all that it can have to say.
test "in a replay the cells, Play, the slider and Back are in sight, and none is covered" {
  set_time_limit(180s)
  tab = open_on(life_of(Tune.squabble.egg(), 3000))
  (width, height) = each((1280, 800), (390, 740), (844, 390))
  tab.resize(width, height)
  tab.scroll_by("Play", 0.0, 300.0)
  tab.click("Replay")
  tab.click("Pause")
  tab.press_in("Dot 4", "enter")
  cells = tab.bounding_boxes(css(".cell"))
  others = tab.bounding_boxes(css(".transport, .track input, .memory button, .waiting-note p"))
  expect cells.size == 56 and others.size == 8 and not tab.overflows_horizontally(css("html"))
  for box in cells { expect box.width >= 24.0 and is_in_sight(box, width, height) }
  for index, box in others {
    expect is_in_sight(box, width, height)
    expect not (cells + others[..index]).any(other => other.overlaps(box))
  }
}

// It's opened paused, since in these tabs Play would add the notice that the hens are miming.
test "at 1280 by 800 a full life's replay needs no scrolling, and is clear of its frame" {
  set_time_limit(180s)
  tab = open_tab("/#{packing.pack(life_of(Tune.strut.egg(), 3000))}")
  tab.resize(1280, 800)
  for position in ["0", "17", "2,999", "3,000"] {
    tab.type("Position", position.replace(",", ""))
    tab.click("Copy link")
    expect tab.is_visible("{position} of 3,000") and tab.is_visible("Copied")
    expect tab.bounding_box(css("main")).height == 800.0
    key = tab.bounding_box(css(".key"))
    expect key.y + key.height <= 790.0
  }
}

test "no cell moves as the life fills, and Start a new life can be reached and covers nothing" {
  set_time_limit(180s)
  tab = open_on(life_of(Tune.strut.egg(), 2998))
  (width, height) = each((1280, 800), (390, 740), (844, 390))
  tab.resize(width, height)
  play_to_beat(tab, 1)
  cells = tab.bounding_boxes(css(".area"))
  wait_beats(2)
  expect tab.is_visible("3,000 beats") and tab.bounding_boxes(css(".area")) == cells

  tab.scroll_by("Pause", 0.0, tab.bounding_box("Start a new life").y - 200.0)
  offer = tab.bounding_box("Start a new life")
  others = tab.bounding_boxes(css(".cell, .transport, .life > :not(.offer), .gauge, .choices"))
  expect is_in_sight(offer, width, height) and not others.any(other => other.overlaps(offer))
  tab.click("Start a new life")
  for box in tab.bounding_boxes(css("dialog button")) { expect is_in_sight(box, width, height) }
}

test "at 1280 by 800 a full life needs no scrolling, and Copy link moves nothing" {
  set_time_limit(180s)
  tab = open_on(life_of(Tune.strut.egg(), 3000))
  tab.resize(1280, 800)
  offer = tab.bounding_box("Start a new life")
  tab.click("Copy link")
  expect tab.is_visible("Copied") and tab.bounding_box("Start a new life") == offer
  expect tab.bounding_box(css("main")).height == 800.0
}

test "the slider follows the mouse and a finger" {
  set_time_limit(120s)
  tab = open_on(life_of(Tune.strut.egg(), 26))
  tab.resize(390, 740)
  tab.click("Replay")
  track = tab.bounding_box("Position")
  for (beat, is_finger) in [(18, false), (22, true)] {
    mark = tab.bounding_box(css("[aria-label='Cracks on beat {beat}']"))
    (x, y) = (mark.x + mark.width / 2.0 - track.x, track.height / 2.0)
    if is_finger {
      tab.finger_down("Position", x, y)
      tab.finger_up()
    } else {
      tab.point_at("Position", x, y)
      tab.pointer_down()
      tab.pointer_up()
    }

    expect life_length(tab) == "{beat} of 26" and tab.is_visible("Play")
  }
}

fn is_in_sight(box: BoundingBox, width: Int, height: Int) -> Bool {
  box.x >= 0.0
    and box.y >= 0.0
    and box.x + box.width <= F64(width)
    and box.y + box.height <= F64(height)
}

test "however a phone is scrolled, the tune goes on, Pause stays in sight, and all can be reached" {
  set_time_limit(180s)
  tab = open_tab("/")
  (width, height) = each((390, 740), (320, 568), (844, 390), (568, 320), (600, 500))
  tab.set_frame_rate(4)
  tab.resize(width, height)
  tab.click("Play")

  // The bar covers whatever is behind it.
  controls = css(".cell, .nudge, select, input")
  var reached = Set<Int>()
  for _ in 0..14 {
    expect is_in_sight(tab.bounding_box("Pause"), width, height)
    bar = tab.bounding_box(css(".transport"))
    for index, box in tab.bounding_boxes(controls) {
      if is_in_sight(box, width, height) and not box.overlaps(bar) { reached.add(index) }
    }

    tab.scroll_by("Pause", 0.0, 100.0)
  }

  expect reached.size == 56 + 14 + 11 and not tab.overflows_horizontally(css("html"))
  volume = tab.bounding_box("Volume")
  expect is_in_sight(volume, width, height)
    and not volume.overlaps(tab.bounding_box(css(".transport")))
  wait(1s)
  expect tab.count(css(".hopping")) == 7
  tab.click("Pause")
  expect tab.is_visible("Play") and tab.bounding_box("Volume") == volume
}

test "nothing that a person does at random breaks the page" {
  set_time_limit(180s)
  tab = open_page()
  tab.run_random_steps(40)
}
