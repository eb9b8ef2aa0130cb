// That the page fits each size of window, and that nothing on it covers anything else.
import test_tabs { BoundingBox, css, open_tab, wait }
import ./helpers { NoSpeakers, chalked, open_on, play_to_beat, wait_beats }
import ./hens { Hen }
import ./packing
import ./sessions { life_of }
import ./speakers { Speakers }
import ./tunes { Tune }

with test_tabs, Speakers = NoSpeakers {}

fn is_in_sight(box: BoundingBox, width: Int, height: Int) -> Bool {
  box.x >= 0.0
    and box.y >= 0.0
    and box.x + box.width <= F64(width)
    and box.y + box.height <= F64(height)
}

test "the egg and Play fit on the first screen, with cells that can be hit" {
  set_time_limit(120s)
  tab = open_tab("/")
  (width, height) = each(
    (360, 700),
    (390, 740),
    (844, 390),
    (932, 430),
    (820, 1100),
    (1024, 768),
    (1280, 720),
    (1280, 800),
  )
  tab.resize(width, height)
  expect not tab.overflows_horizontally(css("html"))
  for box in tab.bounding_boxes(css(".cell, .transport button")) {
    expect box.width >= 24.0 and is_in_sight(box, width, height)
  }
}

test "however a phone is scrolled, the tune goes on, Pause stays in sight, and all can be reached" {
  set_time_limit(180s)
  tab = open_tab("/")
  (width, height) = each((390, 740), (320, 568), (844, 390), (568, 320), (600, 500))
  tab.set_frame_rate(4)
  tab.resize(width, height)
  tab.click("Play")

  // The bar covers whatever is behind it.
  controls = css(".cell, .nudge, select, input")
  var reached = Set<Int>()
  for _ in 0..14 {
    expect is_in_sight(tab.bounding_box("Pause"), width, height)
    bar = tab.bounding_box(css(".transport"))
    for index, box in tab.bounding_boxes(controls) {
      if is_in_sight(box, width, height) and not box.overlaps(bar) { reached.add(index) }
    }

    tab.scroll_by("Pause", 0.0, 100.0)
  }

  expect reached.size == 56 + 14 + 11 and not tab.overflows_horizontally(css("html"))
  volume = tab.bounding_box("Volume")
  expect is_in_sight(volume, width, height)
    and not volume.overlaps(tab.bounding_box(css(".transport")))
  wait(1s)
  expect tab.count(css(".hopping")) == 7
  tab.click("Pause")
  expect tab.is_visible("Play") and tab.bounding_box("Volume") == volume
}

test "each nudge button is big enough, covers nothing, and takes a press" {
  set_time_limit(180s)
  tab = open_tab("/")
  (width, height) = each((1280, 800), (390, 740), (844, 390), (320, 568))
  tab.resize(width, height)
  tab.scroll_by("Play", 0.0, 2000.0)
  nudges = tab.bounding_boxes(css(".nudge"))
  others = tab.bounding_boxes(css(".cell, .name *, li > svg, select, input"))
  expect nudges.size == 14 and not tab.overflows_horizontally(css("html"))
  for index, box in nudges {
    expect box.width >= 24.0 and box.height >= 24.0
    expect not (others + nudges[..index]).any(other => other.overlaps(box))
  }

  for hen in Hen.all {
    for side in ["left", "right", "right"] { tab.click("Nudge {hen.title} {side}") }
  }

  expect chalked(tab) == "Pip 1, Dot 5, Olive 1, Mabel 3, Iris 9, Rosie 7, Bertha 2"
}

// The life is full and the hens are miming, so the page has all that it can have to say.
test "in a replay the cells, Play, the slider and Back are in sight, and none is covered" {
  set_time_limit(180s)
  tab = open_on(life_of(Tune.squabble.egg(), 3000))
  (width, height) = each((1280, 800), (390, 740), (844, 390))
  tab.resize(width, height)
  tab.scroll_by("Play", 0.0, 300.0)
  tab.click("Replay")
  tab.click("Pause")
  tab.press_in("Dot 4", "enter")
  cells = tab.bounding_boxes(css(".cell"))
  others = tab.bounding_boxes(css(".transport, .track input, .memory button, .waiting-note p"))
  expect cells.size == 56 and others.size == 8 and not tab.overflows_horizontally(css("html"))
  for box in cells { expect box.width >= 24.0 and is_in_sight(box, width, height) }
  for index, box in others {
    expect is_in_sight(box, width, height)
    expect not (cells + others[..index]).any(other => other.overlaps(box))
  }
}

// It's opened paused, since in these tabs Play would add the notice that the hens are miming.
test "at 1280 by 800 a full life's replay needs no scrolling, and is clear of its frame" {
  set_time_limit(180s)
  tab = open_tab("/#{packing.pack(life_of(Tune.strut.egg(), 3000))}")
  tab.resize(1280, 800)
  for position in ["0", "17", "2,999", "3,000"] {
    tab.type("Position", position.replace(",", ""))
    tab.click("Copy link")
    expect tab.is_visible("{position} of 3,000") and tab.is_visible("Copied")
    expect tab.bounding_box(css("main")).height == 800.0
    key = tab.bounding_box(css(".key"))
    expect key.y + key.height <= 790.0
  }
}

test "no cell moves as the life fills, and Start a new life can be reached and covers nothing" {
  set_time_limit(180s)
  tab = open_on(life_of(Tune.strut.egg(), 2998))
  (width, height) = each((1280, 800), (390, 740), (844, 390))
  tab.resize(width, height)
  play_to_beat(tab, 1)
  cells = tab.bounding_boxes(css(".area"))
  wait_beats(2)
  expect tab.is_visible("3,000 beats") and tab.bounding_boxes(css(".area")) == cells

  tab.scroll_by("Pause", 0.0, tab.bounding_box("Start a new life").y - 200.0)
  offer = tab.bounding_box("Start a new life")
  others = tab.bounding_boxes(css(".cell, .transport, .life > :not(.offer), .gauge, .choices"))
  expect is_in_sight(offer, width, height) and not others.any(other => other.overlaps(offer))
  tab.click("Start a new life")
  for box in tab.bounding_boxes(css("dialog button")) { expect is_in_sight(box, width, height) }
}

test "at 1280 by 800 a full life needs no scrolling, and Copy link moves nothing" {
  set_time_limit(180s)
  tab = open_on(life_of(Tune.strut.egg(), 3000))
  tab.resize(1280, 800)
  offer = tab.bounding_box("Start a new life")
  tab.click("Copy link")
  expect tab.is_visible("Copied") and tab.bounding_box("Start a new life") == offer
  expect tab.bounding_box(css("main")).height == 800.0
}
