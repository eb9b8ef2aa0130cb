import test_tabs { BoundingBox, css, open_tab, wait }
import ./helpers { NoSpeakers }
import ./hens { Hen }

with test_tabs, Speakers = NoSpeakers {}

test "P plays from the egg, and Space still pauses after the mouse has chalked" {
  tab = open_tab("/")
  tab.press_in("Pip 1", "p")
  tab.click("Pause")
  tab.click("Play")
  tab.click("Iris 11")
  tab.press("space")
  expect tab.is_visible("Play") and tab.is_checked("Iris 11")
}

test "P pauses after a voice has been chosen, and doesn't choose Peep" {
  tab = open_tab("/")
  tab.click("Play")
  tab.type("Dot's voice", "Bell")
  tab.press_in("Dot's voice", "p")
  expect tab.is_visible("Play") and tab.value("Dot's voice") == "bell"
}

test "wherever Tab takes the focus, P plays or pauses and changes no choice" {
  set_time_limit(120s)
  tab = open_tab("/")
  fields = Hen.all.map(hen => "{hen.title}'s voice") + ["Scale", "Key", "Tempo", "Volume"]
  before = fields.map(field => tab.value(field))

  // Measuring moves the test to Chromium, whose lists choose by a typed letter.
  stops = tab.bounding_boxes(css("main :is(button, select, input, [tabindex='0'])")).size
  for stop in 0..stops {
    tab.press("tab")
    tab.press("p")
    expect tab.is_visible(if stop % 2 == 0 { "Pause" } else { "Play" })
  }

  expect tab.is_focused("Volume") and fields.map(field => tab.value(field)) == before
}

test "the egg and Play fit on the first screen, with cells that can be hit" {
  set_time_limit(120s)
  tab = open_tab("/")
  (width, height) = each((360, 700), (844, 390), (932, 430), (820, 1100), (1024, 768), (1280, 720))
  tab.resize(width, height)
  expect not tab.overflows_horizontally(css("html"))
  for box in tab.bounding_boxes(css(".cell, .transport button")) {
    expect box.width >= 24.0 and is_in_sight(box, width, height)
  }
}

fn is_in_sight(box: BoundingBox, width: Int, height: Int) -> Bool {
  box.x >= 0.0
    and box.y >= 0.0
    and box.x + box.width <= F64(width)
    and box.y + box.height <= F64(height)
}

test "however a phone is scrolled, the tune goes on, Pause stays in sight, and all can be reached" {
  set_time_limit(180s)
  tab = open_tab("/")
  (width, height) = each((390, 740), (320, 568), (844, 390), (568, 320), (600, 500))
  tab.set_frame_rate(4)
  tab.resize(width, height)
  tab.click("Play")

  // The bar covers whatever is behind it.
  controls = css(".cell, select, input")
  var reached = Set<Int>()
  for _ in 0..14 {
    expect is_in_sight(tab.bounding_box("Pause"), width, height)
    bar = tab.bounding_box(css(".transport"))
    for index, box in tab.bounding_boxes(controls) {
      if is_in_sight(box, width, height) and not box.overlaps(bar) { reached.add(index) }
    }

    tab.scroll_by("Pause", 0.0, 100.0)
  }

  expect reached.size == 56 + 11 and not tab.overflows_horizontally(css("html"))
  volume = tab.bounding_box("Volume")
  expect is_in_sight(volume, width, height)
    and not volume.overlaps(tab.bounding_box(css(".transport")))
  wait(1s)
  expect tab.count(css(".hopping")) == 7
  tab.click("Pause")
  expect tab.is_visible("Play") and tab.bounding_box("Volume") == volume
}

test "nothing that a person does at random breaks the page" {
  set_time_limit(180s)
  tab = open_tab("/")
  tab.set_frame_rate(10)
  tab.run_random_steps(40)
}
