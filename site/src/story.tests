import test_tabs { BrowserTab, css, open_tab, role }
import ./egg { Egg }
import ./helpers {
  NoSpeakers, first_tune, open_on, open_tune, play_beats, play_to_beat, wait_beats,
}
import ./sessions { life_of }
import ./speakers { Speakers }
import ./tunes { Tune }

with test_tabs, Speakers = NoSpeakers {}

test "the cracks are counted" {
  tab = open_tab("/")
  play_to_beat(tab, 22)
  expect tab.texts(css("#cracks b")) == ["3 of 21"] and tab.count(css("#cracks .made")) == 3
  expect tab.has_text(role(:status), "something growls")
}

test "the ninth empty beat cools the egg, and chalk warms it again" {
  tab = open_tab("/")
  for name in first_tune.split_text(", ") { tab.click(name) }
  play_to_beat(tab, 8)
  expect tab.is_visible("Snug") and tab.count(css(".snowflake")) == 0
  wait_beats(1)
  expect tab.is_visible("Muffled") and tab.count(css(".snowflake")) == 1
  expect tab.attribute(css(".tube"), "aria-valuenow") == "15"
  expect tab.attribute(css(".tube div"), "style") == "width: 62%;"
  expect tab.has_text(role(:status), "The egg is cooling")
  tab.press_in("Pip 5", "enter")
  wait_beats(1)
  expect tab.is_visible("Snug") and tab.attribute(css(".tube"), "aria-valuenow") == "17"
  tab.reload()
  expect tab.attribute(css(".tube"), "aria-valuenow") == "17"
}

fn story_of(tab: BrowserTab) -> Text { tab.texts(css(".narration")).join("") }

test "the story moves on at the 6th crack, the 11th, the 17th and the hatching" {
  set_time_limit(120s)
  tab = open_tune("Squabble")
  chapters = [
    (5, "Two hens sat on one beat"),
    (6, "Chickens don't have horns"),
    (13, "Chickens don't have horns"),
    (14, "Those are wings"),
    (23, "Those are wings"),
    (24, "It's stirring in its sleep"),
    (34, "It's stirring in its sleep"),
    (35, "The eye is open"),
  ]

  var played = 0
  for (beat, opening) in chapters {
    play_beats(tab, beat - played)
    played = beat
    expect tab.is_visible("{beat} beats") and story_of(tab).starts_with(opening)
  }
}

test "a hatched egg that's cool says so, in place of its story" {
  hatched = life_of(Tune.squabble.egg(), 35).egg_at(35)
  (degrees, opening) = each((15, "Too many empty beats"), (16, "The eye is open"))
  tab = open_on(life_of(Egg.restore(hatched.chalked, hatched.cracked, 35, degrees), 0))
  expect tab.is_visible("Hatched") and story_of(tab).starts_with(opening)
}
