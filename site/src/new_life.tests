// Sending an egg whose life is full.
import random
import test_tabs { BrowserTab, css, open_tab, wait }
import ./helpers { NoSpeakers, chalked, copy_from, first_tune, open_on, play_beats, saved_in }
import ./packing
import ./position { Position }
import ./sequencer { Scene }
import ./sessions { life_of }
import ./speakers { Speakers }
import ./tunes { Tune }

with test_tabs, Speakers = NoSpeakers {}

const link_ends = "The link ends at beat 3,000."

fn open_full_and_nudge() -> BrowserTab {
  tab = open_on(life_of(Tune.strut.egg(), 3000))
  tab.click("Nudge Iris right")
  tab
}

test "case 5: copying a full life says where the link ends, and that's before a later nudge" {
  set_time_limit(120s)
  tab = open_full_and_nudge()
  expect not tab.has_text(css(".memory"), link_ends)
  link = copy_from(tab)
  expect tab.has_text(css(".memory"), link_ends)

  visitor = open_tab(link, browser: "visitor")
  visitor.type("Position", "3000")
  expect chalked(visitor) == first_tune
  expect copy_from(visitor) == link and visitor.has_text(css(".memory"), link_ends)
}

type Deed = nothing | press | nudge | choose

test "a link ends on the egg as it stands, or else the page says where it does end" {
  set_time_limit(180s)
  tab = open_on(life_of(Tune.strut.egg(), 2997))
  var dice = random.new(each(1, 2, 3))
  for beats in 2998..=3002 {
    play_beats(tab, 1)
    match Deed.all[dice.below(Deed.all.size)] {
      :nothing => {}
      :press => tab.press_in("Iris {1 + dice.below(11)}", "enter")
      :nudge => tab.click("Nudge Dot left")
      :choose => tab.type("Tempo", if tab.value("Tempo") == "150" { "155" } else { "150" })
    }

    linked = packing.unpack(copy_from(tab)[2..]) else panic("the link can't be read")
    Scene { egg, settings, .. } = saved_in(tab).restore().scene
    is_whole = linked.beats() == beats and linked.positions[beats] == Position(egg, settings)
    is_said = tab.has_text(css(".memory"), link_ends)
    expect is_whole or is_said
    expect is_said == (linked.beats() == 3000)
  }
}
