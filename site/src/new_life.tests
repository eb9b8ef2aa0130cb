// Sending an egg whose life is full.
import test_tabs { BrowserTab, css, open_tab, wait }
import ./helpers { NoSpeakers, chalked, copy_from, first_tune, open_on }
import ./sessions { life_of }
import ./speakers { Speakers }
import ./tunes { Tune }

with test_tabs, Speakers = NoSpeakers {}

const link_ends = "The link ends at beat 3,000."

fn open_full_and_nudge() -> BrowserTab {
  tab = open_on(life_of(Tune.strut.egg(), 3000))
  tab.click("Nudge Iris right")
  tab
}

test "case 5: copying a full life says where the link ends, and that's before a later nudge" {
  set_time_limit(120s)
  tab = open_full_and_nudge()
  expect not tab.has_text(css(".memory"), link_ends)
  link = copy_from(tab)
  expect tab.has_text(css(".memory"), link_ends)

  visitor = open_tab(link, browser: "visitor")
  visitor.type("Position", "3000")
  expect chalked(visitor) == first_tune
  expect copy_from(visitor) == link and visitor.has_text(css(".memory"), link_ends)
}
