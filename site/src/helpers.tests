import test_tabs { BrowserTab, css }
import ./hens { Cell, Hen }
import ./speakers { Speakers }

pub data NoSpeakers {}

pub NoSpeakers is Speakers {
  fn are_usable(self) -> Bool { false }
}

// The cells that match a CSS selector, from the top left, as in "Pip 1, Dot 4".
pub fn cells(tab: BrowserTab, selector: Str) -> Text {
  var found = List<Text>()
  for hen in Hen.all {
    for number in 1..=hen.row_length {
      if tab.count(css("#cell-{hen.name}-{number}{selector}")) > 0 {
        found.push("{hen.title} {number}")
      }
    }
  }

  found.join(", ")
}

// Whether just the wanted cells match a selector. That takes two queries, where `cells` takes 56.
pub fn are_just(tab: BrowserTab, selector: Str, is_wanted: fn(Cell) -> Bool) -> Bool {
  wanted = Hen.all.flat_map(hen => hen.row()).filter(cell => is_wanted(cell))
  each_one = wanted.map(cell => "#cell-{cell.hen.name}-{cell.step + 1}{selector}").join(", ")
  tab.count(css(".cell{selector}")) == wanted.size
    and (wanted.is_empty() or tab.count(css(each_one)) == wanted.size)
}

pub fn chalked(tab: BrowserTab) -> Text { cells(tab, " .scribble") }

pub const first_tune = "Pip 5, Dot 4, Olive 9, Mabel 2, Iris 8, Rosie 6, Bertha 1"

pub const slot_key = "whose-turn-on-the-egg"
