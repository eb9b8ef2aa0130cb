import test_tabs { BrowserTab, css, open_tab }

with test_tabs

// The initials of the hens who make this call on each coming beat.
fn coming(tab: BrowserTab, call: Str) -> Text {
  columns = List.filled_by(16, index => {
    callers = Hen.all.filter(
      hen => tab.count(css("#coming-{index + 1} .call-{call}[data-hen={hen.name}]")) == 1
    )
    if callers.is_empty() { "." } else { callers.map(hen => hen.title.first_bytes(1)).join("") }
  })

  columns.join(" ")
}

test "it shows the coming beats, with a clash and the growls that will follow" {
  tab = open_tab("/")
  expect coming(tab, "cluck") == "B M . D P R B I O P D M B R P ."
  expect tab.is_visible("No clash") and tab.count(css(".clash")) == 0

  // Pip now sits on the 3rd beat, and meets Iris on the 8th.
  tab.click("Pip 3")
  expect coming(tab, "squawk") == ". . . . . . . PI . . . . . . . ."
  expect coming(tab, "growl") == ". . . . . . . . . . . . P . . ."
  expect tab.is_visible("Clash in 8") and tab.count(css("#coming-8 .clash")) == 1
}

test "a key says what the dots, the rings and the red bars are" {
  tab = open_tab("/")
  meanings = ["dot", "ring", "bar"].flat_map(mark => tab.texts(css(".key span:has(.{mark})")))
  expect meanings == ["Cluck", "Growl", "Clash"]
}
