// The beats on which cells crack, if the tune is left to itself.
fn cracks(tune: Tune) -> List<Int> {
  var egg = tune.egg(), found = List<Int>()
  for number in 0..500 {
    if egg.step().crack is not none { found.push(number) }
  }

  found
}

test "each tune does what it says" {
  expect cracks(:strut).first() == 17
  expect cracks(:lullaby).first() == 46
  expect cracks(:squabble).size == 21
  expect Tune.blank.egg().chalked.is_empty()
}
