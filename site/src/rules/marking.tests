test "friends lengthen a trail, and rivals shorten it" {
  expect next_trail(Marking(10), [], 99) == 10
  expect next_trail(Marking(10), [:nobody], 99) == 12
  expect next_trail(Marking(10), [:friends], 99) == 11
  expect next_trail(Marking(10), [:rivals], 99) == 7
  expect next_trail(Marking(10), [:defeat], 99) == 5
}

test "a trail has limits at both ends" {
  expect next_trail(Marking(23), [:nobody], 99) == longest_trail
  expect next_trail(Marking(1), [:rivals], 99) == 0
}

test "a defeat halves the trail that she really laid, even if she had dared more" {
  var forager = Marking(20)
  forager.begin_trail()
  for _ in 0..6 { expect forager.dab(true) }
  expect next_trail(forager, [:defeat], 99) == 3
}

test "friends only restore her nerve once she has laid her short trail" {
  var forager = Marking(10).after(:defeat)
  expect next_trail(forager, [:friends, :friends], 99) == 5

  forager.begin_trail()
  expect next_trail(forager, [:friends], 99) == 6
}

test "a timid forager who's driven off lays no longer a trail than if she had kept her place" {
  expect next_trail(Marking(3), [:defeat], 99) <= next_trail(Marking(3), [:rivals], 99)
}
