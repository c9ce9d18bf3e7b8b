// For tests in other modules, which can't set a marking's fields.
pub fn with_daring(marking: Marking, daring: Leaves) -> Marking { Marking { ..marking, daring } }

// She dared this many leaves on her last trail, and marked this many of them.
pub fn after_trail(daring: Leaves, marks: Leaves) -> Marking {
  var marking = Marking(daring)
  marking.begin_trail()
  for _ in 0..marks { expect marking.dab(true) }
  marking
}

// The length of the trail that she lays after these meetings, on a long way home.
fn next_trail(take forager: Marking, meetings: [Meeting], order: Leaves? = none) -> Leaves {
  for meeting in meetings { forager.meet(meeting) }
  forager.begin_trail(order: order)
  for _ in 0..99 { _ = forager.dab(true) }
  forager.laid
}

test "friends lengthen a trail, and rivals shorten it" {
  expect next_trail(Marking(10), []) == 10
  expect next_trail(Marking(10), [:nobody]) == 12
  expect next_trail(Marking(10), [:friends]) == 11
  expect next_trail(Marking(10), [:rivals]) == 7
  expect next_trail(Marking(10), [:defeat]) == 5
}

test "a trail has limits at both ends" {
  expect next_trail(Marking(23), [:nobody]) == longest_trail
  expect next_trail(Marking(1), [:rivals]) == 0
}

test "a defeat halves the trail that she really laid, even if she had dared more" {
  expect next_trail(after_trail(20, 6), [:defeat]) == 3
}

test "friends only restore her nerve once she has laid her short trail" {
  var forager = Marking(10).after(:defeat)
  expect next_trail(forager, [:friends, :friends]) == 5

  forager.begin_trail()
  expect next_trail(forager, [:friends]) == 6
}

test "a timid forager who's driven off lays no longer a trail than if she had kept her place" {
  expect next_trail(Marking(3), [:defeat]) <= next_trail(Marking(3), [:rivals])
}

// A forager who was born daring 15, after this many tens of seconds.
fn after_waiting(take forager: Marking, waits: Int) -> Marking {
  for _ in 0..waits { forager.regain_nerve(15) }
  forager
}

test "time brings her daring back to what she was born with, and no farther" {
  expect [0, 13, 14, 15, 16, 24].map(daring => after_waiting(Marking(daring), 2).daring)
    == [2, 15, 15, 15, 16, 24]
}

test "after a defeat her daring comes back, but her next trail stops at the marks that she last left" {
  (waits, daring, length) = each((0, 4, 4), (2, 6, 6), (4, 8, 8), (6, 10, 8), (99, 15, 8))
  var forager = after_waiting(after_trail(12, 8).after(:defeat), waits)
  expect forager.daring == daring and next_trail(forager, [:nobody]) == length
  expect next_trail(forager, [], order: 24) == length
  expect next_trail(forager, [], order: 3) == 3

  forager.begin_trail()
  expect next_trail(forager, []) == daring
}

test "however long she waits, her next trail is no longer than if she had kept her place" {
  expect next_trail(after_waiting(after_trail(12, 12).after(:defeat), 99), []) == 9
}

test "a second defeat doesn't raise the ceiling that the first one set" {
  forager = after_waiting(after_trail(12, 12).after(:defeat), 99).after(:defeat)
  expect forager.daring == 6 and next_trail(after_waiting(forager, 99), []) == 9
}
