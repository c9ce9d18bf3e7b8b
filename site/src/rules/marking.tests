// For tests in other modules, which can't set a marking's fields.
pub fn with_daring(marking: Marking, daring: Leaves) -> Marking { Marking { ..marking, daring } }

test "friends lengthen a trail, and rivals shorten it" {
  expect next_trail(Marking(10), [], 99) == 10
  expect next_trail(Marking(10), [:nobody], 99) == 12
  expect next_trail(Marking(10), [:friends], 99) == 11
  expect next_trail(Marking(10), [:rivals], 99) == 7
  expect next_trail(Marking(10), [:defeat], 99) == 5
}

test "a trail has limits at both ends" {
  expect next_trail(Marking(23), [:nobody], 99) == longest_trail
  expect next_trail(Marking(1), [:rivals], 99) == 0
}

test "a defeat halves the trail that she really laid, even if she had dared more" {
  var forager = Marking(20)
  forager.begin_trail()
  for _ in 0..6 { expect forager.dab(true) }
  expect next_trail(forager, [:defeat], 99) == 3
}

test "friends only restore her nerve once she has laid her short trail" {
  var forager = Marking(10).after(:defeat)
  expect next_trail(forager, [:friends, :friends], 99) == 5

  forager.begin_trail()
  expect next_trail(forager, [:friends], 99) == 6
}

test "a timid forager who's driven off lays no longer a trail than if she had kept her place" {
  expect next_trail(Marking(3), [:defeat], 99) <= next_trail(Marking(3), [:rivals], 99)
}

// A forager who was born daring 15, after this many tens of seconds.
fn after_waiting(take forager: Marking, waits: Int) -> Marking {
  for _ in 0..waits { forager.regain_nerve(15) }
  forager
}

test "time brings her daring back to what she was born with, and no farther" {
  expect [0, 13, 14, 15, 16, 24].map(daring => after_waiting(Marking(daring), 2).daring)
    == [2, 15, 15, 15, 16, 24]
}

// She dared 12, and left this many marks before she lost her patch.
fn defeated_after(marks: Leaves) -> Marking {
  var forager = Marking(12)
  forager.begin_trail()
  for _ in 0..marks { expect forager.dab(true) }
  forager.after(:defeat)
}

test "after a defeat her daring comes back, but her next trail stops at the marks that she last left" {
  (waits, daring, length) = each((0, 4, 4), (2, 6, 6), (4, 8, 8), (6, 10, 8), (99, 15, 8))
  var forager = after_waiting(defeated_after(8), waits)
  expect forager.daring == daring and next_trail(forager, [:nobody], 99) == length
  expect next_trail(forager, [], 99, order: 24) == length
  expect next_trail(forager, [], 99, order: 3) == 3

  forager.begin_trail()
  expect next_trail(forager, [], 99) == daring
}

test "however long she waits, her next trail is no longer than if she had kept her place" {
  expect next_trail(after_waiting(defeated_after(12), 99), [], 99) == 9
}

test "a second defeat doesn't raise the ceiling that the first one set" {
  forager = after_waiting(defeated_after(12), 99).after(:defeat)
  expect forager.daring == 6 and next_trail(after_waiting(forager, 99), [], 99) == 9
}
