import shading { vec2 }
import ../helpers/scenes { finish_trip }
import ../rules/marking { Marking }

fn patch_with(visitors: [Int; 4]) -> Patch { Patch { id: 0, at: vec2(0, 0), visitors } }

test "a forager meets whoever else is there" {
  var dice = Dice(1)
  expect company(:jatai, patch_with([1, 0, 0, 0]), edit dice) == :nobody
  expect company(:jatai, patch_with([2, 0, 0, 0]), edit dice) == :friends
  expect company(:jatai, patch_with([1, 0, 2, 0]), edit dice) == :rivals
}

test "only the weaker side is in peril, and a fierce bee counts for more" {
  expect peril(:jatai, patch_with([3, 0, 0, 0])) == 0
  expect peril(:jatai, patch_with([3, 2, 0, 0])) > 0
  expect peril(:arapua, patch_with([3, 2, 0, 0])) == 0
  expect peril(:jatai, patch_with([4, 2, 0, 0])) == 0
  expect peril(:jatai, patch_with([0, 0, 0, 0])) == 0
}

test "a beaten forager spills her nectar, and goes home without marking" {
  var forest = Forest(1, 1.5)
  forest.open_blossoms(vec2(700, 500))
  var bee = Bee { ..Bee(0, vec2(700, 500)), marking: Marking(12), flowers: vec2(700, 500) }
  expect forest.ledger.sip(0, 0)

  lose_patch(edit bee, edit forest)
  finish_trip(edit bee, edit forest)
  expect bee.marking.daring == 6 and bee.flowers is none
  expect forest.ledger.spent == 1 and forest.ledger.store(:jatai) == 0
  expect forest.scent.survey().is_empty()
}
