// The trails that foragers lay under the viewer's orders.
import shading { vec2 }
import ./bees/bee { Bee }
import ./bees/errands
import ./bees/meetings
import ./forest/forest { Forest }
import ./rules/colony { BeeId }
import ./rules/marking { Leaves, Marking }
import ./rules/scent { Scent }

// These are over 24 leaves from the Jataí's nest, and from the Tubuna's.
const blossoms = vec2(1250, 60)
const far_from_tubuna = vec2(300, 300)

const jatai = 50
const tubuna = 170

// The forest itself is never stepped here, so she's always alone and no mark fades.
data Outing { bee: Bee, forest: Forest }

fn Outing.new(id: BeeId, daring: Leaves) -> Outing {
  var forest = Forest(1, 1.5)
  forest.open_blossoms(if id == tubuna { far_from_tubuna } else { blossoms })
  bee = Bee { ..Bee(id, forest.flowers.patches[0].at), marking: Marking(daring) }
  Outing { bee, forest }
}

fn Outing.order(edit self, order: Leaves?) { @forest.nests[Int(@bee.colony())].order = order }

fn Outing.set_out(edit self) {
  @forest.scent = Scent()
  @bee.begin(:approaching(@forest.flowers.patches[0].at))
}

// Returns how many marks she has left since she set out.
fn Outing.finish(edit self) -> Int {
  while @bee.errand != :resting { errands.step(edit @bee, edit @forest) }
  @forest.scent.survey().size
}

fn Outing.feed_alone(edit self) -> Int {
  @set_out()
  @finish()
}

test "a forager lays what she's ordered, and what she has come to dare once the order is lifted" {
  var outing = Outing(jatai, 4)
  outing.order(10)
  expect outing.feed_alone() == 10 and outing.bee.marking.daring == 6
  outing.order(none)
  expect outing.feed_alone() == 8
}

test "any order is obeyed, by its own colony alone" {
  var outing = Outing(jatai, 4)
  length = each(0..=24)
  outing.forest.nests[1].order = length
  expect outing.feed_alone() == 6
  outing.order(length)
  expect outing.feed_alone() == length
}

test "her first trail after a defeat is the shorter of the order and what she dares" {
  var outing = Outing(jatai, 10)
  outing.order(20)
  expect outing.feed_alone() == 20 and outing.bee.marking.daring == 12

  if each(true, false) {
    meetings.lose_patch(edit outing.bee, edit outing.forest)
  } else {
    meetings.concede(edit outing.bee)
  }

  _ = outing.finish()
  (order, first, second) = each((20, 6, 20), (3, 3, 3))
  outing.order(order)
  expect outing.feed_alone() == first
  expect outing.feed_alone() == second
}

test "an order to mark nothing spares a trail that's begun, and she still calls recruits" {
  var outing = Outing(tubuna, 7)
  outing.set_out()
  while outing.forest.scent.survey().size < 4 { errands.step(edit outing.bee, edit outing.forest) }
  outing.order(0)
  expect outing.finish() == 9

  outing.forest.nests[2].calls = []
  expect outing.feed_alone() == 0 and outing.forest.nest(:tubuna).calls.size == 2
}

test "an ordered trail still ends at the nest" {
  var outing = Outing(jatai, 0)
  outing.order(24)
  near_home = outing.forest.nest(:jatai).at + vec2(200, 0)
  outing.forest.open_blossoms(near_home)
  outing.bee.begin(:approaching(near_home))
  expect 3 <= outing.finish() <= 7
}
