// The trails that foragers lay under the viewer's orders. The forest itself is never stepped here,
// so she's always alone and no mark fades.
import shading { Vec2, vec2 }
import ./bees/bee { Bee }
import ./bees/meetings
import ./helpers/scenes { Scene, finish_trip, jatai_forager, tubuna_forager }
import ./rules/colony { BeeId }
import ./rules/marking { Leaves, Marking }
import ./rules/scent { Scent }

// These are over 24 leaves from that colony's nest.
const far_from_jatai = vec2(1250, 60)
const far_from_tubuna = vec2(300, 300)

fn forager_at(patch: Vec2, id: BeeId, daring: Leaves) -> Scene {
  var scene = Scene(patch: patch)
  scene.bees[id] = Bee { ..Bee(id, patch), marking: Marking(daring) }
  scene
}

// Returns how many marks she leaves on this trip.
fn feed_alone(edit scene: Scene, id: BeeId) -> Int {
  scene.forest.scent = Scent()
  scene.bees[id].begin(:approaching(scene.forest.flowers.patches[0].at))
  finish_trip(edit scene.bees[id], edit scene.forest)
  scene.mark_count()
}

test "a forager lays what she's ordered, and what she has come to dare once the order is lifted" {
  var scene = forager_at(far_from_jatai, jatai_forager, 4)
  scene.forest.nest(:jatai).order = 10
  expect feed_alone(edit scene, jatai_forager) == 10 and scene.daring(jatai_forager) == 6
  scene.forest.nest(:jatai).order = none
  expect feed_alone(edit scene, jatai_forager) == 8
}

test "any order is obeyed, by its own colony alone" {
  var scene = forager_at(far_from_jatai, jatai_forager, 4)
  length = each(0..=24)
  scene.forest.nest(:arapua).order = length
  expect feed_alone(edit scene, jatai_forager) == 6
  scene.forest.nest(:jatai).order = length
  expect feed_alone(edit scene, jatai_forager) == length
}

test "her first trail after a defeat is the shorter of the order and what she dares" {
  var scene = forager_at(far_from_jatai, jatai_forager, 10)
  scene.forest.nest(:jatai).order = 20
  expect feed_alone(edit scene, jatai_forager) == 20 and scene.daring(jatai_forager) == 12

  if each(true, false) {
    meetings.lose_patch(edit scene.bees[jatai_forager], edit scene.forest)
  } else {
    meetings.concede(edit scene.bees[jatai_forager])
  }

  finish_trip(edit scene.bees[jatai_forager], edit scene.forest)
  (order, first, second) = each((20, 6, 20), (3, 3, 3))
  scene.forest.nest(:jatai).order = order
  expect feed_alone(edit scene, jatai_forager) == first
  expect feed_alone(edit scene, jatai_forager) == second
}

test "an order to mark nothing spares a trail that's begun, and she still calls recruits" {
  var scene = forager_at(far_from_tubuna, tubuna_forager, 7)
  scene.bees[tubuna_forager].begin(:approaching(far_from_tubuna))
  while scene.mark_count() < 4 { scene.step(tubuna_forager) }
  scene.forest.nest(:tubuna).order = 0
  finish_trip(edit scene.bees[tubuna_forager], edit scene.forest)
  expect scene.mark_count() == 9

  scene.forest.nest(:tubuna).calls = []
  expect feed_alone(edit scene, tubuna_forager) == 0 and scene.forest.nest(:tubuna).calls.size == 2
}

test "an ordered trail still ends at the nest" {
  var scene = forager_at(far_from_jatai, jatai_forager, 0)
  scene.forest.nest(:jatai).order = 24
  near_home = scene.forest.nest(:jatai).at + vec2(200, 0)
  scene.forest.open_blossoms(near_home)
  scene.bees[jatai_forager].begin(:approaching(near_home))
  finish_trip(edit scene.bees[jatai_forager], edit scene.forest)
  expect 3 <= scene.mark_count() <= 7
}
