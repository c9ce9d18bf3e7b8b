// How fear wears off with the world's time.
import shading { vec2 }
import ./bees/bee { Raid }
import ./bees/meetings
import ./forest/ticks { seconds }
import ./helpers/scenes { Scene, arapua_forager, jatai_forager, mandacaia_forager, tubuna_forager }
import ./page/viewing { Settings, Viewing }
import ./rules/colony { BeeId, colony_of }
import ./rules/marking { Marking }

// The number is what she was born daring.
const jatai_15 = jatai_forager
const jatai_17 = jatai_forager + 2
const arapuas_5 = [arapua_forager - 5, arapua_forager, arapua_forager + 5]
const tubunas_11 = [tubuna_forager - 3, tubuna_forager + 2]
const mandacaia_12 = mandacaia_forager

// A world of this many seconds in which no bee stirs, unless a test sends her somewhere.
fn asleep_at(time: Int) -> Scene {
  var scene = Scene(tick: seconds(time))
  for edit bee in scene.bees { bee.busy_for = -seconds(9999) }
  scene
}

fn run_to(edit scene: Scene, time: Int) { scene.run(seconds(time) - scene.forest.tick) }

// She has a full crop, and finishes feeding in her next step.
fn fill_crop(edit scene: Scene, id: BeeId) {
  marking = scene.bees[id].marking
  scene.feed(id, marking: marking, load: colony_of(id).crop)
  scene.sip_in(id, 1)
}

// Runs the world until her trail stops, and returns how many marks are on the leaves.
fn finish_trail(edit scene: Scene, id: BeeId) -> Int {
  while scene.bees[id].errand != :homing { scene.run(1) }
  scene.mark_count()
}

test "a frightened forager gains a leaf every ten seconds, and lays what she has come to dare" {
  var scene = asleep_at(61)
  scene.bees[jatai_17].marking = Marking(2)
  for (time, daring) in [(69, 2), (71, 3), (91, 5), (95, 5)] {
    run_to(edit scene, time)
    expect scene.daring(jatai_17) == daring
  }

  fill_crop(edit scene, jatai_17)
  expect finish_trail(edit scene, jatai_17) == 7
}

test "the first leaf comes back just as the world is ten seconds old" {
  var scene = asleep_at(0)
  scene.bees[jatai_17].marking = Marking(2)
  scene.run(seconds(10) - 1)
  expect scene.daring(jatai_17) == 2
  scene.run(1)
  expect scene.daring(jatai_17) == 3
}

test "time leaves alone a bee who dares what she was born with, or more" {
  var scene = asleep_at(105)
  for k, daring in [4, 5, 12] { scene.bees[arapuas_5[k]].marking = Marking(daring) }
  for time in [115, 175] {
    run_to(edit scene, time)
    expect arapuas_5.map(id => scene.daring(id)) == [5, 5, 12]
  }
}

test "a trail keeps its length and a robber her errand, as each bee gains a leaf" {
  var scene = asleep_at(119)
  (layer, robber) = (tubunas_11[0], tubunas_11[1])
  scene.run(seconds(1) - 1)
  scene.bees[layer].marking = Marking(4)
  fill_crop(edit scene, layer)
  while scene.mark_count() < 4 { scene.step(layer) }

  raid = Raid { victim: :jatai, is_scout: false }
  scene.bees[robber].marking = Marking(3)
  scene.bees[robber].begin(:raiding(raid))
  expect scene.daring(layer) == 6
  expect finish_trail(edit scene, layer) == 6 and scene.daring(layer) == 7
  expect scene.bees[robber].errand == :raiding(raid) and scene.daring(robber) == 4
}

test "fear wears off under an order, and while a low store keeps her at home" {
  var scene = asleep_at(201)
  scene.forest.nest(:mandacaia).order = 3
  scene.bees[mandacaia_12].marking = Marking(0)
  scene.bees[mandacaia_12].busy_for = 0
  run_to(edit scene, 251)
  expect scene.bees[mandacaia_12].busy_for == seconds(50) and scene.daring(mandacaia_12) == 5

  fill_crop(edit scene, mandacaia_12)
  expect finish_trail(edit scene, mandacaia_12) == 3 and scene.daring(mandacaia_12) == 7
  expect scene.forest.tick < seconds(260)
}

test "fear doesn't wear off in a pause, and wears off faster in a hurry" {
  var scene = asleep_at(305)
  scene.bees[jatai_15].marking = Marking(1)
  var viewing = Viewing { ..Viewing(vec2(900, 600)), world: scene.world() }
  for _ in 0..seconds(60) { viewing.advance(1.0 / 60.0, Settings { is_paused: true }) }
  expect viewing.world.bees[jatai_15].marking.daring == 1

  for _ in 0..seconds(10) { viewing.advance(1.0 / 60.0, Settings { is_hurried: true }) }
  expect viewing.world.forest.tick == seconds(345)
  expect viewing.world.bees[jatai_15].marking.daring == 5
}

test "a forager who loses a patch gets her nerve back, but lays no more than she did before" {
  var scene = asleep_at(1)
  scene.bees[jatai_17].marking = Marking(8)
  if each(true, false) {
    meetings.lose_patch(edit scene.bees[jatai_17], edit scene.forest)
  } else {
    meetings.concede(edit scene.bees[jatai_17])
  }

  expect scene.daring(jatai_17) == 4
  scene.forest.nest(:jatai).order = each(none, some(24))
  run_to(edit scene, 101)
  expect scene.daring(jatai_17) == 14

  // Keeping her place among rivals would have left her 5.
  fill_crop(edit scene, jatai_17)
  expect finish_trail(edit scene, jatai_17) == 5 and scene.daring(jatai_17) == 14
}
