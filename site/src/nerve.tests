// How fear wears off with the world's time.
import shading { vec2 }
import ./bees/bee { Bee, Raid }
import ./bees/errands
import ./bees/meetings
import ./forest/forest { Forest }
import ./forest/ticks { seconds }
import ./page/viewing { Settings, Viewing }
import ./rules/colony { BeeId }
import ./rules/marking { Leaves, Marking }
import ./world { World, staged_world }

// These are over 15 leaves from every nest.
const blossoms = vec2(800, 600)

// A low store keeps each of these at home. The number is what she was born daring.
const jatai_15 = 50
const jatai_17 = 52
const arapuas_5 = [105, 110, 115]
const tubunas_11 = [167, 172]
const mandacaia_12 = 230

// A world in which no bee stirs, unless a test sends her somewhere.
data Scene { forest: Forest, bees: List<Bee> }

fn Scene.new(time: Int) -> Scene {
  world = World(1, 1.5)
  var forest = Forest { ..world.forest, tick: seconds(time) }
  forest.open_blossoms(blossoms)
  Scene { forest, bees: world.bees.map(bee => Bee { ..bee, busy_for: -seconds(9999) }) }
}

fn Scene.run_to(edit self, time: Int) { @run(seconds(time) - @forest.tick) }

fn Scene.run(edit self, ticks: Int) {
  var world = staged_world(@forest, @bees)
  for _ in 0..ticks { world.step() }
  self = Scene { forest: world.forest, bees: world.bees }
}

fn Scene.daring(self, id: BeeId) -> Leaves { @bees[id].marking.daring }

// She has a full crop, and finishes feeding in her next step.
fn Scene.fill_crop(edit self, id: BeeId) {
  @bees[id] = Bee {
    ..Bee(id, blossoms),
    marking: @bees[id].marking,
    errand: :feeding(0),
    flowers: blossoms,
    busy_for: 35,
  }

  while @forest.ledger.sip(id, 0) {}
}

// Runs the world until her trail stops, and returns how many marks are on the leaves.
fn Scene.finish_trail(edit self, id: BeeId) -> Int {
  while @bees[id].errand != :homing { @run(1) }
  @forest.scent.survey().size
}

test "a frightened forager gains a leaf every ten seconds, and lays what she has come to dare" {
  var scene = Scene(61)
  scene.bees[jatai_17].marking = Marking(2)
  for (time, daring) in [(69, 2), (71, 3), (91, 5), (95, 5)] {
    scene.run_to(time)
    expect scene.daring(jatai_17) == daring
  }

  scene.fill_crop(jatai_17)
  expect scene.finish_trail(jatai_17) == 7
}

test "the first leaf comes back just as the world is ten seconds old" {
  var scene = Scene(0)
  scene.bees[jatai_17].marking = Marking(2)
  scene.run(seconds(10) - 1)
  expect scene.daring(jatai_17) == 2
  scene.run(1)
  expect scene.daring(jatai_17) == 3
}

test "time leaves alone a bee who dares what she was born with, or more" {
  var scene = Scene(105)
  for k, daring in [4, 5, 12] { scene.bees[arapuas_5[k]].marking = Marking(daring) }
  for time in [115, 175] {
    scene.run_to(time)
    expect arapuas_5.map(id => scene.daring(id)) == [5, 5, 12]
  }
}

test "a trail keeps its length and a robber her errand, as each bee gains a leaf" {
  var scene = Scene(119)
  (layer, robber) = (tubunas_11[0], tubunas_11[1])
  scene.run(seconds(1) - 1)
  scene.bees[layer].marking = Marking(4)
  scene.fill_crop(layer)
  while scene.forest.scent.survey().size < 4 {
    errands.step(edit scene.bees[layer], edit scene.forest)
  }

  raid = Raid { victim: :jatai, is_scout: false }
  scene.bees[robber].marking = Marking(3)
  scene.bees[robber].begin(:raiding(raid))
  expect scene.daring(layer) == 6
  expect scene.finish_trail(layer) == 6 and scene.daring(layer) == 7
  expect scene.bees[robber].errand == :raiding(raid) and scene.daring(robber) == 4
}

test "fear wears off under an order, and while a low store keeps her at home" {
  var scene = Scene(201)
  scene.forest.nest(:mandacaia).order = 3
  scene.bees[mandacaia_12].marking = Marking(0)
  scene.bees[mandacaia_12].busy_for = 0
  scene.run_to(251)
  expect scene.bees[mandacaia_12].busy_for == seconds(50) and scene.daring(mandacaia_12) == 5

  scene.fill_crop(mandacaia_12)
  expect scene.finish_trail(mandacaia_12) == 3 and scene.daring(mandacaia_12) == 7
  expect scene.forest.tick < seconds(260)
}

test "fear doesn't wear off in a pause, and wears off faster in a hurry" {
  var scene = Scene(305)
  scene.bees[jatai_15].marking = Marking(1)
  var viewing = Viewing { ..Viewing(vec2(900, 600)), world: staged_world(scene.forest, scene.bees) }
  for _ in 0..seconds(60) { viewing.advance(1.0 / 60.0, Settings { is_paused: true }) }
  expect viewing.world.bees[jatai_15].marking.daring == 1

  for _ in 0..seconds(10) { viewing.advance(1.0 / 60.0, Settings { is_hurried: true }) }
  expect viewing.world.forest.tick == seconds(345)
  expect viewing.world.bees[jatai_15].marking.daring == 5
}

test "a forager who loses a patch gets her nerve back, but lays no more than she did before" {
  var scene = Scene(1)
  scene.bees[jatai_17].marking = Marking(8)
  if each(true, false) {
    meetings.lose_patch(edit scene.bees[jatai_17], edit scene.forest)
  } else {
    meetings.concede(edit scene.bees[jatai_17])
  }

  expect scene.daring(jatai_17) == 4
  scene.forest.nest(:jatai).order = each(none, some(24))
  scene.run_to(101)
  expect scene.daring(jatai_17) == 14

  // Keeping her place among rivals would have left her 5.
  scene.fill_crop(jatai_17)
  expect scene.finish_trail(jatai_17) == 5 and scene.daring(jatai_17) == 14
}
