// What becomes of the foragers at a patch as it runs dry.
import shading { vec2 }
import ./bees/bee { Bee }
import ./bees/errands
import ./forest/flowers { full_patch }
import ./forest/forest { Forest }
import ./forest/ticks { seconds }
import ./rules/colony { BeeId, bee_count, colony_of }
import ./rules/marking { Leaves, Marking }
import ./rules/nectar { patch_count }
import ./world { World, staged_world }

const blossoms = vec2(800, 600)

// Each colony's last few bees stay in the nest unless a test puts them somewhere.
const jatai = 50
const arapua = 110
const tubuna = 170
const mandacaia = 230

// A world that's being set up, with one patch in it.
data Scene { forest: Forest, bees: List<Bee> }

fn Scene.new() -> Scene {
  world = World(1, 1.5)
  var scene = Scene { forest: Forest { ..world.forest, tick: 1 }, bees: world.bees }
  scene.forest.open_blossoms(blossoms)
  scene
}

// She has just landed, and won't sip for a while.
fn Scene.feed(edit self, id: BeeId, marking: Marking = Marking(4), load: Int = 0) {
  @bees[id] = Bee { ..Bee(id, blossoms), marking, errand: :feeding(0), flowers: blossoms }
  for _ in 0..load { expect @forest.ledger.sip(id, 0) }
}

// A bee sips in every 36th tick.
fn Scene.sip_in(edit self, id: BeeId, ticks: Int) { @bees[id].busy_for = 36 - ticks }

fn Scene.drain_to(edit self, drops: Int) {
  while @forest.ledger.flowers[0] > drops {
    expect @forest.ledger.sip(0, 0)
    @forest.ledger.spill(0)
  }
}

fn Scene.wilt_in(edit self, ticks: Int) {
  for _ in 0..seconds(150) - ticks { @forest.flowers.age(edit @forest.ledger) }
}

// The patch will run dry in the first tick. If nobody drinks its last drop, it wilts.
fn Scene.end(edit self, drinker: BeeId?) {
  if drinker is some(id) {
    @drain_to(1)
    @sip_in(id, 1)
  } else {
    @wilt_in(1)
  }
}

fn Scene.run(self, ticks: Int) -> World {
  var world = staged_world(@forest, @bees)
  for _ in 0..ticks { world.step() }
  world
}

fn finish_trip(edit bee: Bee, edit forest: Forest) {
  while bee.errand != :resting { errands.step(edit bee, edit forest) }
}

fn after_trail(daring: Leaves, marks: Leaves) -> Marking {
  var marking = Marking(daring)
  marking.begin_trail()
  for _ in 0..marks { expect marking.dab(true) }
  marking
}

test "a forager who's outdrunk by rivals goes quietly home with her load, and marks half as far" {
  var scene = Scene()
  scene.feed(jatai, marking: after_trail(12, 10), load: 3)
  for k in 0..3 { scene.feed(mandacaia + k) }
  scene.end(mandacaia)
  world = scene.run(2)
  expect world.bees[jatai].marking.daring == 5
  expect world.bees[mandacaia..][..3].all(bee => bee.marking == Marking(4))

  var bee = copy world.bees[jatai], forest = copy world.forest
  finish_trip(edit bee, edit forest)
  expect forest.ledger.store(:jatai) == 3 and forest.nest(:jatai).calls.is_empty()
  expect forest.nest(:jatai).tally.defeats == 0
  expect forest.traces.is_empty() and forest.scent.survey().is_empty()

  forest = Scene().forest
  bee.begin(:approaching(blossoms))
  finish_trip(edit bee, edit forest)
  expect forest.scent.survey().size == 5
}

test "a tie at a dry patch is no loss" {
  var scene = Scene()
  feeders = [jatai, jatai + 1, arapua]
  for id in feeders { scene.feed(id) }
  scene.end(each(none, some(jatai), some(jatai + 1), some(arapua)))
  world = scene.run(2)
  for id in feeders {
    expect world.bees[id].errand == :homing and world.bees[id].marking == Marking(4)
  }
}

test "all but the strongest colony lose a patch, however it runs dry" {
  var scene = Scene()
  drinker = each(none, some(jatai), some(tubuna), some(mandacaia), some(mandacaia + 1))
  scene.feed(jatai, load: if drinker == jatai { each(0, 5) } else { each(0, 6) })
  for id in [tubuna, mandacaia, mandacaia + 1] { scene.feed(id) }
  scene.end(drinker)
  world = scene.run(5)
  expect [jatai, tubuna, mandacaia, mandacaia + 1].map(id => world.bees[id].marking.daring)
    == [1, 1, 4, 4]
}

test "a forager who arrives after the last drop has lost nothing, even in the same tick" {
  var scene = Scene()
  (late, distance) = each((jatai, 300), (jatai, 47), (tubuna, 0))
  scene.bees[late] = Bee {
    ..Bee(late, blossoms + vec2(F32(distance), 0)),
    marking: Marking(4),
    errand: :approaching(blossoms),
    flowers: blossoms,
  }

  for k in 0..2 { scene.feed(arapua + k) }
  scene.end(arapua)
  var world = scene.run(0)
  while world.bees[late].errand != :homing { world.step() }
  expect world.bees[late].is_near(blossoms, 46) and world.bees[late].marking == Marking(4)
}

// Opens patches until the first, which is the poorest, has been replaced.
fn replace_patch(edit world: World) {
  for k in 0..patch_count {
    world.open_blossoms(vec2(F32(k % 7) * 100 + 400, F32(k / 7) * 100 + 300))
  }

  expect world.forest.flowers.patches.all(patch => patch.at != blossoms)
}

test "a forager whose patch is replaced by a fifteenth has lost nothing" {
  var scene = Scene()
  scene.feed(jatai, load: 1)
  scene.feed(arapua)
  var world = scene.run(1)
  replace_patch(edit world)
  world.step()
  expect world.bees[jatai].errand == :homing and world.bees[jatai].marking == Marking(4)
}

test "a loss stands, though the viewer fills or replaces the patch before the next tick" {
  var scene = Scene()
  scene.feed(jatai)
  scene.feed(arapua)
  scene.end(each(none, some(arapua)))
  var world = scene.run(1)
  if each(true, false) {
    world.open_blossoms(blossoms)
    expect world.forest.ledger.flowers[0] == full_patch
  } else {
    replace_patch(edit world)
  }

  world.step()
  expect world.bees[jatai].errand == :homing and world.bees[jatai].marking.daring == 1
}
