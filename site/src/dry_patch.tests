// What becomes of the foragers at a patch as it runs dry.
import shading { vec2 }
import ./bees/bee { Bee }
import ./bees/errands
import ./forest/flowers { full_patch }
import ./forest/forest { Forest }
import ./forest/ticks { seconds }
import ./helpers/models { Glimpse, marking_after_time }
import ./rules/colony { BeeId, Colony, bees_per_colony }
import ./rules/marking { Leaves, Marking }
import ./rules/nectar { patch_count }
import ./world { World, staged_world }

const blossoms = vec2(800, 600)

// Each colony's last few bees stay in the nest unless a test puts them somewhere.
const jatai = 50
const arapua = 110
const tubuna = 170
const mandacaia = 230

// A world that's being set up, with one patch in it.
data Scene { forest: Forest, bees: List<Bee> }

fn Scene.new() -> Scene {
  world = World(1, 1.5)
  var scene = Scene { forest: Forest { ..world.forest, tick: 1 }, bees: world.bees }
  scene.forest.open_blossoms(blossoms)
  scene
}

// She has just landed, and won't sip for a while.
fn Scene.feed(edit self, id: BeeId, marking: Marking = Marking(4), load: Int = 0) {
  @bees[id] = Bee { ..Bee(id, blossoms), marking, errand: :feeding(0), flowers: blossoms }
  for _ in 0..load { expect @forest.ledger.sip(id, 0) }
}

// A bee sips in every 36th tick.
fn Scene.sip_in(edit self, id: BeeId, ticks: Int) { @bees[id].busy_for = 36 - ticks }

fn Scene.drain_to(edit self, drops: Int) {
  while @forest.ledger.flowers[0] > drops {
    expect @forest.ledger.sip(0, 0)
    @forest.ledger.spill(0)
  }
}

fn Scene.wilt_in(edit self, ticks: Int) {
  for _ in 0..seconds(150) - ticks { @forest.flowers.age(edit @forest.ledger) }
}

// The patch will run dry in the first tick. If nobody drinks its last drop, it wilts.
fn Scene.end(edit self, drinker: BeeId?) {
  if drinker is some(id) {
    @drain_to(1)
    @sip_in(id, 1)
  } else {
    @wilt_in(1)
  }
}

fn Scene.run(self, ticks: Int) -> World {
  var world = staged_world(@forest, @bees)
  for _ in 0..ticks { world.step() }
  world
}

fn finish_trip(edit bee: Bee, edit forest: Forest) {
  while bee.errand != :resting { errands.step(edit bee, edit forest) }
}

fn after_trail(daring: Leaves, marks: Leaves) -> Marking {
  var marking = Marking(daring)
  marking.begin_trail()
  for _ in 0..marks { expect marking.dab(true) }
  marking
}

test "a forager who's outdrunk by rivals goes quietly home with her load, and marks half as far" {
  var scene = Scene()
  scene.feed(jatai, marking: after_trail(12, 10), load: 3)
  for k in 0..3 { scene.feed(mandacaia + k) }
  scene.end(mandacaia)
  world = scene.run(2)
  expect world.bees[jatai].marking.daring == 5
  expect world.bees[mandacaia..][..3].all(bee => bee.marking == Marking(4))

  var bee = copy world.bees[jatai], forest = copy world.forest
  finish_trip(edit bee, edit forest)
  expect forest.ledger.store(:jatai) == 3 and forest.nest(:jatai).calls.is_empty()
  expect forest.nest(:jatai).tally.defeats == 0
  expect forest.traces.is_empty() and forest.scent.survey().is_empty()

  forest = Scene().forest
  bee.begin(:approaching(blossoms))
  finish_trip(edit bee, edit forest)
  expect forest.scent.survey().size == 5
}

test "a tie at a dry patch is no loss" {
  var scene = Scene()
  feeders = [jatai, jatai + 1, arapua]
  for id in feeders { scene.feed(id) }
  scene.end(each(none, some(jatai), some(jatai + 1), some(arapua)))
  world = scene.run(2)
  for id in feeders {
    expect world.bees[id].errand == :homing and world.bees[id].marking == Marking(4)
  }
}

test "all but the strongest colony lose a patch, however it runs dry" {
  var scene = Scene()
  drinker = each(none, some(jatai), some(tubuna), some(mandacaia), some(mandacaia + 1))
  scene.feed(jatai, load: if drinker == jatai { each(0, 5) } else { each(0, 6) })
  for id in [tubuna, mandacaia, mandacaia + 1] { scene.feed(id) }
  scene.end(drinker)
  world = scene.run(5)
  expect [jatai, tubuna, mandacaia, mandacaia + 1].map(id => world.bees[id].marking.daring)
    == [1, 1, 4, 4]
}

test "a forager who arrives after the last drop has lost nothing, even in the same tick" {
  var scene = Scene()
  (late, distance) = each((jatai, 300), (jatai, 47), (tubuna, 0))
  scene.bees[late] = Bee {
    ..Bee(late, blossoms + vec2(F32(distance), 0)),
    marking: Marking(4),
    errand: :approaching(blossoms),
    flowers: blossoms,
  }

  for k in 0..2 { scene.feed(arapua + k) }
  scene.end(arapua)
  var world = scene.run(0)
  while world.bees[late].errand != :homing { world.step() }
  expect world.bees[late].is_near(blossoms, 46) and world.bees[late].marking == Marking(4)
}

// Opens patches until the first, which is the poorest, has been replaced.
fn replace_patch(edit world: World) {
  for k in 0..patch_count {
    world.open_blossoms(vec2(F32(k % 7) * 100 + 400, F32(k / 7) * 100 + 300))
  }

  expect world.forest.flowers.patches.all(patch => patch.at != blossoms)
}

test "a forager whose patch is replaced by a fifteenth has lost nothing" {
  var scene = Scene()
  scene.feed(jatai, load: 1)
  scene.feed(arapua)
  var world = scene.run(1)
  replace_patch(edit world)
  world.step()
  expect world.bees[jatai].errand == :homing and world.bees[jatai].marking == Marking(4)
}

test "a loss stands, though the viewer fills or replaces the patch before the next tick" {
  var scene = Scene()
  scene.feed(jatai)
  scene.feed(arapua)
  scene.end(each(none, some(arapua)))
  var world = scene.run(1)
  if each(true, false) {
    world.open_blossoms(blossoms)
    expect world.forest.ledger.flowers[0] == full_patch
  } else {
    replace_patch(edit world)
  }

  world.step()
  expect world.bees[jatai].errand == :homing and world.bees[jatai].marking.daring == 1
}

// Takes a tick, and expects just the right bees to have lost a dry patch. Returns how many did.
fn step_and_judge(edit world: World) -> Int {
  before = Glimpse.of(world)
  markings = world.bees.map(bee => marking_after_time(bee, world.forest.tick))
  tally = world.forest.nests.sum(nest => nest.tally.defeats)
  world.step()

  losers = before.losers(world)
  var fights = 0
  for id, bee in world.bees {
    if losers.has(id) {
      expect bee.marking == markings[id].after(:defeat)
      expect bee.errand == :homing and bee.flowers is none
      expect world.forest.ledger.crops[id] >= before.ledger.crops[id]
    } else if bee.errand == :tumbling and before.errands[id] != :tumbling {
      expect bee.marking == markings[id].after(:defeat)
      fights += 1
    } else if before.has_had_fright(bee, world) {
      expect bee.marking == markings[id].after(:rivals)
    } else if bee.flowers is none or bee.errand is :feeding(_) {
      expect bee.marking == markings[id]
    }
  }

  expect world.forest.nests.sum(nest => nest.tally.defeats) == tally + fights
  expect world.forest.traces.count(trace => trace.sign == :scuffle and trace.age == 0) == fights
  losers.size
}

// The numbers are small, so that several bees often sip, land or leave in the same tick.
type Few = Int where 1 <= it <= 3
type Visit = hungry(sips_in: Few) | full(leaves_in: Few) | landing
data Visitor { colony: Colony, visit: Visit, daring: Leaves, marks: Leaves }
type Crowd = List<Visitor> where it.size <= 10
type Meddling = nothing | fill | replace

test "in any crowd, just the weaker bees that are there for the last drop lose the patch" (
  crowd: Crowd,
  drops: Few,
  wilts_in: Few?,
  meddling: Meddling,
  meddles_after: Few,
) {
  set_time_limit(120s)
  var scene = Scene()
  for k, visitor in crowd {
    id = Int(visitor.colony) * bees_per_colony + jatai + k
    marking = after_trail(visitor.daring, min(visitor.marks, visitor.daring))
    scene.feed(
      id,
      marking: marking,
      load: if visitor.visit is :full(_) { visitor.colony.crop } else { 0 },
    )
    match visitor.visit {
      :hungry(ticks) | :full(ticks) => scene.sip_in(id, ticks)
      :landing => scene.bees[id].begin(:approaching(blossoms))
    }
  }

  scene.drain_to(drops)
  if wilts_in is some(ticks) { scene.wilt_in(ticks) }
  var world = scene.run(0)
  for tick in 1..=6 {
    _ = step_and_judge(edit world)
    if tick == meddles_after and meddling == :fill { world.open_blossoms(blossoms) }
    if tick == meddles_after and meddling == :replace { replace_patch(edit world) }
  }
}

test "in a whole world, just the weaker bees that are there for a last drop lose their patch" {
  set_time_limit(120s)
  var world = World(each(1, 2), 1.5), losses = 0
  for _ in 0..seconds(1080) { losses += step_and_judge(edit world) }
  expect losses >= 3
}
