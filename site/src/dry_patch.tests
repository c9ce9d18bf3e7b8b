// What becomes of the foragers at a patch as it runs dry.
import shading { vec2 }
import ./bees/bee { Bee }
import ./forest/flowers { full_patch }
import ./forest/ticks { seconds }
import ./helpers/models { Glimpse, marking_after_time }
import ./helpers/scenes {
  Scene, arapua_forager, blossoms, finish_trip, jatai_forager, jatai_scout, mandacaia_forager,
  tubuna_forager,
}
import ./rules/colony { BeeId, Colony, bees_per_colony }
import ./rules/marking { Leaves, Marking, after_trail }
import ./rules/nectar { patch_count }
import ./world { World }

// A tree would flower by itself in tick 0, and none does for seven seconds after that.
fn lone_patch() -> Scene { Scene(tick: 1) }

fn drain_to(edit scene: Scene, drops: Int) {
  while scene.forest.ledger.flowers[0] > drops {
    expect scene.forest.ledger.sip(jatai_scout, 0)
    scene.forest.ledger.spill(jatai_scout)
  }
}

fn wilt_in(edit scene: Scene, ticks: Int) {
  for _ in 0..seconds(150) - ticks { scene.forest.flowers.age(edit scene.forest.ledger) }
}

// The patch will run dry in the first tick. If nobody drinks its last drop, it wilts.
fn end_patch(edit scene: Scene, drinker: BeeId?) {
  if drinker is some(id) {
    drain_to(edit scene, 1)
    scene.sip_in(id, 1)
  } else {
    wilt_in(edit scene, 1)
  }
}

test "a forager who's outdrunk by rivals goes quietly home with her load, and marks half as far" {
  var scene = lone_patch()
  scene.feed(jatai_forager, marking: after_trail(12, 10), load: 3)
  for k in 0..3 { scene.feed(mandacaia_forager + k) }
  end_patch(edit scene, mandacaia_forager)
  scene.run(2)
  expect scene.daring(jatai_forager) == 5
  expect scene.bees[mandacaia_forager..][..3].all(bee => bee.marking == Marking(4))

  var bee = copy scene.bees[jatai_forager], forest = copy scene.forest
  finish_trip(edit bee, edit forest)
  expect forest.ledger.store(:jatai) == 3 and forest.nest(:jatai).calls.is_empty()
  expect forest.nest(:jatai).tally.driven_off == 0
  expect forest.traces.is_empty() and forest.scent.survey().is_empty()

  forest = lone_patch().forest
  bee.begin(:approaching(blossoms))
  finish_trip(edit bee, edit forest)
  expect forest.scent.survey().size == 5
}

test "a tie at a dry patch is no loss" {
  var scene = lone_patch()
  feeders = [jatai_forager, jatai_forager + 1, arapua_forager]
  for id in feeders { scene.feed(id) }
  end_patch(
    edit scene,
    each(none, some(jatai_forager), some(jatai_forager + 1), some(arapua_forager)),
  )
  scene.run(2)
  for id in feeders {
    expect scene.bees[id].errand == :homing and scene.bees[id].marking == Marking(4)
  }
}

test "all but the strongest colony lose a patch, however it runs dry" {
  var scene = lone_patch()
  drinker = each(
    none,
    some(jatai_forager),
    some(tubuna_forager),
    some(mandacaia_forager),
    some(mandacaia_forager + 1),
  )
  scene.feed(jatai_forager, load: if drinker == jatai_forager { each(0, 5) } else { each(0, 6) })
  for id in [tubuna_forager, mandacaia_forager, mandacaia_forager + 1] { scene.feed(id) }
  end_patch(edit scene, drinker)
  scene.run(5)
  expect [jatai_forager, tubuna_forager, mandacaia_forager, mandacaia_forager + 1].map(
    id => scene.daring(id)
  ) == [1, 1, 4, 4]
}

test "a forager who arrives after the last drop has lost nothing, even in the same tick" {
  var scene = lone_patch()
  (late, distance) = each((jatai_forager, 300), (jatai_forager, 47), (tubuna_forager, 0))
  scene.bees[late] = Bee {
    ..Bee(late, blossoms + vec2(F32(distance), 0)),
    marking: Marking(4),
    errand: :approaching(blossoms),
    flowers: blossoms,
  }

  for k in 0..2 { scene.feed(arapua_forager + k) }
  end_patch(edit scene, arapua_forager)
  var world = scene.world()
  while world.bees[late].errand != :homing { world.step() }
  expect world.bees[late].is_near(blossoms, 46) and world.bees[late].marking == Marking(4)
}

// Opens patches until the first, which is the poorest, has been replaced.
fn replace_patch(edit world: World) {
  for k in 0..patch_count {
    world.open_blossoms(vec2(F32(k % 7) * 100 + 400, F32(k / 7) * 100 + 300))
  }

  expect world.forest.flowers.patches.all(patch => patch.at != blossoms)
}

test "a forager whose patch is replaced by a fifteenth has lost nothing" {
  var scene = lone_patch()
  scene.feed(jatai_forager, load: 1)
  scene.feed(arapua_forager)
  scene.run(1)
  var world = scene.world()
  replace_patch(edit world)
  world.step()
  expect world.bees[jatai_forager].errand == :homing
    and world.bees[jatai_forager].marking == Marking(4)
}

test "a loss stands, though the viewer fills or replaces the patch before the next tick" {
  var scene = lone_patch()
  scene.feed(jatai_forager)
  scene.feed(arapua_forager)
  end_patch(edit scene, each(none, some(arapua_forager)))
  scene.run(1)
  var world = scene.world()
  if each(true, false) {
    world.open_blossoms(blossoms)
    expect world.forest.ledger.flowers[0] == full_patch
  } else {
    replace_patch(edit world)
  }

  world.step()
  expect world.bees[jatai_forager].errand == :homing
    and world.bees[jatai_forager].marking.daring == 1
}

// Takes a tick, and expects just the right bees to have lost a dry patch. Returns how many did.
fn step_and_judge(edit world: World) -> Int {
  before = Glimpse.of(world)
  markings = world.bees.map(bee => marking_after_time(bee, world.forest.tick))
  tally = world.forest.nests.sum(nest => nest.tally.driven_off)
  world.step()

  losers = before.losers(world)
  var fights = 0
  for id, bee in world.bees {
    if losers.has(id) {
      expect bee.marking == markings[id].after(:defeat)
      expect bee.errand == :homing and bee.flowers is none
      expect world.forest.ledger.crops[id] >= before.ledger.crops[id]
    } else if bee.errand == :tumbling and before.errands[id] != :tumbling {
      expect bee.marking == markings[id].after(:defeat)
      fights += 1
    } else if before.has_had_fright(bee, world) {
      expect bee.marking == markings[id].after(:rivals)
    } else if bee.flowers is none or bee.errand is :feeding(_) {
      expect bee.marking == markings[id]
    }
  }

  expect world.forest.nests.sum(nest => nest.tally.driven_off) == tally + fights
  expect world.forest.traces.count(trace => trace.kind == :scuffle and trace.age == 0) == fights
  losers.size
}

// The numbers are small, so that several bees often sip, land or leave in the same tick.
type Few = Int where 1 <= it <= 3
type Visit = hungry(sips_in: Few) | full(leaves_in: Few) | landing
data Visitor { colony: Colony, visit: Visit, daring: Leaves, marks: Leaves }
type Crowd = List<Visitor> where it.size <= 10
type Meddling = nothing | fill | replace

test "in any crowd, just the weaker bees that are there for the last drop lose the patch" (
  crowd: Crowd,
  drops: Few,
  wilts_in: Few?,
  meddling: Meddling,
  meddles_after: Few,
) {
  set_time_limit(120s)
  var scene = lone_patch()
  for k, visitor in crowd {
    id = Int(visitor.colony) * bees_per_colony + jatai_forager + k
    marking = after_trail(visitor.daring, min(visitor.marks, visitor.daring))
    scene.feed(
      id,
      marking: marking,
      load: if visitor.visit is :full(_) { visitor.colony.crop } else { 0 },
    )
    match visitor.visit {
      :hungry(ticks) | :full(ticks) => scene.sip_in(id, ticks)
      :landing => scene.bees[id].begin(:approaching(blossoms))
    }
  }

  drain_to(edit scene, drops)
  if wilts_in is some(ticks) { wilt_in(edit scene, ticks) }
  var world = scene.world()
  for tick in 1..=6 {
    _ = step_and_judge(edit world)
    if tick == meddles_after and meddling == :fill { world.open_blossoms(blossoms) }
    if tick == meddles_after and meddling == :replace { replace_patch(edit world) }
  }
}

test "in a whole world, just the weaker bees that are there for a last drop lose their patch" {
  set_time_limit(120s)
  var world = World(each(1, 2), 1.5), losses = 0
  for _ in 0..seconds(1080) { losses += step_and_judge(edit world) }
  expect losses >= 3
}
