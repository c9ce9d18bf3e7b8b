// How a nest comes to be robbed, and what follows.
import shading { Vec2, vec2 }
import ./bees/bee { Bee, Raid }
import ./bees/searching
import ./forest/nest { Tally }
import ./forest/ticks { seconds }
import ./helpers/scenes {
  Scene, arapua_forager, arapua_scout, blossoms, finish_trip, jatai_forager, jatai_scout,
  mandacaia_scout,
}
import ./rules/colony { BeeId, Colony, bees_per_colony }
import ./rules/marking { Leaves, Marking }
import ./rules/nectar { Account }
import ./rules/scent { Mark, Scent }
import ./rules/spot { Spot }
import ./world { World }

// The Jataí have this many drops in store.
fn with_store(drops: Int) -> Scene {
  var scene = Scene()
  for _ in 0..drops {
    expect scene.forest.ledger.sip(jatai_scout, 0)
    scene.forest.ledger.unload(jatai_scout)
  }

  scene
}

// Leaves a mark this many paces east of the Jataí's nest, and returns its place.
fn leave_mark(edit scene: Scene, colony: Colony, paces: Int, rank: Int = 9) -> Vec2 {
  nest = Spot.of(scene.forest.nest(:jatai).at)
  (at, onward) = (Spot { ..nest, x: nest.x + paces * 100 }, Spot { ..nest, x: nest.x + 35_000 })
  scene.forest.dab(Mark {
    colony,
    leaf: rank,
    at,
    onward,
    next_leaf: rank - 1,
    rank,
    chain: [colony],
  })

  at.place()
}

// She has been roaming for a while, and takes her next step from here.
fn roam(edit scene: Scene, id: BeeId, place: Vec2) {
  scene.bees[id] = Bee { ..Bee(id, place), errand: :scouting(blossoms), busy_for: 999, patience: 9 }

  scene.step(id)
}

// Takes a scout from the Jataí's doorstep to their store.
fn rob(edit scene: Scene, id: BeeId) {
  place = leave_mark(edit scene, :jatai, 240)
  roam(edit scene, id, place)
  while scene.bees[id].errand is :raiding(_) { scene.step(id) }
}

test "a scout who finds a mark on its doorstep robs the nest, and does nothing else" {
  var scene = with_store(100)
  marking = copy scene.bees[arapua_scout].marking
  rob(edit scene, arapua_scout)
  expect scene.bees[arapua_scout].is_near(scene.forest.nest(:jatai).at, 5)
  expect scene.forest.ledger.crops[arapua_scout] == 5 and scene.forest.ledger.store(:jatai) == 95
  expect scene.forest.ledger.account(:jatai) == Account { gathered: 100, lost: 5 }
  expect scene.forest.ledger.account(:arapua) == Account {}

  finish_trip(edit scene.bees[arapua_scout], edit scene.forest)
  home = scene.forest.nest(:arapua)
  expect scene.bees[arapua_scout].is_near(home.at, 5)
    and scene.bees[arapua_scout].marking == marking
  expect scene.forest.ledger.account(:arapua) == Account { plundered: 5 }
  expect home.tally == Tally {} and home.calls.is_empty() and scene.mark_count() == 1
}

test "it's the mark's place that counts, and not the scout's" {
  var scene = with_store(100)
  (paces, offset, robs) =
    each((240, 0, true), (240, 13, true), (250, 13, true), (251, -13, false), (260, -13, false))
  place = leave_mark(edit scene, :jatai, paces)
  roam(edit scene, arapua_scout, place + vec2(F32(offset), 0))
  expect scene.bees[arapua_scout].errand
    == if robs { :raiding(Raid { victim: :jatai, is_scout: true }) } else { :following }
}

test "a scout follows her own colony's mark on its doorstep, and a third colony's" {
  var scene = with_store(100)
  (scout, colony) = each(
    (jatai_scout, Colony.jatai),
    (jatai_scout, :tubuna),
    (arapua_scout, :tubuna),
    (arapua_scout, :arapua),
  )
  place = leave_mark(edit scene, colony, 240)
  roam(edit scene, scout, place)
  expect scene.bees[scout].errand == :following
}

test "a recruit follows a rival's mark on its doorstep" {
  var scene = with_store(100)
  place = leave_mark(edit scene, :jatai, 240)
  scene.bees[arapua_forager] = Bee(arapua_forager, place)
  searching.set_out_as_recruit(edit scene.bees[arapua_forager], vec2(1, 0), edit scene.forest.dice)
  scene.bees[arapua_forager].busy_for = seconds(4)
  scene.step(arapua_forager)
  expect scene.bees[arapua_forager].errand == :following
}

test "a scout who's on a trail follows it across the doorstep" {
  var scene = with_store(100)
  place = leave_mark(edit scene, :jatai, 255)
  roam(edit scene, arapua_scout, place)
  scene.bees[arapua_scout].begin(each(:following, :casting))
  _ = leave_mark(edit scene, :jatai, 245, rank: 8)
  scene.step(arapua_scout)
  expect scene.bees[arapua_scout].errand == :following
    and scene.bees[arapua_scout].flight.lead?.rank == 8
}

test "rain hides a nest from the next scout, but turns no robber back" {
  var scene = with_store(100)
  place = leave_mark(edit scene, :jatai, 240)
  roam(edit scene, arapua_scout, place)
  scene.forest.weather.begin_shower()
  while scene.forest.weather.is_raining() { scene.forest.step() }
  roam(edit scene, mandacaia_scout, place)
  expect scene.bees[mandacaia_scout].errand is :scouting(_)

  finish_trip(edit scene.bees[arapua_scout], edit scene.forest)
  expect scene.forest.ledger.account(:arapua).plundered == 5
}

// Leaves a robber one step from unloading.
fn bring_to_door(edit scene: Scene, id: BeeId) {
  home = scene.forest.nest(scene.bees[id].colony()).at
  scene.bees[id].flight = Bee(id, home).flight
  scene.bees[id].velocity = Vec2.zero()
}

// Of this colony's other resting bees, all but `idle` have a patch to go back to. Those that are
// left run from its first scouts to its youngest, whom a low store keeps at home.
fn leave_idle(edit scene: Scene, colony: Colony, idle: Int) {
  var left = idle
  for k in 0..bees_per_colony {
    edit bee = scene.bees[Int(colony) * bees_per_colony + k * 7 % bees_per_colony]
    if bee.errand != :resting { continue }
    if left == 0 { bee.flowers = blossoms } else { left -= 1 }
  }
}

// Everyone who sets out in a party in the next three seconds, and the nest that she's to rob.
fn parties(edit world: World) -> Map<BeeId, Colony> {
  var victims = Map<BeeId, Colony>()
  for tick in 0..seconds(3) {
    world.step()
    for bee in world.bees {
      if bee.errand is :raiding(raid) and not raid.is_scout and not victims.has(bee.id) {
        expect tick < seconds(2)
        victims[bee.id] = raid.victim
      }
    }
  }

  victims
}

test "a scout with loot calls up to thirty idle nestmates, and each robs once and calls nobody" {
  var scene = with_store(600)
  scout = each(arapua_scout, arapua_scout + 5)
  (idle, size) = each((35, 30), (30, 30), (7, 7), (0, 0))
  rob(edit scene, scout)
  bring_to_door(edit scene, scout)
  leave_idle(edit scene, :arapua, idle)
  var world = scene.world()
  party = parties(edit world)
  expect party.size == size and not party.has(scout)
  expect party.all((id, victim) => victim == :jatai and scene.bees[id].flowers is none)
  if idle > 0 {
    expect party.any((id, _) => scene.bees[id].seniority() >= 35)
  }

  // With no marks, no other scout can find the nest.
  for colony in Colony.all { world.give_order(colony, 0) }
  world.wipe(world.forest.nest(:jatai).at, world.forest.nest(:jatai).at + vec2(250, 0))
  world.call_rain()
  for _ in 0..seconds(50) { world.step() }
  expect world.bees.all(bee => bee.raid() is none)
  expect world.forest.ledger.account(:arapua).plundered == 5 + size * 5
  expect world.forest.ledger.account(:jatai).lost == 5 + size * 5
}

test "a nestmate who gets home after the scout isn't called" {
  var scene = with_store(100)
  scout = arapua_scout + 5
  rob(edit scene, scout)
  bring_to_door(edit scene, scout)
  (late, paces) = each((scout + 1, 0), (scout + 1, 30), (scout - 1, 6), (scout - 1, 30))
  scene.bees[late] = Bee {
    ..Bee(late, scene.forest.nest(:arapua).at + vec2(F32(paces), 0)),
    errand: :homing,
  }

  leave_idle(edit scene, :arapua, 7)
  var world = scene.world()
  party = parties(edit world)
  expect party.size == 7 and not party.has(late)
}

test "two scouts who come home together each call a party, and the first fills hers first" {
  var scene = with_store(100)
  (first, second) = (arapua_scout + 2, arapua_scout + 7)
  for id in [first, second] {
    rob(edit scene, id)
    bring_to_door(edit scene, id)
  }

  scene.bees[second].errand = :escaping(Raid { victim: :tubuna, is_scout: true })
  leave_idle(edit scene, :arapua, 37)
  var world = scene.world()
  party = parties(edit world)

  // The first is resting by the time that the second comes in, so she's called too.
  expect party.count((_, victim) => victim == :jatai) == 30
  expect party.count((_, victim) => victim == :tubuna) == 8 and party.get(first) == :tubuna
}

test "a scout calls a party for three drops, but not for none" {
  drops = each(3, 0)
  var scene = with_store(drops)
  rob(edit scene, mandacaia_scout)
  expect scene.forest.ledger.crops[mandacaia_scout] == drops
    and scene.forest.ledger.account(:jatai).lost == drops

  bring_to_door(edit scene, mandacaia_scout)
  var world = scene.world()
  expect parties(edit world).size == (if drops > 0 { 30 } else { 0 })
}

// Has a Jataí forager get home with this many drops from the flowers, and returns what she dares.
fn come_home(edit scene: Scene, id: BeeId, daring: Leaves, load: Int = 1) -> Leaves {
  scene.bees[id] = Bee {
    ..Bee(id, scene.forest.nest(:jatai).at),
    marking: Marking(daring),
    errand: :homing,
  }

  for _ in 0..load { expect scene.forest.ledger.sip(id, 0) }
  scene.step(id)
  expect scene.bees[id].errand == :resting and not scene.bees[id].marking.is_shaken()
  scene.bees[id].marking.daring
}

test "foragers who get home just after a robbery dare three fewer leaves, and that's no defeat" {
  var scene = with_store(100)
  rob(edit scene, mandacaia_scout)
  scene.forest.tick += seconds(9)
  rob(edit scene, arapua_scout)
  scene.forest.tick += seconds(4)
  expect come_home(edit scene, jatai_forager, 9) == 6
    and come_home(edit scene, jatai_forager + 1, 2) == 0
  expect come_home(edit scene, jatai_forager + 2, 9, load: 0) == 9
  expect scene.forest.nest(:jatai).tally.driven_off == 0

  scene.forest.tick += seconds(6)
  expect come_home(edit scene, jatai_forager + 3, 9) == 6
  scene.forest.tick += each(1, seconds(1))
  expect come_home(edit scene, jatai_forager + 4, 9) == 9

  scene.forest.scent = Scent()
  scene.bees[jatai_forager].begin(:approaching(blossoms))
  finish_trip(edit scene.bees[jatai_forager], edit scene.forest)
  expect scene.mark_count() == 8
}

test "a robber who finds nothing frightens nobody, and makes no flash" {
  var scene = with_store(0)
  rob(edit scene, mandacaia_scout)
  expect come_home(edit scene, jatai_forager, 9) == 9
    and scene.forest.traces.all(trace => trace.kind != :robbery)
}

test "a robbery frightens neither a robber who's bringing loot home, nor another colony's forager" {
  var scene = with_store(100)
  rob(edit scene, arapua_scout)
  scene.forest.nests[1].robbed_at = scene.forest.tick
  marking = copy scene.bees[arapua_scout].marking
  finish_trip(edit scene.bees[arapua_scout], edit scene.forest)
  expect scene.bees[arapua_scout].marking == marking

  scene.forest.nests[0].robbed_at = none
  expect come_home(edit scene, jatai_forager, 9) == 9
}
