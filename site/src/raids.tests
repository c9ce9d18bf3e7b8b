// How a nest comes to be robbed, and what follows.
import shading { Vec2, vec2 }
import ./bees/bee { Bee, Raid }
import ./bees/errands
import ./bees/searching
import ./bees/tracking
import ./forest/forest { Forest }
import ./forest/nest { Tally }
import ./forest/ticks { seconds }
import ./rules/colony { BeeId, Colony, bees_per_colony }
import ./rules/marking { Leaves, Marking }
import ./rules/nectar { Account }
import ./rules/scent { Mark, Scent }
import ./rules/spot { Spot }
import ./world { World, staged_world }

// Each of these is her colony's first scout.
const jatai = 0
const arapua = 60
const mandacaia = 180

// The forest itself is never stepped here, so no brood eats and no mark fades.
data Scene { forest: Forest, bees: List<Bee> }

// The Jataí have this many drops in store.
fn Scene.new(store: Int) -> Scene {
  world = World(1, 1.5)
  var scene = Scene { forest: world.forest, bees: world.bees }
  scene.forest.open_blossoms(vec2(800, 600))
  for _ in 0..store {
    expect scene.forest.ledger.sip(jatai, 0)
    scene.forest.ledger.unload(jatai)
  }

  scene
}

// Leaves a mark this many paces east of the Jataí's nest, and returns its place.
fn Scene.mark(edit self, colony: Colony, paces: Int, rank: Int = 9) -> Vec2 {
  nest = Spot.of(@forest.nest(:jatai).at)
  (at, onward) = (Spot { ..nest, x: nest.x + paces * 100 }, Spot { ..nest, x: nest.x + 35_000 })
  @forest.dab(Mark { colony, leaf: rank, at, onward, next_leaf: rank - 1, rank, chain: [colony] })
  at.place()
}

fn Scene.step(edit self, id: BeeId) { errands.step(edit @bees[id], edit @forest) }

// She has been roaming for a while, and takes her next step from here.
fn Scene.roam(edit self, id: BeeId, place: Vec2) {
  @bees[id] = Bee {
    ..Bee(id, place),
    errand: :scouting(vec2(800, 600)),
    busy_for: 999,
    patience: 9,
  }

  @step(id)
}

// Takes a scout from the Jataí's doorstep to their store.
fn Scene.rob(edit self, id: BeeId) {
  place = @mark(:jatai, 240)
  @roam(id, place)
  while @bees[id].errand is :raiding(_) { @step(id) }
}

fn Scene.bring_home(edit self, id: BeeId) {
  while @bees[id].errand != :resting { @step(id) }
}

fn Scene.account(self, colony: Colony) -> Account { @forest.ledger.account(colony) }

test "a scout who finds a mark on its doorstep robs the nest, and does nothing else" {
  var scene = Scene(100)
  marking = copy scene.bees[arapua].marking
  scene.rob(arapua)
  expect scene.bees[arapua].is_near(scene.forest.nest(:jatai).at, 5)
  expect scene.forest.ledger.crops[arapua] == 5 and scene.forest.ledger.store(:jatai) == 95
  expect scene.account(:jatai) == Account { gathered: 100, lost: 5 }
  expect scene.account(:arapua) == Account {}

  scene.bring_home(arapua)
  home = scene.forest.nest(:arapua)
  expect scene.bees[arapua].is_near(home.at, 5) and scene.bees[arapua].marking == marking
  expect scene.account(:arapua) == Account { plundered: 5 }
  expect home.tally == Tally {} and home.calls.is_empty() and scene.forest.scent.survey().size == 1
}

test "it's the mark's place that counts, and not the scout's" {
  var scene = Scene(100)
  (paces, offset, robs) =
    each((240, 0, true), (240, 13, true), (250, 13, true), (251, -13, false), (260, -13, false))
  place = scene.mark(:jatai, paces)
  scene.roam(arapua, place + vec2(F32(offset), 0))
  expect scene.bees[arapua].errand
    == if robs { :raiding(Raid { victim: :jatai, is_scout: true }) } else { :following }
}

test "a scout follows her own colony's mark on its doorstep, and a third colony's" {
  var scene = Scene(100)
  (scout, colony) =
    each((jatai, Colony.jatai), (jatai, :tubuna), (arapua, :tubuna), (arapua, :arapua))
  place = scene.mark(colony, 240)
  scene.roam(scout, place)
  expect scene.bees[scout].errand == :following
}

test "a recruit follows a rival's mark on its doorstep" {
  var scene = Scene(100)
  place = scene.mark(:jatai, 240)
  scene.bees[110] = Bee(110, place)
  searching.set_out_as_recruit(edit scene.bees[110], vec2(1, 0), edit scene.forest)
  scene.bees[110].busy_for = seconds(4)
  scene.step(110)
  expect scene.bees[110].errand == :following
}

test "a scout who's on a trail follows it across the doorstep" {
  var scene = Scene(100)
  place = scene.mark(:jatai, 255)
  scene.roam(arapua, place)
  scene.bees[arapua].begin(each(:following, :casting))
  _ = scene.mark(:jatai, 245, rank: 8)
  scene.step(arapua)
  expect scene.bees[arapua].errand == :following and scene.bees[arapua].flight.lead?.rank == 8
}

test "rain hides a nest from the next scout, but turns no robber back" {
  var scene = Scene(100)
  place = scene.mark(:jatai, 240)
  scene.roam(arapua, place)
  scene.forest.weather.begin_shower()
  while scene.forest.weather.is_raining() { scene.forest.step() }
  scene.roam(mandacaia, place)
  expect scene.bees[mandacaia].errand is :scouting(_)

  scene.bring_home(arapua)
  expect scene.account(:arapua).plundered == 5
}

// Leaves a robber one step from unloading.
fn Scene.bring_to_door(edit self, id: BeeId) {
  home = @forest.nest(@bees[id].colony()).at
  @bees[id].flight = Bee(id, home).flight
  @bees[id].velocity = Vec2.zero()
}

// Of this colony's other resting bees, all but `idle` have a patch to go back to. Those that are
// left run from its first scouts to its youngest, whom a low store keeps at home.
fn Scene.leave_idle(edit self, colony: Colony, idle: Int) {
  var left = idle
  for k in 0..bees_per_colony {
    edit bee = @bees[Int(colony) * bees_per_colony + k * 7 % bees_per_colony]
    if bee.errand != :resting { continue }
    if left == 0 { bee.flowers = vec2(800, 600) } else { left -= 1 }
  }
}

// Everyone who sets out in a party in the next three seconds, and the nest that she's to rob.
fn parties(edit world: World) -> Map<BeeId, Colony> {
  var victims = Map<BeeId, Colony>()
  for tick in 0..seconds(3) {
    world.step()
    for bee in world.bees {
      if bee.errand is :raiding(raid) and not raid.is_scout and not victims.has(bee.id) {
        expect tick < seconds(2)
        victims[bee.id] = raid.victim
      }
    }
  }

  victims
}

test "a scout with loot calls up to thirty idle nestmates, and each robs once and calls nobody" {
  var scene = Scene(600)
  scout = each(arapua, arapua + 5)
  (idle, size) = each((35, 30), (30, 30), (7, 7), (0, 0))
  scene.rob(scout)
  scene.bring_to_door(scout)
  scene.leave_idle(:arapua, idle)
  var world = staged_world(scene.forest, scene.bees)
  party = parties(edit world)
  expect party.size == size and not party.has(scout)
  expect party.all((id, victim) => victim == :jatai and scene.bees[id].flowers is none)
  if idle > 0 {
    expect party.any((id, _) => scene.bees[id].seniority() >= 35)
  }

  // With no marks, no other scout can find the nest.
  for colony in Colony.all { world.give_order(colony, 0) }
  world.wipe(world.forest.nest(:jatai).at, world.forest.nest(:jatai).at + vec2(250, 0))
  world.call_rain()
  for _ in 0..seconds(50) { world.step() }
  expect world.bees.all(bee => bee.raid() is none)
  expect world.forest.ledger.account(:arapua).plundered == 5 + size * 5
  expect world.forest.ledger.account(:jatai).lost == 5 + size * 5
}

test "a nestmate who gets home after the scout isn't called" {
  var scene = Scene(100)
  scout = arapua + 5
  scene.rob(scout)
  scene.bring_to_door(scout)
  (late, paces) = each((scout + 1, 0), (scout + 1, 30), (scout - 1, 6), (scout - 1, 30))
  scene.bees[late] = Bee {
    ..Bee(late, scene.forest.nest(:arapua).at + vec2(F32(paces), 0)),
    errand: :homing,
  }

  scene.leave_idle(:arapua, 7)
  var world = staged_world(scene.forest, scene.bees)
  party = parties(edit world)
  expect party.size == 7 and not party.has(late)
}

test "two scouts who come home together each call a party, and the first fills hers first" {
  var scene = Scene(100)
  (first, second) = (arapua + 2, arapua + 7)
  for id in [first, second] {
    scene.rob(id)
    scene.bring_to_door(id)
  }

  scene.bees[second].errand = :escaping(Raid { victim: :tubuna, is_scout: true })
  scene.leave_idle(:arapua, 37)
  var world = staged_world(scene.forest, scene.bees)
  party = parties(edit world)

  // The first is resting by the time that the second comes in, so she's called too.
  expect party.count((_, victim) => victim == :jatai) == 30
  expect party.count((_, victim) => victim == :tubuna) == 8 and party.get(first) == :tubuna
}

test "a scout calls a party for three drops, but not for none" {
  drops = each(3, 0)
  var scene = Scene(drops)
  scene.rob(mandacaia)
  expect scene.forest.ledger.crops[mandacaia] == drops and scene.account(:jatai).lost == drops

  scene.bring_to_door(mandacaia)
  var world = staged_world(scene.forest, scene.bees)
  expect parties(edit world).size == (if drops > 0 { 30 } else { 0 })
}

// Has a Jataí forager get home with this many drops from the flowers, and returns what she dares.
fn Scene.come_home(edit self, id: BeeId, daring: Leaves, load: Int = 1) -> Leaves {
  @bees[id] = Bee { ..Bee(id, @forest.nest(:jatai).at), marking: Marking(daring), errand: :homing }
  for _ in 0..load { expect @forest.ledger.sip(id, 0) }
  @step(id)
  expect @bees[id].errand == :resting and not @bees[id].marking.is_shaken
  @bees[id].marking.daring
}

test "foragers who get home just after a robbery dare three fewer leaves, and that's no defeat" {
  var scene = Scene(100)
  scene.rob(mandacaia)
  scene.forest.tick += seconds(9)
  scene.rob(arapua)
  scene.forest.tick += seconds(4)
  expect scene.come_home(50, 9) == 6 and scene.come_home(51, 2) == 0
  expect scene.come_home(52, 9, load: 0) == 9
  expect scene.forest.nest(:jatai).tally.defeats == 0

  scene.forest.tick += seconds(6)
  expect scene.come_home(53, 9) == 6
  scene.forest.tick += each(1, seconds(1))
  expect scene.come_home(54, 9) == 9

  scene.forest.scent = Scent()
  scene.bees[50].begin(:approaching(vec2(800, 600)))
  scene.bring_home(50)
  expect scene.forest.scent.survey().size == 8
}

test "a robber who finds nothing frightens nobody, and makes no flash" {
  var scene = Scene(0)
  scene.rob(mandacaia)
  expect scene.come_home(50, 9) == 9 and scene.forest.traces.all(trace => trace.sign != :robbery)
}

test "a robbery frightens neither a robber who's bringing loot home, nor another colony's forager" {
  var scene = Scene(100)
  scene.rob(arapua)
  scene.forest.nests[1].robbed_at = scene.forest.tick
  marking = copy scene.bees[arapua].marking
  scene.bring_home(arapua)
  expect scene.bees[arapua].marking == marking

  scene.forest.nests[0].robbed_at = none
  expect scene.come_home(50, 9) == 9
}
