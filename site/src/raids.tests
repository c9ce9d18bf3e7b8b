// How a nest comes to be robbed, and what follows.
import shading { Vec2, vec2 }
import ./bees/bee { Bee, Raid }
import ./bees/errands
import ./bees/searching
import ./bees/tracking
import ./forest/forest { Forest }
import ./forest/nest { Tally }
import ./forest/ticks { seconds }
import ./rules/colony { BeeId, Colony, bees_per_colony }
import ./rules/nectar { Account }
import ./rules/scent { Interest, Mark }
import ./rules/spot { Spot }
import ./world { World }

// Each of these is her colony's first scout.
const jatai = 0
const arapua = 60
const mandacaia = 180

// The forest itself is never stepped here, so no brood eats and no mark fades.
data Scene { forest: Forest, bees: List<Bee> }

// The Jataí have this many drops in store.
fn Scene.new(store: Int) -> Scene {
  world = World(1, 1.5)
  var scene = Scene { forest: world.forest, bees: world.bees }
  scene.forest.open_blossoms(vec2(800, 600))
  for _ in 0..store {
    expect scene.forest.ledger.sip(jatai, 0)
    scene.forest.ledger.unload(jatai)
  }

  scene
}

// Leaves a mark this many paces east of the Jataí's nest, and returns its place.
fn Scene.mark(edit self, colony: Colony, paces: Int, rank: Int = 9) -> Vec2 {
  nest = Spot.of(@forest.nest(:jatai).at)
  (at, onward) = (Spot { ..nest, x: nest.x + paces * 100 }, Spot { ..nest, x: nest.x + 30_000 })
  @forest.dab(Mark { colony, leaf: rank, at, onward, rank, chain: [colony] })
  at.place()
}

fn Scene.step(edit self, id: BeeId) { errands.step(edit @bees[id], edit @forest) }

// She has been roaming for a while, and takes her next step from here.
fn Scene.roam(edit self, id: BeeId, place: Vec2) {
  @bees[id] = Bee {
    ..Bee(id, place),
    errand: :scouting(vec2(800, 600)),
    busy_for: 999,
    patience: 9,
  }

  @step(id)
}

// Takes a scout from the Jataí's doorstep to their store.
fn Scene.rob(edit self, id: BeeId) {
  place = @mark(:jatai, 190)
  @roam(id, place)
  while @bees[id].errand is :raiding(_) { @step(id) }
}

fn Scene.bring_home(edit self, id: BeeId) {
  while @bees[id].errand != :resting { @step(id) }
}

fn Scene.account(self, colony: Colony) -> Account { @forest.ledger.account(colony) }

test "a scout who finds a mark on its doorstep robs the nest, and does nothing else" {
  var scene = Scene(100)
  marking = copy scene.bees[arapua].marking
  scene.rob(arapua)
  expect scene.bees[arapua].is_near(scene.forest.nest(:jatai).at, 5)
  expect scene.forest.ledger.crops[arapua] == 5 and scene.forest.ledger.store(:jatai) == 95
  expect scene.account(:jatai) == Account { gathered: 100, lost: 5 }
  expect scene.account(:arapua) == Account {}

  scene.bring_home(arapua)
  home = scene.forest.nest(:arapua)
  expect scene.bees[arapua].is_near(home.at, 5) and scene.bees[arapua].marking == marking
  expect scene.account(:arapua) == Account { plundered: 5 }
  expect home.tally == Tally {} and home.calls.is_empty() and scene.forest.scent.survey().size == 1
}

test "it's the mark's place that counts, and not the scout's" {
  var scene = Scene(100)
  (paces, offset, robs) =
    each((190, 0, true), (190, 13, true), (200, 13, true), (201, -13, false), (210, -13, false))
  place = scene.mark(:jatai, paces)
  scene.roam(arapua, place + vec2(F32(offset), 0))
  expect scene.bees[arapua].errand
    == if robs { :raiding(Raid { victim: :jatai, is_scout: true }) } else { :following }
}

test "a scout follows her own colony's mark on its doorstep, and a third colony's" {
  var scene = Scene(100)
  (scout, colony) =
    each((jatai, Colony.jatai), (jatai, :tubuna), (arapua, :tubuna), (arapua, :arapua))
  place = scene.mark(colony, 190)
  scene.roam(scout, place)
  expect scene.bees[scout].errand == :following
}

test "a recruit follows a rival's mark on its doorstep" {
  var scene = Scene(100)
  place = scene.mark(:jatai, 190)
  scene.bees[110] = Bee(110, place)
  searching.set_out_as_recruit(edit scene.bees[110], vec2(1, 0), edit scene.forest)
  scene.bees[110].busy_for = seconds(4)
  scene.step(110)
  expect scene.bees[110].errand == :following
}

test "a scout who's on a trail follows it across the doorstep" {
  var scene = Scene(100)
  place = scene.mark(:jatai, 205)
  scene.roam(arapua, place)
  scene.bees[arapua].begin(each(:following, :casting))
  _ = scene.mark(:jatai, 195, rank: 8)
  scene.step(arapua)
  expect scene.bees[arapua].errand == :following and scene.bees[arapua].flight.lead?.rank == 8
}

test "rain hides a nest from the next scout, but turns no robber back" {
  var scene = Scene(100)
  place = scene.mark(:jatai, 190)
  scene.roam(arapua, place)
  scene.forest.weather.begin_shower()
  while scene.forest.weather.is_raining() { scene.forest.step() }
  scene.roam(mandacaia, place)
  expect scene.bees[mandacaia].errand is :scouting(_)

  scene.bring_home(arapua)
  expect scene.account(:arapua).plundered == 5
}
