// Sets bees and flowers just where a test wants them, and runs a bee alone or the whole world.
import shading { Vec2, vec2 }
import ../bees/bee { Bee }
import ../bees/errands
import ../bees/laying
import ../forest/canopy { Perch }
import ../forest/forest { Forest }
import ../rules/colony { BeeId, colony_of }
import ../rules/marking { Leaves, Marking }
import ../world { World, staged_world }

// Each colony's first scout.
pub const jatai_scout = 0
pub const arapua_scout = 60
pub const tubuna_scout = 120
pub const mandacaia_scout = 180

// A low store keeps each of these at home, with the nine after her, unless a test sends her out.
pub const jatai_forager = 50
pub const arapua_forager = 110
pub const tubuna_forager = 170
pub const mandacaia_forager = 230

// These are over 15 leaves from every nest.
pub const blossoms = vec2(800, 600)

// A world that's being set up, with one patch in it. Unlike a World, a test may change any of it.
pub data Scene { forest: Forest, bees: List<Bee> }

pub fn Scene.new(patch: Vec2 = blossoms, tick: Int = 0) -> Scene {
  world = World(1, 1.5)
  var forest = Forest { ..world.forest, tick }
  forest.open_blossoms(patch)
  Scene { forest, bees: world.bees }
}

pub fn Scene.world(self) -> World { staged_world(@forest, @bees) }

pub fn Scene.run(edit self, ticks: Int) {
  var world = @world()
  for _ in 0..ticks { world.step() }
  self = Scene { forest: world.forest, bees: world.bees }
}

// Only she takes a step, so no brood eats and no mark fades.
pub fn Scene.step(edit self, id: BeeId) { errands.step(edit @bees[id], edit @forest) }

// She has just landed on the patch, and won't sip for a while.
pub fn Scene.feed(edit self, id: BeeId, marking: Marking = Marking(4), load: Int = 0) {
  flowers = @forest.flowers.patches[0].at
  @bees[id] = Bee { ..Bee(id, flowers), marking, errand: :feeding(0), flowers }
  for _ in 0..load { expect @forest.ledger.sip(id, 0) }
}

// A bee sips in every 36th tick.
pub fn Scene.sip_in(edit self, id: BeeId, ticks: Int) { @bees[id].busy_for = 36 - ticks }

pub fn Scene.daring(self, id: BeeId) -> Leaves { @bees[id].marking.daring }

pub fn Scene.mark_count(self) -> Int { @forest.scent.survey().size }

// Steps her alone until she's home.
pub fn finish_trip(edit bee: Bee, edit forest: Forest) {
  while bee.errand != :resting { errands.step(edit bee, edit forest) }
}

// A bee who's at flowers that she found for herself.
pub fn finder(id: BeeId, flowers: Vec2, daring: Leaves) -> Bee {
  Bee { ..Bee(id, flowers), marking: Marking(daring), chain: [colony_of(id)] }
}

// Steps her alone from these flowers until her trail stops. Returns where she landed on the way.
pub fn lay_trail(edit bee: Bee, flowers: Vec2, edit forest: Forest) -> ignorable List<Perch> {
  bee.flowers = flowers
  laying.begin(edit bee, flowers, forest.nest(bee.colony()), forest.canopy)
  var perches = List<Perch>()
  while bee.errand is :laying(perch, _) {
    if perches.last() != perch { perches.push(perch) }
    errands.step(edit bee, edit forest)
  }

  perches
}

// Opens blossoms, and has this bee find them and lay a trail from them.
pub fn open_with_trail(
  edit forest: Forest,
  flowers: Vec2,
  id: BeeId,
  daring: Leaves,
) -> ignorable List<Perch> {
  forest.open_blossoms(flowers)
  var bee = finder(id, flowers, daring)
  lay_trail(edit bee, flowers, edit forest)
}
