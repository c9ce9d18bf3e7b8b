import shading { vec2 }
import ./forest/ticks { seconds }

fn run_for(edit world: World, time: Int) {
  for _ in 0..seconds(time) { world.step() }
}

test "scouts find flowers, and bring their nectar home" {
  var world = World(1, 1.5)
  world.forest.open_blossoms(world.forest.nest(:jatai).at + vec2(200, 100))
  run_for(edit world, 40)

  // Nothing has wilted yet, so all that's spent was eaten in a nest.
  ledger = world.forest.ledger
  expect ledger.stores.sum() > 0 and ledger.stores.sum() + ledger.spent > 50
}
