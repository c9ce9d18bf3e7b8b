import shading { vec2 }

fn run_for(edit world: World, time: Int) {
  for _ in 0..seconds(time) { world.step() }
}

test "scouts find flowers, and bring their nectar home" {
  var world = World(1, 1.5)
  world.forest.open_blossoms(world.forest.nest(:jatai).at + vec2(200, 100))
  run_for(edit world, 40)

  // Nothing has wilted yet, so all that's spent was eaten in a nest.
  ledger = world.forest.ledger
  expect ledger.stores.sum() > 0 and ledger.stores.sum() + ledger.spent > 50
}

// What the viewer can see has to agree with the ledger: no nectar is in a patch that has gone, or
// in a bee that's asleep in the nest.
fn expect_all_in_place(world: World) {
  ledger = world.forest.ledger
  expect world.forest.flowers.patches.sum(patch => ledger.flowers[patch.id]) == ledger.flowers.sum()
  for bee in world.bees {
    expect ledger.crops[bee.id] <= (if bee.errand == :resting { 0 } else { bee.colony().crop })
    expect (world.forest.canopy.confine(bee.place(), 0) - bee.place()).length() < 10
  }
}

test "for ten minutes, every colony forages, spies, fights and keeps its books" {
  set_time_limit(120s)
  var world = World(each(1, 2), each(0.5, 1.6))
  var longest_chain = 0
  for _ in 0..600 {
    run_for(edit world, 1)
    expect_all_in_place(world)
    for mark in world.forest.scent.survey() { longest_chain = max(longest_chain, mark.chain.size) }
  }

  expect longest_chain >= 3
  for nest in world.forest.nests {
    tally = nest.tally
    expect min(tally.recruits_arrived, tally.recruits_lost) > 50
    expect min(tally.spies_arrived, tally.defeats) > 10
    expect world.forest.ledger.store(nest.colony) > 0
  }
}

// This watches the bees from outside, and doesn't ask their Marking what it did.
test "no forager dabs more leaves after a defeat than she did before it" {
  set_time_limit(120s)
  var world = World(1, 1.5), checked = 0
  var dabs = List.filled(bee_count, 99), limits = List<Int?>.filled(bee_count, none)
  for _ in 0..seconds(240) {
    before = world.bees.map(bee => bee.errand)
    world.step()
    for id, bee in world.bees {
      if bee.errand == before[id] { continue }
      if bee.errand == :tumbling { limits[id] = dabs[id] }
      if bee.errand is :laying(_, _) and before[id] is :feeding(_) { dabs[id] = 0 }
      if before[id] is :laying(_, _) { dabs[id] += 1 }
      if bee.errand == :homing and before[id] is :feeding(_) and bee.flowers is not none {
        dabs[id] = 0
      }

      has_finished = bee.errand == :homing and before[id] != :tumbling and bee.flowers is not none
      if has_finished and limits[id].take() is some(limit) {
        expect dabs[id] <= limit
        checked += 1
      }
    }
  }

  expect checked > 50
}

type Meddling = tap(x: i8, y: i8) | wipe(x: i8, y: i8) | rain | wait

test "whatever the viewer does, the nectar is all in place" (meddlings: [Meddling; 40]) {
  set_time_limit(120s)
  var world = World(1, 1.5)
  for meddling in meddlings {
    match meddling {
      :tap(x, y) => world.forest.open_blossoms(vec2(F32(x), F32(y)) * 7 + 600)
      :wipe(x, y) => world.forest.wipe(vec2(700, 500), vec2(F32(x), F32(y)) * 7 + 600)
      :rain => world.forest.weather.begin_shower()
      :wait => run_for(edit world, 1)
    }

    expect_all_in_place(world)
  }
}

test "a patch that's replaced under feeding bees sends them home with their nectar" {
  var world = World(1, 1.5)
  run_for(edit world, 40)
  for k in 0..60 {
    world.forest.open_blossoms(vec2(F32(k % 10) * 130 + 150, F32(k / 10) * 130 + 150))
    run_for(edit world, 1)
    expect_all_in_place(world)
  }

  expect world.forest.flowers.patches.size == 14
}

test "no bee gets stuck, even when the flowers are at the very edge" {
  set_time_limit(120s)
  var world = World(each(1, 2), each(0.5, 2.2))
  size = world.forest.canopy.size
  for k in 1..4 {
    along = size * (F32(k) / 4)
    for place in [
      vec2(along.x, 0),
      vec2(along.x, size.y),
      vec2(0, along.y),
      vec2(size.x, along.y),
    ] {
      world.forest.open_blossoms(place)
    }
  }

  run_for(edit world, 150)
  expect world.bees
      .filter(bee => bee.errand != :resting and bee.busy_for > seconds(45))
      .map(bee => bee.errand)
    == []
}
