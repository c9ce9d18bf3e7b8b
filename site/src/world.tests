import shading { vec2 }
import ./helpers/models { Glimpse }
import ./rules/scent { Bouquet, Mark }
import ./rules/spot { Spot }

// For tests in other modules, which can't set a world's fields.
pub fn staged_world(forest: Forest, bees: List<Bee>) -> World { World { forest, bees } }

fn run_for(edit world: World, time: Int) {
  for _ in 0..seconds(time) { world.step() }
}

test "scouts find flowers, and bring their nectar home" {
  var world = World(1, 1.5)
  world.open_blossoms(world.forest.nest(:jatai).at + vec2(200, 100))
  run_for(edit world, 40)

  // Nothing has wilted yet, so all that's spent was eaten in a nest.
  ledger = world.forest.ledger
  expect ledger.stores.sum() > 0 and ledger.stores.sum() + ledger.spent > 50
}

// What the viewer can see has to agree with the ledger: no nectar is in a patch that has gone, or
// in a bee that's asleep in the nest.
fn expect_all_in_place(world: World) {
  ledger = world.forest.ledger
  expect world.forest.flowers.patches.sum(patch => ledger.flowers[patch.id]) == ledger.flowers.sum()
  for bee in world.bees {
    expect ledger.crops[bee.id] <= (if bee.errand == :resting { 0 } else { bee.colony().crop })
    expect (world.forest.canopy.confine(bee.place(), 0) - bee.place()).length() < 10
  }
}

test "for ten minutes, every colony forages, spies, fights and keeps its books" {
  set_time_limit(120s)
  var world = World(each(1, 2), each(0.5, 1.6))
  var longest_chain = 0
  for _ in 0..600 {
    run_for(edit world, 1)
    expect_all_in_place(world)
    for mark in world.forest.scent.survey() { longest_chain = max(longest_chain, mark.chain.size) }
  }

  expect longest_chain >= 3
  for nest in world.forest.nests {
    tally = nest.tally
    expect min(tally.recruits_arrived, tally.recruits_lost) > 50
    expect min(tally.routes_stolen, tally.driven_off) > 10
    expect world.forest.ledger.store(nest.colony) > 0
  }
}

type Climate = left_alone | wiped_and_rained_on

// Wipes across the canopy every four seconds, and calls the rain every forty.
fn meddle(edit world: World, climate: Climate) {
  if climate == :left_alone { return }
  (tick, size) = (world.forest.tick, world.forest.canopy.size)
  if tick % seconds(40) == seconds(39) { world.call_rain() }
  if tick % seconds(4) == 0 {
    height = size.y * F32(tick / seconds(4) * 3 % 10) / 10
    world.wipe(vec2(0, height), vec2(size.x, size.y - height))
  }
}

// Every other mark has faded a little in the tick since `before`.
fn fresh_marks(before: [Mark], world: World) -> List<Mark> {
  strengths = Map.of(before, mark => ((mark.leaf, mark.colony), mark.strength))
  world.forest.scent.survey()
    .filter(mark => mark.strength >= (strengths.get((mark.leaf, mark.colony)) else 0))
}

// This watches the bees and the leaves from outside, and doesn't ask a Marking what it did. A dab
// is a landing on a leaf. Each dab on a dry leaf has to leave a mark there, and nothing else may. A
// defeat is being driven off, or losing a patch as it runs dry.
test "no forager dabs more leaves after a defeat than she marked before it" {
  set_time_limit(120s)
  climate = each(Climate.left_alone, Climate.wiped_and_rained_on)
  var world = World(1, 1.5), checked = 0, wet_dabs = 0
  var dabs = List.filled(bee_count, 0), marked = List.filled(bee_count, 99)
  var limits = List<Int?>.filled(bee_count, none)
  for _ in 0..seconds(285) {
    meddle(edit world, climate)
    glimpse = Glimpse.of(world)
    before = glimpse.errands
    marks = copy world.forest.scent.survey()
    world.step()

    for id in glimpse.losers(world) { limits[id] = marked[id] }
    fresh = fresh_marks(marks, world)
    var dry_dabs = Set<(Size, Colony)>()
    for id, bee in world.bees {
      if bee.errand == before[id] { continue }
      if bee.errand == :tumbling { limits[id] = marked[id] }
      if bee.errand is :laying(_, _) and before[id] is :feeding(_) {
        (dabs[id], marked[id]) = (0, 0)
      }

      if before[id] is :laying(perch, _) {
        expect bee.is_near(perch.at, 4)
        dabs[id] += 1
        if world.forest.weather.is_raining() or world.forest.dampness.has(perch.leaf) {
          wet_dabs += 1
        } else {
          marked[id] += 1
          dry_dabs.add((perch.leaf, bee.colony()))
        }
      }

      if bee.errand == :homing and before[id] is :feeding(_) and bee.flowers is not none {
        (dabs[id], marked[id]) = (0, 0)
      }

      has_finished = bee.errand == :homing and before[id] != :tumbling and bee.flowers is not none
      if has_finished and limits[id].take() is some(limit) {
        expect dabs[id] <= limit
        checked += 1
      }
    }

    expect Set.of(fresh.map(mark => (mark.leaf, mark.colony))) == dry_dabs
  }

  expect checked > 50
  expect (wet_dabs > 500) == (climate == :wiped_and_rained_on)
}

// Whether a bee could touch this mark in the coming tick, or dab over it. She reaches 15 paces, and
// a hop takes her less than 6 nearer.
fn is_at_hand(mark: Mark, bee: Bee) -> Bool {
  match bee.errand {
    :scouting(_) | :answering(_) | :following | :casting => bee.is_near(mark.at.place(), 21)
    :laying(perch, _) => perch.leaf == mark.leaf
    else => false
  }
}

// bees/blindness.stet proves this of a bee's own step. Here the forest steps too, and might pass on
// what it knows of the marks.
test "a world goes on just the same without its traces, and the marks that no bee is touching" {
  set_time_limit(120s)
  climate = each(Climate.left_alone, Climate.wiped_and_rained_on)
  var world = World(1, 1.5), twin = World(1, 1.5), hidden = 0, casts = 0
  for _ in 0..seconds(240) {
    meddle(edit world, climate)
    meddle(edit twin, climate)
    (twin.forest.scent, twin.forest.traces) = (Scent(), [])
    for mark in world.forest.scent.survey() {
      if world.bees.any(bee => is_at_hand(mark, bee)) {
        twin.forest.scent.dab(mark)
      } else {
        hidden += 1
      }
    }

    world.step()
    twin.step()
    (here, there) = (world.forest, twin.forest)
    expect twin.bees == world.bees
    expect there.nests == here.nests and there.flowers == here.flowers
    expect there.ledger == here.ledger and there.dampness == here.dampness
    casts += world.bees.count(bee => bee.errand == :casting)
  }

  expect hidden > 50_000 and casts > 1000
}

test "nectar only enters a bee at her flowers or a rival's nest, and only leaves her at home or in a scuffle" {
  set_time_limit(120s)
  var world = World(1, 1.5), sips = 0, unloadings = 0
  for _ in 0..seconds(240) {
    meddle(edit world, :wiped_and_rained_on)
    before = copy world.forest.ledger.crops
    world.step()
    for id, bee in world.bees {
      load = world.forest.ledger.crops[id]
      if load > before[id] and bee.errand is :escaping(raid) {
        expect before[id] == 0 and raid.victim != bee.colony()
        expect bee.is_near(world.forest.nest(raid.victim).at, 5)
      } else if load > before[id] {
        expect load == before[id] + 1
        expect world.forest.flowers.patches.any(patch => bee.is_near(patch.at, 60))
        sips += 1
      } else if load < before[id] and bee.errand != :tumbling {
        expect load == 0 and bee.is_near(world.forest.nest(bee.colony()).at, 5)
        unloadings += 1
      }
    }
  }

  expect sips > 1000 and unloadings > 200
}

// This keeps its own list of who has laid a trail from each patch, and by what chain. The viewer
// opens blossoms beside the trails, where they tempt followers away.
test "a route is only shown as stolen from a colony that laid a trail from those very flowers" {
  set_time_limit(120s)
  var world = World(each(1, 2, 3), 1.5), thefts = 0
  var routes = Set<(Spot, List<Colony>)>()
  for tick in 0..seconds(150) {
    if tick % seconds(15) == 0 and world.forest.scent.survey().last() is some(mark) {
      world.open_blossoms(mark.at.place() + vec2(0, 80))
    }

    before = world.bees.map(bee => bee.errand)
    stolen_before = world.forest.nests.sum(nest => nest.tally.routes_stolen)
    world.step()

    var arrivals = 0
    for id, bee in world.bees {
      if bee.errand is :laying(_, _) and bee.flowers is some(flowers) {
        routes.add((Spot.of(flowers), bee.chain))
      }

      if bee.errand is :approaching(flowers) and before[id] is :following | :casting {
        if routes.any(route => route.0 == Spot.of(flowers)) { arrivals += 1 }
        if bee.chain.size >= 2 {
          expect routes.has((Spot.of(flowers), bee.chain[..bee.chain.size - 1]))
          thefts += 1
        }
      }
    }

    expect world.forest.nests.sum(nest => nest.tally.routes_stolen) - stolen_before <= arrivals
  }

  expect thefts > 50
}

test "a colony is counted a stolen route just when a rival's trail leads its bee to another's find" {
  set_time_limit(120s)
  var world = World(each(1, 2), 1.5), stolen = List.filled(Colony.all.size, 0), own_finds = 0
  for _ in 0..seconds(300) {
    leads = world.bees.map(bee => bee.flight.lead)
    world.step()
    for id, bee in world.bees {
      lead = leads[id] else continue
      :approaching(flowers) = bee.errand else continue
      if lead.colony == bee.colony() or lead.bouquet != Bouquet.of(Spot.of(flowers)) { continue }

      // A mark has a ring for each colony in its chain but its own.
      is_own_find = lead.chain.first() == bee.colony()
      expect (bee.chain.size > 1) == not is_own_find
      if is_own_find { own_finds += 1 } else { stolen[Int(bee.colony())] += 1 }
    }

    expect world.forest.nests.map(nest => nest.tally.routes_stolen) == stolen
  }

  expect stolen.sum() > 50 and own_finds > 5
}

type Meddling = tap(x: i8, y: i8) | wipe(x: i8, y: i8) | rain | wait

test "whatever the viewer does, the nectar is all in place" (meddlings: [Meddling; 40]) {
  set_time_limit(120s)
  var world = World(1, 1.5)
  for meddling in meddlings {
    match meddling {
      :tap(x, y) => world.open_blossoms(vec2(F32(x), F32(y)) * 7 + 600)
      :wipe(x, y) => world.wipe(vec2(700, 500), vec2(F32(x), F32(y)) * 7 + 600)
      :rain => world.call_rain()
      :wait => run_for(edit world, 1)
    }

    expect_all_in_place(world)
  }
}

test "a patch that's replaced under feeding bees sends them home with their nectar" {
  var world = World(1, 1.5)
  run_for(edit world, 40)
  for k in 0..60 {
    world.open_blossoms(vec2(F32(k % 10) * 130 + 150, F32(k / 10) * 130 + 150))
    run_for(edit world, 1)
    expect_all_in_place(world)
  }

  expect world.forest.flowers.patches.size == 14
}

test "no bee gets stuck, even when the flowers are at the very edge" {
  set_time_limit(120s)
  var world = World(each(1, 2), each(0.5, 2.2))
  size = world.forest.canopy.size
  for k in 1..4 {
    along = size * (F32(k) / 4)
    for place in [
      vec2(along.x, 0),
      vec2(along.x, size.y),
      vec2(0, along.y),
      vec2(size.x, along.y),
    ] {
      world.open_blossoms(place)
    }
  }

  run_for(edit world, 150)
  expect world.bees
      .filter(bee => bee.errand != :resting and bee.busy_for > seconds(45))
      .map(bee => bee.errand)
    == []
}
