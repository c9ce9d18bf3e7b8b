import shading { vec2 }
import ../rules/spot { Spot }

fn mark_near(place: Vec2, forest: Forest) -> Mark {
  perch = forest.canopy.perches_near(place, 25).first() else panic("no leaf is near")
  at = Spot.of(perch.at)
  Mark { colony: :jatai, leaf: perch.leaf, at, onward: at, rank: 1, chain: [:jatai] }
}

fn run_to(edit forest: Forest, tick: Int) {
  while forest.tick < tick { forest.step() }
}

test "a quick stroke wipes every leaf along it, and none beside it" {
  var forest = Forest(1, 1.5)
  for k in 0..8 { forest.dab(mark_near(vec2(300 + F32(k) * 100, 400), forest)) }
  beside = mark_near(vec2(700, 520), forest)
  forest.dab(beside)

  forest.wipe(vec2(250, 400), vec2(1100, 400))
  expect forest.scent.survey() == [beside]
}

test "a wiped leaf takes no scent until it has dried" {
  var forest = Forest(1, 1.5)
  forest.wipe(vec2(500, 400), vec2(500, 400))
  for _ in 0..seconds(7) { forest.step() }
  forest.dab(mark_near(vec2(500, 400), forest))
  expect forest.scent.survey().is_empty()

  for _ in 0..seconds(1) { forest.step() }
  forest.dab(mark_near(vec2(500, 400), forest))
  expect forest.scent.survey().size == 1
}

test "a leaf that's wiped again stays wet for eight seconds from the second wipe" {
  var forest = Forest(1, 1.5)
  mark = mark_near(vec2(500, 400), forest)
  for time in [0, 5] {
    run_to(edit forest, seconds(time))
    forest.wipe(vec2(500, 400), vec2(500, 400))
  }

  while forest.tick < seconds(13) {
    forest.dab(mark)
    expect forest.scent.survey().is_empty()
    forest.step()
  }

  forest.dab(mark)
  expect forest.scent.survey() == [mark]
}

fn wet_leaf_count(forest: Forest) -> Int {
  List.filled_by(forest.canopy.leaves.size, leaf => leaf).count(leaf => not forest.is_dry(leaf))
}

test "some leaves are still wet as a shower ends, and none is three seconds later" {
  var forest = Forest(1, 1.5)
  forest.weather.begin_shower()
  while forest.weather.is_raining() { forest.step() }
  expect 0 < wet_leaf_count(forest) < forest.canopy.leaves.size

  for _ in 0..seconds(3) { forest.step() }
  expect wet_leaf_count(forest) == 0
}

test "a tap on a full patch makes no nectar, but puts off its wilting" {
  var forest = Forest(1, 1.5)
  place = vec2(800, 600)
  forest.open_blossoms(place)
  run_to(edit forest, seconds(100))
  bloomed = forest.ledger.secreted
  is_tapped = each(false, true)
  if is_tapped { forest.open_blossoms(place) }
  expect forest.ledger.secreted == bloomed

  wilts_at = seconds(if is_tapped { 250 } else { 150 })
  run_to(edit forest, wilts_at - 1)
  expect forest.ledger.flowers[0] == 1800
  forest.step()
  expect forest.ledger.flowers[0] == 0

  // The tick in which it wilts is the first of its last three seconds.
  run_to(edit forest, wilts_at + seconds(3) - 2)
  expect forest.flowers.patches.any(patch => patch.at == place)
  forest.step()
  expect not forest.flowers.patches.any(patch => patch.at == place)
}

test "a tap on or beside a nest is a tap on its inner side" {
  var forest = Forest(1, 1.5)
  home = forest.nest(:jatai).at
  inward = (forest.canopy.size / 2 - home).normalize_or_zero()
  forest.open_blossoms(home)
  expect (forest.flowers.patches[0].at - (home + inward * 90)).length() < 0.01

  forest.open_blossoms(home - vec2(80, 0))
  expect forest.flowers.patches.size == 1 and forest.ledger.secreted == 1800
}

test "a tap near a nest goes to its inner side, even if it's on a patch" {
  var forest = Forest(1, 1.5)
  home = forest.nest(:jatai).at
  forest.open_blossoms(home - vec2(0, 100))
  expect forest.ledger.sip(0, 0)

  forest.open_blossoms(home - vec2(0, 80))
  expect forest.flowers.patches.size == 2 and forest.ledger.flowers[..2] == [1799, 1800]
}

test "blossoms never open on a nest or off the edge" {
  var forest = Forest(1, each(0.5, 1.5, 2.2))
  for nest in copy forest.nests {
    forest.open_blossoms(nest.at + vec2(each(-9.0, 0.0, 9.0), 0))
  }

  forest.open_blossoms(vec2(-500, 9000))
  for patch in forest.flowers.patches {
    expect forest.canopy.confine(patch.at, 30) == patch.at
    expect forest.nests.all(nest => (nest.at - patch.at).length() > 85)
  }
}

test "a shower washes off every mark, even those that are dabbed as it falls" {
  var forest = Forest(1, 1.5)
  for k in 0..8 { forest.dab(mark_near(vec2(300 + F32(k) * 100, 400), forest)) }
  forest.weather.begin_shower()
  while forest.weather.is_raining() {
    forest.dab(mark_near(vec2(700, 520), forest))
    forest.step()
  }

  expect forest.tick == seconds(7) and forest.scent.survey().is_empty()
}

test "trees flower by themselves until there are five patches" {
  var forest = Forest(1, 1.5)
  for _ in 0..seconds(100) { forest.step() }
  expect forest.flowers.patches.size == 5
}

test "it rains every five minutes" {
  var forest = Forest(1, 1.5), showers = List<Int>()
  for _ in 0..seconds(900) {
    was_raining = forest.weather.is_raining()
    forest.step()
    if forest.weather.is_raining() and not was_raining { showers.push(forest.tick) }
  }

  expect showers == [seconds(293), seconds(593), seconds(893)]
}

test "calling the rain starts the five minutes again, unless it's already raining" {
  var forest = Forest(1, 1.5), was_raining = false, changes = List<Int>()
  while forest.tick < seconds(710) {
    if forest.tick == seconds(100) or forest.tick == seconds(104) { forest.weather.begin_shower() }
    if forest.weather.is_raining() != was_raining { changes.push(forest.tick) }
    was_raining = forest.weather.is_raining()
    forest.step()
  }

  expect changes == [100, 107, 400, 407, 700, 707].map(seconds)
}
