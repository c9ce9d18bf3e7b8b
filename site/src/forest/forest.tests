import ../rules/spot { Spot }

fn mark_near(place: Vec2, forest: Forest) -> Mark {
  perch = forest.canopy.perches_near(place, 25).first() else panic("no leaf is near")
  at = Spot.of(perch.at)
  Mark { colony: :jatai, leaf: perch.leaf, at, onward: at, rank: 1, chain: [:jatai] }
}

test "a quick stroke wipes every leaf along it, and none beside it" {
  var forest = Forest(1, 1.5)
  for k in 0..8 { forest.dab(mark_near(vec2(300 + F32(k) * 100, 400), forest)) }
  beside = mark_near(vec2(700, 520), forest)
  forest.dab(beside)

  forest.wipe(vec2(250, 400), vec2(1100, 400))
  expect forest.scent.survey() == [beside]
}

test "a wiped leaf takes no scent until it has dried" {
  var forest = Forest(1, 1.5)
  forest.wipe(vec2(500, 400), vec2(500, 400))
  for _ in 0..seconds(7) { forest.step() }
  forest.dab(mark_near(vec2(500, 400), forest))
  expect forest.scent.survey().is_empty()

  for _ in 0..seconds(1) { forest.step() }
  forest.dab(mark_near(vec2(500, 400), forest))
  expect forest.scent.survey().size == 1
}

test "blossoms never open on a nest or off the edge" {
  var forest = Forest(1, each(0.5, 1.5, 2.2))
  for nest in copy forest.nests {
    forest.open_blossoms(nest.at + vec2(each(-9.0, 0.0, 9.0), 0))
  }

  forest.open_blossoms(vec2(-500, 9000))
  for patch in forest.flowers.patches {
    expect forest.canopy.confine(patch.at, 30) == patch.at
    expect forest.nests.all(nest => (nest.at - patch.at).length() > 85)
  }
}

test "a shower washes off every mark, even those that are dabbed as it falls" {
  var forest = Forest(1, 1.5)
  for k in 0..8 { forest.dab(mark_near(vec2(300 + F32(k) * 100, 400), forest)) }
  forest.weather.begin_shower()
  while forest.weather.is_raining() {
    forest.dab(mark_near(vec2(700, 520), forest))
    forest.step()
  }

  expect forest.tick == seconds(7) and forest.scent.survey().is_empty()
}

test "trees flower by themselves until there are five patches" {
  var forest = Forest(1, 1.5)
  for _ in 0..seconds(100) { forest.step() }
  expect forest.flowers.patches.size == 5
}

test "it rains every five minutes" {
  var forest = Forest(1, 1.5), showers = List<Int>()
  for _ in 0..seconds(900) {
    was_raining = forest.weather.is_raining()
    forest.step()
    if forest.weather.is_raining() and not was_raining { showers.push(forest.tick) }
  }

  expect showers == [seconds(293), seconds(593), seconds(893)]
}
