import shading { vec2 }
import ./rules/marking { Marking }
import ./rules/scent { Interest }

test "the report counts each colony's own bees and nectar" {
  var world = World(1, 1.5)
  world.forest.open_blossoms(vec2(700, 500))
  for bee in [0, 0, 61, 61, 61] { expect world.forest.ledger.sip(bee, 0) }
  world.forest.ledger.unload(61)
  world.forest.ledger.eat(:arapua, 1)
  for id in 60..120 {
    world.bees[id].marking = Marking(if id < 94 { 4 } else { 20 })
  }

  at = world.bees[62].flight.at
  world.forest.dab(Mark {
    colony: :tubuna,
    leaf: 0,
    at,
    onward: at,
    rank: 1,
    chain: [:jatai, :tubuna],
  })

  expect world.bees[62].flight.sniff(world.forest.scent, Interest {})
  world.bees[62].begin(:following)
  world.bees[63].begin(:homing)

  report = Report.of(world)
  expect report.colonies[1]
    == ColonyReport { colony: :arapua, daring: 4, flying: 2, spying: 1, store: 2, tally: Tally {} }
  expect report.colonies[0].flying == 0 and report.chain == [:jatai, :tubuna]
  expect report.nectar
    == NectarReport { in_flowers: 1795, in_bees: 2, in_nests: 2, spent: 1, secreted: 1800 }
}
