import shading { vec2 }
import ./rules/marking { Marking }
import ./rules/scent { Interest }
import ./world { staged_world }

test "the report counts each colony's own bees and nectar" {
  world = World(1, 1.5)
  var forest = copy world.forest, bees = copy world.bees
  forest.open_blossoms(vec2(700, 500))
  for bee in [63, 63, 63, 63, 61, 61, 61] { expect forest.ledger.sip(bee, 0) }
  forest.ledger.unload(61)
  forest.ledger.eat(:arapua, 1)
  for id in 60..120 {
    bees[id].marking = Marking(if id < 94 { 4 } else { 20 })
  }

  at = bees[62].flight.at
  forest.dab(Mark { colony: :tubuna, leaf: 0, at, onward: at, rank: 1, chain: [:jatai, :tubuna] })

  expect bees[62].flight.sniff(forest.scent, Interest {})
  bees[62].begin(:following)
  bees[63].begin(:homing)

  report = Report.of(staged_world(forest, bees))
  expect report.colonies[1]
    == ColonyReport { colony: :arapua, daring: 4, flying: 2, spying: 1, store: 2, tally: Tally {} }
  expect report.colonies[0].flying == 0 and report.chain == [:jatai, :tubuna]
  expect report.nectar
    == NectarReport { in_flowers: 1793, in_bees: 4, in_nests: 2, spent: 1, secreted: 1800 }
}
