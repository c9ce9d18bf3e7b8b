import shading { vec2 }
import ./bees/bee { Bee, Raid }
import ./rules/marking { Marking }
import ./rules/scent { Interest }
import ./world { staged_world }

test "the report counts each colony's own bees and nectar" {
  world = World(1, 1.5)
  var forest = copy world.forest, bees = copy world.bees
  forest.open_blossoms(vec2(700, 500))
  for bee in [63, 63, 63, 63, 61, 61, 61] { expect forest.ledger.sip(bee, 0) }
  forest.ledger.unload(61)
  forest.ledger.eat(:arapua, 1)
  for id in 60..120 {
    bees[id].marking = Marking(if id < 94 { 4 } else { 20 })
  }

  at = bees[62].flight.at
  forest.dab(Mark { colony: :tubuna, leaf: 0, at, onward: at, rank: 1, chain: [:jatai, :tubuna] })

  expect bees[62].flight.sniff(forest.scent, Interest {})
  bees[62].begin(:following)
  bees[63].begin(:homing)
  bees[120].begin(:raiding(Raid { victim: :jatai, is_scout: true }))
  bees[121].begin(:raiding(Raid { victim: :mandacaia, is_scout: false }))
  bees[122].begin(:escaping(Raid { victim: :mandacaia, is_scout: false }))

  report = Report.of(staged_world(forest, bees))
  expect report.colonies[1] == ColonyReport {
    colony: :arapua,
    daring: 4,
    flying: 2,
    spying: 1,
    store: 2,
    tally: Tally {},
    account: Account { gathered: 3, eaten: 1 },
    gain: 0,
    robbers: [0, 0, 0, 0],
  }

  expect report.colonies[2].robbers == [1, 0, 0, 2] and report.colonies[2].spying == 0
  expect report.colonies[0].flying == 0 and report.chain == [:jatai, :tubuna]
  expect report.nectar
    == NectarReport { in_flowers: 1793, in_bees: 4, in_nests: 2, spent: 1, secreted: 1800 }
}

test "a colony's gain is over exactly the last minute, or since the world began" {
  var world = World(1, 1.5)
  var totals: List<List<Int>> = [[0, 0, 0, 0]]
  for tick in 1..=9000 {
    world.step()
    totals.push(world.forest.ledger.accounts.map(own => own.gathered + own.plundered - own.lost))
    for k, colony in Colony.all {
      expect world.recent_gain(colony) == totals[tick][k] - totals[max(tick - 3600, 0)][k]
    }
  }

  expect world.forest.ledger.accounts.any(own => min(own.plundered, own.lost) > 0)
}

test "a colony that's robbed of more than it gathers has a negative gain" {
  world = World(1, 1.5)
  var forest = copy world.forest, bees = copy world.bees
  forest.open_blossoms(vec2(700, 500))
  while forest.ledger.sip(0, 0) { forest.ledger.unload(0) }
  bees[60] = Bee {
    ..Bee(60, forest.nest(:jatai).at),
    errand: :raiding(Raid { victim: :jatai, is_scout: true }),
  }

  var robbed = staged_world(forest, bees)
  robbed.step()
  expect Report.of(robbed).colonies.map(row => row.gain) == [-5, 0, 0, 0]
}
