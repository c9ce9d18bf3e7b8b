// What a trail's length earns, and how long trails stay, over whole worlds.
import ./forest/ticks { seconds }
import ./rules/colony { Colony }
import ./rules/marking { Leaves }
import ./world { World }

// Each colony in turn is given the order in eight worlds, and the rest are left to choose.
fn total_gain(order: Leaves) -> Int {
  var total = 0
  for seed in 1..=8 {
    for colony in Colony.all {
      var world = World(seed, 1.5)
      world.give_order(colony, order)
      for _ in 0..seconds(400) { world.step() }

      account = world.forest.ledger.account(colony)
      total += account.gathered + account.plundered - account.lost
    }
  }

  total
}

test "a middling trail gains a tenth more than none, and than the longest" {
  set_time_limit(20m)
  middling = total_gain(8)
  for extreme in [total_gain(0), total_gain(24)] { expect middling * 10 >= extreme * 11 > 0 }
}

test "left alone for twenty minutes, the colonies keep their nerve and their tempers, and still rob" {
  set_time_limit(5m)

  // The page's own seed, in the canopies of a wide window and a tall one.
  var world = World(1, each(1.6, 0.5))
  for _ in 0..seconds(600) { world.step() }
  lost_before = world.forest.ledger.accounts.sum(account => account.lost)
  var means = List.filled(Colony.all.size, F32(0))
  for _ in 0..600 {
    for _ in 0..seconds(1) { world.step() }
    for k, colony in Colony.all { means[k] += world.daring(colony) / 600 }
  }

  expect means.sum() / 4 >= 7 and means.all(mean => mean >= 4)
  expect means[Int(Colony.jatai)] > means[Int(Colony.arapua)]
  expect world.forest.ledger.accounts.sum(account => account.lost) > lost_before
}
