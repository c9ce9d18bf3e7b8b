// What a trail's length earns, over whole worlds.
import ./forest/ticks { seconds }
import ./rules/colony { Colony }
import ./rules/marking { Leaves }
import ./world { World }

// Each colony in turn is given the order in eight worlds, and the rest are left to choose.
fn total_gain(order: Leaves) -> Int {
  var total = 0
  for seed in 1..=8 {
    for colony in Colony.all {
      var world = World(seed, 1.5)
      world.give_order(colony, order)
      for _ in 0..seconds(400) { world.step() }

      account = world.forest.ledger.account(colony)
      total += account.gathered + account.plundered - account.lost
    }
  }

  total
}

test "a middling trail gains a tenth more than none, and than the longest" {
  set_time_limit(20m)
  middling = total_gain(8)
  for extreme in [total_gain(0), total_gain(24)] { expect middling * 10 >= extreme * 11 > 0 }
}
