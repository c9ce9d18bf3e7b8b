test "nectar goes from a flower to a bee to her own nest, and is eaten there" {
  var ledger = Ledger()
  ledger.bloom(3, 20)
  while ledger.sip(60, 3) {}
  expect ledger.flowers[3] == 15 and ledger.crops[60] == 5

  ledger.unload(60)
  expect ledger.stores == [0, 5, 0, 0]

  ledger.eat(:arapua, 2)
  expect ledger.stores == [0, 3, 0, 0] and ledger.spent == 2 and ledger.secreted == 20
}

test "nothing can be taken from a dry flower or an empty nest" {
  var ledger = Ledger()
  expect not ledger.sip(0, 0)
  ledger.eat(:jatai, 9)
  expect ledger == Ledger()
}

test "what's spilled or left to wilt is counted as spent" {
  var ledger = Ledger()
  ledger.bloom(0, 10)
  expect ledger.sip(7, 0)
  ledger.spill(7)
  expect ledger.spent == 1
  ledger.wilt(0)
  expect ledger.spent == 10
}

// The Jataí have gathered this many drops, and have them in store.
fn ledger_with_store(drops: Drops) -> Ledger {
  var ledger = Ledger()
  ledger.bloom(0, drops)
  while ledger.sip(0, 0) { ledger.unload(0) }
  ledger
}

test "loot is lost as it's taken, and plundered as it's unloaded" {
  var ledger = ledger_with_store(20)
  expect ledger.rob(60, :jatai) == 5
  expect ledger.account(:jatai) == Account { gathered: 20, lost: 5 }
  expect ledger.account(:arapua) == Account {}

  ledger.unload(60)
  ledger.eat(:jatai, 4)
  expect ledger.account(:jatai) == Account { gathered: 20, lost: 5, eaten: 4 }
  expect ledger.account(:arapua) == Account { plundered: 5 }
  expect ledger.stores == [11, 5, 0, 0] and ledger.account(:jatai).gain() == 15
}

test "a robber takes no more than there is, and the brood eats no more either" {
  var ledger = ledger_with_store(3)
  expect ledger.rob(180, :jatai) == 3 and ledger.rob(181, :jatai) == 0
  ledger.unload(180)
  ledger.eat(:mandacaia, 9)
  expect ledger.account(:mandacaia) == Account { plundered: 3, eaten: 3 }
}

test "what a robber gathers on her next trip isn't plunder" {
  var ledger = ledger_with_store(20)
  expect ledger.rob(60, :jatai) == 5
  ledger.unload(60)
  ledger.bloom(0, 2)
  while ledger.sip(60, 0) {}
  ledger.unload(60)
  expect ledger.account(:arapua) == Account { gathered: 2, plundered: 5 }
}
