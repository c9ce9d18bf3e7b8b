test "nectar goes from a flower to a bee to her own nest, and is eaten there" {
  var ledger = Ledger()
  ledger.bloom(3, 20)
  while ledger.sip(60, 3) {}
  expect ledger.flowers[3] == 15 and ledger.crops[60] == 5

  ledger.unload(60)
  expect ledger.stores == [0, 5, 0, 0]

  ledger.eat(:arapua, 2)
  expect ledger.stores == [0, 3, 0, 0] and ledger.spent == 2 and ledger.secreted == 20
}

test "nothing can be taken from a dry flower or an empty nest" {
  var ledger = Ledger()
  expect not ledger.sip(0, 0)
  ledger.eat(:jatai, 9)
  expect ledger == Ledger()
}

test "what's spilled or left to wilt is counted as spent" {
  var ledger = Ledger()
  ledger.bloom(0, 10)
  expect ledger.sip(7, 0)
  ledger.spill(7)
  expect ledger.spent == 1
  ledger.wilt(0)
  expect ledger.spent == 10
}
