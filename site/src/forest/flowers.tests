import shading { vec2 }

test "a patch that nobody visits wilts, and its nectar is counted as spent" {
  var flowers = Flowers(), ledger = Ledger()
  flowers.open(vec2(0, 0), edit ledger)
  for _ in 0..seconds(149) { flowers.age(edit ledger) }
  expect flowers.patches.size == 1 and ledger.spent == 0

  for _ in 0..seconds(5) { flowers.age(edit ledger) }
  expect flowers.patches.is_empty() and ledger.spent == full_patch
}

test "opening a patch again tops it up" {
  var flowers = Flowers(), ledger = Ledger()
  flowers.open(vec2(0, 0), edit ledger)
  expect ledger.sip(0, 0)
  flowers.open(vec2(20, 20), edit ledger)
  expect flowers.patches.size == 1 and ledger.secreted == full_patch + 1
}

test "a tap on a patch tops up that one, and not an older one beside it" {
  var flowers = Flowers(), ledger = Ledger()
  flowers.open(vec2(0, 0), edit ledger)
  flowers.open(vec2(90, 0), edit ledger)
  expect ledger.sip(0, 0) and ledger.sip(0, 1)

  flowers.open(vec2(65, 0), edit ledger)
  expect ledger.flowers[..2] == [full_patch - 1, full_patch]
}

test "a tap leaves the nearest patch full, and adds to no other" (taps: List<(u8, u8)>) {
  var flowers = Flowers(), ledger = Ledger()
  for (x, y) in taps {
    for patch in flowers.patches {
      expect ledger.sip(0, patch.id)
      ledger.unload(0)
    }

    at = vec2(F32(x), F32(y))
    flowers.open(at, edit ledger)
    [filled] = flowers.patches.filter(patch => ledger.flowers[patch.id] == full_patch) else {
      panic("just one patch should be full")
    }

    expect flowers.patches.all(patch => (filled.at - at).length() <= (patch.at - at).length())
  }
}

test "in a full canopy, a new patch takes the place of the poorest" {
  var flowers = Flowers(), ledger = Ledger()
  for k in 0..patch_count { flowers.open(vec2(F32(k) * 100, 0), edit ledger) }
  expect ledger.sip(0, 5)

  flowers.open(vec2(0, 500), edit ledger)
  expect flowers.patches.size == patch_count
  expect not flowers.patches.any(patch => patch.at == vec2(500, 0))
  expect ledger.spent == full_patch - 1 and ledger.flowers[5] == full_patch
}

test "a busy patch can only be smelled from close by, and a lonely one from farther" {
  var flowers = Flowers(), ledger = Ledger()
  flowers.open(vec2(0, 0), edit ledger)
  expect flowers.smelled_from(vec2(23, 0)) is not none and flowers.smelled_from(vec2(25, 0)) is none

  for _ in 0..seconds(60) { flowers.age(edit ledger) }
  expect flowers.smelled_from(vec2(173, 0)) is not none
  expect flowers.smelled_from(vec2(175, 0)) is none

  flowers.add_visitor(vec2(0, 0), :jatai)
  flowers.age(edit ledger)
  expect flowers.smelled_from(vec2(25, 0)) is none
}
