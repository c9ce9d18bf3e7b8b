import shading { vec2 }
import ../forest/flowers { Flowers }
import ../rules/nectar { Ledger }

// Four paces is about two pixels on a phone.
test "a patch can be seen in every tick in which it has nectar" (sips_per_tick: u8) {
  var flowers = Flowers(), ledger = Ledger()
  flowers.open(vec2(0, 0), edit ledger)
  while ledger.flowers[0] > 0 {
    expect florets_of(flowers.patches[0]).count(floret => floret.radius >= 4) >= 5

    for _ in 0..sips_per_tick {
      if ledger.sip(0, 0) { ledger.unload(0) }
    }

    flowers.age(edit ledger)
  }
}
