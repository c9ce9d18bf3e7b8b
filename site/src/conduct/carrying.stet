// All nectar is in flowers, in bees, in nests or counted as spent. The Ledger's own claims make it
// add up, and these say who may move it. `errands.step` keeps to those about one bee, and the turns
// in turns.stet keep the books.
import ../bees/bee { Bee }
import ../forest/forest { Forest }
import ../rules/colony { BeeId, Colony, bee_count, colony_of }
import ../rules/nectar { Ledger, patch_count }
import ./dry_patches { feeds_at }

// She makes no nectar, spends none but her own load, puts none in a flower or a rival's nest, takes
// none from her own and leaves every other bee's alone. raids.stet says when she may take a
// rival's.
pub spec fn only_carries(id: BeeId, was: Ledger, now: Ledger) -> Bool {
  now.secreted == was.secreted
    and (now.spent == was.spent or (now.spent == was.spent + was.crops[id] and now.crops[id] == 0))
    and now.store(colony_of(id)) >= was.store(colony_of(id))
    and (every rival: Colony {
      rival == colony_of(id) or now.store(rival) <= was.store(rival)
    })
    and (every patch in 0..patch_count { now.flowers[patch] <= was.flowers[patch] })
    and every other in 0..bee_count { other == id or now.crops[other] == was.crops[other] }
}

// Unless she's raiding, she only drinks from the patch that she's feeding at, and then goes on
// feeding there.
pub spec fn only_drinks_where_she_feeds(before: Bee, after: Bee, was: Forest, now: Ledger) -> Bool {
  if now.crops[before.id] > was.ledger.crops[before.id] and before.errand is not :raiding(_) {
    before.flowers is some(place)
      and was.flowers.patch_at(place) is some(patch)
      and feeds_at(before, place)
      and feeds_at(after, place)
      and after.marking == before.marking
      and every id in 0..patch_count {
        now.flowers[id] == was.ledger.flowers[id] - (if id == patch.id { 1 } else { 0 })
      }
  } else {
    now.flowers == was.ledger.flowers
  }
}

// A bee in the nest isn't drawn, so nectar in her would seem to have vanished.
pub spec fn sleeps_empty(bee: Bee, ledger: Ledger) -> Bool {
  if bee.errand is :resting { ledger.crops[bee.id] == 0 }
}

// Nothing that has bloomed or been spent is forgotten, and no nectar is left in a patch that has
// gone.
pub spec fn keeps_books(was: Forest, now: Forest) -> Bool {
  now.ledger.follows(was.ledger)
    and if was.flowers.hold_all(was.ledger) { now.flowers.hold_all(now.ledger) }
}
