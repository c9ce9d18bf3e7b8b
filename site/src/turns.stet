// A tick is a turn for the forest, and then one for each bee. A patch runs dry in the forest's turn
// if it wilts, and in a bee's if she takes its last drop. Either way, who has lost it is settled at
// once, before another bee can land or leave, or the viewer can fill it again.
import ./bees/bee { Bee, born_daring }
import ./bees/errands
import ./bees/meetings
import ./conduct/carrying
import ./conduct/dry_patches
import ./conduct/nerve
import ./conduct/whole_tick
import ./forest/forest { Forest }
import ./forest/ticks { seconds }
import ./rules/colony { BeeId, bee_count }

const recovery_interval = seconds(10)

// Fear wears off before anyone's turn, in each tick that brings the world to a tenth second.
pub fn wear_off_fear(ticks_so_far: Int, edit bees: List<Bee>) {
  claim bees.size == old bees.size
  claim every id, bee in old bees { identical(bees[id], nerve.after_time(bee, ticks_so_far)) }

  // Time alone never lowers a bee's daring, or takes it past what she was born with.
  claim every id, bee in old bees {
    bee.marking.daring <= bees[id].marking.daring <= max(bee.marking.daring, born_daring(bee.id))
  }

  if (ticks_so_far + 1) % recovery_interval != 0 { return }
  for edit bee in bees { bee.marking.regain_nerve(born_daring(bee.id)) }
}

pub fn step_forest(edit forest: Forest, edit bees: List<Bee>) {
  // The weaker bees lose every patch that runs dry, and no bystander is changed.
  claim dry_patches.settles_dry_patches(old forest, forest, old bees, bees)
  claim bees.size == old bees.size
  claim every id, bee in old bees {
    dry_patches.spares_bystander(bee, bees[id], old forest, forest)
  }

  claim carrying.keeps_books(old forest, forest) and forest.ledger.crops == old forest.ledger.crops

  had = copy forest.ledger.flowers
  forest.step()
  for done, patch in forest.flowers.patches {
    invariant bees.size == old bees.size
    invariant every id, bee in old bees {
      dry_patches.spares_bystander(bee, bees[id], old forest, forest)
    }

    invariant every earlier in forest.flowers.patches[..done] {
      if dry_patches.has_run_dry(earlier, old forest.ledger, forest.ledger) {
        dry_patches.is_settled(earlier.at, old bees, bees)
      }
    }

    // Several may wilt together, but the crowd at one is untouched until it's settled.
    invariant every other in forest.flowers.patches {
      dry_patches.has_same_crowd(other.at, old bees, bees)
        or dry_patches.is_settled(other.at, old bees, bees)
    }

    if had[patch.id] > 0 and forest.ledger.flowers[patch.id] == 0 {
      proof dry_patches.same_crowd_same_strength(patch.at, old bees, bees)
      meetings.run_dry(patch, edit bees)
      prove dry_patches.is_settled(patch.at, old bees, bees)
      prove every other in forest.flowers.patches {
        if other.at == patch.at { dry_patches.is_settled(other.at, old bees, bees) }
      } by {
        dry_patches.same_place_same_strength(other.at, patch.at, old bees)
      }
    }
  }
}

pub fn step_bee(id: BeeId, edit forest: Forest, edit bees: List<Bee>) {
  proved require bees.size == bee_count and bees[id].id == id

  // The weaker bees lose every patch that runs dry, and no bystander is changed.
  claim dry_patches.settles_dry_patches(old forest, forest, old bees, bees)
  claim bees.size == old bees.size and bees[id].id == id
  claim every other, bee in old bees {
    other == id or dry_patches.spares_bystander(bee, bees[other], old forest, forest)
  }

  // She keeps the rules over the whole tick, even if she lost her patch earlier in it.
  claim every earlier: Bee {
    if dry_patches.is_left_alone_or_concedes(earlier, (old bees)[id]) {
      whole_tick.behaves(earlier, bees[id])
    }
  }

  claim carrying.keeps_books(old forest, forest)
  claim carrying.only_carries(id, old forest.ledger, forest.ledger)
  claim if carrying.sleeps_empty((old bees)[id], old forest.ledger) {
    carrying.sleeps_empty(bees[id], forest.ledger)
  }

  load = forest.ledger.crops[id]
  errands.step(edit bees[id], edit forest)
  if forest.ledger.crops[id] > load
      and bees[id].errand is :feeding(_)
      and bees[id].flowers is some(place)
      and forest.flowers.patch_at(place) is some(patch)
      and forest.ledger.flowers[patch.id] == 0 {
    proof dry_patches.same_crowd_same_strength(patch.at, old bees, bees)
    meetings.run_dry(patch, edit bees)
  }
}
