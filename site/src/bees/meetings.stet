// Who a forager meets at the flowers, and whether she can keep her place there.
import shading { direction }
import ../conduct/dry_patches
import ../forest/dice { Dice }
import ../forest/flowers { Patch }
import ../forest/forest { Forest }
import ../forest/nest { Nest }
import ../forest/ticks { seconds, tick_seconds }
import ../rules/colony { Colony }
import ../rules/marking { Meeting }
import ../rules/nectar { Ledger }
import ./bee { Bee }

// A bee who's hopelessly outnumbered is driven off at this rate, in chances a second.
const ferocity: F32 = 0.55
const tumbling_time = seconds(1)

// She brushes against one of the patch's other visitors as she leaves. A stranger stands out, and
// is twice as likely to be noticed.
pub fn company(colony: Colony, patch: Patch, edit dice: Dice) -> Meeting {
  friends = max(patch.visitors[Int(colony)] - 1, 0)
  rivals = (patch.visitors.sum() - patch.visitors[Int(colony)]) * 2
  if friends + rivals == 0 { return :nobody }
  if dice.below(friends + rivals) < friends { :friends } else { :rivals }
}

// The chance that a feeding bee is driven off in this tick. It's nothing unless some other colony
// is stronger there than hers.
pub fn peril(colony: Colony, patch: Patch) -> F32 {
  holder = patch.holder() else return 0
  (1 - F32(patch.force(colony)) / F32(patch.force(holder))) * ferocity * tick_seconds
}

// She spills her load, forgets the patch and leaves no trail to it.
pub fn lose_patch(edit bee: Bee, edit forest: Forest) {
  claim bee.marking.is_shaken() and bee.marking.daring <= old bee.marking.daring
  claim bee.marking.laid == old bee.marking.laid

  forest.show(:scuffle, bee.place(), bee.colony())
  drive_off(edit bee, edit forest.nest(bee.colony()), edit forest.ledger, edit forest.dice)
}

// This is apart from `lose_patch` so that blindness.stet's proof needn't look inside it.
fn drive_off(edit bee: Bee, edit nest: Nest, edit ledger: Ledger, edit dice: Dice) {
  bee.marking.meet(:defeat)
  bee.flowers = none
  ledger.spill(bee.id)
  nest.tally.driven_off += 1
  bee.velocity = direction(dice.angle()) * 230
  bee.begin(:tumbling)
}

// The patch's last drop has just gone, so all but the strongest there have lost it. Its visitors
// are counted again, since some may have come or gone earlier in this tick.
pub fn run_dry(patch: Patch, edit bees: List<Bee>) {
  claim bees.size == old bees.size
  claim every id, before in old bees {
    dry_patches.is_left_alone_or_concedes(before, bees[id])
      and if dry_patches.is_outmatched(before, patch.at, old bees) {
        dry_patches.has_conceded(before, bees[id])
      } else {
        identical(bees[id], before)
      }
  }

  var last = copy patch
  for k, colony in Colony.all {
    last.visitors[k] = bees.count(bee => bee.colony() == colony and bee.is_feeding_at(patch.at))
  }

  prove every colony: Colony {
    last.force(colony) == dry_patches.strength(colony, patch.at, bees)
  }

  for at, edit bee in bees {
    invariant every id, before in old bees {
      dry_patches.is_left_alone_or_concedes(before, bees[id])
        and if id < at and dry_patches.is_outmatched(before, patch.at, old bees) {
          dry_patches.has_conceded(before, bees[id])
        } else {
          identical(bees[id], before)
        }
    }

    if bee.is_feeding_at(patch.at) and last.is_outmatched(bee.colony()) { concede(edit bee) }
  }
}

// There's nothing left to fight over, so she keeps her load. She forgets the patch, and leaves no
// trail to it.
pub fn concede(edit bee: Bee) {
  bee.marking.meet(:defeat)
  bee.flowers = none
  bee.begin(:homing)
}

pub fn tumble(edit bee: Bee) {
  bee.steer(bee.velocity * 0.75)
  bee.facing = direction(F32(bee.busy_for) * 0.3)
  if bee.busy_for > tumbling_time { bee.begin(:homing) }
}
