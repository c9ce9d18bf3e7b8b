// Losing a patch never makes a forager lengthen her next trail. `errands.step` keeps to these,
// whatever her errand, so none can get round the rule by replacing her Marking. defeat_proof.stet
// adds her steps up to the whole rule, and dry_patches.stet has the defeats that aren't fights.
import ../bees/bee { Bee, born_daring }
import ../bees/errands
import ../bees/meetings
import ../forest/forest { Forest }
import ../rules/marking { Marking, Meeting }
import ./trails { has_begun_trail, leaves_counted }

part defeat_proof

// She's shaken whenever she's seen to be driven off, and no other meeting would leave her warier.
pub spec fn feels_defeat(before: Bee, after: Bee) -> Bool {
  if after.errand is :tumbling and before.errand is not :tumbling {
    after.marking.is_shaken()
      and after.marking.daring <= before.marking.daring / 2
      and every instead: Meeting { after.marking.daring <= before.marking.after(instead).daring }
  }
}

// However she comes to leave a patch while it has nectar and she has room, it counts as a defeat.
pub spec fn only_leaves_hungry_if_beaten(before: Bee, after: Bee, forest: Forest) -> Bool {
  if before.errand is :feeding(_)
      and after.errand is not :feeding(_)
      and before.flowers is some(at)
      and forest.flowers.patch_at(at) is some(patch)
      and forest.ledger.flowers[patch.id] > 0
      and forest.ledger.crops[before.id] < before.colony().crop {
    after.marking.is_shaken()
  }
}

// Her count of leaves only starts again with a new trail, and only that can put a defeat behind
// her.
pub spec fn keeps_marking(before: Bee, after: Bee) -> Bool {
  (was, now) = (before.marking, after.marking)
  if has_begun_trail(before.errand, after) {
    now.laid == 0
      and now.marked == 0
      and if was.ceiling is some(ceiling) { now.planned <= min(was.daring, ceiling) }
  } else {
    was.laid <= now.laid <= was.laid + 1
      and was.marked <= now.marked <= was.marked + (now.laid - was.laid)
      and now.planned <= was.planned
      and if was.ceiling is some(ceiling) { is_held_to(ceiling, now) and now.daring <= was.daring }
  }
}

// She's shaken, and her ceiling is no higher than this.
spec fn is_held_to(most: Int, marking: Marking) -> Bool {
  marking.ceiling is some(ceiling) and ceiling <= most
}
