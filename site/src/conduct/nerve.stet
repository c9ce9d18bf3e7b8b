// What time does to a bee's daring, and where else it may change. `turns.wear_off_fear` keeps to
// the first of these, and `errands.step` to the second.
import ../bees/bee { Bee, born_daring }

// What time alone makes of her, as the tick after this many begins. 600 ticks are README.md's
// ten seconds, and on purpose not the constant that the code uses.
pub spec fn after_time(bee: Bee, ticks: Int) -> Bee {
  if (ticks + 1) % 600 == 0 {
    Bee { ..bee, marking: bee.marking.after_regaining_nerve(born_daring(bee.id)) }
  } else {
    bee
  }
}

// Her daring is only changed at the flowers or on her way home. She may land and lose a dry patch
// in the same tick.
pub spec fn keeps_daring(before: Bee, after: Bee) -> Bool {
  if before.errand is not :approaching(_) | :feeding(_) | :homing {
    after.marking.daring == before.marking.daring and after.errand is not :feeding(_)
  }
}
