// When a trail begins, how long it's to be, and that she counts every leaf of it. `errands.step`
// keeps to these.
import ../bees/bee { Bee, Errand }
import ../forest/forest { Forest }
import ../rules/nectar { Ledger }
import ../rules/scent { Scent }

// A trail begins as she leaves flowers that she means to go back to, even if it will have no dabs.
pub fn has_begun_trail(before: Errand, after: Bee) -> Bool {
  before is :feeding(_) and after.errand is :laying(_, _) | :homing and after.flowers is not none
}

// However she comes to leave hungry, she's no bolder for it and lays no trail.
pub spec fn only_advertises_when_full(before: Bee, after: Bee, ledger: Ledger) -> Bool {
  if has_begun_trail(before.errand, after) or after.marking.daring > before.marking.daring {
    ledger.crops[before.id] >= before.colony().crop
  }
}

// With no patch in mind, her way home ends in the nest.
pub spec fn goes_quietly(before: Bee, after: Bee) -> Bool {
  if before.errand is :homing and before.flowers is none {
    after.errand is :homing | :resting and after.flowers is none
  }
}

// A trail's length is settled as it begins, by the order that stands then.
pub spec fn obeys(before: Bee, after: Bee, forest: Forest) -> Bool {
  opaque
  (was, now) = (before.marking, after.marking)
  if has_begun_trail(before.errand, after) {
    wanted = forest.nest(before.colony()).order else now.daring
    if was.ceiling is some(ceiling) {
      now.planned == min(wanted, min(now.daring, ceiling))
    } else {
      now.planned == wanted
    }
  } else {
    if before.errand is :laying(_, _) { now.planned == was.planned }
  }
}

// How many leaves she has added to her own count.
pub spec fn leaves_counted(before: Bee, after: Bee) -> Int {
  if has_begun_trail(before.errand, after) { 0 } else { after.marking.laid - before.marking.laid }
}

// How many of those she has counted as taking her scent.
pub spec fn marks_counted(before: Bee, after: Bee) -> Int {
  if has_begun_trail(before.errand, after) {
    0
  } else {
    after.marking.marked - before.marking.marked
  }
}

// The only mark that can be new is one of her own colony's, on the leaf that she has just counted.
pub spec fn marks_what_she_counts(before: Bee, after: Bee, was: Scent, now: Scent) -> Bool {
  if before.errand is :laying(perch, _) and leaves_counted(before, after) == 1 {
    now.differs_only_at(perch.leaf, before.colony(), was)
  } else {
    identical(now, was)
  }
}
