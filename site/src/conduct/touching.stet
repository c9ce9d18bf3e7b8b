// A spy can follow only marks that she has physically encountered. `errands.step` keeps to these,
// and bees/blindness.stet proves that no other mark steers her.
//
// The distances are README.md's, in grains, and on purpose not the constants that the code uses, so
// that a slip in one of those is noticed: 400 is a hop of 4 paces, and 1500 is her reach of 15.
import ../bees/bee { Bee }
import ../rules/scent { Scent }

pub spec fn does_not_jump(before: Bee, after: Bee) -> Bool {
  (was, now) = (before.flight.at, after.flight.at)
  (now.x - was.x).abs() <= 400 and (now.y - was.y).abs() <= 400
}

// A mark that she has taken up is really on a leaf, and within reach of where she was or now is.
pub spec fn touches_new_lead(before: Bee, after: Bee, scent: Scent) -> Bool {
  (was, now) = (before.flight, after.flight)
  if now.lead is some(mark) and now.lead != was.lead {
    scent.holds(mark) and (was.at.is_within(1500, mark.at) or now.at.is_within(1500, mark.at))
  }
}
