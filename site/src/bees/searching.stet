// How a bee finds flowers that she has never been to. A scout roams the whole canopy and will
// follow anyone's trail. A recruit knows roughly which way to go, and needs a trail for the rest.
import shading { Vec2, cos, direction }
import ../forest/canopy { Canopy }
import ../forest/dice { Dice }
import ../forest/forest { Forest }
import ../forest/nest { Nest }
import ../forest/ticks { seconds, to_seconds }
import ../rules/scent { Interest }
import ./bee { Bee }
import ./robbing
import ./tracking

const scout_patience = seconds(30)
const loyalty = seconds(3)

// How many radians a recruit's idea of the way may be out by.
const vagueness: F32 = 0.4

// After a dead end, a scout ignores marks for this long, or she'd only follow it again.
const sulk = seconds(2)

pub fn set_out_as_scout(edit bee: Bee, canopy: Canopy, edit dice: Dice) {
  (bee.patience, bee.is_recruit) = (scout_patience, false)
  bee.begin(:scouting(canopy.random_place(40, edit dice)))
}

pub fn set_out_as_recruit(edit bee: Bee, bearing: Vec2, edit dice: Dice) {
  (bee.patience, bee.is_recruit) = (seconds(5) + dice.below(seconds(9)), true)
  bee.begin(:answering(bearing.rotate(direction(dice.between(-vagueness, vagueness)))))
}

pub fn scout(edit bee: Bee, toward: Vec2, edit forest: Forest) {
  roam(edit bee, toward, forest.canopy, edit forest.dice)
  if notice_flowers(edit bee, edit forest) { return }
  if bee.busy_for > sulk and tracking.pick_up(edit bee, Interest {}, forest.scent) {
    robbing.notice_doorstep(edit bee, forest.nests)
    return
  }

  if bee.patience <= 0 { give_up(edit bee, edit forest.nest(bee.colony())) }
}

fn roam(edit bee: Bee, toward: Vec2, canopy: Canopy, edit dice: Dice) {
  bee.fly_to(toward, weave: 0.8)
  bee.patience -= 1
  if bee.is_near(toward, 40) { bee.errand = :scouting(canopy.random_place(40, edit dice)) }
}

// She sweeps from side to side, so as to cross the trail. If that takes too long, anyone's will do.
pub fn answer(edit bee: Bee, bearing: Vec2, edit forest: Forest) {
  sweep = cos(to_seconds(bee.busy_for) * bee.tempo() / 2) * 1.1 * bee.handedness()
  ahead = bee.place() + bearing.rotate(direction(sweep)) * 40
  bee.fly_to(ahead)
  bee.patience -= 1
  if notice_flowers(edit bee, edit forest) { return }

  colony = if bee.busy_for < loyalty { some(bee.colony()) } else { none }
  if tracking.pick_up(edit bee, Interest { colony }, forest.scent) { return }
  if bee.patience <= 0 or forest.canopy.confine(ahead, 0) != ahead {
    give_up(edit bee, edit forest.nest(bee.colony()))
  }
}

pub fn follow(edit bee: Bee, edit forest: Forest) {
  if not notice_flowers(edit bee, edit forest) {
    tracking.follow(edit bee, forest.scent, forest.canopy)
  }
}

pub fn cast(edit bee: Bee, edit forest: Forest) {
  if notice_flowers(edit bee, edit forest) or tracking.cast(edit bee, forest.scent, forest.nests) {
    return
  }

  if bee.is_recruit {
    give_up(edit bee, edit forest.nest(bee.colony()))
  } else {
    bee.begin(:scouting(forest.canopy.random_place(40, edit forest.dice)))
  }
}

fn notice_flowers(edit bee: Bee, edit forest: Forest) -> Bool {
  patch = forest.flowers.smelled_from(bee.place()) else return false
  head_for(edit bee, patch.at, edit forest.nest(bee.colony()))
  true
}

fn head_for(edit bee: Bee, flowers: Vec2, edit nest: Nest) {
  if bee.is_recruit { nest.tally.recruits_arrived += 1 }

  bee.chain = tracking.chain_after(tracking.lead_to(flowers, bee), bee.colony())
  if bee.is_spying() and bee.chain.size > 1 { nest.tally.routes_stolen += 1 }
  bee.begin(:approaching(flowers))
}

fn give_up(edit bee: Bee, edit nest: Nest) {
  if bee.is_recruit { nest.tally.recruits_lost += 1 }
  bee.begin(:homing)
}
