// A forager's day: she leaves the nest, finds flowers, feeds and goes home.
import shading { Vec2 }
import ../forest/flowers { Patch, florets_per_patch, patch_radius }
import ../forest/forest { Forest }
import ../forest/nest { workforce }
import ../forest/ticks { seconds }
import ../rules/marking { Meeting }
import ./bee { Bee }
import ./laying

const scout_patience = seconds(30)
const ticks_per_sip = 36

// After each trip, there's this chance that a forager leaves her patch to others.
const retirement: F32 = 0.2

pub fn step(edit bee: Bee, edit forest: Forest) {
  bee.busy_for += 1
  match bee.errand {
    :resting => rest(edit bee, edit forest)
    :scouting(toward) => scout(edit bee, toward, edit forest)
    :approaching(flowers) => approach(edit bee, flowers, edit forest)
    :feeding(floret) => feed(edit bee, floret, edit forest)
    :laying(perch, from) => laying.step(edit bee, perch, from, edit forest)
    :homing => go_home(edit bee, edit forest)
  }
}

fn rest(edit bee: Bee, edit forest: Forest) {
  // Each bee stirs about once a second, so they leave in a trickle.
  if bee.busy_for < seconds(1) or not forest.dice.chance(0.02) { return }
  if bee.seniority() >= workforce(bee.colony(), forest.ledger) {
    bee.flowers = none
  } else if bee.flowers is some(flowers) {
    bee.begin(:approaching(flowers))
  } else if bee.seniority() < bee.colony().scouts {
    bee.patience = scout_patience
    bee.begin(:scouting(forest.random_place(40)))
  }
}

fn scout(edit bee: Bee, toward: Vec2, edit forest: Forest) {
  bee.fly_to(toward, weave: 0.8)
  if bee.is_near(toward, 40) { bee.errand = :scouting(forest.random_place(40)) }
  search(edit bee, edit forest)
}

// Whatever else a searching bee is doing, she notices flowers, and she tires.
fn search(edit bee: Bee, edit forest: Forest) {
  bee.patience -= 1
  if forest.flowers.smelled_from(bee.place()) is some(patch) {
    bee.chain = [bee.colony()]
    bee.begin(:approaching(patch.at))
  } else if bee.patience <= 0 {
    bee.begin(:homing)
  }
}

fn approach(edit bee: Bee, flowers: Vec2, edit forest: Forest) {
  bee.fly_to(flowers)
  if bee.is_near(flowers, patch_radius) {
    bee.flowers = flowers
    bee.begin(:feeding(forest.dice.below(florets_per_patch)))
  }
}

fn feed(edit bee: Bee, floret: Int, edit forest: Forest) {
  patch = patch_of(bee, forest) else {
    bee.flowers = none
    bee.begin(:homing)
    return
  }

  bee.fly_to(patch.floret(floret))
  if bee.busy_for % ticks_per_sip != 0 { return }
  if not forest.ledger.sip(bee.id, patch.id) {
    bee.marking.meet(company(bee, patch))
    laying.begin(edit bee, patch.at, forest)
  } else if forest.dice.chance(0.3) {
    bee.errand = :feeding(forest.dice.below(florets_per_patch))
  }
}

// She's one of the patch's visitors herself.
fn company(bee: Bee, patch: Patch) -> Meeting {
  own = patch.visitors[Int(bee.colony())]
  if patch.visitors.sum() > own { :rivals } else if own > 1 { :friends } else { :nobody }
}

// The patch that she remembers, unless it has run dry.
fn patch_of(bee: Bee, forest: Forest) -> Patch? { forest.flowers.patch_at(try bee.flowers) }

fn go_home(edit bee: Bee, edit forest: Forest) {
  home = forest.nest(bee.colony()).at
  bee.fly_to(home)
  if not bee.is_near(home, 5) { return }

  forest.ledger.unload(bee.id)
  if forest.dice.chance(retirement) { bee.flowers = none }
  bee.begin(:resting)
}
