import shading { vec2 }
import ../helpers/scenes { arapua_scout, jatai_scout, lay_trail, open_with_trail, tubuna_scout }
import ../rules/colony { BeeId, Colony }
import ../rules/marking { Leaves }
import ../rules/scent { Mark }
import ../rules/spot { Spot }
import ./errands

const jatai_patch = vec2(1000, 520)

// The forest itself is never stepped here, so its marks don't fade and its perfume doesn't spread.
fn forest_with_trail(daring: Leaves) -> Forest {
  var forest = Forest(1, 1.5)
  open_with_trail(edit forest, jatai_patch, jatai_scout, daring)
  forest
}

// Runs a bee until she has found the flowers or turned for home, and says which.
fn finds_flowers(edit bee: Bee, edit forest: Forest) -> Bool {
  while bee.errand is not :approaching(_) | :homing { errands.step(edit bee, edit forest) }
  bee.errand != :homing
}

// A scout who's on the far end of a colony's trail, and is about to tire.
fn scout_on_trail(id: BeeId, colony: Colony, forest: Forest) -> Bee {
  end = forest.scent.survey().filter(mark => mark.colony == colony).max_by(mark => mark.rank)
    else panic("there's no trail")
  Bee { ..Bee(id, end.at.place()), errand: :scouting(vec2(0, 0)), busy_for: sulk, patience: 1 }
}

test "a spy follows a spy, and the chain remembers them both" {
  var forest = forest_with_trail(15)
  var spy = scout_on_trail(arapua_scout, :jatai, forest)
  expect finds_flowers(edit spy, edit forest)
  lay_trail(edit spy, jatai_patch, edit forest)

  var second = scout_on_trail(tubuna_scout, :arapua, forest)
  expect finds_flowers(edit second, edit forest)
  expect second.chain == [:jatai, :arapua, :tubuna]
  expect forest.nests.map(nest => nest.tally.routes_stolen) == [0, 1, 1, 0]
}

test "a spy who's led back to her own colony's find has stolen no route" {
  var forest = forest_with_trail(15)
  var thief = scout_on_trail(arapua_scout, :jatai, forest)
  expect finds_flowers(edit thief, edit forest)
  lay_trail(edit thief, jatai_patch, edit forest)
  expect forest.nests.map(nest => nest.tally.routes_stolen) == [0, 1, 0, 0]
  expect forest.scent.survey().last()?.chain == [:jatai, :arapua]

  var finder = scout_on_trail(jatai_scout + 1, :arapua, forest)
  errands.step(edit finder, edit forest)
  expect finder.is_spying() and finds_flowers(edit finder, edit forest)
  lay_trail(edit finder, jatai_patch, edit forest)
  expect forest.nests.map(nest => nest.tally.routes_stolen) == [0, 1, 0, 0]
  expect forest.scent.survey().all(mark => mark.colony != :jatai or mark.chain == [:jatai])

  var third = scout_on_trail(tubuna_scout, :arapua, forest)
  expect finds_flowers(edit third, edit forest)
  expect forest.nests.map(nest => nest.tally.routes_stolen) == [0, 1, 1, 0]
}

test "a spy who smells other flowers on her way along a trail has stolen no route to them" {
  var forest = forest_with_trail(15)
  wayside = forest.scent.survey()[8].at.place()
  forest.open_blossoms(wayside)

  var spy = scout_on_trail(arapua_scout, :jatai, forest)
  expect finds_flowers(edit spy, edit forest) and spy.errand == :approaching(wayside)
  expect spy.chain == [:arapua] and forest.nest(:arapua).tally.routes_stolen == 0
}

test "a gap in a trail stops a spy" {
  var forest = forest_with_trail(15)
  for mark in copy forest.scent.survey() {
    if 6 <= mark.rank <= 9 { forest.scent.wipe(mark.leaf) }
  }

  var spy = scout_on_trail(arapua_scout, :jatai, forest)
  expect not finds_flowers(edit spy, edit forest)
}

test "a spy casts about, and crosses a gap of one leaf" {
  var forest = forest_with_trail(15), has_cast = false
  forest.scent.wipe(forest.scent.survey()[6].leaf)
  var spy = scout_on_trail(arapua_scout, :jatai, forest)
  while spy.errand is not :approaching(_) | :homing {
    errands.step(edit spy, edit forest)
    if spy.errand == :casting { has_cast = true }
  }

  expect has_cast and spy.errand == :approaching(jatai_patch)
}

fn mark_under(bee: Bee, colony: Colony, rank: Int = 5) -> Mark {
  onward = Spot.of(bee.place() + vec2(30, 0))
  Mark { colony, leaf: rank, at: bee.flight.at, onward, next_leaf: rank - 1, rank, chain: [colony] }
}

// Whether a Jataí recruit takes up a mark that she comes to in this tick of her search.
fn is_taken_up(colony: Colony, tick: Int) -> Bool {
  var forest = Forest(1, 1.5), bee = Bee(jatai_scout, vec2(700, 500))
  set_out_as_recruit(edit bee, vec2(1, 0), edit forest.dice)
  bee.busy_for = tick - 1
  forest.dab(mark_under(bee, colony))
  errands.step(edit bee, edit forest)
  bee.errand == :following
}

test "a recruit keeps to her own colony's marks for three seconds" {
  expect is_taken_up(:jatai, 1)
  expect not is_taken_up(:tubuna, 179)
  expect is_taken_up(:tubuna, 180)
}

test "a spy keeps to one colony's trail, and never doubles back along it" {
  var forest = Forest(1, 1.5), spy = Bee(arapua_scout, vec2(700, 500))
  first = mark_under(spy, :jatai)
  forest.dab(first)
  expect tracking.pick_up(edit spy, Interest {}, forest.scent)

  forest.dab(mark_under(spy, :tubuna, rank: 4))
  forest.dab(mark_under(spy, :jatai, rank: 6))
  errands.step(edit spy, edit forest)
  expect spy.flight.lead == first

  forest.dab(mark_under(spy, :jatai, rank: 4))
  errands.step(edit spy, edit forest)
  expect spy.flight.lead?.rank == 4
}

test "a spy who's circling takes up that colony's marks, but none that's nearer its nest" {
  var forest = Forest(1, 1.5), spy = Bee(arapua_scout, vec2(700, 500))
  forest.dab(mark_under(spy, :jatai))
  expect tracking.pick_up(edit spy, Interest {}, forest.scent)
  spy.begin(:casting)

  // The Jataí's nest is to the west, and her own to the east.
  (colony, east, is_taken) =
    each((Colony.jatai, 5, true), (Colony.jatai, -5, false), (Colony.tubuna, 5, false))
  at = Spot.of(spy.place() + vec2(F32(east), 0))
  forest.dab(Mark { ..mark_under(spy, colony, rank: each(2, 20)), at })
  errands.step(edit spy, edit forest)
  expect (spy.errand == :following) == is_taken
}

test "a spy doesn't go round for ever on marks that point to each other" {
  var forest = Forest(1, 1.5), spy = Bee { ..Bee(arapua_scout, vec2(700, 500)), is_recruit: true }
  [one, other, ..] = forest.canopy.perches_near(spy.place(), 14) else panic("leaves overlap here")
  for (from, to) in [(one, other), (other, one)] {
    (at, onward) = (Spot.of(from.at), Spot.of(to.at))
    forest.dab(Mark { ..mark_under(spy, :jatai), leaf: from.leaf, at, onward, next_leaf: to.leaf })
  }

  expect tracking.pick_up(edit spy, Interest {}, forest.scent)
  for _ in 0..seconds(6) { errands.step(edit spy, edit forest) }
  expect spy.errand == :homing
}

test "a route that comes back to a colony drops those who stole it since" {
  lead = Mark { ..mark_under(Bee(0, jatai_patch), :tubuna), chain: [:jatai, :arapua, :tubuna] }
  expect tracking.chain_after(lead, :arapua) == [:jatai, :arapua]
  expect tracking.chain_after(lead, :mandacaia) == [:jatai, :arapua, :tubuna, :mandacaia]
  expect tracking.chain_after(none, :arapua) == [:arapua]
}

test "a spy's theft is shown once, where she first touches the trail" {
  var forest = forest_with_trail(15)
  var spy = scout_on_trail(arapua_scout, :jatai, forest)
  start = spy.place()
  expect finds_flowers(edit spy, edit forest)
  thefts = forest.traces.filter(trace => trace.kind == :theft)
  expect thefts.size == 1 and thefts[0].colony == :arapua and (thefts[0].at - start).length() < 5
}

test "until a scout touches a mark, she flies just as she would if there were none" {
  var marked = forest_with_trail(20), bare = forest_with_trail(0)
  var touches = 0
  for _ in 0..30 {
    var bee = Bee(tubuna_scout, marked.nest(:tubuna).at)
    set_out_as_scout(edit bee, marked.canopy, edit marked.dice)
    var twin = copy bee
    bare.dice = marked.dice
    while bee.errand is :scouting(_) {
      expect bee == twin
      errands.step(edit bee, edit marked)
      errands.step(edit twin, edit bare)
    }

    if bee.flight.lead is some(mark) {
      expect (mark.at.place() - bee.place()).length() <= 15.01
      touches += 1
    }
  }

  expect touches >= 5
}

// How many of 100 recruits reach the flowers, and how many of 100 rival scouts are led there.
fn audience(daring: Leaves) -> (Int, Int) {
  var forest = forest_with_trail(daring)
  home = forest.nest(:jatai).at
  end = scout_on_trail(arapua_scout, :jatai, forest).place()
  for k in 0..100 {
    var recruit = Bee(k % 60, home), scout = Bee(arapua_scout + k % 60, forest.nest(:arapua).at)
    set_out_as_recruit(edit recruit, (end - home).normalize_or_zero(), edit forest.dice)
    set_out_as_scout(edit scout, forest.canopy, edit forest.dice)
    _ = finds_flowers(edit recruit, edit forest)
    _ = finds_flowers(edit scout, edit forest)
  }

  tally = forest.nest(:jatai).tally
  expect tally.recruits_arrived + tally.recruits_lost == 100
  (tally.recruits_arrived, forest.nest(:arapua).tally.routes_stolen)
}

test "a long trail brings more recruits than a short one, and more spies" {
  (long_recruits, long_spies) = audience(24)
  (short_recruits, short_spies) = audience(3)
  expect long_recruits > short_recruits * 2 and short_recruits > 0
  expect long_spies > short_spies * 2
}
