import shading { vec2 }
import ../helpers/scenes { arapua_scout, finish_trip, jatai_forager, jatai_scout }
import ../rules/colony { BeeId, Colony }
import ../rules/marking { Leaves, Marking }

const arapua_patch = vec2(400, 700)

// The forest itself is never stepped here, so these visitors stay, and no mark fades.
fn forest_visited_by(visitors: [Colony]) -> Forest {
  var forest = Forest(1, 1.5)
  forest.open_blossoms(arapua_patch)
  for colony in visitors { forest.flowers.add_visitor(arapua_patch, colony) }
  forest
}

// An Arapuá forager who's about to land on the blossoms.
fn forager(daring: Leaves, id: BeeId = arapua_scout) -> Bee {
  Bee {
    ..Bee(id, arapua_patch),
    marking: Marking(daring),
    errand: :approaching(arapua_patch),
    chain: [:arapua],
  }
}

// Returns false if she's still in the nest after twenty seconds.
fn sets_out(edit bee: Bee, edit forest: Forest) -> Bool {
  for _ in 0..seconds(20) {
    step(edit bee, edit forest)
    if bee.errand != :resting { return true }
  }

  false
}

fn marks_after_feeding(visitors: [Colony]) -> Int {
  var forest = forest_visited_by(visitors), bee = forager(10)
  finish_trip(edit bee, edit forest)
  forest.scent.survey().size
}

test "the trail that a forager lays depends on who she met at the flowers" {
  expect marks_after_feeding([:arapua]) == 12
  expect marks_after_feeding([:arapua, :arapua]) == 11
  expect marks_after_feeding([:arapua, :jatai]) == 7
}

test "a forager who's driven off lays half a trail, however good her company is next time" {
  var forest = forest_visited_by(List.filled(50, Colony.tubuna) + [:arapua]), bee = forager(10)
  while forest.nest(:arapua).tally.driven_off == 0 {
    bee = forager(10)
    finish_trip(edit bee, edit forest)
  }

  forest = forest_visited_by([:arapua, :arapua])
  bee.begin(:approaching(arapua_patch))
  finish_trip(edit bee, edit forest)
  expect forest.scent.survey().size == 5
}

test "a forager whose last trail was mostly on wet leaves shows no more marks after a defeat" {
  var forest = forest_visited_by([:arapua]), bee = forager(10)
  for k in 0..20 {
    x = arapua_patch.x + 90 + F32(k) * 30
    forest.wipe(vec2(x, 0), vec2(x, 1000))
  }

  finish_trip(edit bee, edit forest)
  last_trail = forest.scent.survey().size
  expect 0 < last_trail < 5

  meetings.lose_patch(edit bee, edit forest)
  finish_trip(edit bee, edit forest)
  forest = forest_visited_by([:arapua])
  bee.begin(:approaching(arapua_patch))
  finish_trip(edit bee, edit forest)
  expect forest.scent.survey().size <= last_trail
}

test "a hungry forager who's beaten to the last drop doesn't grow bolder, or advertise the patch" {
  var forest = forest_visited_by([:arapua]), bee = forager(10)
  while bee.busy_for < ticks_per_sip - 1 { step(edit bee, edit forest) }
  while forest.ledger.sip(0, 0) { forest.ledger.unload(0) }

  finish_trip(edit bee, edit forest)
  expect bee.marking.daring == 10
  expect forest.scent.survey().is_empty() and forest.nest(:arapua).calls.is_empty()
}

test "each mark points to the one before it, and only the first to the flowers" {
  var forest = forest_visited_by([:arapua]), bee = forager(10)
  finish_trip(edit bee, edit forest)
  marks = forest.scent.survey()
  expect marks[0].onward.place() == arapua_patch
  for k in 1..12 { expect marks[k].onward == marks[k - 1].at }
}

test "nestmates are told the way to where a trail stops, and not to the flowers" {
  var forest = forest_visited_by([:arapua]), bee = forager(10)
  finish_trip(edit bee, edit forest)
  nest = forest.nest(:arapua)
  to_end = (forest.scent.survey()[11].at.place() - nest.at).normalize_or_zero()
  expect (to_end - (arapua_patch - nest.at).normalize_or_zero()).length() > 0.01
  expect nest.calls.size == 2 and nest.calls.all(bearing => (bearing - to_end).length() < 0.001)
}

test "a nest keeps its latest six calls, and each recruit takes the newest" {
  var forest = Forest(1, 1.5)
  home = forest.nest(:jatai).at
  ways = [vec2(0, -1), vec2(1, 0), vec2(0, 1), vec2(-1, 0)]
  for k, way in ways {
    var bee = Bee {
      ..Bee(jatai_forager + k, home),
      errand: :homing,
      flowers: vec2(800, 600),
      trail_end: home + way * 120,
    }

    finish_trip(edit bee, edit forest)
  }

  // The ten scouts answer no calls. A recruit may be out by 0.4 radians, whose cosine is over 0.92.
  first_recruit = jatai_scout + 10
  for k, caller in [3, 3, 2, 2, 1, 1] {
    var recruit = Bee(first_recruit + k, home)
    expect sets_out(edit recruit, edit forest)
    expect recruit.errand is :answering(bearing) and bearing.dot(ways[caller]) > 0.92
  }

  var seventh = Bee(first_recruit + 6, home)
  expect not sets_out(edit seventh, edit forest)
}

test "most foragers go back to their own patch, and need no trail to find it" {
  var forest = forest_visited_by([:arapua, :jatai]), returns = 0
  for id in 70..90 {
    var bee = forager(0, id: id)
    finish_trip(edit bee, edit forest)
    if not sets_out(edit bee, edit forest) or bee.errand != :approaching(arapua_patch) { continue }
    while bee.errand is :approaching(_) { step(edit bee, edit forest) }
    expect bee.errand is :feeding(_) and bee.is_near(arapua_patch, 46)
    returns += 1
  }

  expect 10 < returns < 20 and forest.scent.survey().is_empty()
}

test "a colony's youngest bee only flies once its store is full" {
  var forest = forest_visited_by([])
  youngest = Bee { ..Bee(119, forest.nest(:arapua).at), flowers: arapua_patch }
  var bee = copy youngest
  expect not sets_out(edit bee, edit forest)

  while forest.ledger.sip(60, 0) { forest.ledger.unload(60) }
  bee = youngest
  expect sets_out(edit bee, edit forest)
}
