// Looks in the picture for what's drawn over the leaves: traces, perfume, doorsteps and robbers.
import math { tau }
import shading { Vec2, direction, sqrt, vec2 }
import test_tabs { TestColor }
import ./forest/forest { Forest }
import ./forest/ticks { seconds }
import ./forest/traces { Trace }
import ./helpers/tabs { canvas }
import ./helpers/visits { Visit, colony_in }
import ./world { World }

with test_tabs

fn circle(center: Vec2, radius: F32, count: Size, turn: F32 = 0) -> List<Vec2> {
  List.filled_by(count, k => center + direction(turn + F32(k) * tau / F32(count)) * radius)
}

fn colors_at(visit: Visit, places: [Vec2]) -> List<TestColor> {
  places.map(place => visit.color_at(place))
}

// A trace's lines are too fine for the whole canopy's picture.
fn zoomed_visit() -> Visit {
  var visit = Visit()
  visit.tab.press_in(canvas, "+")
  middle = visit.lens.point_over(visit.twin.forest.canopy.size / 2)
  visit.lens.pull(middle, middle, 2)
  visit.look()
  visit
}

// Waits until a trace is well in view and about this many ticks old, and looks at it.
fn catch_sight(edit visit: Visit, age: Int, is_wanted: fn(Trace, Forest) -> Bool) -> Trace {
  view = visit.lens.view()
  loop {
    found = visit.twin.forest.traces.first_where(trace => {
      inset = (trace.at - view.top_left).min(view.top_left + view.size - trace.at)
      age - 6 < trace.age <= age - 3
        and min(inset.x, inset.y) > 40
        and is_wanted(trace, visit.twin.forest)
    })

    if found is some(trace) {
      visit.look()
      return Trace { ..trace, age: trace.age + 3 }
    }

    visit.pass(50ms)
  }
}

// How far a trace has spread, as a share of its full radius. The tests give that in paces.
fn spread(trace: Trace) -> F32 { sqrt(F32(trace.age) / F32(trace.kind.lifetime)) }

// It's the median, so that a bee that flies over a few of the places doesn't count.
fn usual_change(was: [TestColor], now: [TestColor]) -> Int {
  List
    .filled_by(was.size, k => {
      (was[k].r - now[k].r).abs() + (was[k].g - now[k].g).abs() + (was[k].b - now[k].b).abs()
    })
    .sorted()[was.size / 2]
}

// A stolen mark has rings of its own, which might pass for the dab's.
fn is_plain_dab(dab: Trace, forest: Forest) -> Bool {
  forest.traces.count(other => (other.at - dab.at).length() < 20) == 1
    and forest.flowers.patches.all(patch => (patch.at - dab.at).length() > 80)
    and forest.scent.survey()
      .all(mark => mark.chain.size == 1 or (mark.at.place() - dab.at).length() > 25)
}

fn brightness(color: TestColor) -> Int { color.r + color.g + color.b }

test "a dab shows a fine ring" {
  set_time_limit(300s)
  var visit = zoomed_visit()
  dab = catch_sight(
    edit visit,
    18,
    (trace, forest) => trace.kind == :dab and is_plain_dab(trace, forest),
  )
  radius = spread(dab) * 12
  (inside, ring, outside) = (
    colors_at(visit, circle(dab.at, radius - 1.8, 16)),
    colors_at(visit, circle(dab.at, radius, 16)),
    colors_at(visit, circle(dab.at, radius + 1.8, 16)),
  )

  is_lit = List.filled_by(
    16,
    k => brightness(ring[k]) > max(brightness(inside[k]), brightness(outside[k])),
  )
  expect is_lit.count(lit => lit) >= 10
}

test "a wiped mark shows in its colony's color" {
  set_time_limit(300s)
  var visit = Visit()

  // No bee is near enough to fly over it before it's looked at.
  marks = visit.twin.forest.scent.survey()
    .filter(mark => visit.is_clear(mark.at.place()))
    .filter(mark => not visit.twin.bees.any(bee => bee.is_near(mark.at.place(), 50)))
  mark = marks.first() else panic("there are marks")
  place = mark.at.place()
  visit.drag(place - vec2(20, 0), place + vec2(20, 0))
  visit.pass(200ms)
  visit.look()
  expect visit.twin.forest.dampness.has(mark.leaf)
  expect visit.colors_near(place, 1.5).count(color => colony_in(color) == mark.colony) >= 7
}

test "a theft shows a ring in the spy's color" {
  set_time_limit(300s)
  var visit = zoomed_visit()
  theft = catch_sight(edit visit, 20, (trace, _) => trace.kind == :theft)
  ring = colors_at(visit, circle(theft.at, spread(theft) * 32, 16))
  expect ring.count(color => colony_in(color) == theft.colony) >= 12
}

test "a scuffle shows eight spokes" {
  set_time_limit(300s)
  var visit = zoomed_visit()

  // Petals are cream or pink, and only a Mandaçaia's blue spokes stand out from them all.
  scuffle =
    catch_sight(edit visit, 20, (trace, _) => trace.kind == :scuffle and trace.colony == :mandacaia)
  (radius, turn) = (spread(scuffle) * 20.4, -scuffle.at.x / 8)
  spokes = circle(scuffle.at, radius, 8, turn: turn)
  gaps = circle(scuffle.at, radius, 8, turn: turn + tau / 16)
  (lit, unlit) = (colors_at(visit, spokes), colors_at(visit, gaps))

  // It's among petals, which are as pale as it is, so it's known by what changes once it's over.
  visit.pass(500ms)
  visit.look()
  expect usual_change(lit, colors_at(visit, spokes))
    > usual_change(unlit, colors_at(visit, gaps)) + 100
}

// Whether no bee would find blossoms in six seconds, if they opened here.
fn stays_lonely(take world: World, place: Vec2) -> Bool {
  world.open_blossoms(place)
  for _ in 0..seconds(6) { world.step() }
  (world.forest.flowers.patch_at(place)?.lonely_for else 0) >= seconds(6)
}

test "perfume ripples round a patch that nobody has visited" {
  set_time_limit(300s)
  var visit = Visit()
  place = visit.empty_places().first_where(place => stays_lonely(visit.twin, place))
    else panic("the scouts can't be everywhere")
  around = circle(place, 70, 20) + circle(place, 80, 20) + circle(place, 90, 20)
  before = colors_at(visit, around)

  visit.tap(place)
  visit.twin.open_blossoms(place)
  visit.pass(6s)
  visit.look()
  expect (visit.twin.forest.flowers.patch_at(place)?.lonely_for else 0) > 300

  // Perfume is pink, so it reddens the leaves, and some far more than others.
  now = colors_at(visit, around)
  blush = List.filled_by(around.size, k => now[k].r - before[k].r).sorted()
  (trough, crest) = (blush[12], blush[52])
  expect trough > 5 and crest > trough + 15
}

test "each doorstep has a faint edge, 250 paces from its nest" {
  set_time_limit(300s)
  visit = Visit()
  for nest in visit.twin.forest.nests {
    // These are the middles of the dashes.
    ways = circle(vec2(0, 0), 1, 72).filter(way => visit.is_clear(nest.at + way * 250))
    edge = ways.map(way => visit.color_at(nest.at + way * 250))
    beyond = ways.map(way => visit.color_at(nest.at + way * 256))
    lift = List.filled_by(ways.size, k => brightness(edge[k]) - brightness(beyond[k])).sorted()
    expect ways.size >= 15 and 30 < lift[ways.size / 2] < 200
  }
}

test "a robber is black, with a streak of her colony's color behind her" {
  set_time_limit(300s)
  var visit = zoomed_visit()
  view = visit.lens.view()
  loop {
    found = visit.twin.bees.first_where(bee => {
      inset = (bee.place() - view.top_left).min(view.top_left + view.size - bee.place())
      bee.raid() is not none
        and min(inset.x, inset.y) > 50
        and visit.twin.bees.count(other => other.is_near(bee.place(), 45)) == 1
    })

    if found?.id is some(id) {
      visit.look()
      robber = visit.twin.bees[id]
      expect brightness(visit.color_at(robber.place() - robber.facing * 4)) < 200
      expect colony_in(visit.color_at(robber.place() - robber.facing * 13)) == robber.colony()
      return
    }

    visit.pass(250ms)
  }
}

test "a nest flashes as it's robbed, with a ring in the robber's color" {
  set_time_limit(300s)
  var visit = Visit()
  robbery = catch_sight(
    edit visit,
    8,
    (trace, forest) => trace.kind == :robbery
      and forest.traces.count(other => other.kind == :robbery) == 1,
  )
  expect visit.twin.forest.nests.any(
    nest => nest.at == robbery.at and nest.colony != robbery.colony
  )
  ring = colors_at(visit, circle(robbery.at, spread(robbery) * 108, 16))
  expect ring.count(color => colony_in(color) == robbery.colony) >= 12

  // Between the comb and the pots, a nest is dark.
  hollow = colors_at(visit, circle(robbery.at, 23, 16))
  expect hollow.count(color => brightness(color) > 300) >= 12
}
