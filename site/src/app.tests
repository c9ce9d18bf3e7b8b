import shading { direction, vec2 }
import test_tabs { becomes_true, css, open_tab, wait }
import ./draw/rain
import ./forest/flowers { Patch }
import ./forest/nest { Tally }
import ./helpers/tabs { canvas, open_window, size_of_canvas }
import ./helpers/visits { Visit, colony_in, is_leaf, is_petal }
import ./page/dossier { Dossier }
import ./page/stakeout { Stakeout }
import ./page/viewing { Viewing }
import ./report { Report }
import ./rules/colony { Colony }

with test_tabs

// A few may be hidden under other bees.
fn expect_bees_in_place(visit: Visit) {
  flying = visit.twin.bees.filter(
    bee => bee.errand is :scouting(_) | :answering(_) | :approaching(_)
      and visit.twin.forest.canopy.confine(bee.place(), 20) == bee.place()
  )
  seen = flying.count(bee => {
    visit.colors_near(bee.place() - bee.facing * 4, 2)
      .any(color => colony_in(color) == bee.colony())
  })

  expect flying.size >= 8 and seen * 10 >= flying.size * 8
}

test "a tap opens blossoms among the leaves" {
  set_time_limit(300s)
  var visit = Visit()
  treetops = visit.twin.forest.canopy.leaves.reversed()
    .filter(leaf => visit.twin.forest.canopy.confine(leaf.base, 250) == leaf.base)[..20]
  expect treetops.count(leaf => is_leaf(visit.color_at(leaf.base + leaf.span / 2))) >= 16

  place = visit.emptiest_place()
  expect visit.colors_near(place, 12).count(is_petal) == 0

  visit.tap(place)
  visit.pass(1.5s)
  visit.look()
  expect visit.colors_near(place, 12).count(is_petal) >= 4
}

test "a tap shows its blossoms even while the world is paused" {
  set_time_limit(300s)
  visit = Visit()
  visit.tab.click("Pause")
  place = visit.emptiest_place()
  visit.tap(place)
  visit.look_while_paused()

  patch = Patch { id: 5, at: place }
  shown = List.filled_by(11, k => visit.colors_near(patch.floret(k), 2.5).any(is_petal))
  expect shown.count(is_shown => is_shown) >= 6
}

test "nests and bees are drawn where they are, in their colony's color" {
  set_time_limit(300s)
  var visit = Visit()
  for nest in visit.twin.forest.nests {
    expect visit.colors_near(nest.at + vec2(0, 40), 1.5)
      .any(color => colony_in(color) == nest.colony)
  }

  visit.pass(1s)
  visit.look()
  expect_bees_in_place(visit)
}

test "a browser with no GPU is told so" {
  tab = open_tab("/")
  expect tab.is_visible("This page needs WebGPU.")
}

test "scent marks are drawn on their leaves, in their colony's color" {
  set_time_limit(300s)
  visit = Visit()
  marks = visit.twin.forest.scent.survey().filter(mark => mark.rank > 2 and mark.strength > 300)
  seen = marks.count(mark => colony_in(visit.color_at(mark.at.place())) == mark.colony)
  expect marks.size >= 8 and seen * 10 >= marks.size * 8
}

test "a drag wipes the marks off the leaves that it crosses, and leaves them wet" {
  set_time_limit(300s)
  var visit = Visit()
  before = copy visit.twin.forest.scent.survey()
  bare = vec2(100, 550)
  dry = visit.colors_near(bare, 8).sum(color => color.b)

  for y in [300, 550, 800] { visit.drag(vec2(80, F32(y)), vec2(1100, F32(y))) }
  visit.pass(1.2s)
  visit.look()
  wiped = before.filter(
    mark => visit.twin.forest.dampness.has(mark.leaf) and visit.is_clear(mark.at.place())
  )
  expect wiped.size >= 5 and wiped.all(mark => colony_in(visit.color_at(mark.at.place())) is none)
  expect visit.colors_near(bare, 8).sum(color => color.b) > dry + 100
}

test "a patch's ring shows who holds it, and a spy leaves a track in her own color" {
  set_time_limit(300s)
  visit = Visit()
  held = visit.twin.forest.flowers.patches.filter(
    patch => patch.presence.sum() > 1 and visit.twin.forest.ledger.flowers[patch.id] > 1000
  )
  expect held.size >= 2
  for patch in held {
    strongest = Colony.all.max_by(colony => patch.presence[Int(colony)])
    ring = List.filled_by(24, k => visit.color_at(patch.at + direction(F32(k) * 0.262) * 63))
    expect ring.count(color => colony_in(color) == strongest) >= 2
  }

  prints =
    visit.twin.forest.traces.filter(trace => trace.kind == :footprint and 30 < trace.age < 150)
  seen = prints.count(
    trace => visit.colors_near(trace.at, 0.8).any(color => colony_in(color) == trace.colony)
  )
  expect prints.size >= 10 and seen * 2 >= prints.size
}

test "the notebook and the field notes show the world's own figures" {
  set_time_limit(300s)
  visit = Visit()
  report = Report.of(Viewing(size_of_canvas(visit.tab)).world)
  (tab, nectar) = (visit.tab, report.nectar)
  expect tab.texts(css(".colonies .name")) == ["Jataí", "Arapuá", "Tubuna", "Mandaçaia"]
  expect tab.texts(css(".length")) == report.colonies.map(row => "{row.daring} leaves")
  expect tab.count(css(".tubuna .lit")) == report.colonies[2].daring
  expect tab.texts(css(".census")) == report.colonies.map(
    row => "{row.flying} flying · {row.spying} spying · {row.store} drops stored"
  )
  expect report.chain.size >= 2
    and tab.texts(css(".chain .name")) == report.chain.map(colony => Text(colony.title))
  expect tab.texts(css(".nectar dd"))
    == [nectar.in_flowers, nectar.in_bees, nectar.in_nests, nectar.spent].map(n => n.with_commas())
  expect tab.is_visible("That's all {nectar.secreted.with_commas()} drops that have ever bloomed.")

  tab.click("Field notes")
  for k, row in report.colonies {
    Tally { recruits_arrived, recruits_lost, routes_stolen, driven_off } = row.tally
    figures = [row.daring, recruits_arrived, recruits_lost, routes_stolen, driven_off]
    expect tab.texts(css("tbody td.numeric"))[k * 5..][..5] == figures.map(figure => "{figure}")
  }
}

test "Pause holds the picture still, and Dim darkens the leaves but not the bees" {
  set_time_limit(300s)
  var visit = Visit()
  visit.tab.click("Pause")
  expect visit.tab.attribute("Pause", "aria-pressed") == "true"
  bright = visit.colors_near(visit.emptiest_place(), 30).sum(color => color.g)

  visit.tab.press("d")
  wait(1.5s)
  visit.look_while_paused()
  expect visit.colors_near(visit.emptiest_place(), 30).sum(color => color.g) < bright * 2 / 3
  expect_bees_in_place(visit)
}

test "the guide opens by its key, lists the keys, and closes" {
  tab = open_tab("/")
  tab.press("?")
  expect tab.is_visible("Reading the canopy")
    and tab.has_text(css("dl.shortcuts"), "Dim the leaves")
  for words in ["press + and -", "from 0 to 24 leaves", "A nest's doorstep", "A robber"] {
    expect tab.has_text(css("dialog"), words)
  }

  expect tab.has_text(css("dialog"), "Fear wears off: every ten seconds")
  tab.click("Back to the bees")
  expect not tab.is_visible("Reading the canopy")
}

test "on a phone, the field notes open at their top" {
  tab = open_window(390, 664)
  tab.click("Field notes")
  expect tab.bounding_box(css("dialog h2")).y >= 0
}

test "every dialog opens with its heading in sight, whatever the window" {
  set_time_limit(300s)
  (width, height) = each((320, 480), (664, 320), (1280, 720))
  tab = open_window(width, height)

  var dialogs = 0
  for key in "abcdefghijklmnopqrstuvwxyz?".chars {
    tab.press("{key}")
    if tab.count(css("dialog")) == 0 { continue }
    heading = tab.bounding_box(css("dialog h2:first-of-type"))
    expect 0 <= heading.y <= F64(height) - heading.height
    tab.press("escape")
    dialogs += 1
  }

  expect dialogs == 2
}

test "the world is drawn again after the GPU is lost" {
  set_time_limit(300s)
  var visit = Visit()
  visit.tab.click("Pause")
  visit.tab.lose_gpu(missing_for: 1s)
  visit.tab.set_frame_rate(2)
  visit.tab.set_gpu_drawing(true)
  wait(3s)
  expect_bees_in_place(visit)
}

test "following a spy names her, tells her story and circles her" {
  set_time_limit(300s)
  var visit = Visit()
  while Stakeout.waiting.updated(visit.twin) == :waiting { visit.pass(500ms) }
  visit.tab.click("Pause")
  visit.tab.click("Follow a spy")
  visit.tab.set_frame_rate(10)
  wait(5s)

  // The leaves were painted anew while nothing was being drawn, so only the bees are looked at.
  visit.tab.set_gpu_drawing(true)
  wait(100ms)
  stakeout = Stakeout.waiting.updated(visit.twin)
  dossier = Dossier.of(stakeout, visit.twin) else panic("there's a spy")
  role = if dossier.is_robber { "robber" } else { "spy" }
  expect visit.tab.texts(css(".caption"))
    == ["{dossier.colony?.title else ""} {role}. {dossier.story}"]

  spy = stakeout.place(visit.twin) else panic("there's a spy")
  visit.lens.glide(spy, 2.6, 1)
  circle = List.filled_by(20, k => visit.color_at(spy + direction(F32(k) * 0.31) * 15))
  expect circle.count(color => min(color.r, min(color.g, color.b)) > 170) >= 4
}

test "following a spy comes to ride along with a robber, and calls her one" {
  set_time_limit(300s)
  tab = Visit().tab
  tab.set_frame_rate(10)
  tab.click("Follow a spy")
  tab.click("Hurry")
  expect becomes_true(2m, () => tab.has_text(css(".caption"), " robber. She's flying home with"))
}

test "rain falls in streaks, turns the leaves blue and takes the trails away" {
  set_time_limit(300s)
  var visit = Visit()
  marks = copy visit.twin.forest.scent.survey()
  sunlit = visit.colors_near(visit.twin.forest.canopy.size / 2, 300).count(is_leaf)

  visit.tab.click("Call the rain")
  visit.twin.call_rain()
  visit.pass(5s)
  visit.look()
  washed = marks.filter(mark => mark.leaf % 420 < 200 and visit.is_clear(mark.at.place()))
  expect washed.size >= 5
    and washed.all(mark => colony_in(visit.color_at(mark.at.place())) != mark.colony)
  expect visit.colors_near(visit.twin.forest.canopy.size / 2, 300).count(is_leaf) < sunlit

  stage = Viewing { world: visit.twin, lens: visit.lens }.stage(560)
  drops = rain.streaks(stage)
    .filter(drop => drop.brightness > 0.5)
    .map(drop => drop.from.mix(drop.to, 0.7))
    .filter(place => visit.is_clear(place))
  expect drops.size >= 20 and drops.count(place => visit.color_at(place).r > 60) * 2 > drops.size
}

test "zoomed in, each mark is in its place, and ringed by the colony that its route was stolen from" {
  set_time_limit(300s)
  var visit = Visit()
  visit.tab.press_in(canvas, "+")
  middle = visit.lens.point_over(visit.twin.forest.canopy.size / 2)
  visit.lens.pull(middle, middle, 2)
  visit.look()
  marks = visit.twin.forest.scent.survey()
    .filter(mark => mark.strength > 300 and visit.is_clear(mark.at.place()))
  expect marks.size >= 5
  expect marks.all(mark => colony_in(visit.color_at(mark.at.place())) == mark.colony)

  stolen = marks.filter(mark => mark.chain.size >= 2)
  expect stolen.size >= 3
  for mark in stolen {
    outward = List.filled_by(8, k => visit.color_at(mark.at.place() + vec2(0, 4.5 + F32(k) * 0.5)))
    expect outward.any(color => colony_in(color) == mark.chain[mark.chain.size - 2])
  }
}

test "a nest's pots fill with its store, and a drained floret withers" {
  set_time_limit(300s)
  var visit = Visit()
  visit.tab.click("Hurry")
  visit.tab.set_frame_rate(20)
  wait(10s)
  visit.tab.click("Pause")
  for _ in 0..40 * 60 { visit.twin.step() }
  visit.look_while_paused()

  forest = visit.twin.forest
  richest = forest.nests.max_by(nest => forest.ledger.store(nest.colony)) else panic("no nests")
  expect 300 < forest.ledger.store(richest.colony) < 1100
  (second_pot, last_pot) =
    (richest.at + direction(-0.9) * 30.5, richest.at + direction(-1.8) * 30.5)
  expect visit.color_at(second_pot).r > 150 and visit.color_at(last_pot).r < 90

  poorest = forest.flowers.patches.min_by(patch => patch.fullness) else panic("no flowers")
  expect poorest.fullness < 0.7
  expect List.filled_by(3, k => visit.colors_near(poorest.floret(10 - k), 3).count(is_petal)).sum()
    < 6
}

test "the chart ends at each colony's daring" {
  tab = open_tab("/")
  wait(50ms)
  ends = Colony.all.map(
    colony => tab.attribute(css("polyline.{colony.name}"), "points")?.cut_last(',').1?.to_float()
  )
  history = Viewing(size_of_canvas(tab)).world.history
  for k, daring in history[history.size - 1] {
    expect ((ends[k] else 0) - (24 - F64(daring))).abs() < 0.06
  }
}

test "a finger's tap and the B key open blossoms, but a pinch and a right click don't" {
  tab = open_tab("/")
  wait(50ms)
  tab.click("Pause")
  tab.finger_down(canvas, 200, 200)
  tab.finger_down(canvas, 260, 200, finger: 2)
  tab.finger_move(canvas, 400, 200, finger: 2)
  tab.finger_up(finger: 2)
  tab.finger_up()
  tab.right_click(canvas)
  wait(500ms)
  expect tab.is_visible("That's all 9,000 drops that have ever bloomed.")

  tab.finger_down(canvas, 30, 30)
  tab.finger_up()
  wait(500ms)
  expect tab.is_visible("That's all 10,800 drops that have ever bloomed.")

  tab.press("b")
  wait(500ms)
  expect not tab.is_visible("That's all 10,800 drops that have ever bloomed.")
}
