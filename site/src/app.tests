import shading { vec2 }
import test_tabs { open_tab }
import ./looking { Visit, colony_in, is_leaf, is_petal }

with test_tabs

test "a tap opens blossoms among the leaves" {
  set_time_limit(120s)
  var visit = Visit()
  treetops = visit.twin.forest.canopy.leaves.reversed()
    .filter(leaf => visit.twin.forest.canopy.confine(leaf.base, 250) == leaf.base)[..20]
  expect treetops.count(leaf => is_leaf(visit.color_at(leaf.base + leaf.span / 2))) >= 16

  place = vec2(600, 120)
  expect visit.colors_near(place, 12).count(is_petal) == 0

  visit.tap(place)
  visit.pass(1.5s)
  visit.look()
  expect visit.colors_near(place, 12).count(is_petal) >= 4
}

test "nests and bees are drawn where they are, in their colony's color" {
  set_time_limit(120s)
  var visit = Visit()
  for nest in visit.twin.forest.nests {
    expect visit.colors_near(nest.at + vec2(0, 40), 1.5)
      .any(color => colony_in(color) == nest.colony)
  }

  visit.pass(4s)
  visit.look()
  flying = visit.twin.bees.filter(bee => bee.errand is :scouting(_))
  seen = flying.count(bee => {
    visit.colors_near(bee.place() - bee.facing * 4, 2)
      .any(color => colony_in(color) == bee.colony())
  })

  expect flying.size >= 8 and seen * 10 >= flying.size * 8
}

test "a browser with no GPU is told so" {
  tab = open_tab("/")
  expect tab.is_visible("This page needs WebGPU.")
}

test "scent marks are drawn on their leaves, in their colony's color" {
  set_time_limit(120s)
  var visit = Visit()
  visit.pass(15s)
  visit.look()
  marks = visit.twin.forest.scent.survey().filter(mark => mark.rank > 2 and mark.strength > 300)
  seen = marks.count(mark => colony_in(visit.color_at(mark.at.place())) == mark.colony)
  expect marks.size >= 8 and seen * 10 >= marks.size * 8
}
