import shading { vec2 }
import ../forest/forest { Damp }
import ../helpers/scenes { finder, jatai_scout, lay_trail, open_with_trail }
import ../rules/marking { Leaves }

// A forest in which one Jataí has laid a trail, from flowers at `offset` from her nest.
fn forest_with_trail(daring: Leaves, offset: Vec2) -> Forest {
  var forest = Forest(1, 1.5)
  open_with_trail(edit forest, forest.nest(:jatai).at + offset, jatai_scout, daring)
  forest
}

test "a trail starts at the flowers, and stops short after as many leaves as she dares" {
  forest = forest_with_trail(8, vec2(800, 300))
  marks = forest.scent.survey()
  home = forest.nest(:jatai).at
  expect marks.map(mark => mark.rank) == [1, 2, 3, 4, 5, 6, 7, 8]
  expect marks[0].onward == Spot.of(home + vec2(800, 300))
  expect (marks[7].at.place() - home).length() > 500
  for k in 1..8 { expect marks[k].onward == marks[k - 1].at }
}

test "every mark is on its leaf" {
  forest = forest_with_trail(24, vec2(900, 500))
  marks = forest.scent.survey()
  expect marks.size == 24
  for mark in marks {
    expect (forest.canopy.leaves[mark.leaf].perch_near(mark.at.place()) - mark.at.place()).length()
      < 0.1
  }
}

test "a trail ends at the nest, however much more she would dare" {
  marks = forest_with_trail(24, vec2(200, 0)).scent.survey()
  expect 3 <= marks.size <= 7
}

test "a dab on a wet leaf counts toward her trail, though it leaves no mark" {
  dry = forest_with_trail(8, vec2(800, 300)).scent.survey()
  var forest = Forest(1, 1.5)
  forest.dampness[dry[2].leaf] = Damp { dries_in: 1 }
  flowers = forest.nest(:jatai).at + vec2(800, 300)
  var bee = finder(jatai_scout, flowers, 8)
  lay_trail(edit bee, flowers, edit forest)

  expect bee.marking.laid == 8
  expect forest.scent.survey() == dry.filter(mark => mark.rank != 3)
}

test "a forager who dares nothing leaves no trail" {
  marks = forest_with_trail(0, vec2(500, 0)).scent.survey()
  expect marks.is_empty()
}
