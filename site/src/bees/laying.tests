import shading { vec2 }
import ../forest/forest { Damp }
import ../rules/marking { Leaves, Marking }

// The marks that one Jataí forager leaves on her way home from flowers at `offset` from her nest.
fn trail(daring: Leaves, offset: Vec2) -> (Forest, List<Mark>) {
  var forest = Forest(1, 1.5)
  flowers = forest.nest(:jatai).at + offset
  var bee = Bee { ..Bee(0, flowers), marking: Marking(daring), chain: [:jatai] }
  begin(edit bee, flowers, forest)
  while bee.errand is :laying(perch, from) { step(edit bee, perch, from, edit forest) }

  marks = copy forest.scent.survey()
  (forest, marks)
}

test "a trail starts at the flowers, and stops short after as many leaves as she dares" {
  (forest, marks) = trail(8, vec2(800, 300))
  home = forest.nest(:jatai).at
  expect marks.map(mark => mark.rank) == [1, 2, 3, 4, 5, 6, 7, 8]
  expect marks[0].onward == Spot.of(home + vec2(800, 300))
  expect (marks[7].at.place() - home).length() > 500
  for k in 1..8 { expect marks[k].onward == marks[k - 1].at }
}

test "every mark is on its leaf" {
  (forest, marks) = trail(24, vec2(900, 500))
  expect marks.size == 24
  for mark in marks {
    expect (forest.canopy.leaves[mark.leaf].perch_near(mark.at.place()) - mark.at.place()).length()
      < 0.1
  }
}

test "a trail ends at the nest, however much more she would dare" {
  (_, marks) = trail(24, vec2(200, 0))
  expect 3 <= marks.size <= 7
}

test "a dab on a wet leaf counts toward her trail, though it leaves no mark" {
  (_, dry) = trail(8, vec2(800, 300))
  var forest = Forest(1, 1.5)
  forest.dampness[dry[2].leaf] = Damp { dries_in: 1 }
  flowers = forest.nest(:jatai).at + vec2(800, 300)
  var bee = Bee { ..Bee(0, flowers), marking: Marking(8), chain: [:jatai] }
  begin(edit bee, flowers, forest)
  while bee.errand is :laying(perch, from) { step(edit bee, perch, from, edit forest) }

  expect bee.marking.laid == 8
  expect forest.scent.survey() == dry.filter(mark => mark.rank != 3)
}

test "a forager who dares nothing leaves no trail" {
  (_, marks) = trail(0, vec2(500, 0))
  expect marks.is_empty()
}
