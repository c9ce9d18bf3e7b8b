// How a bee follows trails that run together, break or outlast their flowers.
import shading { Vec2, vec2 }
import ./bees/bee { Bee }
import ./bees/errands
import ./bees/laying
import ./bees/tracking
import ./forest/forest { Forest }
import ./forest/ticks { seconds }
import ./page/stakeout { Stakeout }
import ./rules/colony { bee_count }
import ./rules/marking { Leaves, Marking }
import ./rules/scent { Interest, Mark, Scent }
import ./world { staged_world }

// A Mandaçaia opens blossoms here and lays a trail from them. The forest itself is never stepped,
// so no mark fades and no perfume spreads.
fn lay_trail(edit forest: Forest, flowers: Vec2, length: Leaves) {
  forest.open_blossoms(flowers)
  var bee = Bee { ..Bee(180, flowers), marking: Marking(length), chain: [:mandacaia], flowers }
  laying.begin(edit bee, flowers, forest)
  while bee.errand is :laying(_, _) { errands.step(edit bee, edit forest) }
}

// An Arapuá recruit who has just taken up this mark, and will go home if she loses the trail.
fn spy_on(mark: Mark) -> Bee {
  var spy = Bee { ..Bee(110, mark.at.place()), is_recruit: true }, scent = Scent()
  scent.dab(mark)
  expect tracking.pick_up(edit spy, Interest {}, scent)
  spy
}

fn caption_of(spy: Bee, forest: Forest) -> Text {
  bees = List.filled_by(bee_count, id => if id == spy.id { spy } else { Bee(id, vec2(0, 0)) })
  Stakeout.watching(spy.id).dossier(staged_world(forest, bees))?.story else panic("she's watched")
}

// The leaves whose marks she took up, and each thing that the caption said, in order.
data Trip { leaves: List<Size> = [], captions: List<Text> = [] }

// Runs her until she has found flowers or given up.
fn follow_out(edit spy: Bee, edit forest: Forest) -> Trip {
  var trip = Trip {}
  for _ in 0..seconds(60) {
    lead = spy.flight.lead else return trip
    if trip.leaves.last() != lead.leaf { trip.leaves.push(lead.leaf) }
    caption = caption_of(spy, forest)
    if trip.captions.last() != caption { trip.captions.push(caption) }
    errands.step(edit spy, edit forest)
  }

  panic("she has followed marks for a minute")
}

test "a spy goes on from a leaf that a forager from a farther patch has dabbed since" {
  // The second dab is on the very spot of the first, or 16 paces along the leaf and out of reach.
  (near, far) = each((vec2(980, 460), vec2(1220, 340)), (vec2(940, 500), vec2(1260, 460)))
  var forest = Forest(1, 1.5)
  lay_trail(edit forest, near, 12)
  first = copy forest.scent.survey()
  lay_trail(edit forest, far, 17)
  shared = forest.scent.survey().first_where(mark => mark.leaf == first[6].leaf)
  expect first[7].rank == 8 and shared?.rank == 17

  var spy = spy_on(first[7])
  trip = follow_out(edit spy, edit forest)
  expect trip.captions.filter(caption => caption.contains("missing")) == []
  expect trip.leaves[..2] == [first[7].leaf, first[6].leaf]
  expect spy.errand == :approaching(far)
}
