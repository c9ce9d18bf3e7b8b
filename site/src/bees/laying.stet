// A full forager goes home from leaf to leaf, dabbing each, until she dares go no farther.
import shading { Vec2, direction, noise, saturate }
import ../forest/canopy { Canopy, Perch }
import ../forest/forest { Forest }
import ../forest/nest { Nest, nest_radius }
import ../rules/scent { Bouquet, Mark }
import ../rules/spot { Spot }
import ./bee { Bee, edge_margin }

const stride: F32 = 27
const least_progress: F32 = 15

pub fn begin(edit bee: Bee, flowers: Vec2, nest: Nest, canopy: Canopy) {
  bee.marking.begin_trail(order: nest.order)
  go_on(edit bee, flowers, none, nest.at, canopy)
}

// `from` is her last dab, or the flowers.
pub fn step(edit bee: Bee, perch: Perch, from: Vec2, edit forest: Forest) {
  bee.fly_to(perch.at, weave: 0)
  if not bee.is_near(perch.at, 4) { return }

  if bee.marking.dab(forest.is_dry(perch.leaf)) {
    forest.dab(Mark {
      colony: bee.colony(),
      leaf: perch.leaf,
      at: Spot.of(perch.at),
      onward: Spot.of(from),
      next_leaf: bee.last_dabbed,
      rank: bee.marking.laid,
      chain: bee.chain,
      bouquet: bee.flowers.map(flowers => Bouquet.of(Spot.of(flowers))),
    })
  }

  go_on(edit bee, perch.at, perch.leaf, forest.nest(bee.colony()).at, forest.canopy)
}

fn go_on(edit bee: Bee, from: Vec2, last_leaf: Size?, home: Vec2, canopy: Canopy) {
  // These spare the proof of `errands.step` from looking inside the search for her next leaf.
  claim bee.flight.lead is none and bee.flight.at == old bee.flight.at
  claim bee.marking == old bee.marking and bee.id == old bee.id
  claim bee.errand is :laying(_, _) | :homing and identical(bee.flowers, old bee.flowers)

  bee.last_dabbed = last_leaf
  if bee.marking.has_more_to_lay() and next_perch(from, last_leaf, home, canopy) is some(perch) {
    bee.begin(:laying(perch, from))
  } else {
    bee.trail_end = from
    bee.begin(:homing)
  }
}

// The leaf that's nearest to one stride toward home. Nestmates all choose the same one, so their
// dabs build up into a single trail. She looks farther only if she's at a gap between two trees.
fn next_perch(from: Vec2, last_leaf: Size?, home: Vec2, canopy: Canopy) -> Perch? {
  remaining = (home - from).length()
  if remaining < nest_radius + stride * 1.3 { return none }

  // The route bends with the lie of the branches, and straightens as it nears the nest.
  bend = (noise(from / 170) - 0.5) * 1.7 * saturate(remaining / 300)
  ideal = from + (home - from).rotate(direction(bend)) * (stride / remaining)
  for radius in [stride / 2, stride * 4] {
    ahead = canopy.perches_near(ideal, radius)
      .filter(perch => canopy.confine(perch.at, edge_margin) == perch.at)
      .filter(
        perch => perch.leaf != last_leaf and (home - perch.at).length() < remaining - least_progress
      )
    if ahead.min_by(perch => (perch.at - ideal).length()) is some(perch) { return perch }
  }

  none
}
