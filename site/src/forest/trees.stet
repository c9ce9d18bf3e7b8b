// Grows the treetops, as they're seen from above. Each crown is a dome of whorls of leaves, and
// keeps a narrow gap between itself and its neighbors.
import math { tau }
import shading { Rgb, Vec2, direction, noise, rgb, saturate, smoothstep, vec2 }
import ./dice { Dice }

// `width` is half a leaf's width, over its length. `belly` is how far toward the tip it's widest,
// and `leaflets` is how many pairs it's cut into, if any.
table Species | whorl: Int | length: F32 | width: F32 | belly: F32 | leaflets: F32 | tint: Rgb {
  fig         | 6          | 47          | 0.27       | 0.9        | 0             | rgb(0.020, 0.135, 0.070)
  cecropia    | 9          | 46          | 0.18       | 1.7        | 0             | rgb(0.055, 0.170, 0.125)
  mango       | 7          | 54          | 0.155      | 1.15       | 0             | rgb(0.070, 0.175, 0.030)
  inga        | 7          | 56          | 0.22       | 1.0        | 8             | rgb(0.040, 0.190, 0.050)
}

// `span` runs from the leaf's base to its tip. `height` is 0 at the rim of a crown and about 1 on
// top of it.
pub data Leaf {
  base: Vec2,
  span: Vec2,
  width: F32,
  belly: F32,
  leaflets: F32,
  tint: Rgb,
  height: F32,
}

data Tree { trunk: Vec2, species: Species }

const tree_spacing: F32 = 340
const whorl_spacing: F32 = 60
const crown_gap: F32 = 20
const new_growth = rgb(0.21, 0.27, 0.035)

// Bees land on a leaf's midrib, clear of its stalk and its tip. These are shares of its length.
const first_perch: F32 = 0.3
const last_perch: F32 = 0.75

// The leaves of a forest of this size, from the lowest to the highest.
pub fn grow(size: Vec2, edit dice: Dice) -> List<Leaf> {
  trees = scatter(size, tree_spacing, edit dice)
    .map(trunk => Tree { trunk, species: Species.all[dice.below(Species.all.size)] })
  var leaves = List<Leaf>()
  for center in scatter(size, whorl_spacing, edit dice) {
    [own, neighbor, ..] = trees.sorted_by(tree => (tree.trunk - center).length()) else continue
    from_trunk = (own.trunk - center).length()
    from_rim = (neighbor.trunk - center).length() - from_trunk
    if from_rim < crown_gap { continue }

    dome = smoothstep(0, 170, from_rim) * 0.5 + saturate(1 - from_trunk / 240) * 0.3
    add_whorl(edit leaves, center, own.species, dome + dice.between(0, 0.25), edit dice)
  }

  leaves.sorted_by(leaf => leaf.height)
}

// Points in a loose honeycomb, which reaches a little past each edge.
fn scatter(size: Vec2, spacing: F32, edit dice: Dice) -> List<Vec2> {
  row_height = spacing * 0.87
  var points = List<Vec2>()
  for row in 0..(size.y / row_height).to_int_clamped() + 2 {
    for column in 0..(size.x / spacing).to_int_clamped() + 2 {
      exact = vec2((F32(column) - F32(row % 2) / 2) * spacing, F32(row) * row_height)
      points.push(exact + dice.in_disc(spacing * 0.33))
    }
  }

  points
}

// A ring of grown leaves, with a few young and paler ones on top.
fn add_whorl(
  edit leaves: List<Leaf>,
  center: Vec2,
  species: Species,
  height: F32,
  edit dice: Dice,
) {
  (turn, vigor) = (dice.angle(), dice.between(0.8, 1.15))
  flush = smoothstep(0.45, 0.9, noise(center / 170))
  for k in 0..species.whorl + 3 {
    is_young = k >= species.whorl
    share = if is_young { F32(k) / 3 } else { F32(k) / F32(species.whorl) }
    outward = direction(turn + share * tau + dice.between(-0.2, 0.2))
    length = species.length * vigor * dice.between(0.82, 1.08) * (if is_young { 0.5 } else { 1 })
    paleness = flush * 0.3 + (if is_young { 0.3 } else { 0 })
    leaves.push(Leaf {
      base: center + outward,
      span: outward * length,
      width: species.width,
      belly: species.belly,
      leaflets: species.leaflets,
      tint: species.tint.mix(new_growth, paleness) * dice.between(0.82, 1.18),
      height: height + (if is_young { 0.03 } else { dice.between(0, 0.02) }),
    })
  }
}

// The perch on this leaf that's nearest to `place`.
pub fn Leaf.perch_near(self, place: Vec2) -> Vec2 {
  @base
    + @span * ((place - @base).dot(@span) / @span.length_squared()).clamp(first_perch, last_perch)
}

// Every perch on this leaf is on the line between these two.
pub fn Leaf.end_perches(self) -> [Vec2; 2] {
  [@base + @span * first_perch, @base + @span * last_perch]
}
