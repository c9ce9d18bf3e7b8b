// The leaves that bees can land on, filed by where they are.
import shading { Vec2, sqrt, vec2 }
import ./dice { Dice }
import ./trees { Leaf }

// Every canopy has this many square paces, so that bees meet as often in a tall window as in a wide
// one.
const area: F32 = 1_600_000
const cell_size: F32 = 50

// No perch is farther than this from the middle of its leaf.
const perch_slack: F32 = 20

pub type Canopy {
  pub readonly size: Vec2,
  pub readonly leaves: List<Leaf>,
  cells: Map<(Int, Int), List<Size>>,
}

pub data Perch { leaf: Size, at: Vec2 }

// `aspect` is the width that's wanted, over the height.
pub fn Canopy.new(aspect: F32, edit dice: Dice) -> Canopy {
  width = sqrt(area * aspect.clamp(0.5, 2.2))
  size = vec2(width, area / width)
  leaves = trees.grow(size, edit dice)
  var cells = Map<(Int, Int), List<Size>>()
  for index, leaf in leaves {
    cells.get_or_insert(cell_of(leaf.base + leaf.span / 2), []).push(index)
  }

  Canopy { size, leaves, cells }
}

fn cell_of(place: Vec2) -> (Int, Int) {
  ((place.x / cell_size).floor().to_int_clamped(), (place.y / cell_size).floor().to_int_clamped())
}

// The nearest perch on each leaf that has one within `radius` of `place`.
pub fn Canopy.perches_near(self, place: Vec2, radius: F32) -> List<Perch> {
  (left, top) = cell_of(place - (radius + perch_slack))
  (right, bottom) = cell_of(place + (radius + perch_slack))
  var perches = List<Perch>()
  for row in top..=bottom {
    for column in left..=right {
      cell = @cells.get((column, row)) else continue
      for leaf in cell {
        at = @leaves[leaf].perch_near(place)
        if (at - place).length() <= radius { perches.push(Perch { leaf, at }) }
      }
    }
  }

  perches
}

// The pace to spare is for rounding, in a place that's on the very edge.
pub fn Canopy.contains(self, place: Vec2) -> Bool { @confine(place, -1) == place }

// The nearest place that's at least `margin` inside the canopy's edge.
pub fn Canopy.confine(self, place: Vec2, margin: F32) -> Vec2 {
  place.max(vec2(margin, margin)).min(@size - margin)
}

pub fn Canopy.random_place(self, margin: F32, edit dice: Dice) -> Vec2 {
  vec2(dice.between(margin, @size.x - margin), dice.between(margin, @size.y - margin))
}
