// Places in the canopy. The rest of the world measures in paces, each about a fifteenth of a bee.
// The rules measure in whole grains, so that what they say about distance is exact.
import shading { Vec2, vec2 }

pub const grains_per_pace = 100

// The canopy is a few thousand paces across, so this is far beyond anywhere that a bee flies.
pub const farthest = 1_000_000 * grains_per_pace

pub type Grains = Int where -farthest <= it <= farthest
pub data Spot { x: Grains, y: Grains }

pub fn Spot.of(place: Vec2) -> Spot { Spot { x: to_grains(place.x), y: to_grains(place.y) } }

fn to_grains(paces: F32) -> Grains {
  (paces * F32(grains_per_pace)).round().to_int_clamped(-farthest, farthest)
}

pub fn Spot.place(self) -> Vec2 { vec2(F32(@x), F32(@y)) / F32(grains_per_pace) }

pub fn Spot.is_within(self, radius: Grains, other: Spot) -> Bool {
  claim result
    == ((@x - other.x) * (@x - other.x) + (@y - other.y) * (@y - other.y) <= radius * radius)

  (across, down) = (@x - other.x, @y - other.y)
  across * across + down * down <= radius * radius
}

pub fn Spot.distance_squared(self, other: Spot) -> Int {
  (@x - other.x) * (@x - other.x) + (@y - other.y) * (@y - other.y)
}

expect Spot.of(vec2(1.5, -2)) == Spot { x: 150, y: -200 }
expect Spot { x: 150, y: -200 }.place() == vec2(1.5, -2)
expect Spot { x: 4, y: 3 }.distance_squared(Spot { x: 1, y: -1 }) == 25
expect Spot { x: 3, y: 4 }.is_within(5, Spot { x: 0, y: 0 })
expect not Spot { x: 4, y: 4 }.is_within(5, Spot { x: 0, y: 0 })
