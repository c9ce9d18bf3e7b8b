// Chance, in the forms that the forest needs. The same seed always gives the same world.
import math { tau }
import random
import shading { Vec2, direction, sqrt }

pub type Dice { rng: random.Rng }

pub fn Dice.new(seed: Int) -> Dice { Dice { rng: random.new(seed) } }

pub fn Dice.between(edit self, low: F32, high: F32) -> F32 {
  low + (high - low) * @rng.float32_pair().0
}

pub fn Dice.chance(edit self, probability: F32) -> Bool { @between(0, 1) < probability }

pub fn Dice.below(edit self, count: Int) -> Int { @rng.below(count) }

pub fn Dice.angle(edit self) -> F32 { @between(0, tau) }

pub fn Dice.in_disc(edit self, radius: F32) -> Vec2 {
  direction(@angle()) * (sqrt(@between(0, 1)) * radius)
}
