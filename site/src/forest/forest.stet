// All that surrounds a bee: the leaves, the flowers and the nectar.
import shading { Vec2, vec2 }
import ../rules/nectar { Ledger }
import ./canopy { Canopy }
import ./dice { Dice }
import ./flowers { Flowers, patch_radius }
import ./ticks { seconds }

// The trees flower by themselves whenever there are fewer patches than this.
const wild_patches = 3

pub data Forest {
  canopy: Canopy,
  dice: Dice,
  flowers: Flowers = Flowers(),
  ledger: Ledger = Ledger(),
  tick: Int = 0,
}

pub fn Forest.new(seed: Int, aspect: F32) -> Forest {
  var dice = Dice(seed)
  canopy = Canopy(aspect, edit dice)
  Forest { canopy, dice }
}

pub fn Forest.step(edit self) {
  @flowers.age(edit @ledger)
  if @tick % seconds(9) == 0 and @flowers.patches.size < wild_patches {
    @open_blossoms(@lonely_place())
  }

  @tick += 1
}

pub fn Forest.open_blossoms(edit self, at: Vec2) {
  @flowers.open(@canopy.confine(at, patch_radius), edit @ledger)
}

pub fn Forest.random_place(edit self, margin: F32) -> Vec2 {
  size = @canopy.size
  vec2(@dice.between(margin, size.x - margin), @dice.between(margin, size.y - margin))
}

// The best of a few tries at a place that's far from other flowers.
fn Forest.lonely_place(edit self) -> Vec2 {
  var best = @random_place(130)
  for _ in 0..3 {
    other = @random_place(130)
    if @elbow_room(other) > @elbow_room(best) { best = other }
  }

  best
}

fn Forest.elbow_room(self, place: Vec2) -> F32 {
  @flowers.patches.map(patch => (patch.at - place).length()).min() else 0
}
