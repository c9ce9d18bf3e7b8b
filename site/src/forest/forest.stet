// All that surrounds a bee: the leaves and their marks, the flowers, the nests and the nectar.
import shading { Vec2, vec2 }
import ../rules/colony { Colony }
import ../rules/nectar { Ledger }
import ../rules/scent { Scent }
import ./canopy { Canopy }
import ./dice { Dice }
import ./flowers { Flowers, patch_radius }
import ./nest { Nest, nest_radius }
import ./ticks { seconds }
import ./traces { Sign, Trace }

// The trees flower by themselves whenever there are fewer patches than this.
const wild_patches = 6

pub data Forest {
  canopy: Canopy,
  nests: List<Nest>,
  dice: Dice,
  flowers: Flowers = Flowers(),
  ledger: Ledger = Ledger(),
  scent: Scent = Scent(),
  traces: List<Trace> = [],
  tick: Int = 0,
}

pub fn Forest.new(seed: Int, aspect: F32) -> Forest {
  var dice = Dice(seed)
  canopy = Canopy(aspect, edit dice)
  nests = Colony.all.map(colony => Nest(colony, canopy.size))
  Forest { canopy, nests, dice }
}

pub fn Forest.nest(self, colony: Colony) -> edit Nest { @nests[Int(colony)] }

pub fn Forest.step(edit self) {
  for edit nest in @nests { nest.step(@tick, edit @ledger) }
  @scent.fade()
  traces.age(edit @traces)
  @flowers.age(edit @ledger)
  if @tick % seconds(7) == 0 and @flowers.patches.size < wild_patches {
    @open_blossoms(@lonely_place())
  }

  @tick += 1
}

pub fn Forest.show(edit self, sign: Sign, at: Vec2, colony: Colony) {
  @traces.push(Trace { sign, at, colony })
}

// Blossoms open as near to `wanted` as they can, without covering a nest or leaving the canopy.
pub fn Forest.open_blossoms(edit self, wanted: Vec2) {
  clearance = nest_radius + patch_radius
  var at = @canopy.confine(wanted, patch_radius)
  for nest in @nests {
    if (at - nest.at).length() < clearance {
      at = nest.at + ((at - nest.at).normalize() else vec2(1, 0)) * clearance
    }
  }

  @flowers.open(at, edit @ledger)
}

pub fn Forest.random_place(edit self, margin: F32) -> Vec2 {
  size = @canopy.size
  vec2(@dice.between(margin, size.x - margin), @dice.between(margin, size.y - margin))
}

// The best of a few tries at a place that's far from nests and other flowers.
fn Forest.lonely_place(edit self) -> Vec2 {
  var best = @random_place(130)
  for _ in 0..5 {
    other = @random_place(130)
    if @elbow_room(other) > @elbow_room(best) { best = other }
  }

  best
}

// Nests get the wider berth, since a patch beside one needs no trail.
fn Forest.elbow_room(self, place: Vec2) -> F32 {
  to_patches = @flowers.patches.map(patch => (patch.at - place).length())
  to_nests = @nests.map(nest => (nest.at - place).length() * 0.6)
  (to_patches + to_nests).min() else 0
}
