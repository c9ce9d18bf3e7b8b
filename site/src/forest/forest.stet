// All that surrounds a bee: the leaves and their marks, the flowers, the nests and the nectar.
import shading { Vec2 }
import ../rules/colony { Colony }
import ../rules/nectar { Ledger }
import ../rules/scent { Mark, Scent }
import ./canopy { Canopy }
import ./dice { Dice }
import ./flowers { Flowers, patch_radius }
import ./nest { Nest, nest_radius }
import ./ticks { seconds }
import ./traces { Trace, TraceKind }
import ./weather { Weather }

// The trees flower by themselves whenever there are fewer patches than this.
const wild_patches = 5

const cloth_radius: F32 = 36
const wiped_drying_time = seconds(8)
const rained_drying_time = seconds(3)

// A wet leaf takes no scent. `age` is the ticks since it got wet.
pub data Damp { dries_in: Int, age: Int = 0 }

pub data Forest {
  canopy: Canopy,
  nests: List<Nest>,
  dice: Dice,
  flowers: Flowers = Flowers(),
  ledger: Ledger = Ledger(),
  scent: Scent = Scent(),
  dampness: Map<Size, Damp> = Map(),
  weather: Weather = Weather(),
  traces: List<Trace> = [],
  tick: Int = 0,
}

pub fn Forest.new(seed: Int, aspect: F32) -> Forest {
  var dice = Dice(seed)
  canopy = Canopy(aspect, edit dice)
  nests = Colony.all.map(colony => Nest(colony, canopy.size))
  Forest { canopy, nests, dice }
}

pub fn Forest.nest(self, colony: Colony) -> edit Nest { @nests[Int(colony)] }

pub fn Forest.step(edit self) {
  claim if (old @flowers).hold_all(old @ledger) { @flowers.hold_all(@ledger) }
  claim @ledger.crops == old @ledger.crops and @ledger.follows(old @ledger)
  claim identical(@nests, old @nests)

  for edit nest in @nests { nest.step(@tick, edit @ledger) }
  @scent.fade()
  @dry_leaves()
  for leaf in @weather.leaves_washed(@canopy.leaves.size) { @wash(leaf, rained_drying_time) }
  @weather.step()
  traces.age(edit @traces)
  @flowers.age(edit @ledger)
  if @tick % seconds(7) == 0 and @flowers.patches.size < wild_patches {
    @open_blossoms(@lonely_place())
  }

  @tick += 1
}

fn Forest.dry_leaves(edit self) {
  for _, edit damp in @dampness {
    damp = Damp { dries_in: damp.dries_in - 1, age: damp.age + 1 }
  }

  @dampness.retain((_, damp) => damp.dries_in > 0)
}

pub fn Forest.is_dry(self, leaf: Size) -> Bool {
  not @weather.is_raining() and not @dampness.has(leaf)
}

pub fn Forest.dab(edit self, mark: Mark) {
  claim @scent.differs_only_at(mark.leaf, mark.colony, old @scent)

  if not @is_dry(mark.leaf) { return }
  @scent.dab(mark)
  @show(:dab, mark.at.place(), mark.colony)
}

// Draws a wet cloth along as much of a line as is in the canopy.
pub fn Forest.wipe(edit self, from: Vec2, to: Vec2) {
  steps = ((to - from).length() / (cloth_radius / 3)).to_int_clamped(0, 1000) + 1
  for k in 0..=steps {
    place = from.mix(to, F32(k) / F32(steps))
    if not @canopy.contains(place) { continue }
    for perch in @canopy.perches_near(place, cloth_radius) { @wash(perch.leaf, wiped_drying_time) }
  }
}

fn Forest.wash(edit self, leaf: Size, drying_time: Int) {
  for mark in @scent.wipe(leaf) { @show(:wipe, mark.at.place(), mark.colony) }

  edit damp = @dampness.get_or_insert(leaf, Damp { dries_in: 0 })
  damp.dries_in = max(damp.dries_in, drying_time)
}

pub fn Forest.show(edit self, kind: TraceKind, at: Vec2, colony: Colony) {
  @traces.push(Trace { kind, at, colony })
}

// Blossoms that would cover a nest open beside it, on the side that's away from the canopy's edge.
pub fn Forest.open_blossoms(edit self, wanted: Vec2) {
  clearance = nest_radius + patch_radius
  var at = @canopy.confine(wanted, patch_radius)
  for nest in @nests {
    if (at - nest.at).length() < clearance {
      at = nest.at + (@canopy.size / 2 - nest.at).normalize_or_zero() * clearance
    }
  }

  @flowers.open(at, edit @ledger)
}

// The best of a few tries at a place that's far from nests and other flowers.
fn Forest.lonely_place(edit self) -> Vec2 {
  var best = @canopy.random_place(130, edit @dice)
  for _ in 0..5 {
    other = @canopy.random_place(130, edit @dice)
    if @elbow_room(other) > @elbow_room(best) { best = other }
  }

  best
}

// Nests get the wider berth, since a patch beside one needs no trail.
fn Forest.elbow_room(self, place: Vec2) -> F32 {
  to_patches = @flowers.patches.map(patch => (patch.at - place).length())
  to_nests = @nests.map(nest => (nest.at - place).length() * 0.5)
  (to_patches + to_nests).min() else 0
}
