// The patches of blossom. Their nectar is in the ledger, under each patch's id.
import shading { Vec2, direction, mix, sqrt }
import ../rules/colony { Colony, colony_count }
import ../rules/nectar { Drops, Ledger, PatchId, patch_count }
import ./ticks { seconds, to_seconds }

pub const patch_radius: F32 = 46
pub const florets_per_patch = 11
pub const full_patch = 1800
pub const closing_time = seconds(3)

// `age` counts from when it opened, and `freshened` is its age when it was last filled. `dry_for`
// is how long it has been without nectar, and `lonely_for` without a bee. `visitors` counts the
// bees that are feeding there, by colony. The last two fields are for the viewer, and ease after
// the patch's nectar and each colony's force.
pub data Patch {
  id: PatchId,
  at: Vec2,
  age: Int = 0,
  freshened: Int = 0,
  dry_for: Int = 0,
  lonely_for: Int = 0,
  visitors: [Int; colony_count] = [0; colony_count],
  fullness: F32 = 1,
  presence: [F32; colony_count] = [0; colony_count],
}

// How far off a bee can smell it. Perfume gathers round a patch that nobody visits, so it's soon
// found, but a busy one can be missed by a wing's breadth unless a trail leads there.
pub fn Patch.perfume(self) -> F32 { 24 + min(to_seconds(@lonely_for) * 20, 150) }

// Patches last for different times, or those that opened together would all wilt together.
fn Patch.lifetime(self) -> Int { seconds(150 + @id * 47 % 120) }

pub fn Patch.force(self, colony: Colony) -> Int { @visitors[Int(colony)] * colony.might }

// The colony that's strongest here, if any bee is.
pub fn Patch.holder(self) -> Colony? {
  if @visitors.sum() == 0 { none } else { Colony.all.max_by(colony => @force(colony)) }
}

pub fn Patch.is_outmatched(self, colony: Colony) -> Bool {
  Colony.all.any(rival => @force(rival) > @force(colony))
}

// The florets spiral out from the middle, each a golden angle past the last.
pub fn Patch.floret(self, index: Int) -> Vec2 {
  @at + direction(F32(index) * 2.4 + @at.x) * (sqrt(F32(index) / F32(florets_per_patch)) * 38)
}

pub type Flowers { pub readonly patches: List<Patch> = [] }
  // No two patches share their nectar.
  claim every j in 0..@patches.size {
    every i in 0..j { @patches[i].id != @patches[j].id }
  }

// All the nectar that the ledger has in flowers is in a patch that's there, and that isn't closing.
pub spec fn Flowers.hold_all(self, ledger: Ledger) -> Bool {
  every id in 0..patch_count {
    if ledger.flowers[id] > 0 {
      any patch in @patches { patch.id == id and patch.dry_for == 0 }
    }
  }
}

pub fn Flowers.new() -> Flowers { Flowers {} }

// Opens a patch, or fills the nearest if one is already there.
pub fn Flowers.open(edit self, at: Vec2, edit ledger: Ledger) {
  claim if (old self).hold_all(old ledger) { @hold_all(ledger) }
  claim ledger.crops == old ledger.crops and ledger.follows(old ledger)

  nearest = @patches.min_by(patch => (patch.at - at).length())?.id
  for edit patch in @patches {
    if patch.id == nearest and (patch.at - at).length() < patch_radius * 1.5 {
      ledger.bloom(patch.id, max(full_patch - ledger.flowers[patch.id], 0))
      (patch.freshened, patch.dry_for) = (patch.age, 0)
      return
    }
  }

  id = @make_room(edit ledger)
  ledger.bloom(id, full_patch)
  @patches.push(Patch { id, at })
}

// Finds an id that isn't in use. If they all are, the poorest patch wilts and gives up its own.
fn Flowers.make_room(edit self, edit ledger: Ledger) -> PatchId {
  claim every patch in @patches { patch.id != result }
  claim if (old self).hold_all(old ledger) { @hold_all(ledger) }
  claim ledger.crops == old ledger.crops and ledger.follows(old ledger)

  for id in 0..patch_count {
    if not @patches.any(patch => patch.id == id) { return id }
  }

  poorest = @patches.map(patch => patch.id).min_by(id => ledger.flowers[id])
    else panic("every id is in use, so there are patches")
  ledger.wilt(poorest)
  @patches.retain(patch => patch.id != poorest)
  poorest
}

pub fn Flowers.age(edit self, edit ledger: Ledger) {
  claim ledger.secreted == old ledger.secreted
  claim if (old self).hold_all(old ledger) { @hold_all(ledger) }
  claim ledger.crops == old ledger.crops and ledger.follows(old ledger)

  for edit patch in @patches {
    patch.age += 1
    patch.lonely_for = if patch.visitors.sum() > 0 { 0 } else { patch.lonely_for + 1 }
    patch.fullness = mix(patch.fullness, F32(ledger.flowers[patch.id]) / F32(full_patch), 0.06)
    for k, colony in Colony.all {
      patch.presence[k] = mix(patch.presence[k], F32(patch.force(colony)), 0.02)
    }

    if patch.age - patch.freshened == patch.lifetime() { ledger.wilt(patch.id) }
    if ledger.flowers[patch.id] == 0 { patch.dry_for += 1 }
  }

  @patches.retain(patch => patch.dry_for < closing_time)
}

// The patch that's at exactly this place, unless it's dry.
pub fn Flowers.patch_at(self, at: Vec2) -> Patch? {
  @patches.first_where(patch => patch.at == at and patch.dry_for == 0)
}

pub fn Flowers.smelled_from(self, place: Vec2) -> Patch? {
  @patches.first_where(
    patch => patch.dry_for == 0 and (patch.at - place).length() < patch.perfume()
  )
}

pub fn Flowers.clear_visitors(edit self) {
  for edit patch in @patches { patch.visitors.fill(0) }
}

pub fn Flowers.add_visitor(edit self, at: Vec2, colony: Colony) {
  for edit patch in @patches {
    if patch.at == at { patch.visitors[Int(colony)] += 1 }
  }
}
