// As a patch runs dry, each bee who's feeding there with a stronger rival takes one defeat, and no
// other bee is changed. The turns in turns.stet keep to this, by calling `meetings.run_dry`.
import shading { Vec2 }
import ../bees/bee { Bee }
import ../forest/flowers { Patch }
import ../forest/forest { Forest }
import ../rules/colony { Colony }
import ../rules/nectar { Ledger }

// Every patch that ran dry in this turn has been lost by its weaker bees.
pub spec fn settles_dry_patches(was: Forest, now: Forest, before: [Bee], after: [Bee]) -> Bool {
  every patch in now.flowers.patches {
    if has_run_dry(patch, was.ledger, now.ledger) { is_settled(patch.at, before, after) }
  }
}

// If another's turn changes a bee at all, it's that she has lost a patch which ran dry in it.
pub spec fn spares_bystander(before: Bee, after: Bee, was: Forest, now: Forest) -> Bool {
  is_left_alone_or_concedes(before, after)
    and if not identical(after, before) {
      any patch in now.flowers.patches {
        has_run_dry(patch, was.ledger, now.ledger) and feeds_at(before, patch.at)
      }
    }
}

pub spec fn has_run_dry(patch: Patch, was: Ledger, now: Ledger) -> Bool {
  was.flowers[patch.id] > 0 and now.flowers[patch.id] == 0
}

// Everyone who was outmatched at this place has lost it.
pub spec fn is_settled(place: Vec2, was: [Bee], now: [Bee]) -> Bool {
  every id, bee in was {
    if is_outmatched(bee, place, was) { has_conceded(bee, now[id]) }
  }
}

// She's feeding at this place, and some rival colony is stronger there than her own.
pub spec fn is_outmatched(bee: Bee, place: Vec2, bees: [Bee]) -> Bool {
  feeds_at(bee, place) and any rival: Colony {
    strength(rival, place, bees) > strength(bee.colony(), place, bees)
  }
}

pub spec fn strength(colony: Colony, place: Vec2, bees: [Bee]) -> Int {
  bees.count(bee => bee.colony() == colony and feeds_at(bee, place)) * colony.might
}

pub spec fn feeds_at(bee: Bee, place: Vec2) -> Bool {
  bee.errand is :feeding(_) and bee.flowers == place
}

// She has taken one defeat, and is going home with no trail to lay and no patch to tell of.
pub spec fn has_conceded(before: Bee, after: Bee) -> Bool {
  before.errand is :feeding(_)
    and after.errand is :homing
    and after.flowers is none
    and after.marking == before.marking.after(:defeat)
}

// Only her own step moves her, and nothing else but a lost patch changes her at all.
pub spec fn is_left_alone_or_concedes(before: Bee, after: Bee) -> Bool {
  identical(after, before)
    or (has_conceded(before, after)
      and after.id == before.id
      and after.flight.at == before.flight.at)
}

// The rest only helps the prover, which needs telling that a colony's strength at a patch depends
// on nothing but who's feeding there.
pub spec fn has_same_crowd(place: Vec2, was: [Bee], now: [Bee]) -> Bool {
  now.size == was.size and every id, bee in was {
    now[id].id == bee.id and feeds_at(now[id], place) == feeds_at(bee, place)
  }
}

pub proof fn same_crowd_same_strength(place: Vec2, was: [Bee], now: [Bee]) {
  claim if has_same_crowd(place, was, now) {
    every colony: Colony { strength(colony, place, now) == strength(colony, place, was) }
  }
}

// Equal places needn't be identical, since 0.0 equals -0.0.
pub proof fn same_place_same_strength(place: Vec2, other: Vec2, bees: [Bee]) {
  claim if place == other {
    every colony: Colony {
      strength(colony, place, bees) == strength(colony, other, bees)
    }
  }
}
