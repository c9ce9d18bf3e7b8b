// What should happen in a tick, for the tests that watch whole worlds. These go by README.md's
// figures, and on purpose share nothing with the code that they check, or with its claims.
import shading { Vec2 }
import ../bees/bee { Bee, Errand }
import ../rules/colony { BeeId, Colony, colony_of }
import ../rules/marking { Marking, with_daring }
import ../rules/nectar { Ledger }
import ../world { World }

// What time alone should make of her marking, as the tick after this many begins.
pub fn marking_after_time(bee: Bee, ticks: Int) -> Marking {
  born_daring = [15, 5, 9, 12][bee.id / 60] + bee.id % 5
  gains = ticks % 600 == 599 and bee.marking.daring < born_daring
  with_daring(bee.marking, bee.marking.daring + (if gains { 1 } else { 0 }))
}

// What can be seen of a world just before a tick.
pub data Glimpse {
  errands: List<Errand>,
  flowers: List<Vec2?>,
  ledger: Ledger,
  robbed_at: List<Int?>,
}

pub fn Glimpse.of(world: World) -> Glimpse {
  Glimpse {
    errands: world.bees.map(bee => bee.errand),
    flowers: world.bees.map(bee => bee.flowers),
    ledger: world.forest.ledger,
    robbed_at: world.forest.nests.map(nest => nest.robbed_at),
  }
}

// Whether this bee has brought nectar from flowers to a nest that was robbed in the last ten
// seconds, in the tick since this glimpse. A robber who moves before her in that tick counts.
pub fn Glimpse.has_had_fright(self, bee: Bee, world: World) -> Bool {
  if @errands[bee.id] != :homing or bee.errand != :resting or @ledger.crops[bee.id] == 0 {
    return false
  }

  (@robbed_at[Int(bee.colony())] is some(tick) and world.forest.tick - tick <= 600)
    or world.bees[..bee.id].any(
      other => other.raid()?.victim == bee.colony()
        and world.forest.ledger.crops[other.id] > @ledger.crops[other.id]
    )
}

// Who should have lost a patch by its running dry, in the tick since this glimpse. It goes by the
// nectar and the bees' comings and goings, and asks neither a Marking nor a Patch's visitors.
pub fn Glimpse.losers(self, world: World) -> List<BeeId> {
  var losers = List<BeeId>()
  for patch in world.forest.flowers.patches {
    if @ledger.flowers[patch.id] == 0 or world.forest.ledger.flowers[patch.id] > 0 { continue }
    crowd = @crowd_at_last_drop(patch.at, world)
    strengths = Colony.all.map(colony => crowd.count(id => colony_of(id) == colony) * colony.might)
    losers.extend(crowd.filter(id => strengths.any(other => other > strengths[Int(colony_of(id))])))
  }

  losers
}

// A patch wilts before any bee moves, and the bees move in order.
fn Glimpse.crowd_at_last_drop(self, place: Vec2, world: World) -> List<BeeId> {
  last_drinker = world.bees.find_last_where(
    bee => @flowers[bee.id] == place and world.forest.ledger.crops[bee.id] > @ledger.crops[bee.id]
  )
  world.bees
    .filter(bee => {
      was_there = @errands[bee.id] is :feeding(_) and @flowers[bee.id] == place
      has_arrived = @errands[bee.id] == :approaching(place) and bee.errand is not :approaching(_)
      has_left = bee.errand == :tumbling or (bee.errand is not :feeding(_) and bee.flowers == place)
      if last_drinker is some(last) and bee.id < last {
        (was_there or has_arrived) and not has_left
      } else {
        was_there
      }
    })
    .map(bee => bee.id)
}
