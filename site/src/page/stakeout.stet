// Which spy or robber the view follows, from the moment that she picks up a rival's trail or sets
// out to rob their nest until she's home. dossier.stet has what's told of her.
import shading { Vec2 }
import ../rules/colony { BeeId }
import ../world { World }

pub type Stakeout = off | waiting | watching(BeeId)

// When one spy's trip is over, the stakeout moves on to the next.
pub fn Stakeout.updated(self, world: World) -> Stakeout {
  match self {
    :off => :off
    :watching(id) if world.bees[id].errand != :resting => self
    else => if best_subject(world) is some(id) { :watching(id) } else { :waiting }
  }
}

pub fn Stakeout.place(self, world: World) -> Vec2? {
  if self is :watching(id) { world.bees[id].place() } else { none }
}

// A scout is only on her way to a nest for a moment, so she comes first. Parties are out for so
// much of the time that they'd crowd out the spies, so they come last.
fn best_subject(world: World) -> BeeId? {
  if outbound_robber(world, is_scout: true) is some(id) { return id }
  if best_spy(world) is some(id) { return id }
  outbound_robber(world, is_scout: false)
}

fn outbound_robber(world: World, is_scout: Bool) -> BeeId? {
  world.bees.first_where(bee => bee.errand is :raiding(raid) and raid.is_scout == is_scout)?.id
}

// The spy at the end of the longest chain, and then the one whose mark has the highest rank. Where
// trails run together, she may not be the one with the most leaves to go.
fn best_spy(world: World) -> BeeId? {
  spies = world.bees.filter(bee => bee.is_spying() and bee.errand == :following)
  spies.max_by(bee => (bee.flight.lead?.chain.size else 0, bee.flight.lead?.rank else 0))?.id
}
