// A colony's home. Its store of nectar is in the ledger.
import shading { Vec2, vec2 }
import ../rules/colony { BeeId, Colony, bees_per_colony }
import ../rules/marking { Leaves }
import ../rules/nectar { Ledger }
import ../rules/spot { Spot, grains_per_pace }
import ./ticks { seconds }

pub const nest_radius: F32 = 44

// In paces, from the nest's middle. This and the party's size set the price of a long trail, so
// that a middling one pays best (fortunes.tests).
pub const doorstep_radius = 250

// Even a starving colony sends out this many bees, so none can die out.
const fewest_workers = 34
const drops_per_worker = 30

const most_calls = 6
pub const party_size = 30
const alarm_time = seconds(10)

// A colony's fortunes since the world began. `driven_off` counts only the defeats that were fights.
pub data Tally {
  recruits_arrived: Int = 0,
  recruits_lost: Int = 0,
  routes_stolen: Int = 0,
  driven_off: Int = 0,
}

// A place in a party of robbers, for one of the nestmates of the scout who has called it.
pub data Summons { scout: BeeId, victim: Colony }

// Each of the `calls` is the way to where a forager's trail stopped, which is all that her
// nestmates can learn from her. With no `order`, each forager chooses how far to mark.
// `robbed_at` is the last tick in which a robber took any of its nectar.
pub data Nest {
  colony: Colony,
  at: Vec2,
  order: Leaves? = none,
  calls: List<Vec2> = [],
  summonses: List<Summons> = [],
  robbed_at: Int? = none,
  tally: Tally = Tally {},
}

pub fn Nest.call_for_help(edit self, bearing: Vec2) {
  @calls.push(bearing)
  if @calls.size > most_calls { _ = @calls.remove(0) }
}

pub fn Nest.call_party(edit self, scout: BeeId, victim: Colony) {
  @summonses.grow_by(party_size, Summons { scout, victim })
}

pub fn Nest.is_alarmed(self, tick: Int) -> Bool {
  @robbed_at is some(robbed_at) and tick - robbed_at <= alarm_time
}

pub fn Nest.has_on_doorstep(self, spot: Spot) -> Bool {
  Spot.of(@at).is_within(doorstep_radius * grains_per_pace, spot)
}

// Where each nest is, as a share of the canopy's width and height.
table site(colony: Colony) -> Vec2 {
  :jatai     => vec2(0.11, 0.17)
  :arapua    => vec2(0.88, 0.13)
  :tubuna    => vec2(0.89, 0.8)
  :mandacaia => vec2(0.12, 0.83)
}

pub fn Nest.new(colony: Colony, canopy_size: Vec2) -> Nest {
  Nest { colony, at: site(colony) * canopy_size }
}

// How many of the colony's bees may fly. The fuller its pots are, the more it can spare.
pub fn workforce(colony: Colony, ledger: Ledger) -> Int {
  min(fewest_workers + ledger.store(colony) / drops_per_worker, bees_per_colony)
}

// The brood eats more when there's more to eat, so no store grows without end.
pub fn Nest.step(edit self, tick: Int, edit ledger: Ledger) {
  if tick % seconds(1) == 0 { ledger.eat(@colony, 1 + ledger.store(@colony) / 90) }
}
