// One bee: what she's doing, what she remembers and how she flies.
import shading { Vec2, direction, random, saturate, sin }
import ../forest/canopy { Perch }
import ../forest/ticks { tick_seconds, to_seconds }
import ../rules/colony { BeeId, Colony, bees_per_colony, colony_of }
import ../rules/marking { Leaves, Marking }
import ../rules/scent { Flight }
import ../rules/spot { Spot }

// Bees shun the open sky, and turn back when they're this near the canopy's edge.
pub const edge_margin: F32 = 20

// A robber is either the scout who found the victim's doorstep, or one of the party that she
// called.
pub data Raid { victim: Colony, is_scout: Bool }

// A recruit is `answering` a nestmate's call, and a bee that has lost a trail is `casting` for it.
// A robber is `raiding` on her way to the victim's nest, and `escaping` on her way home.
pub type Errand =
  | resting
  | scouting(toward: Vec2)
  | answering(bearing: Vec2)
  | following
  | casting
  | approaching(flowers: Vec2)
  | feeding(floret: Int)
  | laying(perch: Perch, from: Vec2)
  | tumbling
  | homing
  | raiding(Raid)
  | escaping(Raid)

// `busy_for` is the ticks that she has spent on this errand, and `patience` is the ticks that she
// will go on searching for. `flowers` is where she last fed, if she means to go back, and
// `chain` lists the colonies that the route there has passed through, ending with her own.
// `last_dabbed` is the latest leaf of the trail that she's laying, and `places_tried` counts where
// she has felt for the next mark of one that she's following.
pub data Bee {
  id: BeeId,
  flight: Flight,
  marking: Marking,
  velocity: Vec2 = Vec2.zero(),
  facing: Vec2 = direction(0),
  errand: Errand = :resting,
  busy_for: Int = 0,
  patience: Int = 0,
  flowers: Vec2? = none,
  chain: List<Colony> = [],
  trail_end: Vec2 = Vec2.zero(),
  last_dabbed: Size? = none,
  places_tried: Int = 0,
  is_recruit: Bool = false,
}

pub fn Bee.new(id: BeeId, home: Vec2) -> Bee {
  Bee { id, flight: Flight(Spot.of(home)), marking: Marking(born_daring(id)) }
}

pub fn born_daring(id: BeeId) -> Leaves { colony_of(id).nerve + id % 5 }

pub fn Bee.colony(self) -> Colony { colony_of(@id) }

// The first of a colony's bees are its scouts, and the last only fly when it's rich.
pub fn Bee.seniority(self) -> Int { @id % bees_per_colony }

pub fn Bee.is_scout(self) -> Bool { @seniority() < @colony().scouts }

// Half of all bees turn right first, and the others left.
pub fn Bee.handedness(self) -> F32 {
  if @id % 2 == 0 { 1 } else { -1 }
}

// How quickly she weaves, in radians a second.
pub fn Bee.tempo(self) -> F32 { 3 + F32(@id % 7) * 0.3 }

pub fn Bee.place(self) -> Vec2 { @flight.at.place() }

pub fn Bee.is_near(self, place: Vec2, radius: F32) -> Bool { (place - @place()).length() < radius }

pub fn Bee.begin(edit self, errand: Errand) {
  if errand is not :following | :casting { @flight.drop_lead() }
  (@errand, @busy_for, @places_tried) = (errand, 0, 0)
}

pub fn Bee.is_feeding_at(self, place: Vec2) -> Bool { @errand is :feeding(_) and @flowers == place }

pub fn Bee.is_spying(self) -> Bool { @flight.lead is some(mark) and mark.colony != @colony() }

pub fn Bee.raid(self) -> Raid? {
  match @errand {
    :raiding(raid) | :escaping(raid) => raid
    else => none
  }
}

// Flies one tick's worth toward a place, and slows down to land on it. `weave` is how many radians
// she swings to each side on the way.
pub fn Bee.fly_to(edit self, goal: Vec2, weave: F32 = 0.2, effort: F32 = 1) {
  way = goal - @place()
  swing = sin(to_seconds(@busy_for) * @tempo() + F32(@id)) * weave

  // On a long flight each bee takes a curve of her own, so that they don't all share one line.
  bow = (random(@id) - 0.5) * saturate(way.length() / 400)
  speed = min(F32(@colony().speed) * effort, way.length() * 9)
  @steer(way.normalize_or_zero().rotate(direction(swing + bow)) * speed)
}

// Flies one tick's worth of a widening spiral.
pub fn Bee.circle(edit self, center: Vec2) {
  time = to_seconds(@busy_for)
  @fly_to(center + direction(time * 4 * @handedness() + F32(@id)) * (10 + time * 9), weave: 0)
}

// She can't turn on the spot, so her velocity only eases toward the one that she wants.
pub fn Bee.steer(edit self, wanted: Vec2) {
  @velocity = @velocity.mix(wanted, 0.17)
  @facing = (@facing + @velocity * 0.004).normalize() else @facing
  @flight.hop(Spot.of(@velocity * tick_seconds))
}
