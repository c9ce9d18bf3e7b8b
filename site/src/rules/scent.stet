// The scent marks on the leaves, and the one way in which a bee can read them: by being there.
// The marks are private to this module. `Flight.sniff` gives a bee one that she's touching, and
// `Scent.survey` and `Scent.wipe` show them to the viewer.
import ./colony { Colony }
import ./spot { Spot, farthest, grains_per_pace }

// A bee touches a mark when she's this near, which is about her own length.
pub const reach = 15 * grains_per_pace

// The most that a bee moves in one tick, both across and down.
pub const longest_hop = 4 * grains_per_pace

// A dab lasts for this many ticks. Dabs on the same leaf add up, to a limit.
pub const dab_strength = 14 * 60
pub const most_strength = 28 * 60

// The smell of one patch of flowers. It tells patches apart, but its place is private, so that no
// bee can read the far end of a trail from one mark.
pub type Bouquet { source: Spot }

pub fn Bouquet.of(source: Spot) -> Bouquet { Bouquet { source } }

// The scent is smeared toward `onward`, which is where its maker had just come from. That's on
// `next_leaf`, or else at the flowers. `rank` counts her leaves from the flowers. `chain` lists the
// colonies that the route has passed through, from the one that found the flowers to the one that
// left this mark, and `bouquet` says which flowers those are. Only the viewer is told of those
// three.
pub data Mark {
  colony: Colony,
  leaf: Size,
  at: Spot,
  onward: Spot,
  next_leaf: Size? = none,
  rank: Int,
  chain: List<Colony>,
  bouquet: Bouquet? = none,
  strength: Int = dab_strength,
}

pub type Scent { marks: List<Mark> = [] }

pub fn Scent.new() -> Scent { Scent {} }

pub fn Scent.survey(self) -> read List<Mark> { @marks }

pub spec fn Scent.holds(self, mark: Mark) -> Bool {
  opaque
  @marks.has(mark)
}

// The marks within 15 paces of a place. That's README.md's figure, in grains, and on purpose not
// `reach`, so that the claims would notice a slip there.
pub spec fn Scent.within_reach(self, at: Spot) -> [Mark] {
  opaque
  @marks.filter(mark => at.is_within(1500, mark.at))
}

// A leaf holds one mark for each colony, so a new one takes the place of the last.
pub fn Scent.dab(edit self, take mark: Mark) {
  claim @differs_only_at(mark.leaf, mark.colony, old self)

  same_leaf = @marks.find_where(other => other.leaf == mark.leaf and other.colony == mark.colony)
  if same_leaf is some(index) {
    mark.strength = min(mark.strength + @marks[index].strength, most_strength)
    @marks[index] = mark
  } else {
    @marks.push(mark)
  }
}

// Apart from one colony's mark on one leaf, no mark has come, gone or changed.
pub spec fn Scent.differs_only_at(self, leaf: Size, colony: Colony, other: Scent) -> Bool {
  opaque
  @marks.filter(mark => mark.leaf != leaf or mark.colony != colony)
    == other.marks.filter(mark => mark.leaf != leaf or mark.colony != colony)
}

pub fn Scent.fade(edit self) {
  for edit mark in @marks { mark.strength -= 1 }
  @marks.retain(mark => mark.strength > 0)
}

// Returns the marks that came off.
pub fn Scent.wipe(edit self, leaf: Size) -> ignorable List<Mark> {
  claim @marks == (old @marks).filter(mark => mark.leaf != leaf)

  wiped = @marks.filter(mark => mark.leaf == leaf)
  @marks.retain(mark => mark.leaf != leaf)
  wiped
}

// The places that are farther from a nest than `past` is.
pub data Outward { nest: Spot, past: Spot }

fn Outward.has(self, spot: Spot) -> Bool {
  @nest.distance_squared(spot) > @nest.distance_squared(@past)
}

// Which marks a bee cares for: one colony's or anyone's, on one leaf or any, and far out or
// anywhere.
pub data Interest { colony: Colony? = none, leaf: Size? = none, outward: Outward? = none }

fn Interest.covers(self, mark: Mark) -> Bool {
  (@colony is none or @colony == mark.colony)
    and (@leaf is none or @leaf == mark.leaf)
    and (@outward is not some(outward) or outward.has(mark.at))
}

spec fn Interest.first_in(self, marks: [Mark], passed: [Size]) -> Mark? {
  opaque
  marks.first_where(mark => @covers(mark) and not passed.has(mark.leaf))
}

// Where a bee is, and the mark that she's following. `passed` has the leaf of each mark that she
// has taken up since she last had no lead.
pub type Flight {
  pub readonly at: Spot,
  pub readonly lead: Mark? = none,
  pub readonly passed: List<Size> = [],
}
  // She can only take up a mark that she's touching.
  claim every method {
    if @lead is some(mark) and @lead != old @lead { (old @at).is_within(reach, mark.at) }
  }
  // She never goes back to a leaf that she has passed, so no ring of marks can hold her.
  claim every method {
    if @lead is some(mark) and (@lead != old @lead or @passed != old @passed) {
      not (old @passed).has(mark.leaf) and @passed == old @passed + [mark.leaf]
    }
  }
  // She can't jump to a mark, either.
  claim every method {
    (@at.x - old @at.x).abs() <= longest_hop and (@at.y - old @at.y).abs() <= longest_hop
  }

pub fn Flight.new(at: Spot) -> Flight {
  claim result.lead is none

  Flight { at }
}

// Moves by `offset`, or by as much of it as one hop allows.
pub fn Flight.hop(edit self, offset: Spot) {
  claim @lead == old @lead

  @at = Spot {
    x: (@at.x + offset.x.clamp(-longest_hop, longest_hop)).clamp(-farthest, farthest),
    y: (@at.y + offset.y.clamp(-longest_hop, longest_hop)).clamp(-farthest, farthest),
  }
}

// Takes up a mark that she's touching, if there's one of interest on a leaf that she hasn't passed.
pub fn Flight.sniff(edit self, scent: Scent, interest: Interest) -> Bool {
  claim result == scent.marks.any(mark => {
    interest.covers(mark) and @at.is_within(reach, mark.at) and not (old @passed).has(mark.leaf)
  })

  spec first = interest.first_in(scent.within_reach(old @at), old @passed)
  claim result == (first is not none) and @at == old @at
  claim if result { identical(@lead, first) }
  claim if result {
    @lead is some(mark)
      and scent.holds(mark)
      and interest.covers(mark)
      and @passed == old @passed + [mark.leaf]
  } else {
    identical(self, old self)
  }

  for mark in scent.marks {
    if interest.covers(mark) and @at.is_within(reach, mark.at) and not @passed.has(mark.leaf) {
      @lead = mark
      @passed.push(mark.leaf)
      return true
    }
  }

  false
}

pub fn Flight.drop_lead(edit self) { (@lead, @passed) = (none, []) }
