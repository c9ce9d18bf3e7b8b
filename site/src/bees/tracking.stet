// Following a trail, whether it's her own colony's or a rival's. All that a bee knows of it is the
// last mark that she touched, so she flies the way that one points and hopes to touch another.
//
// The claims of `touches_new_lead` and `only_tracks` spare the proof of `errands.step` from looking
// inside these functions.
import shading { Vec2 }
import ../conduct/following
import ../conduct/touching
import ../forest/canopy { Canopy }
import ../forest/nest { Nest }
import ../forest/ticks { seconds }
import ../rules/colony { Colony }
import ../rules/scent { Bouquet, Interest, Mark, Outward, Scent }
import ../rules/spot { Spot }
import ./bee { Bee, edge_margin }

const casting_time = seconds(3)

// Starts to follow a mark that she's touching, if there's one of interest.
pub fn pick_up(edit bee: Bee, interest: Interest, scent: Scent) -> ignorable Bool {
  claim touching.touches_new_lead(old bee, bee, scent) and bee.flight.at == old bee.flight.at

  if not bee.flight.sniff(scent, interest) { return false }
  bee.begin(:following)
  true
}

pub fn follow(edit bee: Bee, scent: Scent, canopy: Canopy) {
  claim touching.touches_new_lead(old bee, bee, scent)
  claim following.goes_as_marks_point(old bee, bee, scent)
  claim following.only_tracks(old bee, bee)

  lead = bee.flight.lead else panic("a bee only follows once she has a lead")
  if pick_up_next(edit bee, lead, scent) { return }

  places = places_to_try(lead, canopy)
  place = places[bee.places_tried]
  bee.fly_to(place, weave: 0.55, effort: 0.7)
  if bee.is_near(place, 5) { bee.places_tried += 1 }
  if bee.places_tried == places.size { bee.begin(:casting) }
}

// A later forager may have dabbed the next leaf somewhere else, so she feels all along it.
fn places_to_try(lead: Mark, canopy: Canopy) -> List<Vec2> {
  leaf = lead.next_leaf else return [lead.onward.place()]
  [lead.onward.place()]
    + canopy.leaves[leaf].end_perches().map(end => canopy.confine(end, edge_margin))
}

// There was nothing where her mark pointed, so she loops about. Any of that colony's marks will do
// now, unless it would take her back toward its nest. Returns false once she has given up.
pub fn cast(edit bee: Bee, scent: Scent, nests: [Nest]) -> Bool {
  claim touching.touches_new_lead(old bee, bee, scent)
  claim following.never_doubles_back(old bee, bee, nests)
  claim following.only_tracks(old bee, bee)

  lead = bee.flight.lead else panic("a bee only casts about once she has a lead")
  bee.circle(lead.onward.place())
  outward = Outward { nest: Spot.of(nests[Int(lead.colony)].at), past: lead.at }
  pick_up_next(edit bee, lead, scent)
    or pick_up(edit bee, Interest { colony: lead.colony, outward }, scent)
    or bee.busy_for < casting_time
}

// Trails of one colony share leaves, so the next mark may be from other flowers, and of any rank.
fn pick_up_next(edit bee: Bee, lead: Mark, scent: Scent) -> Bool {
  lead.next_leaf is some(leaf) and pick_up(edit bee, Interest { colony: lead.colony, leaf }, scent)
}

// The mark that she's following, if its trail goes to these flowers. She may only have smelled them
// on her way to others.
pub fn lead_to(flowers: Vec2, bee: Bee) -> Mark? {
  lead = try bee.flight.lead
  if lead.bouquet == Bouquet.of(Spot.of(flowers)) { lead } else { none }
}

// Whom a colony has a route from, once one of its bees has followed this lead to the flowers. A
// colony that's already in the chain knew the way before those that come after it.
pub fn chain_after(lead: Mark?, colony: Colony) -> List<Colony> {
  claim result.last() == colony

  mark = lead else return [colony]
  mark.chain[..mark.chain.find(colony) else mark.chain.size] + [colony]
}
