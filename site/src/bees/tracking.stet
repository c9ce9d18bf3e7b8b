// Following a trail, whether it's her own colony's or a rival's. All that a bee knows of it is the
// last mark that she touched, so she flies the way that one points and hopes to touch another.
import shading { Vec2 }
import ../forest/ticks { seconds }
import ../rules/colony { Colony }
import ../rules/scent { Bouquet, Interest, Mark, Scent }
import ../rules/spot { Spot }
import ./bee { Bee }
import ./conduct

const casting_time = seconds(3)

// Starts to follow a mark that she's touching, if there's one of interest.
pub fn pick_up(edit bee: Bee, interest: Interest, scent: Scent) -> ignorable Bool {
  claim conduct.touches_new_lead(old bee, bee, scent) and bee.flight.at == old bee.flight.at

  if not bee.flight.sniff(scent, interest) { return false }
  bee.begin(:following)
  true
}

pub fn follow(edit bee: Bee, scent: Scent) {
  lead = bee.flight.lead else panic("a bee only follows once she has a lead")
  if pick_up(edit bee, beyond(lead), scent) { return }

  bee.fly_to(lead.onward.place(), weave: 0.55, effort: 0.7)
  if bee.is_near(lead.onward.place(), 5) { bee.begin(:casting) }
}

// The next mark wasn't where it should have been, so she loops about for it. Returns false once she
// has given up.
pub fn cast(edit bee: Bee, scent: Scent) -> Bool {
  lead = bee.flight.lead else panic("a bee only casts about once she has a lead")
  bee.circle(lead.onward.place())
  pick_up(edit bee, beyond(lead), scent) or bee.busy_for < casting_time
}

// She keeps to one colony's scent, and never doubles back along it.
fn beyond(lead: Mark) -> Interest { Interest { colony: lead.colony, below_rank: lead.rank } }

// The mark that she's following, if its trail goes to these flowers. She may only have smelled them
// on her way to others.
pub fn lead_to(flowers: Vec2, bee: Bee) -> Mark? {
  lead = try bee.flight.lead
  if lead.bouquet == Bouquet.of(Spot.of(flowers)) { lead } else { none }
}

// Whom a colony has a route from, once one of its bees has followed this lead to the flowers. A
// colony that's already in the chain knew the way before those that come after it.
pub fn chain_after(lead: Mark?, colony: Colony) -> List<Colony> {
  claim result.last() == colony

  mark = lead else return [colony]
  mark.chain[..mark.chain.find(colony) else mark.chain.size] + [colony]
}
