// Following one spy or robber, from the moment that she picks up a rival's trail or sets out to rob
// their nest until she's home.
import shading { Vec2 }
import ../bees/bee { Bee, born_daring }
import ../forest/forest { Forest }
import ../rules/colony { BeeId, Colony }
import ../rules/marking { longest_trail }
import ../rules/scent { Mark, Scent }
import ../rules/spot { Spot }
import ../world { World }

pub type Stakeout = off | waiting | watching(BeeId)

// When one spy's trip is over, the stakeout moves on to the next.
pub fn Stakeout.updated(self, world: World) -> Stakeout {
  match self {
    :off => :off
    :watching(id) if world.bees[id].errand != :resting => self
    else => if best_subject(world) is some(id) { :watching(id) } else { :waiting }
  }
}

pub fn Stakeout.place(self, world: World) -> Vec2? {
  if self is :watching(id) { world.bees[id].place() } else { none }
}

// A scout is only on her way to a nest for a moment, so she comes first. Parties are out for so
// much of the time that they'd crowd out the spies, so they come last.
fn best_subject(world: World) -> BeeId? {
  if outbound_robber(world, is_scout: true) is some(id) { return id }
  if best_spy(world) is some(id) { return id }
  outbound_robber(world, is_scout: false)
}

fn outbound_robber(world: World, is_scout: Bool) -> BeeId? {
  world.bees.first_where(bee => bee.errand is :raiding(raid) and raid.is_scout == is_scout)?.id
}

// The spy at the end of the longest chain, and then the one with farthest to go.
fn best_spy(world: World) -> BeeId? {
  spies = world.bees.filter(bee => bee.is_spying() and bee.errand == :following)
  spies.max_by(bee => (bee.flight.lead?.chain.size else 0, bee.flight.lead?.rank else 0))?.id
}

// What's known of the spy. With no colony, there's no spy to watch yet.
pub data Dossier { colony: Colony?, story: Text, is_robber: Bool = false }

pub fn Stakeout.dossier(self, world: World) -> Dossier? {
  match self {
    :off => none
    :waiting => Dossier {
      colony: none,
      story: "Waiting for a bee to brush against a rival's mark…",
    }
    :watching(id) => Dossier {
      colony: world.bees[id].colony(),
      story: story(world.bees[id], world.forest),
      is_robber: world.bees[id].raid() is not none,
    }
  }
}

fn story(bee: Bee, forest: Forest) -> Text {
  (marking, load) = (bee.marking, forest.ledger.crops[bee.id])

  // Time may bring her daring back before she next feeds.
  longest = min(max(marking.daring, born_daring(bee.id)), marking.ceiling else longest_trail)
  outlook = "Her next trail will be {leaves(longest)} at most."
  match bee.errand {
    :following => tracking_story(bee, forest.scent)
    :casting => circling_story(bee, forest)
    :scouting(_) | :answering(_) => "She has no trail, and is searching."
    :approaching(_) => "She smells the flowers."
    :feeding(_) =>
      "She's feeding, and has {load} of the {bee.colony().crop} drops that she can carry."
    :laying(_, _) => "She's laying a trail of her own: {marking.laid} of {leaves(marking.planned)}."
    :tumbling => "Driven off! {outlook}"
    :homing if load > 0 and bee.flowers is not none =>
      "Her trail stops here, after {leaves(marking.laid)}."
    // That may have been on an earlier trip, and with or without a fight.
    :homing if marking.is_shaken() => "She goes home, shaken by losing a patch to rivals. {outlook}"
    :homing => "She goes home with nothing to tell."
    :raiding(raid) if raid.is_scout =>
      "She found a mark on {raid.victim.title}'s doorstep, and is off to rob their nest."
    :raiding(raid) => "A scout has called her to rob {raid.victim.title}'s nest."
    :escaping(raid) if load == 0 =>
      "{raid.victim.title}'s store was empty, and she goes home with nothing."
    :escaping(raid) =>
      "She's flying home with {load.with_noun("drop", "drops")} from {raid.victim.title}'s store."
    :resting => "She's home."
  }
}

fn tracking_story(bee: Bee, scent: Scent) -> Text {
  lead = bee.flight.lead else panic("a bee only follows once she has a lead")
  whose = if bee.is_spying() { "{lead.colony.title}'s" } else { "her own colony's" }
  "She's following {whose} trail, with {leaves(leaves_to_go(lead, scent))} to go."
}

// What she's circling for may have come back since she began, and she has yet to notice it.
fn circling_story(bee: Bee, forest: Forest) -> Text {
  lead = bee.flight.lead else panic("a bee only casts about once she has a lead")
  has_flowers = forest.flowers.patches.any(
    patch => Spot.of(patch.at) == lead.onward and forest.ledger.flowers[patch.id] > 0
  )
  if lead.next_leaf is none and not has_flowers {
    "The trail ends here, but its flowers are gone. She circles, searching."
  } else if lead.next_leaf is not none and next_mark(lead, forest.scent) is none {
    "The next mark is missing. She circles, feeling for it."
  } else {
    "She circles, feeling for the way on."
  }
}

// This goes as the marks now point, for as far as they do, and then by the last one's rank.
fn leaves_to_go(lead: Mark, scent: Scent) -> Int {
  var mark = lead, behind = List<Size>()
  while next_mark(mark, scent) is some(next) and not behind.has(next.leaf) {
    behind.push(mark.leaf)
    mark = next
  }

  behind.size + mark.rank
}

fn next_mark(mark: Mark, scent: Scent) -> Mark? {
  scent.survey().first_where(other => other.colony == mark.colony and mark.next_leaf == other.leaf)
}

fn leaves(count: Int) -> Text { count.with_noun("leaf", "leaves") }
