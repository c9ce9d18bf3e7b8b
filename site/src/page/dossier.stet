// The caption's words for the bee that a stakeout is watching.
import ../bees/bee { Bee, born_daring }
import ../forest/forest { Forest }
import ../forest/routes
import ../rules/colony { Colony }
import ../rules/scent { Scent }
import ../world { World }
import ./stakeout { Stakeout }
import ./wording { leaves }

// What's known of the spy. With no colony, there's no spy to watch yet.
pub data Dossier { colony: Colony?, story: Text, is_robber: Bool = false }

pub fn Dossier.of(stakeout: Stakeout, world: World) -> Dossier? {
  match stakeout {
    :off => none
    :waiting => Dossier {
      colony: none,
      story: "Waiting for a bee to brush against a rival's mark…",
    }
    :watching(id) => Dossier {
      colony: world.bees[id].colony(),
      story: story(world.bees[id], world.forest),
      is_robber: world.bees[id].raid() is not none,
    }
  }
}

fn story(bee: Bee, forest: Forest) -> Text {
  (marking, load) = (bee.marking, forest.ledger.crops[bee.id])
  longest = marking.longest_next_trail(born_daring(bee.id))
  outlook = "Her next trail will be {leaves(longest)} at most."
  match bee.errand {
    :following => tracking_story(bee, forest.scent)
    :casting => circling_story(bee, forest)
    :scouting(_) | :answering(_) => "She has no trail, and is searching."
    :approaching(_) => "She smells the flowers."
    :feeding(_) =>
      "She's feeding, and has {load} of the {bee.colony().crop} drops that she can carry."
    :laying(_, _) => "She's laying a trail of her own: {marking.laid} of {leaves(marking.planned)}."
    :tumbling => "Driven off! {outlook}"
    :homing if load > 0 and bee.flowers is not none =>
      "Her trail stops here, after {leaves(marking.laid)}."
    // That may have been on an earlier trip, and with or without a fight.
    :homing if marking.is_shaken() => "She goes home, shaken by losing a patch to rivals. {outlook}"
    :homing => "She goes home with nothing to tell."
    :raiding(raid) if raid.is_scout =>
      "She found a mark on {raid.victim.title}'s doorstep, and is off to rob their nest."
    :raiding(raid) => "A scout has called her to rob {raid.victim.title}'s nest."
    :escaping(raid) if load == 0 =>
      "{raid.victim.title}'s store was empty, and she goes home with nothing."
    :escaping(raid) =>
      "She's flying home with {load.with_noun("drop", "drops")} from {raid.victim.title}'s store."
    :resting => "She's home."
  }
}

fn tracking_story(bee: Bee, scent: Scent) -> Text {
  lead = bee.flight.lead else panic("a bee only follows once she has a lead")
  whose = if bee.is_spying() { "{lead.colony.title}'s" } else { "her own colony's" }
  "She's following {whose} trail, with {leaves(routes.leaves_to_go(lead, scent))} to go."
}

// What she's circling for may have come back since she began, and she has yet to notice it.
fn circling_story(bee: Bee, forest: Forest) -> Text {
  lead = bee.flight.lead else panic("a bee only casts about once she has a lead")
  if routes.is_dead_end(lead, forest) {
    "The trail ends here, but its flowers are gone. She circles, searching."
  } else if routes.is_before_gap(lead, forest.scent) {
    "The next mark is missing. She circles, feeling for it."
  } else {
    "She circles, feeling for the way on."
  }
}
