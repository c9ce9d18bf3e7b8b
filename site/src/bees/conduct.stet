// What one tick may do to a bee, as it's seen from outside. `errands.step` is proved to keep to
// this whatever her errand, so none can get round a rule by replacing the value that holds it.
import shading { Vec2 }
import ../forest/flowers { Patch }
import ../forest/forest { Forest }
import ../forest/nest { Nest }
import ../rules/colony { BeeId, Colony, bee_count, colony_of }
import ../rules/marking { Marking, Meeting }
import ../rules/nectar { Ledger, patch_count }
import ../rules/scent { Scent }
import ../rules/spot { Spot }
import ./bee { Bee, Errand, born_daring }
import ./errands
import ./meetings

// The distances here are README.md's, in grains, and on purpose not the constants that the code
// uses.
pub spec fn does_not_jump(before: Bee, after: Bee) -> Bool {
  (was, now) = (before.flight.at, after.flight.at)
  (now.x - was.x).abs() <= 400 and (now.y - was.y).abs() <= 400
}

// A mark that she has taken up is really on a leaf, and within reach of where she was or now is.
pub spec fn touches_new_lead(before: Bee, after: Bee, scent: Scent) -> Bool {
  (was, now) = (before.flight, after.flight)
  if now.lead is some(mark) and now.lead != was.lead {
    scent.holds(mark) and (was.at.is_within(1500, mark.at) or now.at.is_within(1500, mark.at))
  }
}

// A follower takes up no mark but her trail's colony's on the next leaf, and never passes that over
// if she's touching it, whatever its rank or its flowers. Only having been there before stops her.
pub spec fn goes_as_marks_point(before: Bee, after: Bee, scent: Scent) -> Bool {
  opaque
  (was, now) = (before.flight, after.flight)
  if was.lead is some(lead) {
    has_gone_on = now.lead is some(mark)
      and mark.colony == lead.colony
      and lead.next_leaf == mark.leaf
      and now.passed == was.passed + [mark.leaf]
      and after.errand is :following
    is_touching = scent.within_reach(was.at).any(mark => {
      mark.colony == lead.colony and lead.next_leaf == mark.leaf and not was.passed.has(mark.leaf)
    })

    if is_touching { has_gone_on } else { now.lead == was.lead and now.passed == was.passed }
  }
}

// A mark that she takes up as she circles is the same colony's, and on a leaf that's new to her.
// It's the next one, or else is farther from that colony's nest than her last.
pub spec fn never_doubles_back(before: Bee, after: Bee, nests: [Nest]) -> Bool {
  opaque
  if before.flight.lead is some(lead) and after.flight.lead is some(mark) and mark != lead {
    nest = Spot.of(nests[Int(lead.colony)].at)
    mark.colony == lead.colony
      and not before.flight.passed.has(mark.leaf)
      and after.flight.passed == before.flight.passed + [mark.leaf]
      and (lead.next_leaf == mark.leaf
        or nest.distance_squared(mark.at) > nest.distance_squared(lead.at))
  }
}

// Following a trail changes nothing about her but how she flies.
pub spec fn only_tracks(before: Bee, after: Bee) -> Bool {
  does_not_jump(before, after)
    and after.id == before.id
    and identical(after.marking, before.marking)
    and identical(after.flowers, before.flowers)
    and (identical(after.errand, before.errand) or after.errand is :following | :casting)
}

// A trail begins as she leaves flowers that she means to go back to, even if it will have no dabs.
pub fn has_begun_trail(before: Errand, after: Bee) -> Bool {
  before is :feeding(_) and after.errand is :laying(_, _) | :homing and after.flowers is not none
}

// She's shaken, and her ceiling is no higher than this.
spec fn is_held_to(most: Int, marking: Marking) -> Bool {
  marking.ceiling is some(ceiling) and ceiling <= most
}

// Her count of leaves only starts again with a new trail, and only that can put a defeat behind
// her.
pub spec fn keeps_marking(before: Bee, after: Bee) -> Bool {
  (was, now) = (before.marking, after.marking)
  if has_begun_trail(before.errand, after) {
    now.laid == 0
      and now.marked == 0
      and if was.ceiling is some(ceiling) { now.planned <= min(was.daring, ceiling) }
  } else {
    was.laid <= now.laid <= was.laid + 1
      and was.marked <= now.marked <= was.marked + (now.laid - was.laid)
      and now.planned <= was.planned
      and if was.ceiling is some(ceiling) { is_held_to(ceiling, now) and now.daring <= was.daring }
  }
}

// Her daring is only changed at the flowers or on her way home. She may land and lose a dry patch
// in the same tick.
pub spec fn keeps_daring(before: Bee, after: Bee) -> Bool {
  if before.errand is not :approaching(_) | :feeding(_) | :homing {
    after.marking.daring == before.marking.daring and after.errand is not :feeding(_)
  }
}

// A trail's length is settled as it begins, by the order that stands then.
pub spec fn obeys(before: Bee, after: Bee, forest: Forest) -> Bool {
  opaque
  (was, now) = (before.marking, after.marking)
  if has_begun_trail(before.errand, after) {
    wanted = forest.nest(before.colony()).order else now.daring
    if was.ceiling is some(ceiling) {
      now.planned == min(wanted, min(now.daring, ceiling))
    } else {
      now.planned == wanted
    }
  } else {
    if before.errand is :laying(_, _) { now.planned == was.planned }
  }
}

// She's shaken whenever she's seen to be driven off, and no other meeting would leave her warier.
pub spec fn feels_defeat(before: Bee, after: Bee) -> Bool {
  if after.errand is :tumbling and before.errand is not :tumbling {
    after.marking.is_shaken()
      and after.marking.daring <= before.marking.daring / 2
      and every instead: Meeting { after.marking.daring <= before.marking.after(instead).daring }
  }
}

// What time alone makes of her, as the tick after this many begins.
pub spec fn after_time(bee: Bee, ticks: Int) -> Bee {
  if (ticks + 1) % 600 == 0 {
    Bee { ..bee, marking: bee.marking.after_regaining_nerve(born_daring(bee.id)) }
  } else {
    bee
  }
}

pub spec fn behaves(before: Bee, after: Bee) -> Bool {
  does_not_jump(before, after)
    and keeps_marking(before, after)
    and keeps_daring(before, after)
    and feels_defeat(before, after)
}

// However she comes to leave a patch while it has nectar and she has room, it counts as a defeat.
pub spec fn only_leaves_hungry_if_beaten(before: Bee, after: Bee, forest: Forest) -> Bool {
  if before.errand is :feeding(_)
      and after.errand is not :feeding(_)
      and before.flowers is some(at)
      and forest.flowers.patch_at(at) is some(patch)
      and forest.ledger.flowers[patch.id] > 0
      and forest.ledger.crops[before.id] < before.colony().crop {
    after.marking.is_shaken()
  }
}

pub spec fn has_run_dry(patch: Patch, was: Ledger, now: Ledger) -> Bool {
  was.flowers[patch.id] > 0 and now.flowers[patch.id] == 0
}

pub spec fn feeds_at(bee: Bee, place: Vec2) -> Bool {
  bee.errand is :feeding(_) and bee.flowers == place
}

pub spec fn strength(colony: Colony, place: Vec2, bees: [Bee]) -> Int {
  bees.count(bee => bee.colony() == colony and feeds_at(bee, place)) * colony.might
}

// She's feeding at this place, and some rival colony is stronger there than her own.
pub spec fn is_outmatched(bee: Bee, place: Vec2, bees: [Bee]) -> Bool {
  feeds_at(bee, place) and any rival: Colony {
    strength(rival, place, bees) > strength(bee.colony(), place, bees)
  }
}

pub spec fn has_same_crowd(place: Vec2, was: [Bee], now: [Bee]) -> Bool {
  now.size == was.size and every id, bee in was {
    now[id].id == bee.id and feeds_at(now[id], place) == feeds_at(bee, place)
  }
}

pub proof fn same_crowd_same_strength(place: Vec2, was: [Bee], now: [Bee]) {
  claim if has_same_crowd(place, was, now) {
    every colony: Colony { strength(colony, place, now) == strength(colony, place, was) }
  }
}

// Equal places needn't be identical, since 0.0 equals -0.0.
pub proof fn same_place_same_strength(place: Vec2, other: Vec2, bees: [Bee]) {
  claim if place == other {
    every colony: Colony {
      strength(colony, place, bees) == strength(colony, other, bees)
    }
  }
}

// She has taken one defeat, and is going home with no trail to lay and no patch to tell of.
pub spec fn has_conceded(before: Bee, after: Bee) -> Bool {
  before.errand is :feeding(_)
    and after.errand is :homing
    and after.flowers is none
    and after.marking == before.marking.after(:defeat)
}

// Only her own step moves her, and nothing else but a lost patch changes her at all.
pub spec fn is_left_alone_or_concedes(before: Bee, after: Bee) -> Bool {
  identical(after, before)
    or (has_conceded(before, after)
      and after.id == before.id
      and after.flight.at == before.flight.at)
}

// Everyone who was outmatched at this place has lost it.
pub spec fn is_settled(place: Vec2, was: [Bee], now: [Bee]) -> Bool {
  every id, bee in was {
    if is_outmatched(bee, place, was) { has_conceded(bee, now[id]) }
  }
}

// Unless she's raiding, she only drinks from the patch that she's feeding at, and then goes on
// feeding there.
pub spec fn only_drinks_where_she_feeds(before: Bee, after: Bee, was: Forest, now: Ledger) -> Bool {
  if now.crops[before.id] > was.ledger.crops[before.id] and before.errand is not :raiding(_) {
    before.flowers is some(place)
      and was.flowers.patch_at(place) is some(patch)
      and feeds_at(before, place)
      and feeds_at(after, place)
      and after.marking == before.marking
      and every id in 0..patch_count {
        now.flowers[id] == was.ledger.flowers[id] - (if id == patch.id { 1 } else { 0 })
      }
  } else {
    now.flowers == was.ledger.flowers
  }
}

// With no patch in mind, her way home ends in the nest.
pub spec fn goes_quietly(before: Bee, after: Bee) -> Bool {
  if before.errand is :homing and before.flowers is none {
    after.errand is :homing | :resting and after.flowers is none
  }
}

// However she comes to leave hungry, she's no bolder for it and lays no trail.
pub spec fn only_advertises_when_full(before: Bee, after: Bee, ledger: Ledger) -> Bool {
  if has_begun_trail(before.errand, after) or after.marking.daring > before.marking.daring {
    ledger.crops[before.id] >= before.colony().crop
  }
}

// How many leaves she has added to her own count.
pub spec fn leaves_counted(before: Bee, after: Bee) -> Int {
  if has_begun_trail(before.errand, after) { 0 } else { after.marking.laid - before.marking.laid }
}

// How many of those she has counted as taking her scent.
pub spec fn marks_counted(before: Bee, after: Bee) -> Int {
  if has_begun_trail(before.errand, after) {
    0
  } else {
    after.marking.marked - before.marking.marked
  }
}

// The only mark that can be new is one of her own colony's, on the leaf that she has just counted.
pub spec fn marks_what_she_counts(before: Bee, after: Bee, was: Scent, now: Scent) -> Bool {
  if before.errand is :laying(perch, _) and leaves_counted(before, after) == 1 {
    now.differs_only_at(perch.leaf, before.colony(), was)
  } else {
    identical(now, was)
  }
}

// She makes no nectar, spends none but her own load, puts none in a flower or a rival's nest, takes
// none from her own and leaves every other bee's alone. raid_conduct.stet says when she may take a
// rival's.
pub spec fn only_carries(id: BeeId, was: Ledger, now: Ledger) -> Bool {
  now.secreted == was.secreted
    and (now.spent == was.spent or (now.spent == was.spent + was.crops[id] and now.crops[id] == 0))
    and now.store(colony_of(id)) >= was.store(colony_of(id))
    and (every rival: Colony {
      rival == colony_of(id) or now.store(rival) <= was.store(rival)
    })
    and (every patch in 0..patch_count { now.flowers[patch] <= was.flowers[patch] })
    and every other in 0..bee_count { other == id or now.crops[other] == was.crops[other] }
}

// A bee in the nest isn't drawn, so nectar in her would seem to have vanished.
pub spec fn sleeps_empty(bee: Bee, ledger: Ledger) -> Bool {
  if bee.errand is :resting { ledger.crops[bee.id] == 0 }
}

pub data Tick { regains_nerve: Bool, loses_dry_patch: Bool, forest: Forest }

// Losing a patch never makes a forager lengthen her next trail. This has one lose hers, in a fight
// or by its running dry, and runs her real steps until she begins the trail after that. Each step
// has a forest of its own, and she may regain some nerve or lose another dry patch before it, so it
// holds whatever the viewer, the weather and the other bees do in between, and under any orders.
// Her last trail is measured by its marks and her next by its dabs, so neither wet leaves nor dry
// ones can hide a longer one.
pub fn live_through_defeat(take bee: Bee, take fight: Forest?, take later: List<Tick>) {
  spec last_trail = old bee.marking.marked
  spec in_mind = old bee.marking.daring
  claim Forest.dab.calls.size <= last_trail and Forest.dab.calls.size <= in_mind

  // Nor is it longer than she would have dared if she had kept her place, in any company.
  claim every instead: Meeting {
    instead == :defeat or Forest.dab.calls.size <= (old bee.marking).after(instead).daring
  }

  if edit fight is some(forest) {
    meetings.lose_patch(edit bee, edit forest)
  } else {
    meetings.concede(edit bee)
  }

  spec most = bee.marking.ceiling else 0
  var is_on_next_trail = false
  for edit tick in later {
    invariant if is_on_next_trail {
      Forest.dab.calls.size == bee.marking.laid and bee.marking.planned <= most
    } else {
      Forest.dab.calls.size == 0 and is_held_to(most, bee.marking)
    }

    if tick.regains_nerve { bee.marking.regain_nerve(born_daring(bee.id)) }
    if tick.loses_dry_patch { meetings.concede(edit bee) }
    before = copy bee.errand
    spec was = bee
    spec dabs = Forest.dab.calls.size
    prove if is_on_next_trail {
      dabs == was.marking.laid and was.marking.planned <= most
    } else {
      dabs == 0 and is_held_to(most, was.marking)
    }

    errands.step(edit bee, edit tick.forest)
    prove keeps_marking(was, bee)
    prove Forest.dab.calls.size == dabs + leaves_counted(was, bee)
    prove if was.marking.is_shaken() and not has_begun_trail(before, bee) {
      bee.marking.laid == was.marking.laid
    }

    if has_begun_trail(before, bee) {
      if is_on_next_trail { return }
      is_on_next_trail = true
    }
  }
}
