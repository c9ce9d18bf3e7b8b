// A forager's day: she leaves the nest, finds flowers, feeds and goes home.
//
// Several helpers in bees/ take parts of the forest, though the whole would be shorter to write.
// That keeps the proof in blindness.stet within the prover's reach, and that file says why.
import shading { Vec2, direction }
import ../conduct/carrying
import ../conduct/defeats
import ../conduct/nerve
import ../conduct/raids
import ../conduct/touching
import ../conduct/trails
import ../forest/canopy { Canopy }
import ../forest/dice { Dice }
import ../forest/flowers { Flowers, Patch, florets_per_patch, patch_radius }
import ../forest/forest { Forest }
import ../forest/nest { Nest, workforce }
import ../forest/ticks { seconds }
import ../forest/traces { Trace }
import ../rules/colony { colony_count }
import ../rules/nectar { Ledger }
import ../rules/scent { Flight, Scent }
import ./bee { Bee, edge_margin }
import ./laying
import ./meetings
import ./robbing
import ./searching

part blindness

const ticks_per_sip = 36
const calls_per_trip = 2
const ticks_per_footprint = 8

pub fn step(edit bee: Bee, edit forest: Forest) {
  // These show marks from afar, and are for the viewer and the weather.
  claim Scent.survey never called and Scent.wipe never called

  // She moves no farther than one hop, and only sniffs from where she was or where she ends up.
  claim touching.does_not_jump(old bee, bee)
  claim touching.touches_new_lead(old bee, bee, old forest.scent)
  claim every Flight.sniff(flight, _, _) returned _ {
    flight.at == old bee.flight.at or flight.at == bee.flight.at
  }

  // She lays a trail only when she's full, and as she's ordered.
  claim trails.only_advertises_when_full(old bee, bee, forest.ledger)
  claim trails.goes_quietly(old bee, bee)
  claim trails.obeys(old bee, bee, old forest)

  // She counts every dab, even on a wet leaf, knows which of them took, and leaves no other mark.
  claim Forest.dab.calls.size == trails.leaves_counted(old bee, bee)
  claim Scent.dab.calls.size == trails.marks_counted(old bee, bee)
  claim trails.marks_what_she_counts(old bee, bee, old forest.scent, forest.scent)

  // No defeat goes unfelt, or is forgotten before her next trail.
  claim defeats.keeps_marking(old bee, bee) and defeats.feels_defeat(old bee, bee)
  claim defeats.only_leaves_hungry_if_beaten(old bee, bee, old forest)
  claim nerve.keeps_daring(old bee, bee)

  // Unless she robs, she only moves her own nectar. She never goes to sleep with any.
  claim bee.id == old bee.id and identical(forest.flowers, old forest.flowers)
  claim carrying.only_carries(bee.id, old forest.ledger, forest.ledger)
  claim carrying.only_drinks_where_she_feeds(old bee, bee, old forest, forest.ledger)
  claim if carrying.sleeps_empty(old bee, old forest.ledger) {
    carrying.sleeps_empty(bee, forest.ledger)
  }

  // A nest is only robbed by a scout who has touched a mark on its doorstep, or by her party.
  claim raids.only_robs_her_victim(old bee, bee, old forest.ledger, forest.ledger)
  claim raids.has_cause_to_raid(old bee, bee, old forest, forest)
  claim raids.has_cause_to_call(old bee, bee, old forest, forest)
  claim raids.keeps_to_raid(old bee, bee)
  claim raids.heeds_alarm(old bee, bee, old forest)

  was_spying = bee.is_spying()
  begin_tick(edit bee, forest.canopy)
  carry_on(edit bee, edit forest)
  show_spying(bee, was_spying, forest.tick, edit forest.traces)

  // The prover only finds these claims' proofs if it takes one errand at a time. Even so they're
  // near its limit, so after an edit run `stet prove --thorough`, and commit proofs/found/.
  prove touching.touches_new_lead(old bee, bee, old forest.scent) by { cases old bee.errand }
  prove raids.has_cause_to_raid(old bee, bee, old forest, forest) by { cases old bee.errand }
  prove raids.has_cause_to_call(old bee, bee, old forest, forest) by { cases old bee.errand }
  prove trails.obeys(old bee, bee, old forest) by { cases old bee.errand }
}

fn begin_tick(edit bee: Bee, canopy: Canopy) {
  bee.busy_for += 1
  bee.velocity += canopy.confine(bee.place(), edge_margin) - bee.place()
}

fn carry_on(edit bee: Bee, edit forest: Forest) {
  match bee.errand {
    :resting =>
      rest(edit bee, edit forest.nest(bee.colony()), forest.ledger, forest.canopy, edit forest.dice)
    :scouting(toward) => searching.scout(edit bee, toward, edit forest)
    :answering(bearing) => searching.answer(edit bee, bearing, edit forest)
    :following => searching.follow(edit bee, edit forest)
    :casting => searching.cast(edit bee, edit forest)
    :approaching(flowers) => approach(edit bee, flowers, edit forest)
    :feeding(floret) => feed(edit bee, floret, edit forest)
    :laying(perch, from) => laying.step(edit bee, perch, from, edit forest)
    :tumbling => meetings.tumble(edit bee)
    :homing => go_home(edit bee, edit forest)
    :raiding(raid) => robbing.raid(edit bee, raid, edit forest)
    :escaping(raid) => robbing.escape(edit bee, raid, edit forest)
  }
}

fn show_spying(bee: Bee, was_spying: Bool, tick: Int, edit traces: List<Trace>) {
  if not bee.is_spying() { return }
  (at, colony) = (bee.place(), bee.colony())
  if not was_spying { traces.push(Trace { kind: :theft, at, colony }) }
  if tick % ticks_per_footprint == 0 { traces.push(Trace { kind: :footprint, at, colony }) }
}

fn rest(edit bee: Bee, edit nest: Nest, ledger: Ledger, canopy: Canopy, edit dice: Dice) {
  if robbing.join_party(edit bee, edit nest) { return }

  // Each bee stirs about once a second, so they leave in a trickle.
  if bee.busy_for < seconds(1) or not dice.chance(0.02) { return }
  if bee.seniority() >= workforce(bee.colony(), ledger) {
    bee.flowers = none
  } else if bee.flowers is some(flowers) {
    bee.begin(:approaching(flowers))
  } else if bee.is_scout() {
    searching.set_out_as_scout(edit bee, canopy, edit dice)
  } else if nest.calls.pop() is some(bearing) {
    searching.set_out_as_recruit(edit bee, bearing, edit dice)
  }
}

fn approach(edit bee: Bee, flowers: Vec2, edit forest: Forest) {
  bee.fly_to(flowers)
  if bee.is_near(flowers, patch_radius) {
    bee.flowers = flowers
    bee.begin(:feeding(forest.dice.below(florets_per_patch)))
  }
}

fn feed(edit bee: Bee, floret: Int, edit forest: Forest) {
  patch = patch_of(bee, forest.flowers, forest.ledger) else {
    bee.flowers = none
    bee.begin(:homing)
    return
  }

  if forest.dice.chance(meetings.peril(bee.colony(), patch)) {
    meetings.lose_patch(edit bee, edit forest)
    return
  }

  drink(
    edit bee,
    floret,
    patch,
    forest.nest(bee.colony()),
    forest.canopy,
    edit forest.ledger,
    edit forest.dice,
  )
}

fn drink(
  edit bee: Bee,
  floret: Int,
  patch: Patch,
  nest: Nest,
  canopy: Canopy,
  edit ledger: Ledger,
  edit dice: Dice,
) {
  // Each bee has her own side of a floret, so that several can share one.
  inward = direction(F32(bee.id) * 2.4)
  bee.fly_to(patch.floret(floret) - inward * 8)
  bee.facing = (bee.facing + inward * 0.08).normalize() else inward
  if bee.busy_for % ticks_per_sip != 0 { return }
  if not ledger.sip(bee.id, patch.id) {
    bee.marking.meet(meetings.company(bee.colony(), patch, edit dice))
    laying.begin(edit bee, patch.at, nest, canopy)
  } else if dice.chance(0.3) {
    bee.errand = :feeding(dice.below(florets_per_patch))
  }
}

// The patch that she remembers, unless it has run dry. Only the ledger knows if another bee has
// drained it earlier in this tick.
fn patch_of(bee: Bee, flowers: Flowers, ledger: Ledger) -> Patch? {
  patch = try flowers.patch_at(try bee.flowers)
  if ledger.flowers[patch.id] > 0 { patch } else { none }
}

fn go_home(edit bee: Bee, edit forest: Forest) {
  home = forest.nest(bee.colony()).at
  bee.fly_to(home)
  if not bee.is_near(home, 5) { return }

  if forest.ledger.harvest(bee.id) > 0 and forest.nest(bee.colony()).is_alarmed(forest.tick) {
    bee.marking.take_fright()
  }

  forest.ledger.unload(bee.id)
  if bee.flowers is not none { call_for_help(bee, edit forest.nest(bee.colony())) }

  // Sooner or later she leaves her patch to others, and a scout does so soonest.
  if forest.dice.chance(if bee.is_scout() { 0.6 } else { 0.3 }) { bee.flowers = none }
  bee.begin(:resting)
}

fn call_for_help(bee: Bee, edit nest: Nest) {
  for _ in 0..calls_per_trip {
    nest.call_for_help((bee.trail_end - nest.at).normalize_or_zero())
  }
}
