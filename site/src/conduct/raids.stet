// A nest is only robbed by a scout who has touched a mark on its doorstep, or by her party.
// `errands.step` keeps to these, which together trace each drop that's robbed back to such a scout.
//
// The figures are README.md's, and on purpose not the constants that the code uses. 1500 grains are
// her reach of 15 paces, 25_000 are the doorstep's 250, and 600 ticks are ten seconds.
import ../bees/bee { Bee, Raid }
import ../forest/forest { Forest }
import ../forest/nest { Nest }
import ../rules/colony { Colony }
import ../rules/nectar { Ledger }
import ../rules/scent { Mark }
import ../rules/spot { Spot }

// A store only shrinks if she's raiding it, and it's a rival's. What it loses is in her crop, and
// she then turns for home, so she robs it once.
pub spec fn only_robs_her_victim(before: Bee, after: Bee, was: Ledger, now: Ledger) -> Bool {
  opaque
  every colony: Colony {
    if now.store(colony) < was.store(colony) {
      colony != before.colony()
        and before.errand is :raiding(raid)
        and raid.victim == colony
        and after.errand == :escaping(raid)
        and now.crops[before.id] - was.crops[before.id] == was.store(colony) - now.store(colony)
    }
  }
}

// She only sets out to rob as a roaming scout who has found the doorstep, or by using up a summons.
pub spec fn has_cause_to_raid(before: Bee, after: Bee, was: Forest, now: Forest) -> Bool {
  opaque
  if after.errand is :raiding(raid) and before.errand != :raiding(raid) {
    if raid.is_scout {
      before.errand is :scouting(_) and touches_doorstep(after, raid.victim, was)
    } else {
      before.errand is :resting
        and before.flowers is none
        and places(now.nest(before.colony()), raid.victim)
          < places(was.nest(before.colony()), raid.victim)
    }
  }
}

spec fn touches_doorstep(bee: Bee, victim: Colony, forest: Forest) -> Bool {
  victim != bee.colony() and any mark: Mark {
    forest.scent.holds(mark)
      and mark.colony == victim
      and bee.flight.at.is_within(1500, mark.at)
      and Spot.of(forest.nest(victim).at).is_within(25_000, mark.at)
  }
}

// How many more of a nest's bees may set out to rob this victim.
pub spec fn places(nest: Nest, victim: Colony) -> Int {
  nest.summonses.count(summons => summons.victim == victim)
}

// Only a scout calls a party, as she gets home with loot. It's of her own nestmates, against the
// nest that she robbed, and of no more than thirty.
pub spec fn has_cause_to_call(before: Bee, after: Bee, was: Forest, now: Forest) -> Bool {
  opaque
  now.nests.size == was.nests.size and every k, nest in was.nests {
    every victim: Colony {
      if places(now.nests[k], victim) > places(nest, victim) {
        k == Int(before.colony())
          and before.errand == :escaping(Raid { victim, is_scout: true })
          and after.errand is :resting
          and was.ledger.crops[before.id] > 0
          and places(now.nests[k], victim) <= places(nest, victim) + 30
      }
    }
  }
}

// A raid runs from the victim's nest to her own, and nothing turns her aside or changes her daring.
pub spec fn keeps_to_raid(before: Bee, after: Bee) -> Bool {
  opaque
  match before.errand {
    :raiding(raid) => after.marking == before.marking
      and (after.errand == :raiding(raid) or after.errand == :escaping(raid))
    :escaping(raid) => after.marking == before.marking
      and (after.errand == :escaping(raid) or after.errand is :resting)
    else => after.errand is not :escaping(_)
  }
}

// Coming home changes her daring just if she brings nectar from flowers, within ten seconds of the
// nest's last robbery. It's never a defeat.
pub spec fn heeds_alarm(before: Bee, after: Bee, forest: Forest) -> Bool {
  opaque
  if before.errand is :homing and after.errand is :resting {
    is_frightened = forest.ledger.crops[before.id] > forest.ledger.loot[before.id]
      and forest.nest(before.colony()).robbed_at is some(tick)
      and forest.tick - tick <= 600
    after.marking.is_shaken() == before.marking.is_shaken()
      and after.marking.daring
        == max(before.marking.daring - (if is_frightened { 3 } else { 0 }), 0)
  }
}
