// A trail that comes too near its nest gives the nest away. A robber flies straight there, fills
// her crop from the store and flies home, and heeds no mark, flower or rival on the way.
import ../conduct/raids
import ../forest/forest { Forest }
import ../forest/nest { Nest }
import ./bee { Bee, Raid }

// A scout has just taken up a mark. If it's a rival's, and on that rival's doorstep, she has no
// need of the trail.
pub fn notice_doorstep(edit bee: Bee, nests: [Nest]) {
  mark = bee.flight.lead else panic("she has just taken up a mark")
  if bee.is_spying() and nests[Int(mark.colony)].has_on_doorstep(mark.at) {
    bee.begin(:raiding(Raid { victim: mark.colony, is_scout: true }))
  }
}

// A scout's call stands until her own next step. So each nestmate who was resting as she came home
// hears it once, and she and those who come later don't. Returns true if this bee has set out.
pub fn join_party(edit bee: Bee, edit nest: Nest) -> Bool {
  nest.summonses.retain(summons => summons.scout != bee.id)
  if bee.flowers is not none or nest.summonses.is_empty() { return false }

  bee.begin(:raiding(Raid { victim: nest.summonses.remove(0).victim, is_scout: false }))
  true
}

pub fn raid(edit bee: Bee, raid: Raid, edit forest: Forest) {
  target = forest.nest(raid.victim).at
  bee.fly_to(target)
  if not bee.is_near(target, 5) { return }

  if forest.ledger.rob(bee.id, raid.victim) > 0 {
    forest.nest(raid.victim).robbed_at = forest.tick
    forest.show(:robbery, target, bee.colony())
  }

  bee.begin(:escaping(raid))
}

pub fn escape(edit bee: Bee, raid: Raid, edit forest: Forest) {
  // `errands.step` claims this too. Without it here, that proof either fails, or has to assume that
  // the code which it calls returns.
  claim if old bee.errand == :escaping(raid) {
    raids.has_cause_to_call(old bee, bee, old forest, forest)
  }

  home = forest.nest(bee.colony()).at
  bee.fly_to(home)
  if not bee.is_near(home, 5) { return }

  if raid.is_scout and forest.ledger.crops[bee.id] > 0 {
    forest.nest(bee.colony()).call_party(bee.id, raid.victim)
  }

  forest.ledger.unload(bee.id)
  bee.begin(:resting)
}
