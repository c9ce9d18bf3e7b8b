import ../bees/bee { Raid }
import ../bees/tracking
import ../forest/ticks { seconds }
import ../helpers/scenes { Scene, arapua_scout, jatai_forager, mandacaia_scout, tubuna_scout }
import ../rules/colony { Colony }
import ../rules/scent { Interest, Mark, Scent }
import ./dossier { Dossier }

test "a stakeout waits for a spy, stays with her until she's home, and tells each part of her trip" {
  var world = World(1, 1.5), stakeout = Stakeout.waiting, stories = Set<Text>(), spies = 0
  expect stakeout.updated(world) == :waiting
  for _ in 0..seconds(600) {
    world.step()
    next = stakeout.updated(world)
    if next != stakeout and stakeout is :watching(id) { expect world.bees[id].errand == :resting }
    if next != stakeout and next is :watching(id) {
      expect world.bees[id].is_spying() or world.bees[id].errand is :raiding(_)
      spies += 1
    }

    stakeout = next
    if stakeout is :watching(id) {
      expect Dossier.of(stakeout, world)?.is_robber
        == (world.bees[id].errand is :raiding(_) | :escaping(_))
    }

    stories.add(Dossier.of(stakeout, world)?.story else panic("the stakeout is on"))
  }

  expect spies >= 5
  for part in [
    "'s trail, with 2 leaves to go.",
    "She's feeding",
    "Driven off!",
    "Her trail stops here",
    "'s doorstep, and is off to rob their nest.",
    "A scout has called her to rob",
    "She's flying home with",
  ] {
    expect stories.any(story => story.contains(part))
  }
}

test "a stakeout that's off stays off" {
  world = World(1, 1.5)
  expect Stakeout.off.updated(world) == :off and Dossier.of(:off, world) is none
}

// She has just taken up a mark of the last colony in this chain.
fn put_on_trail(edit scene: Scene, id: BeeId, chain: List<Colony>, rank: Int) {
  at = scene.bees[id].flight.at
  var scent = Scent()
  scent.dab(Mark { colony: chain[chain.size - 1], leaf: 0, at, onward: at, rank, chain })
  expect tracking.pick_up(edit scene.bees[id], Interest {}, scent)
}

test "a stakeout picks a robbing scout, then the spy on the longest chain, and then one of a party" {
  var scene = Scene()
  party = [jatai_forager, jatai_forager + 1]
  for id in party {
    scene.bees[id].begin(:raiding(Raid { victim: :tubuna, is_scout: false }))
  }

  put_on_trail(edit scene, arapua_scout, [:jatai], 12)
  put_on_trail(edit scene, tubuna_scout, [:mandacaia, :jatai], 3)
  scene.bees[mandacaia_scout].begin(:raiding(Raid { victim: :arapua, is_scout: true }))

  for id in [mandacaia_scout, tubuna_scout, arapua_scout] {
    expect Stakeout.waiting.updated(scene.world()) == :watching(id)
    scene.bees[id].begin(:resting)
  }

  expect Stakeout.waiting.updated(scene.world()) is :watching(id) and party.has(id)
}

test "of two spies whose chains are as long, a stakeout picks the one whose mark has the higher rank" {
  var scene = Scene()
  (higher, lower) = each((arapua_scout, tubuna_scout), (tubuna_scout, arapua_scout))
  put_on_trail(edit scene, higher, [:jatai], 12)
  put_on_trail(edit scene, lower, [:jatai], 3)
  expect Stakeout.waiting.updated(scene.world()) == :watching(higher)
}
