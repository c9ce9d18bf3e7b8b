import ../bees/errands
import ../bees/meetings
import ../forest/forest { Forest }
import ../forest/ticks { seconds }

test "a stakeout waits for a spy, stays with her until she's home, and tells each part of her trip" {
  var world = World(1, 1.5), stakeout = Stakeout.waiting, stories = Set<Text>(), spies = 0
  expect stakeout.updated(world) == :waiting
  for _ in 0..seconds(240) {
    world.step()
    next = stakeout.updated(world)
    if next != stakeout and stakeout is :watching(id) { expect world.bees[id].errand == :resting }
    if next != stakeout and next is :watching(id) {
      expect world.bees[id].is_spying()
      spies += 1
    }

    stakeout = next
    stories.add(stakeout.dossier(world)?.story else panic("the stakeout is on"))
  }

  expect spies >= 5
  for part in [
    "'s trail, with 2 leaves to go.",
    "She's feeding",
    "Driven off!",
    "Her trail stops here",
  ] {
    expect stories.any(story => story.contains(part))
  }
}

test "a bee who was driven off on an earlier trip isn't said to be beaten on this one" {
  var forest = Forest(1, 1.5)
  var bee = Bee(0, forest.nest(:jatai).at)
  meetings.lose_patch(edit bee, edit forest)
  while bee.errand is not :scouting(_) { errands.step(edit bee, edit forest) }
  while bee.errand != :homing { errands.step(edit bee, edit forest) }
  expect not story(bee, 0).contains("beaten")
}

test "a stakeout that's off stays off" {
  world = World(1, 1.5)
  expect Stakeout.off.updated(world) == :off and Stakeout.off.dossier(world) is none
}
