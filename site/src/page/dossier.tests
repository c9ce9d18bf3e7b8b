import ../bees/errands
import ../bees/meetings
import ../forest/ticks { seconds }
import ../helpers/models { Glimpse }
import ../rules/colony { bee_count }
import ../rules/marking { Marking }

// What a viewer has seen of a bee on this trip, and the most that was `promised` of her next trail.
data Sightings { was_driven_off: Bool = false, dabs: Int = 0, promised: Int? = none }

fn number_after(words: Str, told: Str) -> Int? { told.cut_text(words).1?.cut(' ').0.to_int() }

test "whatever is told of a bee's way home agrees with what she was seen to do" {
  set_time_limit(120s)
  var world = World(each(1, 2), 1.5), seen = List.filled(bee_count, Sightings {})
  has_orders = each(false, true)
  var told_of_defeat = 0, told_of_dry_patch = 0, told_of_trail = 0, promises_kept = 0
  var told_of_robbery = 0
  for tick in 0..seconds(480) {
    if has_orders and tick % seconds(5) == 0 {
      turn = tick / seconds(5)
      world.give_order(Colony.all[turn % 4], if turn % 7 == 0 { none } else { turn * 11 % 25 })
    }

    glimpse = Glimpse.of(world)
    before = glimpse.errands
    world.step()
    losers = glimpse.losers(world)
    for id, bee in world.bees {
      if bee.errand == before[id] { continue }
      edit trip = seen[id]
      if bee.errand == :resting { trip = Sightings { promised: trip.promised } }
      if bee.errand == :tumbling { trip.was_driven_off = true }
      if before[id] is :laying(_, _) { trip.dabs += 1 }

      told = story(bee, world.forest)
      if told.contains("beaten") or told.contains("Driven off") {
        expect trip.was_driven_off
        told_of_defeat += 1
      }

      if losers.has(id) {
        expect told.contains("losing a patch")
        told_of_dry_patch += 1
      } else if told.contains("losing a patch") {
        expect trip.promised is not none
      }

      if bee.errand is :raiding(raid) {
        expect told.contains("rob ") and told.contains(raid.victim.title)
        expect told.contains("doorstep") == (before[id] is :scouting(_))
        expect told.contains("has called her") == (before[id] == :resting)
      }

      if before[id] is :raiding(raid) {
        haul = world.forest.ledger.crops[id] - glimpse.ledger.crops[id]
        expect told.contains(raid.victim.title) and told.contains("was empty") == (haul == 0)
        expect (number_after("flying home with ", told) else 0) == haul
        told_of_robbery += 1
      }

      if told.contains("nothing to tell") { expect trip.dabs == 0 and not trip.was_driven_off }
      if number_after("next trail will be ", told) is some(most) { trip.promised = most }
      if number_after("stops here, after ", told) is some(length) {
        expect length == trip.dabs
        told_of_trail += 1
        if trip.promised.take() is some(most) {
          expect length <= most
          promises_kept += 1
        }
      }
    }
  }

  expect told_of_defeat > 50 and told_of_trail > 500 and promises_kept > 30
  expect told_of_dry_patch > 0 and told_of_robbery > 100
}

test "a bee who was driven off on an earlier trip isn't said to be beaten on this one" {
  var forest = Forest(1, 1.5)
  var bee = Bee(0, forest.nest(:jatai).at)
  meetings.lose_patch(edit bee, edit forest)
  while bee.errand is not :scouting(_) { errands.step(edit bee, edit forest) }
  while bee.errand != :homing { errands.step(edit bee, edit forest) }
  expect not story(bee, forest).contains("beaten")
}

test "what's promised of a beaten bee's next trail allows for her nerve coming back" {
  var forest = Forest(1, 1.5)

  // The first was born daring 15, and the others 5.
  (id, daring, most) = each((0, 12, 9), (60, 20, 10), (60, 9, 5))
  var bee = Bee { ..Bee(id, forest.nest(:jatai).at), marking: Marking(daring) }
  meetings.lose_patch(edit bee, edit forest)
  expect story(bee, forest) == "Driven off! Her next trail will be {most} leaves at most."
}
