// Watches whole worlds from outside, and keeps its own record of who may rob whom and of each
// colony's accounts. It goes by where the bees and the marks are and by how the crops change, and
// never asks a Raid who's the scout, or a nest whom it has called or when it was robbed.
import shading { vec2 }
import ./bees/bee { Bee }
import ./forest/dice { Dice }
import ./forest/ticks { seconds }
import ./helpers/models { Glimpse, marking_after_time }
import ./rules/colony { Colony, bee_count, bees_per_colony, colony_count }
import ./rules/marking { Leaves }
import ./rules/nectar { Account }
import ./rules/scent { Mark }
import ./rules/spot { Spot }
import ./world { World }

// A bee's leave to rob one nest once. A scout has it from a mark, and any other bee from a scout.
data Licence { victim: Colony, is_scout: Bool, is_used: Bool = false }

// `ceilings` has the most that each bee's next trail may be, if she has lost a patch since her
// last. The last four fields count what has been judged.
data Watch {
  world: World,
  orders: List<Leaves?> = List.filled(colony_count, none),
  accounts: List<Account> = List.filled(colony_count, Account {}),
  robbed_at: List<Int?> = List.filled(colony_count, none),
  licences: List<Licence?> = List.filled(bee_count, none),
  ceilings: List<Int?> = List.filled(bee_count, none),
  parties: Int = 0,
  frights: Int = 0,
  ordered_trails: Int = 0,
  capped_trails: Int = 0,
}

fn Watch.give_order(edit self, colony: Colony, order: Leaves?) {
  @orders[Int(colony)] = order
  @world.give_order(colony, order)
}

// Fear wears off and the brood eats first, and then the bees move in order.
fn Watch.step(edit self) {
  var before = copy @world.bees
  for edit bee in before { bee.marking = marking_after_time(bee, @world.forest.tick) }
  glimpse = Glimpse.of(@world)
  ledger = copy @world.forest.ledger
  marks = copy @world.forest.scent.survey()
  if @world.forest.tick % seconds(1) == 0 {
    for k, store in ledger.stores { @accounts[k].eaten += min(1 + store / 90, store) }
  }

  @world.step()
  for id in glimpse.losers(@world) { @note_defeat(before[id]) }
  for id, was in before {
    if was.errand == @world.bees[id].errand or was.errand is not :feeding(_) | :homing {
      expect @world.bees[id].marking.daring == was.marking.daring or glimpse.losers(@world).has(id)
    }

    if was.errand == :resting {
      expect (@world.bees[id].errand is :raiding(_)) == (@licences[id] is not none)
    }

    if was.errand == @world.bees[id].errand { continue }
    bee = copy @world.bees[id]
    match was.errand {
      :scouting(_) => @judge_find(bee, marks)
      :raiding(_) => @judge_robbery(bee)
      :escaping(_) => @judge_getaway(bee, ledger.crops[id], before)
      :homing => @judge_homecoming(was, bee, ledger.crops[id])
      :feeding(_) => @judge_trail(was, bee)
      else => {}
    }

    if was.raid() is not none { expect bee.marking == was.marking and bee.flowers is none }
  }

  for k, account in @accounts {
    expect @world.forest.ledger.accounts[k] == account
    expect @world.forest.ledger.stores[k]
      == account.gathered + account.plundered - account.lost - account.eaten
  }
}

fn Watch.betrays_nest(self, mark: Mark) -> Bool {
  Spot.of(@world.forest.nest(mark.colony).at).is_within(25_000, mark.at)
}

fn Watch.judge_find(edit self, bee: Bee, marks: List<Mark>) {
  if bee.flight.lead is some(mark) {
    expect mark.colony == bee.colony() or not @betrays_nest(mark)
  }

  :raiding(raid) = bee.errand else return
  expect bee.is_scout() and raid.victim != bee.colony()
  expect (marks + @world.forest.scent.survey()).any(
    mark => mark.colony == raid.victim
      and bee.is_near(mark.at.place(), 15.01)
      and @betrays_nest(mark)
  )
  @licences[bee.id] = Licence { victim: raid.victim, is_scout: true }
}

fn Watch.judge_robbery(edit self, bee: Bee) {
  licence = @licences[bee.id] else panic("she had no leave to rob")
  victim = Int(licence.victim)
  expect not licence.is_used and bee.is_near(@world.forest.nests[victim].at, 5)
  @licences[bee.id] = Licence { ..licence, is_used: true }

  haul = min(bee.colony().crop, @accounts[victim].gain() - @accounts[victim].eaten)
  expect @world.forest.ledger.crops[bee.id] == haul
  @accounts[victim].lost += haul
  if haul > 0 { @robbed_at[victim] = @world.forest.tick }
}

// Her party is the first thirty idle nestmates whose turns come after hers.
fn Watch.judge_getaway(edit self, bee: Bee, load: Int, before: [Bee]) {
  licence = @licences[bee.id].take() else panic("she had no leave to rob")
  expect licence.is_used and bee.is_near(@world.forest.nest(bee.colony()).at, 5)
  @accounts[Int(bee.colony())].plundered += load
  if not licence.is_scout or load == 0 { return }

  first = bee.id - bee.seniority()
  idle = (before[bee.id + 1..first + bees_per_colony] + @world.bees[first..bee.id]).filter(
    mate => mate.errand == :resting and mate.flowers is none and @licences[mate.id] is none
  )
  for mate in idle[..min(idle.size, 30)] {
    @licences[mate.id] = Licence { victim: licence.victim, is_scout: false }
  }

  @parties += 1
}

fn Watch.judge_homecoming(edit self, was: Bee, bee: Bee, load: Int) {
  home = Int(bee.colony())
  @accounts[home].gathered += load
  is_frightened = load > 0 and @robbed_at[home] is some(tick) and @world.forest.tick - tick <= 600
  expect bee.marking.daring == max(was.marking.daring - (if is_frightened { 3 } else { 0 }), 0)
  expect bee.marking.is_shaken() == was.marking.is_shaken()
  if is_frightened { @frights += 1 }
}

fn Watch.judge_trail(edit self, was: Bee, bee: Bee) {
  if bee.errand == :tumbling { @note_defeat(was) }
  if bee.errand is :feeding(_) or bee.flowers is none { return }
  order = @orders[Int(bee.colony())]
  wanted = order else bee.marking.daring
  if order is not none { @ordered_trails += 1 }
  if @ceilings[bee.id].take() is some(ceiling) {
    dared = min(wanted, bee.marking.daring)
    expect bee.marking.planned == min(dared, ceiling)
    if ceiling < dared { @capped_trails += 1 }
  } else {
    expect bee.marking.planned == wanted
  }
}

fn Watch.note_defeat(edit self, was: Bee) {
  ceiling = min(was.marking.marked, max(was.marking.daring - 3, 0))
  @ceilings[was.id] = min(ceiling, @ceilings[was.id] else ceiling)
}

test "with every colony ordered to mark nothing, no nest is robbed in ten minutes" {
  set_time_limit(300s)
  var watch = Watch { world: World(1, 1.5) }
  for colony in Colony.all { watch.give_order(colony, 0) }
  for _ in 0..seconds(600) { watch.step() }
  expect watch.accounts.all(account => account.lost == 0 and account.gathered > 500)
}

test "with no orders, nests are robbed, and only by scouts from their doorsteps and their parties" {
  set_time_limit(300s)
  var watch = Watch { world: World(1, 1.5) }
  for _ in 0..seconds(600) { watch.step() }
  expect watch.parties > 20 and watch.frights > 100 and watch.capped_trails > 20
}

test "whatever the viewer does, robbers keep to their rules and every store to its accounts" {
  set_time_limit(300s)
  (seed, aspect) = each((2, 0.5), (3, 1.5), (4, 2.2))
  var watch = Watch { world: World(seed, F32(aspect)) }, dice = Dice(seed)
  size = watch.world.forest.canopy.size
  for _ in 0..300 {
    place = vec2(dice.between(0, size.x), dice.between(0, size.y))
    colony = Colony.all[dice.below(colony_count)]
    match dice.below(100) {
      0..=19 => watch.give_order(colony, dice.below(25))
      20..=29 => watch.give_order(colony, none)
      30..=39 => watch.world.open_blossoms(place)
      40..=54 => watch.world.wipe(place, watch.world.forest.nest(colony).at)
      55 => watch.world.call_rain()
      else => {}
    }

    for _ in 0..dice.below(seconds(2)) { watch.step() }
  }

  expect watch.parties > 10 and watch.frights > 50 and watch.ordered_trails > 200
}
