// The whole simulation. It knows nothing of the page or the GPU.
import shading { Vec2 }
import ./bees/bee { Bee }
import ./bees/errands
import ./conduct/carrying
import ./conduct/dry_patches
import ./conduct/nerve
import ./conduct/whole_tick
import ./forest/forest { Forest }
import ./forest/nest { Nest, workforce }
import ./forest/ticks { seconds }
import ./rules/colony { Colony, bee_count, bees_per_colony, colony_of }
import ./rules/marking { Leaves, Marking }
import ./rules/nectar { Account, Ledger }
import ./rules/scent { Flight, Scent }
import ./turns

// This many samples cover four minutes.
pub const history_length = 81
const sample_interval = seconds(3)
const gain_period = seconds(60)

// A bee's place in the list is her id. Each sample in `history` has every colony's daring.
// `past_accounts` has the ledger's accounts as they stood before each tick of the last minute.
// The page can only change a world by its methods, so the rules here hold whatever the viewer does.
pub type World {
  pub readonly forest: Forest,
  pub readonly bees: List<Bee>,
  pub readonly history: List<List<F32>> = [],
  past_accounts: Deque<List<Account>> = Deque(),
}
  // No bee dies, and no two share a crop.
  claim @bees.size == bee_count and every id, bee in @bees { bee.id == id }
  // No nectar is in a patch that has gone, or in a bee that's asleep.
  claim @forest.flowers.hold_all(@forest.ledger)
  claim every bee in @bees { carrying.sleeps_empty(bee, @forest.ledger) }
  // What has bloomed is never forgotten, and what's spent never comes back.
  claim every method { @forest.ledger.follows(old @forest.ledger) }
  // Only time changes a bee.
  claim every method except [step] { identical(@bees, old @bees) }
  // Nor can the viewer touch a store or its accounts, or call a party.
  claim every method except [step] {
    @forest.ledger.accounts == old @forest.ledger.accounts
      and @forest.nests.map(nest => nest.summonses)
        == (old @forest.nests).map(nest => nest.summonses)
  }

pub fn World.new(seed: Int, aspect: F32) -> World {
  forest = Forest(seed, aspect)
  bees = List.filled_by(bee_count, id => Bee(id, forest.nest(colony_of(id)).at))
  World { forest, bees }
}

pub fn World.step(edit self) {
  // Marks are only left and read in the bees' own steps.
  claim never uses Scent.dab except [errands.step]
  claim never uses Flight.sniff except [errands.step]
  claim never uses Scent.survey

  // No patch runs dry but in the turns that settle who has lost it.
  claim never uses Ledger.wilt except [turns.step_forest]
  claim never uses Ledger.sip except [turns.step_bee]

  // Nor is a nest robbed, or a party called, but in the bees' own steps.
  claim never uses Ledger.rob except [errands.step]
  claim never uses Nest.call_party except [errands.step]

  // The proofs would refuse a harmful use of these too, but this way the compiler says so at once.
  claim never uses Flight.new
  claim never uses Marking.new
  claim never uses Ledger.new

  // No bee is put somewhere else, or given a new count of leaves, on the way to or from her step.
  // Time has its effect on her just once.
  claim every id in 0..bee_count {
    whole_tick.behaves(nerve.after_time((old @bees)[id], old @forest.tick), @bees[id])
  }

  if @forest.tick % sample_interval == 0 { @sample_daring() }
  @remember_accounts()
  turns.wear_off_fear(@forest.tick, edit @bees)
  spec ready = @bees
  turns.step_forest(edit @forest, edit @bees)
  @count_visitors()
  for id in 0..bee_count {
    invariant @bees.size == bee_count
    invariant every other, bee in ready {
      if other < id {
        whole_tick.behaves(bee, @bees[other])
      } else {
        dry_patches.is_left_alone_or_concedes(bee, @bees[other])
      }
    }

    turns.step_bee(id, edit @forest, edit @bees)
  }
}

pub fn World.open_blossoms(edit self, at: Vec2) { @forest.open_blossoms(at) }

pub fn World.wipe(edit self, from: Vec2, to: Vec2) { @forest.wipe(from, to) }

pub fn World.call_rain(edit self) { @forest.weather.begin_shower() }

// None leaves the colony to choose.
pub fn World.give_order(edit self, colony: Colony, order: Leaves?) {
  @forest.nest(colony).order = order
}

// The mean of its workers' daring, in leaves.
pub fn World.daring(self, colony: Colony) -> F32 {
  workers = @bees[Int(colony) * bees_per_colony..][..workforce(colony, @forest.ledger)]
  F32(workers.sum(bee => bee.marking.daring)) / F32(workers.size)
}

fn World.sample_daring(edit self) {
  @history.push(Colony.all.map(colony => @daring(colony)))
  if @history.size > history_length { _ = @history.remove(0) }
}

// What a colony has gathered and plundered in the last minute, less what robbers have taken.
pub fn World.recent_gain(self, colony: Colony) -> Int {
  earlier = @past_accounts.first() else return 0
  @forest.ledger.account(colony).gain() - earlier[Int(colony)].gain()
}

fn World.remember_accounts(edit self) {
  @past_accounts.push_back(@forest.ledger.accounts)
  if @past_accounts.size > gain_period { _ = @past_accounts.pop_front() }
}

fn World.count_visitors(edit self) {
  @forest.flowers.clear_visitors()
  for bee in @bees {
    if bee.errand is :feeding(_) and bee.flowers is some(flowers) {
      @forest.flowers.add_visitor(flowers, bee.colony())
    }
  }
}
