// The whole simulation. It knows nothing of the page or the GPU.
import ./bees/bee { Bee }
import ./bees/errands
import ./forest/forest { Forest }
import ./forest/nest { workforce }
import ./forest/ticks { seconds }
import ./rules/colony { Colony, bee_count, bees_per_colony, colony_of }

// This many samples cover four minutes.
pub const history_length = 81
const sample_interval = seconds(3)

// A bee's place in the list is her id. Each sample in `history` has every colony's daring.
pub data World { forest: Forest, bees: List<Bee>, history: List<List<F32>> = [] }

pub fn World.new(seed: Int, aspect: F32) -> World {
  forest = Forest(seed, aspect)
  bees = List.filled_by(bee_count, id => Bee(id, forest.nest(colony_of(id)).at))
  World { forest, bees }
}

pub fn World.step(edit self) {
  if @forest.tick % sample_interval == 0 { @sample_daring() }
  @forest.step()
  @count_visitors()
  for edit bee in @bees { errands.step(edit bee, edit @forest) }
}

// The mean of its workers' daring, in leaves.
pub fn World.daring(self, colony: Colony) -> F32 {
  workers = @bees[Int(colony) * bees_per_colony..][..workforce(colony, @forest.ledger)]
  F32(workers.sum(bee => bee.marking.daring)) / F32(workers.size)
}

fn World.sample_daring(edit self) {
  @history.push(Colony.all.map(colony => @daring(colony)))
  if @history.size > history_length { _ = @history.remove(0) }
}

fn World.count_visitors(edit self) {
  @forest.flowers.clear_visitors()
  for bee in @bees {
    if bee.errand is :feeding(_) and bee.flowers is some(flowers) {
      @forest.flowers.add_visitor(flowers, bee.colony())
    }
  }
}
