// The whole simulation. It knows nothing of the page or the GPU.
import ./bees/bee { Bee }
import ./bees/errands
import ./forest/forest { Forest }
import ./rules/colony { bee_count, colony_of }
import ./rules/scent { Scent }

// A bee's place in the list is her id.
pub data World { forest: Forest, bees: List<Bee> }

pub fn World.new(seed: Int, aspect: F32) -> World {
  forest = Forest(seed, aspect)
  bees = List.filled_by(bee_count, id => Bee(id, forest.nest(colony_of(id)).at))
  World { forest, bees }
}

pub fn World.step(edit self) {
  // No bee gets the viewer's sight of all the marks, so sniffing is her only way to read one.
  claim Scent.survey never called

  @forest.step()
  @count_visitors()
  for edit bee in @bees { errands.step(edit bee, edit @forest) }
}

fn World.count_visitors(edit self) {
  @forest.flowers.clear_visitors()
  for bee in @bees {
    if bee.errand is :feeding(_) and bee.flowers is some(flowers) {
      @forest.flowers.add_visitor(flowers, bee.colony())
    }
  }
}
