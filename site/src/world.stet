// The whole simulation. It knows nothing of the page or the GPU.
import ./forest/forest { Forest }

pub data World { forest: Forest }

pub fn World.new(seed: Int, aspect: F32) -> World { World { forest: Forest(seed, aspect) } }

pub fn World.step(edit self) { @forest.step() }
