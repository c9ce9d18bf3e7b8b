// The four colonies. They're named for Brazilian stingless bees, but their tempers are invented.

// `might` is one bee's weight in a scuffle, and `crop` is how many drops she can carry. `speed` is
// in paces a second, and `scouts` is how many of the colony search without being asked. `nerve` is
// about how many leaves its foragers dare mark before they've met anyone.
pub table Colony | title: Str | temper: Str | might: Int | crop: Int | speed: Int | scouts: Int
    | nerve: Int {
  jatai     | "Jataí"     | "quick"  | 2 | 6 | 118 | 10 | 15
  arapua    | "Arapuá"    | "fierce" | 4 | 5 | 92  | 10 | 5
  tubuna    | "Tubuna"    | "nosy"   | 3 | 6 | 98  | 16 | 9
  mandacaia | "Mandaçaia" | "sturdy" | 3 | 8 | 86  | 10 | 12
}

pub const colony_count = 4
pub const bees_per_colony = 60
pub const bee_count = colony_count * bees_per_colony

pub type BeeId = Int where 0 <= it < bee_count

// Bees are numbered colony by colony.
pub fn colony_of(bee: BeeId) -> Colony { Colony.all[bee / bees_per_colony] }

expect Colony.all.size == colony_count
expect colony_of(59) == :jatai and colony_of(60) == :arapua and colony_of(239) == :mandacaia
