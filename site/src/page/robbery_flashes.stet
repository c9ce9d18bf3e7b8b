// Which robberies' traces are shown, as a flash of the nest. Flashing can hurt people, so no nest
// begins more than three in a second of the viewer's, however fast the world runs and however many
// robbers come.
import shading { Vec2 }
import ../forest/traces { Trace }

// In the viewer's seconds. A third would let a fourth flash begin just as the second ends.
const least_gap: F32 = 0.34

// The nest at this place can't flash again until `left` more of the viewer's seconds have passed.
data Lull { at: Vec2, left: F32 }

pub type RobberyFlashes { pub readonly shown: List<Trace> = [], lulls: List<Lull> = [] }

pub fn RobberyFlashes.new() -> RobberyFlashes { RobberyFlashes {} }

// `elapsed` is in the viewer's seconds.
pub fn RobberyFlashes.wait(edit self, elapsed: F32) {
  for edit lull in @lulls { lull.left -= elapsed }
  @lulls.retain(lull => lull.left > 0)
}

// Call this after each tick. Once a flash has begun, it keeps the world's time like any other
// trace.
pub fn RobberyFlashes.step(edit self, world_traces: [Trace]) {
  traces.age(edit @shown)
  for trace in world_traces {
    if trace.kind == :robbery and trace.age == 0 and not @lulls.any(lull => lull.at == trace.at) {
      @shown.push(trace)
      @lulls.push(Lull { at: trace.at, left: least_gap })
    }
  }
}
