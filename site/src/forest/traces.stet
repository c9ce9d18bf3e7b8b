// A trace shows for a moment where something has just happened. Traces are only for the viewer, and
// bees/blindness.stet proves that no bee can sense them.
import shading { Vec2 }
import ../rules/colony { Colony }

// `lifetime` is in ticks.
pub table TraceKind | lifetime: Int {
  footprint         | 420
  dab               | 30
  wipe              | 60
  theft             | 70
  scuffle           | 45
  robbery           | 60
}

pub data Trace { kind: TraceKind, at: Vec2, colony: Colony, age: Int = 0 }

pub fn age(edit traces: List<Trace>) {
  for edit trace in traces { trace.age += 1 }
  traces.retain(trace => trace.age < trace.kind.lifetime)
}
