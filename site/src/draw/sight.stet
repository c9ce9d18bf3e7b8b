// All that a frame shows. Most of it is borrowed from the world, but it's the page that chooses
// which traces are shown, and which bee is in the spotlight.
import shading { Vec2 }
import ../bees/bee { Bee }
import ../forest/canopy { Canopy }
import ../forest/flowers { Patch }
import ../forest/forest { Damp }
import ../forest/nest { Nest }
import ../forest/traces { Trace }
import ../rules/nectar { Ledger }
import ../rules/scent { Scent }

pub data Sight {
  canopy: read Canopy,
  dampness: read Map<Size, Damp>,
  scent: read Scent,
  nests: [Nest],
  patches: [Patch],
  bees: [Bee],
  ledger: read Ledger,
  traces: List<Trace>,
  spotlight: Vec2?,
}
