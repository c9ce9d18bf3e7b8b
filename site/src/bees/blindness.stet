// The proof that nothing steers a bee but the marks that she touches. She takes one step in a
// forest, and her twin takes one in a forest that has any other marks, any other traces for the
// viewer, and anything else at all in her rivals' nests. Those stand in the same places, since a
// robber flies to one.
part of errands

// `here` and `there` differ in nothing but their marks and traces.
spec fn is_alike(here: Forest, there: Forest) -> Bool {
  identical(here, Forest { ..there, scent: here.scent, traces: here.traces })
}

// They may differ in her rivals' nests too.
spec fn is_alike_to(bee: Bee, here: Forest, there: Forest) -> Bool {
  is_alike(here, Forest { ..there, nests: here.nests })
    and here.nests.size == colony_count
    and there.nests.size == colony_count
    and identical(here.nest(bee.colony()), there.nest(bee.colony()))
}

// The same marks are within her reach in both, at each end of her hop.
spec fn feels_alike(here: Scent, there: Scent, before: Bee, after: Bee) -> Bool {
  identical(here.within_reach(before.flight.at), there.within_reach(before.flight.at))
    and identical(here.within_reach(after.flight.at), there.within_reach(after.flight.at))
}

data Twins { bee: Bee, here: Forest, twin: Bee, there: Forest }

fn Twins.new(
  bee: Bee,
  forest: Forest,
  scent: Scent,
  traces: List<Trace>,
  nests: List<Nest>,
) -> Twins {
  var there = Forest { ..forest, scent, traces, nests }
  there.nests[Int(bee.colony())] = forest.nest(bee.colony())
  Twins { bee, here: forest, twin: bee, there }
}

// If they felt the same marks, they've done the same, both to themselves and to their forests.
spec fn agree(before: Twins, after: Twins) -> Bool {
  if feels_alike(before.here.scent, before.there.scent, before.bee, after.bee) {
    identical(after.bee, after.twin) and is_alike_to(before.bee, after.here, after.there)
  }
}

pub fn ignores_what_she_does_not_touch(
  bee: Bee,
  forest: Forest,
  other_scent: Scent,
  other_traces: List<Trace>,
  other_nests: List<Nest>,
) -> ProofOnly<Bool> {
  require forest.nests.size == colony_count and other_nests.size == colony_count
  proved require every k in 0..colony_count { identical(other_nests[k].at, forest.nests[k].at) }
  claim result

  before = Twins(bee, forest, other_scent, other_traces, other_nests)

  // This only guides the prover, by going over their step an errand at a time.
  var ready = copy bee
  begin_tick(edit ready, forest.canopy)
  var pair = Twins(ready, forest, other_scent, other_traces, other_nests)
  match ready.errand {
    :resting => {
      rest(edit pair.bee, edit pair.here)
      rest(edit pair.twin, edit pair.there)
      prove agree(before, pair)
    }
    :scouting(toward) => {
      searching.scout(edit pair.bee, toward, edit pair.here)
      searching.scout(edit pair.twin, toward, edit pair.there)
      prove agree(before, pair)
    }
    :answering(bearing) => {
      searching.answer(edit pair.bee, bearing, edit pair.here)
      searching.answer(edit pair.twin, bearing, edit pair.there)
      prove agree(before, pair)
    }
    :following => {
      searching.follow(edit pair.bee, edit pair.here)
      searching.follow(edit pair.twin, edit pair.there)
      prove agree(before, pair)
    }
    :casting => {
      searching.cast(edit pair.bee, edit pair.here)
      searching.cast(edit pair.twin, edit pair.there)
      prove agree(before, pair)
    }
    :approaching(patch) => {
      approach(edit pair.bee, patch, edit pair.here)
      approach(edit pair.twin, patch, edit pair.there)
      prove agree(before, pair)
    }
    :feeding(floret) => {
      feed(edit pair.bee, floret, edit pair.here)
      feed(edit pair.twin, floret, edit pair.there)
      prove agree(before, pair)
    }
    :laying(perch, from) => {
      laying.step(edit pair.bee, perch, from, edit pair.here)
      laying.step(edit pair.twin, perch, from, edit pair.there)
      prove agree(before, pair)
    }
    :tumbling => {
      meetings.tumble(edit pair.bee)
      meetings.tumble(edit pair.twin)
      prove agree(before, pair)
    }
    :homing => {
      go_home(edit pair.bee, edit pair.here)
      go_home(edit pair.twin, edit pair.there)
      prove agree(before, pair)
    }
    :raiding(raid) => {
      robbing.raid(edit pair.bee, raid, edit pair.here)
      robbing.raid(edit pair.twin, raid, edit pair.there)
      prove agree(before, pair)
    }
    :escaping(raid) => {
      robbing.escape(edit pair.bee, raid, edit pair.here)
      robbing.escape(edit pair.twin, raid, edit pair.there)
      prove agree(before, pair)
    }
  }

  var after = copy before
  step(edit after.bee, edit after.here)
  step(edit after.twin, edit after.there)
  prove identical(after.bee, pair.bee) and is_alike(after.here, pair.here) by { cases ready.errand }

  prove identical(after.twin, pair.twin) and is_alike(after.there, pair.there) by {
    cases ready.errand
  }

  proof_only(agree(before, after))
}
