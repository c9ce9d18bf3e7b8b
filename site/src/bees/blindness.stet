// The proof that nothing steers a bee but the marks that she touches. She takes one step in a
// forest, and her twin takes one in a forest that has any other marks, any other traces for the
// viewer, and anything else at all in her rivals' nests. Those stand in the same places, since a
// robber flies to one.
part of errands

// `here` and `there` differ in nothing but their marks and traces.
spec fn is_alike(here: Forest, there: Forest) -> Bool {
  identical(here, Forest { ..there, scent: here.scent, traces: here.traces })
}

// They may differ in her rivals' nests too.
spec fn is_alike_to(bee: Bee, here: Forest, there: Forest) -> Bool {
  is_alike(here, Forest { ..there, nests: here.nests })
    and here.nests.size == colony_count
    and there.nests.size == colony_count
    and identical(here.nest(bee.colony()), there.nest(bee.colony()))
}

// The same marks are within her reach in both, at each end of her hop.
spec fn feels_alike(here: Scent, there: Scent, before: Bee, after: Bee) -> Bool {
  identical(here.within_reach(before.flight.at), there.within_reach(before.flight.at))
    and identical(here.within_reach(after.flight.at), there.within_reach(after.flight.at))
}

data Twins { bee: Bee, here: Forest, twin: Bee, there: Forest }

// A bee in her forest, and what's different in her twin's.
type Trial { bee: Bee, forest: Forest, scent: Scent, traces: List<Trace>, nests: List<Nest> }
  claim @forest.nests.size == colony_count and @nests.size == colony_count
  claim every k in 0..colony_count { identical(@nests[k].at, @forest.nests[k].at) }

// Her own nest is the same in both.
fn Trial.before(self) -> Twins {
  var there = Forest { ..@forest, scent: @scent, traces: @traces, nests: @nests }
  there.nest(@bee.colony()) = @forest.nest(@bee.colony())
  Twins { bee: @bee, here: @forest, twin: @bee, there }
}

// Each has taken one real step.
fn Trial.after(self) -> Twins {
  var twins = @before()
  step(edit twins.bee, edit twins.here)
  step(edit twins.twin, edit twins.there)
  twins
}

// If they felt the same marks, they've done the same, both to themselves and to their forests.
spec fn agree(before: Twins, after: Twins) -> Bool {
  if feels_alike(before.here.scent, before.there.scent, before.bee, after.bee) {
    identical(after.bee, after.twin) and is_alike_to(before.bee, after.here, after.there)
  }
}

pub fn ignores_what_she_does_not_touch(
  bee: Bee,
  forest: Forest,
  other_scent: Scent,
  other_traces: List<Trace>,
  other_nests: List<Nest>,
) -> ProofOnly<Bool> {
  require forest.nests.size == colony_count and other_nests.size == colony_count
  proved require every k in 0..colony_count { identical(other_nests[k].at, forest.nests[k].at) }
  claim result

  trial = Trial { bee, forest, scent: other_scent, traces: other_traces, nests: other_nests }
  (before, after) = (trial.before(), trial.after())
  proof {
    when_resting(trial)
    when_scouting(trial)
    when_answering(trial)
    when_following(trial)
    when_casting(trial)
    when_approaching(trial)
    when_feeding(trial)
    when_laying(trial)
    when_tumbling(trial)
    when_homing(trial)
    when_raiding(trial)
    when_escaping(trial)
  }

  proof_only(agree(before, after))
}

// The prover can't take every errand at once, so each has a lemma, and a new errand needs one too.
// It has to look inside every helper that's handed the whole forest, but knows at once that a
// helper which is handed the same parts does the same. So if a lemma fails, hand its helpers less.
spec fn Trial.is_passed(self) -> Bool {
  if @before() returns before {
    if @after() returns after { agree(before, after) }
  }
}

proof fn when_resting(trial: Trial) {
  claim if trial.bee.errand is :resting { trial.is_passed() }
}

proof fn when_scouting(trial: Trial) {
  claim if trial.bee.errand is :scouting(_) { trial.is_passed() }
}

proof fn when_answering(trial: Trial) {
  claim if trial.bee.errand is :answering(_) { trial.is_passed() }
}

proof fn when_following(trial: Trial) {
  claim if trial.bee.errand is :following { trial.is_passed() }
}

proof fn when_casting(trial: Trial) {
  claim if trial.bee.errand is :casting { trial.is_passed() }
}

proof fn when_approaching(trial: Trial) {
  claim if trial.bee.errand is :approaching(_) { trial.is_passed() }
}

proof fn when_feeding(trial: Trial) {
  claim if trial.bee.errand is :feeding(_) { trial.is_passed() }
}

proof fn when_laying(trial: Trial) {
  claim if trial.bee.errand is :laying(_, _) { trial.is_passed() }
}

proof fn when_tumbling(trial: Trial) {
  claim if trial.bee.errand is :tumbling { trial.is_passed() }
}

proof fn when_homing(trial: Trial) {
  claim if trial.bee.errand is :homing { trial.is_passed() }
}

proof fn when_raiding(trial: Trial) {
  claim if trial.bee.errand is :raiding(_) { trial.is_passed() }
}

proof fn when_escaping(trial: Trial) {
  claim if trial.bee.errand is :escaping(_) { trial.is_passed() }
}
