// A follower goes as the marks point, and never doubles back. `tracking.follow` and `tracking.cast`
// keep to these, which say nothing of a step in which she smells flowers.
import ../bees/bee { Bee }
import ../forest/nest { Nest }
import ../rules/scent { Scent }
import ../rules/spot { Spot }
import ./touching { does_not_jump }

// A follower takes up no mark but her trail's colony's on the next leaf, and never passes that over
// if she's touching it, whatever its rank or its flowers. Only having been there before stops her.
pub spec fn goes_as_marks_point(before: Bee, after: Bee, scent: Scent) -> Bool {
  opaque
  (was, now) = (before.flight, after.flight)
  if was.lead is some(lead) {
    has_gone_on = now.lead is some(mark)
      and mark.colony == lead.colony
      and lead.next_leaf == mark.leaf
      and now.passed == was.passed + [mark.leaf]
      and after.errand is :following
    is_touching = scent.within_reach(was.at).any(mark => {
      mark.colony == lead.colony and lead.next_leaf == mark.leaf and not was.passed.has(mark.leaf)
    })

    if is_touching { has_gone_on } else { now.lead == was.lead and now.passed == was.passed }
  }
}

// A mark that she takes up as she circles is the same colony's, and on a leaf that's new to her.
// It's the next one, or else is farther from that colony's nest than her last.
pub spec fn never_doubles_back(before: Bee, after: Bee, nests: [Nest]) -> Bool {
  opaque
  if before.flight.lead is some(lead) and after.flight.lead is some(mark) and mark != lead {
    nest = Spot.of(nests[Int(lead.colony)].at)
    mark.colony == lead.colony
      and not before.flight.passed.has(mark.leaf)
      and after.flight.passed == before.flight.passed + [mark.leaf]
      and (lead.next_leaf == mark.leaf
        or nest.distance_squared(mark.at) > nest.distance_squared(lead.at))
  }
}

// Following a trail changes nothing about her but how she flies.
pub spec fn only_tracks(before: Bee, after: Bee) -> Bool {
  does_not_jump(before, after)
    and after.id == before.id
    and identical(after.marking, before.marking)
    and identical(after.flowers, before.flowers)
    and (identical(after.errand, before.errand) or after.errand is :following | :casting)
}
