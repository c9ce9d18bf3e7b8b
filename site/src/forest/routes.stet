// Where the marks lead. This sees them all from afar, so it's only for the viewer. It goes by
// `Scent.survey`, which `errands.step` is proved never to call.
import ../rules/scent { Mark, Scent }
import ../rules/spot { Spot }
import ./forest { Forest }

// Its colony's mark on the leaf that it points to.
fn next_mark(mark: Mark, scent: Scent) -> Mark? {
  scent.survey().first_where(other => other.colony == mark.colony and mark.next_leaf == other.leaf)
}

// This goes as the marks now point, for as far as they do, and then by the last one's rank.
pub fn leaves_to_go(lead: Mark, scent: Scent) -> Int {
  var mark = lead, behind = List<Size>()
  while next_mark(mark, scent) is some(next) and not behind.has(next.leaf) {
    behind.push(mark.leaf)
    mark = next
  }

  behind.size + mark.rank
}

// Whether it's the last mark of its trail, and the flowers were drunk dry, wilted or replaced.
pub fn is_dead_end(mark: Mark, forest: Forest) -> Bool {
  mark.next_leaf is none
    and not forest.flowers.patches.any(
      patch => Spot.of(patch.at) == mark.onward and forest.ledger.flowers[patch.id] > 0
    )
}

// Whether it points to a leaf that has no mark of its colony's.
pub fn is_before_gap(mark: Mark, scent: Scent) -> Bool {
  mark.next_leaf is not none and next_mark(mark, scent) is none
}
