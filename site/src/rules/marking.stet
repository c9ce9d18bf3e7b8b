// How much of the route a forager dares to mark. A trail starts at the flowers and runs toward her
// nest. It's measured both by the leaves that she dabs and by the marks that those dabs leave.

pub const longest_trail = 24

// Meeting rivals, or coming home to a robbed nest, takes this many leaves off her daring. The
// claims spell out README.md's 3, so that they'd notice a slip here.
const wariness = 3

pub type Leaves = Int where 0 <= it <= longest_trail

// What she found at the flowers. With `rivals` she kept her place, and with `defeat` she lost it.
pub type Meeting = nobody | friends | rivals | defeat

// `daring` is the length that she would choose for her next trail. `laid` is the length of her
// latest, which may still grow to `planned`, and `marked` is how many of those leaves were dry
// enough to take her scent. She has a `ceiling` from a defeat until her next trail begins, and that
// trail is no longer than it, however much of her daring has come back by then.
pub type Marking {
  pub readonly daring: Leaves,
  pub readonly laid: Leaves,
  pub readonly marked: Leaves,
  pub readonly planned: Leaves,
  pub readonly ceiling: Leaves? = none,
}
  claim @marked <= @laid <= @planned
  claim if @ceiling is some(ceiling) { ceiling <= @marked and @laid == @planned }

// A new forager behaves as though she had just laid a trail of this length.
pub fn Marking.new(daring: Leaves) -> Marking {
  Marking { daring, laid: daring, marked: daring, planned: daring }
}

// She has lost a patch since her last trail began.
pub fn Marking.is_shaken(self) -> Bool { @ceiling is not none }

pub fn Marking.meet(edit self, meeting: Meeting) {
  claim if meeting == :defeat { @daring <= old @daring / 2 }
  claim if meeting == :rivals { @daring < old @daring or @daring == 0 }
  claim if meeting == :friends and old @ceiling is none {
    @daring > old @daring or @daring == longest_trail
  }

  claim if old @ceiling is not none { @daring <= old @daring }
  claim @laid == old @laid and @marked == old @marked
  spec limit = min(old @marked, max(old @daring - 3, 0))
  claim if meeting == :defeat {
    @ceiling == min(limit, old @ceiling else limit)
  } else {
    @ceiling == old @ceiling
  }

  wary = @wary_daring()

  // Alone, she needs help. Among friends, her trail has done no harm.
  match meeting {
    :nobody => @embolden(2)
    :friends => @embolden(1)
    :rivals => @daring = wary
    :defeat => {
      // Her last trail may have reached the nest before her daring ran out, or crossed wet leaves.
      // It's the marks that gave her away, so she halves those if they're the fewer. Half of a
      // short trail is more than meeting rivals would have left her, and she never keeps more.
      @daring = min(min(@daring, @marked) / 2, wary)

      // Time may restore her daring before she next feeds, but mustn't undo either of those bounds.
      ceiling = min(@marked, wary)
      @ceiling = min(ceiling, @ceiling else ceiling)
      @planned = @laid
    }
  }
}

fn Marking.wary_daring(self) -> Leaves { max(@daring - wariness, 0) }

// No company can talk a shaken forager into a longer trail.
fn Marking.embolden(edit self, more: Leaves) {
  if not @is_shaken() { @daring = min(@daring + more, longest_trail) }
}

// She has come home to a nest that's just been robbed. That's no defeat.
pub fn Marking.take_fright(edit self) {
  claim self == Marking { ..old self, daring: @daring }
  claim @daring == max(old @daring - 3, 0)

  @daring = @wary_daring()
}

// Fear wears off, a leaf at a time, until she dares as many as she was born daring.
pub fn Marking.regain_nerve(edit self, born_daring: Leaves) {
  claim self == Marking { ..old self, daring: @daring }
  claim @daring == old @daring + (if old @daring < born_daring { 1 } else { 0 })

  // Time alone never lowers her daring, or takes it past what she was born with.
  claim old @daring <= @daring <= max(old @daring, born_daring)

  if @daring < born_daring { @daring += 1 }
}

// She plans what she's ordered, or else what she dares. After a defeat she plans the least of that,
// what she dares and her ceiling, and the ceiling is then gone.
pub fn Marking.begin_trail(edit self, order: Leaves? = none) {
  claim @daring == old @daring and @laid == 0 and @ceiling is none
  spec asked = order else old @daring
  claim if old @ceiling is some(ceiling) {
    @planned == min(asked, min(old @daring, ceiling))
  } else {
    @planned == asked
  }

  var planned = order else @daring
  if @ceiling is some(ceiling) { planned = min(planned, min(@daring, ceiling)) }
  self = Marking { daring: @daring, laid: 0, marked: 0, planned }
}

// The most that her next trail can be, whatever she's ordered and however long she waits. While
// she's shaken, only time can bring her daring back.
pub fn Marking.longest_next_trail(self, born_daring: Leaves) -> Leaves {
  ceiling = @ceiling else return longest_trail
  min(max(@daring, born_daring), ceiling)
}

pub fn Marking.has_more_to_lay(self) -> Bool { @laid < @planned }

// Counts one more leaf. Returns false if this is where her trail stops.
pub fn Marking.dab(edit self, is_dry: Bool) -> Bool {
  claim result == (old @laid < old @planned)
  claim @laid == old @laid + (if result { 1 } else { 0 }) and @planned == old @planned
  claim @marked == old @marked + (if result and is_dry { 1 } else { 0 })

  if not @has_more_to_lay() { return false }
  @laid += 1
  if is_dry { @marked += 1 }
  true
}

// What a meeting would make of her.
pub fn Marking.after(self, meeting: Meeting) -> Marking {
  var forager = copy self
  forager.meet(meeting)
  forager
}

// What a tenth second would make of her.
pub fn Marking.after_regaining_nerve(self, born_daring: Leaves) -> Marking {
  var forager = copy self
  forager.regain_nerve(born_daring)
  forager
}
