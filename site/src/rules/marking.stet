// How much of the route a forager dares to mark. A trail starts at the flowers and runs toward her
// nest. It's measured both by the leaves that she dabs and by the marks that those dabs leave.

pub const longest_trail = 24

pub type Leaves = Int where 0 <= it <= longest_trail

// What she found at the flowers. With `rivals` she kept her place, and with `defeat` she lost it.
pub type Meeting = nobody | friends | rivals | defeat

// `daring` is the length that she would choose for her next trail. `laid` is the length of her
// latest, which may still grow to `planned`, and `marked` is how many of those leaves were dry
// enough to take her scent. She's shaken from a defeat until her next trail begins, and that trail
// is no longer than `ceiling`, however much of her daring has come back by then.
pub type Marking {
  pub readonly daring: Leaves,
  pub readonly laid: Leaves,
  pub readonly marked: Leaves,
  pub readonly planned: Leaves,
  pub readonly is_shaken: Bool = false,
  pub readonly ceiling: Leaves = longest_trail,
}
  claim @marked <= @laid <= @planned
  claim if @is_shaken {
    @ceiling <= @marked and @laid == @planned
  } else {
    @ceiling == longest_trail
  }

// A new forager behaves as though she had just laid a trail of this length.
pub fn Marking.new(daring: Leaves) -> Marking {
  Marking { daring, laid: daring, marked: daring, planned: daring }
}

pub fn Marking.meet(edit self, meeting: Meeting) {
  claim if meeting == :defeat { @is_shaken and @daring <= old @daring / 2 }
  claim if meeting == :rivals { @daring < old @daring or @daring == 0 }
  claim if meeting == :friends and not old @is_shaken {
    @daring > old @daring or @daring == longest_trail
  }

  claim if old @is_shaken { @is_shaken and @daring <= old @daring }
  claim @laid == old @laid and @marked == old @marked
  claim @ceiling
    == (if meeting == :defeat {
      min(old @ceiling, min(old @marked, max(old @daring - 3, 0)))
    } else {
      old @ceiling
    })

  wary = max(@daring - 3, 0)

  // Alone, she needs help. Among friends, her trail has done no harm.
  match meeting {
    :nobody => @embolden(2)
    :friends => @embolden(1)
    :rivals => @daring = wary
    :defeat => {
      // Her last trail may have reached the nest before her daring ran out, or crossed wet leaves.
      // It's the marks that gave her away, so she halves those if they're the fewer. Half of a
      // short trail is more than meeting rivals would have left her, and she never keeps more.
      @daring = min(min(@daring, @marked) / 2, wary)

      // Time may restore her daring before she next feeds, but mustn't undo either of those bounds.
      @ceiling = min(@ceiling, min(@marked, wary))
      @planned = @laid
      @is_shaken = true
    }
  }
}

// No company can talk a shaken forager into a longer trail.
fn Marking.embolden(edit self, more: Leaves) {
  if not @is_shaken { @daring = min(@daring + more, longest_trail) }
}

// She has come home to a nest that's just been robbed. That's no defeat.
pub fn Marking.take_fright(edit self) {
  claim self == Marking { ..old self, daring: @daring }
  claim @daring == max(old @daring - 3, 0)

  @daring = max(@daring - 3, 0)
}

// Fear wears off, a leaf at a time, until she dares as many as she was born daring.
pub fn Marking.regain_nerve(edit self, born_daring: Leaves) {
  claim self == Marking { ..old self, daring: @daring }
  claim @daring == old @daring + (if old @daring < born_daring { 1 } else { 0 })

  // Time alone never lowers her daring, or takes it past what she was born with.
  claim old @daring <= @daring <= max(old @daring, born_daring)

  if @daring < born_daring { @daring += 1 }
}

// An order overrules her daring, but can't make a shaken forager go farther than she dares.
pub fn Marking.begin_trail(edit self, order: Leaves? = none) {
  claim @daring == old @daring and @laid == 0 and not @is_shaken
  claim if order is none { @planned == min(old @daring, old @ceiling) }
  claim if order is some(length) {
    @planned == (if old @is_shaken { min(length, min(old @daring, old @ceiling)) } else { length })
  }

  wanted = order else @daring
  planned = if @is_shaken { min(wanted, min(@daring, @ceiling)) } else { wanted }
  self = Marking { daring: @daring, laid: 0, marked: 0, planned }
}

pub fn Marking.has_more_to_lay(self) -> Bool { @laid < @planned }

// Counts one more leaf. Returns false if this is where her trail stops.
pub fn Marking.dab(edit self, is_dry: Bool) -> Bool {
  claim result == (old @laid < old @planned)
  claim @laid == old @laid + (if result { 1 } else { 0 }) and @planned == old @planned
  claim @marked == old @marked + (if result and is_dry { 1 } else { 0 })

  if not @has_more_to_lay() { return false }
  @laid += 1
  if is_dry { @marked += 1 }
  true
}

// What a meeting would make of her.
pub fn Marking.after(self, meeting: Meeting) -> Marking {
  var forager = copy self
  forager.meet(meeting)
  forager
}

// What a tenth second would make of her.
pub fn Marking.after_regaining_nerve(self, born_daring: Leaves) -> Marking {
  var forager = copy self
  forager.regain_nerve(born_daring)
  forager
}
