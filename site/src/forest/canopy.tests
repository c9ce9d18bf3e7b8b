fn canopy_of(aspect: F32, seed: Int = 1) -> Canopy {
  var dice = Dice(seed)
  Canopy(aspect, edit dice)
}

test "the file of leaves finds just what a search of them all would" {
  canopy = canopy_of(1.6)
  var dice = Dice(2)
  for _ in 0..40 {
    place = canopy.size / 2 + dice.in_disc(900)
    found = canopy.perches_near(place, 60).map(perch => perch.leaf)
    expect found.size
      == canopy.leaves.count(leaf => (leaf.perch_near(place) - place).length() <= 60)
  }
}

test "there's a leaf near everywhere, whatever the window's shape" {
  canopy = canopy_of(each(0.01, 1.0, 1.6, 50.0))
  var dice = Dice(3)
  for _ in 0..200 {
    place = canopy.size * vec2(dice.between(0, 1), dice.between(0, 1))
    expect not canopy.perches_near(place, 90).is_empty()
  }
}
