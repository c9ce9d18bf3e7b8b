fn mark_at(x: Int, colony: Colony = :jatai, leaf: Size = 0) -> Mark {
  Mark { colony, leaf, at: Spot { x, y: 0 }, onward: Spot { x: 0, y: 0 }, rank: 1, chain: [colony] }
}

fn scent_of(marks: [Mark]) -> Scent {
  var scent = Scent()
  for mark in marks { scent.dab(mark) }
  scent
}

test "a bee reads a mark that she touches, but not one that's a grain farther" {
  var flight = Flight(Spot { x: 0, y: 0 })
  expect not flight.sniff(scent_of([mark_at(1501)]), Interest {})
  expect flight.sniff(scent_of([mark_at(1500)]), Interest {})
  expect flight.lead == mark_at(1500)
}

test "a bee passes over marks that she has no interest in" {
  scent = scent_of([mark_at(0, colony: :arapua, leaf: 4)])
  nest = Spot { x: -9000, y: 0 }
  var flight = Flight(Spot { x: 0, y: 0 })
  expect not flight.sniff(scent, Interest { colony: :jatai })
  expect not flight.sniff(scent, Interest { leaf: 3 })
  expect not flight.sniff(scent, Interest { outward: Outward { nest, past: Spot { x: 0, y: 0 } } })

  outward = Outward { nest, past: Spot { x: -1, y: 0 } }
  expect flight.sniff(scent, Interest { colony: :arapua, leaf: 4, outward })
}

test "a bee doesn't go back to a leaf until she has left its trail" {
  scent = scent_of([mark_at(0, leaf: 1), mark_at(0, leaf: 2)])
  var flight = Flight(Spot { x: 0, y: 0 })
  expect flight.sniff(scent, Interest {}) and flight.sniff(scent, Interest {})
  expect flight.lead?.leaf == 2 and not flight.sniff(scent, Interest {})

  flight.drop_lead()
  expect flight.sniff(scent, Interest {}) and flight.lead?.leaf == 1
}

test "a hop is cut short" {
  var flight = Flight(Spot { x: 0, y: 0 })
  flight.hop(Spot { x: 9000, y: -120 })
  expect flight.at == Spot { x: 400, y: -120 }
}

test "a mark fades away, and lasts longer for being dabbed again" {
  var scent = scent_of([mark_at(0), mark_at(0), mark_at(0), mark_at(0, colony: :tubuna)])
  expect scent.survey().map(mark => mark.strength) == [most_strength, dab_strength]

  for _ in 0..dab_strength { scent.fade() }
  expect scent.survey().map(mark => mark.colony) == [:jatai]
}

test "wiping a leaf takes every colony's mark off it, and no other leaf's" {
  var scent = scent_of([mark_at(0), mark_at(0, colony: :tubuna), mark_at(0, leaf: 1)])
  scent.wipe(0)
  expect scent.survey() == [mark_at(0, leaf: 1)]
}
