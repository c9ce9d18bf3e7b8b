// The proof of the whole rule about defeats, from what defeats.stet says of each step. The page
// never runs it.
part of defeats

// What may befall her before one of her steps, and the forest that she takes it in.
pub data Tick { regains_nerve: Bool, loses_dry_patch: Bool, forest: Forest }

// Losing a patch never makes a forager lengthen her next trail. This has one lose hers, in a fight
// or by its running dry, and runs her real steps until she begins the trail after that. Each step
// has a forest of its own, and she may regain some nerve or lose another dry patch before it, so it
// holds whatever the viewer, the weather and the other bees do in between, and under any orders.
// Her last trail is measured by its marks and her next by its dabs, so neither wet leaves nor dry
// ones can hide a longer one.
pub fn live_through_defeat(take bee: Bee, take fight: Forest?, take later: List<Tick>) {
  spec last_trail = old bee.marking.marked
  spec in_mind = old bee.marking.daring
  claim Forest.dab.calls.size <= last_trail and Forest.dab.calls.size <= in_mind

  // Nor is it longer than she would have dared if she had kept her place, in any company.
  claim every instead: Meeting {
    instead == :defeat or Forest.dab.calls.size <= (old bee.marking).after(instead).daring
  }

  if edit fight is some(forest) {
    meetings.lose_patch(edit bee, edit forest)
  } else {
    meetings.concede(edit bee)
  }

  spec most = bee.marking.ceiling else 0
  var is_on_next_trail = false
  for edit tick in later {
    invariant if is_on_next_trail {
      Forest.dab.calls.size == bee.marking.laid and bee.marking.planned <= most
    } else {
      Forest.dab.calls.size == 0 and is_held_to(most, bee.marking)
    }

    if tick.regains_nerve { bee.marking.regain_nerve(born_daring(bee.id)) }
    if tick.loses_dry_patch { meetings.concede(edit bee) }
    before = copy bee.errand
    spec was = bee
    spec dabs = Forest.dab.calls.size
    prove if is_on_next_trail {
      dabs == was.marking.laid and was.marking.planned <= most
    } else {
      dabs == 0 and is_held_to(most, was.marking)
    }

    errands.step(edit bee, edit tick.forest)
    prove keeps_marking(was, bee)
    prove Forest.dab.calls.size == dabs + leaves_counted(was, bee)

    if has_begun_trail(before, bee) {
      if is_on_next_trail { return }
      is_on_next_trail = true
    }
  }
}
