// How a bee follows trails that run together, break or outlast their flowers. Where the forest
// itself isn't stepped, no mark fades and no perfume spreads.
import shading { vec2 }
import ./bees/bee { Bee }
import ./bees/errands
import ./bees/tracking
import ./forest/dice { Dice }
import ./forest/forest { Forest }
import ./forest/ticks { seconds }
import ./helpers/scenes { arapua_forager, mandacaia_scout, open_with_trail }
import ./page/dossier { Dossier }
import ./rules/colony { Colony, bee_count }
import ./rules/marking { Leaves }
import ./rules/scent { Interest, Mark, Scent }
import ./rules/spot { Spot }
import ./world { World, staged_world }

// The leaf under each spot that a forager was seen to land on. With it, a test can tell where the
// marks lead without asking the code that follows them.
data Landings { leaves: Map<Spot, Size> = Map() }

fn Landings.note(edit self, bee: Bee) {
  if bee.errand is :laying(perch, _) { @leaves[Spot.of(perch.at)] = perch.leaf }
}

// Its colony's mark on the leaf that it points to.
fn Landings.next(self, mark: Mark, forest: Forest) -> Mark? {
  leaf = try @leaves.get(mark.onward)
  forest.scent.survey().first_where(other => other.colony == mark.colony and other.leaf == leaf)
}

fn points_to_nectar(mark: Mark, forest: Forest) -> Bool {
  forest.flowers.patches.any(
    patch => Spot.of(patch.at) == mark.onward and forest.ledger.flowers[patch.id] > 0
  )
}

// The leaves that the marks lead through, from this one on, if they reach nectar with no gap.
fn Landings.route(self, start: Mark, forest: Forest) -> List<Size>? {
  var mark = start, leaves: List<Size> = [start.leaf]
  while not points_to_nectar(mark, forest) {
    mark = try @next(mark, forest)
    if leaves.has(mark.leaf) { return none }
    leaves.push(mark.leaf)
  }

  leaves
}

// An Arapuá recruit who has just taken up this mark, and will go home if she loses the trail.
fn spy_on(mark: Mark) -> Bee {
  var spy = Bee { ..Bee(arapua_forager, mark.at.place()), is_recruit: true }, scent = Scent()
  scent.dab(mark)
  expect tracking.pick_up(edit spy, Interest {}, scent)
  spy
}

fn caption_of(spy: Bee, forest: Forest) -> Text {
  bees = List.filled_by(bee_count, id => if id == spy.id { spy } else { Bee(id, vec2(0, 0)) })
  Dossier.of(:watching(spy.id), staged_world(forest, bees))?.story else panic("she's watched")
}

// The leaves whose marks she took up, and each thing that the caption said, in order.
data Trip { leaves: List<Size> = [], captions: List<Text> = [] }

// Runs her until she has found flowers or given up.
fn follow_out(edit spy: Bee, edit forest: Forest) -> Trip {
  var trip = Trip {}
  for _ in 0..seconds(60) {
    lead = spy.flight.lead else return trip
    if trip.leaves.last() != lead.leaf { trip.leaves.push(lead.leaf) }
    caption = caption_of(spy, forest)
    if trip.captions.last() != caption { trip.captions.push(caption) }
    errands.step(edit spy, edit forest)
  }

  panic("she has followed marks for a minute")
}

test "a spy goes on from a leaf that a forager from a farther patch has dabbed since" {
  // The second dab is on the very spot of the first, or 16 paces along the leaf and out of reach.
  (near, far) = each((vec2(980, 460), vec2(1220, 340)), (vec2(940, 500), vec2(1260, 460)))
  var forest = Forest(1, 1.5)
  open_with_trail(edit forest, near, mandacaia_scout, 12)
  first = copy forest.scent.survey()
  open_with_trail(edit forest, far, mandacaia_scout, 17)
  shared = forest.scent.survey().first_where(mark => mark.leaf == first[6].leaf)
  expect first[7].rank == 8 and shared?.rank == 17

  var spy = spy_on(first[7])
  trip = follow_out(edit spy, edit forest)
  expect trip.captions.filter(caption => caption.contains("missing")) == []
  expect trip.leaves[..2] == [first[7].leaf, first[6].leaf]
  expect spy.errand == :approaching(far)
}

test "however trails run together, a spy goes leaf by leaf as the marks point" (seed: u16) {
  set_time_limit(120s)
  var dice = Dice(seed)
  var forest = Forest(seed, 1.5), landings = Landings {}

  // The patches are roughly in line with the nest, and are visited in any order.
  home = forest.nest(:mandacaia).at
  var distances: List<F32> = [550, 720, 890, 1060]
  while not distances.is_empty() {
    distance = distances.remove(dice.below(distances.size))
    flowers = home + vec2(0.9, -0.44) * distance + dice.in_disc(40)
    for perch in open_with_trail(edit forest, flowers, mandacaia_scout, 12 + dice.below(13)) {
      landings.leaves[Spot.of(perch.at)] = perch.leaf
    }
  }

  for mark in copy forest.scent.survey() {
    route = landings.route(mark, forest) else continue
    var spy = spy_on(mark), leaves: List<Size> = [mark.leaf]
    while spy.errand == :following {
      errands.step(edit spy, edit forest)
      if spy.flight.lead is some(lead) and leaves.last() != lead.leaf { leaves.push(lead.leaf) }
      expect spy.busy_for < seconds(5) and leaves.size <= route.size
    }

    // She may smell flowers before the marks run out.
    expect spy.errand is :approaching(_) and leaves == route[..leaves.size]
  }
}

// One bee's time on a trail. `had_way_on` is whether marks have led from the place that she's
// circling to nectar, without a gap, ever since she began to.
data Pursuit { since: Int, leaves: List<Size> = [], had_way_on: Bool = true }

// The way on may be any of that colony's marks that's within reach of where her own points.
fn Landings.has_way_on(self, lead: Mark, forest: Forest) -> Bool {
  @route(lead, forest) is not none
    or forest.scent.survey().any(
      mark => mark.colony == lead.colony
        and mark.at.is_within(1500, lead.onward)
        and @route(mark, forest) is not none
    )
}

test "in twenty minutes, no bee gives up an unbroken trail, doubles back or follows for ever" {
  set_time_limit(10m)

  // These are the page's own worlds, at 1920 by 900 and at 390 by 800.
  var world = World(1, each(F32(1600) / 900, F32(390) / 560))
  order: Leaves? = each(none, 24)
  var landings = Landings {}, pursuits = List<Pursuit?>.filled(bee_count, none)
  var given_up = 0, given_up_unbroken = 0, revisits = 0, merges = 0
  for colony in Colony.all { world.give_order(colony, order) }
  for tick in 0..seconds(1200) {
    leads = world.bees.map(bee => bee.flight.lead)
    world.step()
    for id, bee in world.bees {
      landings.note(bee)
      lead = bee.flight.lead else {
        if pursuits[id].take() is some(pursuit) and bee.errand is not :approaching(_) {
          given_up += 1
          if pursuit.had_way_on { given_up_unbroken += 1 }
        }

        continue
      }

      var pursuit = pursuits[id].take() else Pursuit { since: tick }
      if lead != leads[id] {
        if pursuit.leaves.has(lead.leaf) { revisits += 1 }
        if leads[id] is some(last) and lead.rank >= last.rank { merges += 1 }
        pursuit.leaves.push(lead.leaf)
      }

      pursuit.had_way_on =
        bee.errand != :casting or (pursuit.had_way_on and landings.has_way_on(lead, world.forest))
      expect tick - pursuit.since < seconds(60)
      pursuits[id] = pursuit
    }
  }

  expect (given_up_unbroken, revisits) == (0, 0)
  expect given_up > 100 and merges > 0
}

const missing = "The next mark is missing. She circles, feeling for it."
const gone = "The trail ends here, but its flowers are gone. She circles, searching."

// What the caption said whenever she wasn't following a trail.
fn Trip.circlings(self) -> List<Text> {
  @captions.filter(caption => not caption.contains("following"))
}

test "a wide gap stops a spy, who's said to be missing a mark" {
  var forest = Forest(1, 1.5)
  open_with_trail(edit forest, vec2(980, 460), mandacaia_scout, 20)
  marks = copy forest.scent.survey()

  // The cloth reaches 36 paces beyond each end of its stroke.
  middle = marks[9].at.place()
  along = (marks[12].at.place() - marks[6].at.place()).normalize_or_zero() * 39
  forest.wipe(middle - along, middle + along)

  var spy = spy_on(marks[19])
  trip = follow_out(edit spy, edit forest)
  expect trip.circlings() == [missing] and trip.captions.last() == missing
  expect spy.errand == :homing and (spy.place() - middle).length() < 120
}

type Ending = drunk | wilted | replaced

test "a spy follows a whole trail to where its flowers were, and is told that they're gone" {
  var forest = Forest(1, 1.5)
  open_with_trail(edit forest, vec2(980, 460), mandacaia_scout, 20)
  match each(Ending.drunk, Ending.wilted, Ending.replaced) {
    :drunk => while forest.ledger.sip(0, 0) { forest.ledger.unload(0) }
    :wilted => forest.ledger.wilt(0)
    :replaced => for k in 0..14 { forest.open_blossoms(vec2(300 + F32(k) * 72, 50)) }
  }

  forest.flowers.age(edit forest.ledger)
  var spy = spy_on(forest.scent.survey()[19])
  trip = follow_out(edit spy, edit forest)
  expect trip.leaves.size == 20 and spy.errand == :homing
  expect trip.circlings() == [gone] and trip.captions.last() == gone
}

test "whatever the viewer does, what's told of a bee on a trail agrees with the marks and the flowers" {
  set_time_limit(5m)
  (seed, order) = each((1, none), (2, some(24)))
  var world = World(seed, 1.5), dice = Dice(seed), landings = Landings {}
  var gaps = 0, ends = 0, merges = 0
  for colony in Colony.all { world.give_order(colony, order) }
  for tick in 0..seconds(480) {
    world.step()

    // A tap may fill a patch that a bee has just found dry.
    if tick % seconds(2) == 0 {
      place = world.forest.canopy.size * vec2(dice.between(0, 1), dice.between(0, 1))
      circled = world.bees
        .first_where(
          bee => bee.errand == :casting and bee.flight.lead?.rank == 1
        )?.flight.lead?.onward
        .place()
      match dice.below(10) {
        0 => world.wipe(place, place + dice.in_disc(300))
        1 => world.open_blossoms(circled else place)
        else => {}
      }
    }

    for id, bee in world.bees {
      landings.note(bee)
      lead = bee.flight.lead else continue
      if bee.errand == :following and tick % 10 != 0 { continue }

      told = Dossier.of(:watching(id), world)?.story else panic("she's watched")
      if bee.errand == :casting {
        is_at_end = not landings.leaves.has(lead.onward)
        expect (told == gone) == (is_at_end and not points_to_nectar(lead, world.forest))
        expect (told == missing) == (not is_at_end and landings.next(lead, world.forest) is none)
        if told == gone { ends += 1 }
        if told == missing { gaps += 1 }
      } else if landings.route(lead, world.forest) is some(route) {
        expect told.ends_with("with {route.size.with_noun("leaf", "leaves")} to go.")
        if route.size != lead.rank { merges += 1 }
      }
    }
  }

  expect gaps > 1000 and ends > 1000 and merges > 10
}

test "a mark or flowers that come back while a spy circles are no longer said to be lacking" {
  var forest = Forest(1, 1.5)
  open_with_trail(edit forest, vec2(980, 460), mandacaia_scout, 20)
  whole = copy forest
  forest.ledger.wilt(0)
  forest.flowers.age(edit forest.ledger)
  forest.scent.wipe(whole.scent.survey()[9].leaf)

  (start, told) = each((10, missing), (0, gone))
  var spy = spy_on(whole.scent.survey()[start])
  while spy.errand == :following { errands.step(edit spy, edit forest) }
  expect caption_of(spy, forest) == told
  expect caption_of(spy, whole) == "She circles, feeling for the way on."
}
