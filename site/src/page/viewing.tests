import ../bees/bee { Bee, Raid }
import ../world { staged_world }

test "the world keeps the viewer's time, unless it's paused or hurried" {
  var viewing = Viewing(vec2(800, 500))
  for (settings, ticks) in [
    (Settings {}, 60),
    (Settings { is_hurried: true }, 240),
    (Settings { is_paused: true }, 0),
  ] {
    before = viewing.world.forest.tick
    for _ in 0..144 { viewing.advance(1.0 / 144.0, settings) }
    expect viewing.world.forest.tick == before + ticks
  }
}

test "the view closes in on a spy, and backs out again when it's asked to" {
  var viewing = Viewing(vec2(800, 500))
  viewing.grant(:toggle_stakeout)
  while viewing.stakeout == :waiting { viewing.advance(0.1, Settings {}) }
  for _ in 0..30 { viewing.advance(0.1, Settings { is_paused: true }) }
  spy = viewing.stakeout.place(viewing.world) else panic("there's a spy")
  point = viewing.lens.point_over(spy)
  expect viewing.lens.zoom > 2.5 and 0 < point.x < 800 and 0 < point.y < 500

  viewing.grant(:toggle_stakeout)
  for _ in 0..30 { viewing.advance(0.1, Settings {}) }
  expect viewing.stakeout == :off and viewing.lens.zoom < 1.01
}

test "moving the view by hand ends a stakeout, and the view stays put" {
  var viewing = Viewing(vec2(800, 500))
  viewing.grant(:toggle_stakeout)
  viewing.grant(:pull(vec2(400, 250), vec2(400, 250), 2))
  for _ in 0..30 { viewing.advance(0.1, Settings {}) }
  expect viewing.stakeout == :off and viewing.lens.zoom == 2
}

test "the world takes its orders from the settings, even while it's paused" {
  var viewing = Viewing(vec2(800, 500))
  expect viewing.world.forest.nests.all(nest => nest.order is none)

  var settings = Settings { is_paused: true, orders: [none, 24, 0, none] }
  viewing.advance(0.1, settings)
  expect viewing.world.forest.nests.map(nest => nest.order) == [none, 24, 0, none]

  settings.orders[1] = none
  viewing.advance(0.1, settings)
  expect viewing.world.forest.nests.map(nest => nest.order) == [none, none, 0, none]
}

// The canopy's corners are all in the window, give or take a hundredth of a pixel.
fn shows_whole_canopy(viewing: Viewing, window: Vec2) -> Bool {
  near = viewing.lens.point_over(vec2(0, 0))
  far = viewing.lens.point_over(viewing.world.forest.canopy.size)
  min(near.x, near.y) > -0.01 and far.x < window.x + 0.01 and far.y < window.y + 0.01
}

// These are the canvases of a window that's 390 by 800, and of the same one turned.
const upright = vec2(390, 560)
const turned = vec2(480, 390)

test "a phone that's turned shows the whole canopy, and does again after a zoom or a stakeout" {
  var viewing = Viewing(upright)
  first = viewing.lens.view()
  viewing.lens.resize(turned)
  expect shows_whole_canopy(viewing, turned)

  viewing.grant(:pull(turned / 2, turned / 2, 2))
  expect not shows_whole_canopy(viewing, turned)
  viewing.grant(:pull(turned / 2, turned / 2, 0))
  expect shows_whole_canopy(viewing, turned)

  viewing.grant(:toggle_stakeout)
  while viewing.lens.zoom < 2.5 { viewing.advance(0.02, Settings {}) }
  viewing.grant(:toggle_stakeout)
  for _ in 0..200 { viewing.advance(0.02, Settings { is_paused: true }) }
  expect shows_whole_canopy(viewing, turned)

  viewing.lens.resize(upright)
  expect viewing.lens.view() == first
}

test "a very wide window opens on the whole canopy" {
  // These are the canvases at 3840 by 950, and at 640 by 280.
  window = each(vec2(3520, 950), vec2(640, 196))
  expect shows_whole_canopy(Viewing(window), window)
}

test "a tap or a drag on the margin does nothing, and a drag across it wipes what it passes" {
  var viewing = Viewing(upright)
  viewing.lens.resize(turned)
  before = copy viewing.world.forest

  // The canopy runs from 104.2 to 375.8 across the window.
  for x in [F32(0), 103, 377, 480] {
    viewing.grant(:open_blossoms(vec2(x, 200)))
    viewing.grant(:wipe(vec2(x, 0), vec2(x, 390)))
  }

  expect viewing.world.forest.ledger == before.ledger and viewing.world.forest.dampness.is_empty()

  viewing.grant(:wipe(vec2(0, 100), vec2(480, 100)))
  line = viewing.lens.place_under(vec2(0, 100)).y
  wet = viewing.world.forest.dampness.keys().map(leaf => before.canopy.leaves[leaf].base)
  expect wet.all(base => (base.y - line).abs() < 90)
  expect wet.any(base => base.x < 50) and wet.any(base => base.x > before.canopy.size.x - 50)
}

test "a wipe across the middle wets a narrow band, right across the view and no farther" {
  // This is the canvas of a window that's 1280 by 760.
  window = vec2(960, 760)
  var viewing = Viewing(window)
  is_zoomed = each(false, true)
  if is_zoomed { viewing.grant(:pull(window / 2, window / 2, 2)) }
  viewing.grant(:wipe_middle)

  forest = viewing.world.forest
  (size, view) = (forest.canopy.size, viewing.lens.view())
  wet = forest.dampness.keys().map(leaf => forest.canopy.leaves[leaf])
  for leaf in wet {
    for end in [leaf.base, leaf.base + leaf.span] {
      expect (end.y - size.y / 2).abs() <= 100
      if is_zoomed { expect 250 < end.x < size.x - 250 }
    }
  }

  for k in 0..=40 {
    place = vec2(view.top_left.x + view.size.x * F32(k) / 40, size.y / 2)
    expect forest.canopy.perches_near(place, 30).all(perch => not forest.is_dry(perch.leaf))
    expect wet.any(leaf => (leaf.perch_near(place) - place).length() < 60)
  }
}

test "where there's no margin, a tap opens blossoms even in the window's very corner" {
  window = each(upright, turned, vec2(960, 760), vec2(1600, 900))
  var viewing = Viewing(window)
  before = viewing.world.forest.ledger.secreted
  viewing.grant(:open_blossoms(each(vec2(0, 0), window)))
  expect viewing.world.forest.ledger.secreted > before
}

// Watches each frame's picture, with a clock of its own. `began` has the times at which each nest
// began a flash, in the viewer's seconds.
data Audience { viewing: Viewing, clock: F64 = 0, began: List<List<F64>> = List.filled(4, []) }

// Returns how many flashes began in this frame.
fn Audience.watch(edit self, elapsed: F32, settings: Settings) -> ignorable Int {
  last_tick = @viewing.world.forest.tick
  @viewing.advance(elapsed, settings)
  @clock += F64(elapsed)

  ticks = @viewing.world.forest.tick - last_tick
  fresh = @viewing.sight().traces.filter(trace => trace.kind == :robbery and trace.age < ticks)
  for k, nest in @viewing.world.forest.nests {
    @began[k].grow_by(fresh.count(trace => trace.at == nest.at), @clock)
    expect @began[k].count(time => @clock - time <= 1) <= 3
  }

  fresh.size
}

test "hurried and zoomed for ten minutes, nests flash at most three times a second and fare the same" {
  set_time_limit(5m)
  var audience = Audience { viewing: Viewing(vec2(960, 760)) }, twin = Viewing(vec2(960, 760))
  calm = Settings { orders: [24; 4] }
  var hurried_flashes = 0, calm_flashes = 0
  while twin.world.forest.tick < seconds(650) {
    is_hurried = audience.clock.to_int_clamped() % 7 < 5
    flashes = audience.watch(1.0 / 60.0, Settings { ..calm, is_hurried })
    if flashes > 0 {
      audience.viewing.grant(:pull(vec2(99, 99), vec2(400, 300), if is_hurried { 2 } else { 0 }))
    }

    if is_hurried { hurried_flashes += flashes } else { calm_flashes += flashes }

    world = audience.viewing.world
    while twin.world.forest.tick < world.forest.tick { twin.advance(1.0 / 120.0, calm) }
    expect world.forest.ledger == twin.world.forest.ledger
  }

  expect hurried_flashes > 50 and calm_flashes > 10
  expect audience.viewing.world.bees == twin.world.bees
}

// Robbers reach the Jataí's nest every few ticks for ten seconds.
fn siege() -> Viewing {
  world = World(1, 1.6)
  var forest = copy world.forest, bees = copy world.bees
  forest.open_blossoms(vec2(800, 600))
  while forest.ledger.sip(0, 0) { forest.ledger.unload(0) }
  for id in 60..240 {
    start = forest.nest(:jatai).at + vec2(F32(id - 60) * 5, 0)
    bees[id] = Bee { ..Bee(id, start), errand: :raiding(Raid { victim: :jatai, is_scout: false }) }
  }

  Viewing { lens: Lens(vec2(800, 500), forest.canopy.size), world: staged_world(forest, bees) }
}

// The page never counts a frame as longer than a tenth of a second.
type FrameMs = Int where 1 <= it <= 100
type Pace = paused | steady | hurried

test "at any frame rate and pace, a nest flashes just when it's robbed, and never too often" (
  frames: [(FrameMs, Pace); 6],
) {
  set_time_limit(120s)
  var audience = Audience { viewing: siege() }
  for k in 0..300 {
    (ms, pace) = frames[k % frames.size]
    lost = audience.viewing.world.forest.ledger.account(:jatai).lost
    audience.watch(F32(ms) / 1000, Settings {
      is_paused: pace == :paused,
      is_hurried: pace == :hurried,
    })

    since_flash = audience.clock - (audience.began[0].last() else -1)
    is_robbed = audience.viewing.world.forest.ledger.account(:jatai).lost > lost
    expect if is_robbed { since_flash < 0.35 } else { since_flash > 0 }
  }
}
