test "the world keeps the viewer's time, unless it's paused or hurried" {
  var viewing = Viewing(vec2(800, 500))
  for (settings, ticks) in [
    (Settings {}, 60),
    (Settings { is_hurried: true }, 240),
    (Settings { is_paused: true }, 0),
  ] {
    before = viewing.world.forest.tick
    for _ in 0..144 { viewing.advance(1.0 / 144.0, settings) }
    expect viewing.world.forest.tick == before + ticks
  }
}

test "the view closes in on a spy, and backs out again when it's asked to" {
  var viewing = Viewing(vec2(800, 500))
  viewing.grant(:toggle_stakeout)
  while viewing.stakeout == :waiting { viewing.advance(0.1, Settings {}) }
  for _ in 0..30 { viewing.advance(0.1, Settings { is_paused: true }) }
  spy = viewing.stakeout.place(viewing.world) else panic("there's a spy")
  point = viewing.lens.point_over(spy)
  expect viewing.lens.zoom > 2.5 and 0 < point.x < 800 and 0 < point.y < 500

  viewing.grant(:toggle_stakeout)
  for _ in 0..30 { viewing.advance(0.1, Settings {}) }
  expect viewing.stakeout == :off and viewing.lens.zoom < 1.01
}

test "moving the view by hand ends a stakeout, and the view stays put" {
  var viewing = Viewing(vec2(800, 500))
  viewing.grant(:toggle_stakeout)
  viewing.grant(:pull(vec2(400, 250), vec2(400, 250), 2))
  for _ in 0..30 { viewing.advance(0.1, Settings {}) }
  expect viewing.stakeout == :off and viewing.lens.zoom == 2
}

test "the world takes its orders from the settings, even while it's paused" {
  var viewing = Viewing(vec2(800, 500))
  expect viewing.world.forest.nests.all(nest => nest.order is none)

  var settings = Settings { is_paused: true, orders: [none, 24, 0, none] }
  viewing.advance(0.1, settings)
  expect viewing.world.forest.nests.map(nest => nest.order) == [none, 24, 0, none]

  settings.orders[1] = none
  viewing.advance(0.1, settings)
  expect viewing.world.forest.nests.map(nest => nest.order) == [none, none, 0, none]
}
