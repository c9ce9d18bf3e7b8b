test "the world keeps the viewer's time, unless it's paused or hurried" {
  var viewing = Viewing(vec2(800, 500))
  for (settings, ticks) in [
    (Settings {}, 60),
    (Settings { is_hurried: true }, 240),
    (Settings { is_paused: true }, 0),
  ] {
    before = viewing.world.forest.tick
    for _ in 0..144 { viewing.advance(1.0 / 144.0, settings) }
    expect viewing.world.forest.tick == before + ticks
  }
}
