// The world together with the viewer's place in it. It has no page in it, so tests can drive it.
import shading { Vec2, mix, vec2 }
import ../draw/sight { Sight }
import ../draw/stage { Stage }
import ../forest/ticks { seconds, tick_seconds, to_seconds }
import ../rules/colony { Colony, colony_count }
import ../rules/marking { Leaves }
import ../world { World }
import ./lens { Lens }
import ./robbery_flashes { RobberyFlashes }
import ./stakeout { Stakeout }

const seed = 1
const spying_zoom: F32 = 2.6

// The bees start early, so that there are trails to see at once.
const head_start = seconds(50)

// The points are in CSS pixels, from the canvas's top left corner.
pub type Request =
  | open_blossoms(Vec2)
  | wipe(from: Vec2, to: Vec2)
  | rain
  | toggle_stakeout
  | open_in_middle
  | wipe_middle
  | pull(from: Vec2, to: Vec2, magnification: F32)

// `orders` has one for each colony, which is none if it's left to choose.
pub data Settings {
  is_paused: Bool = false,
  is_hurried: Bool = false,
  is_dim: Bool = false,
  orders: [Leaves?; colony_count] = [none; colony_count],
}

// `unspent` is the time that's too short for another tick. It starts partway, so that a frame's
// jitter doesn't give it two ticks and the next none.
pub data Viewing {
  world: World,
  lens: Lens,
  unspent: F32 = tick_seconds / 4,
  dimness: F32 = 0,
  stakeout: Stakeout = :off,
  is_backing_out: Bool = false,
  flashes: RobberyFlashes = RobberyFlashes(),
}

pub fn Viewing.new(window: Vec2) -> Viewing {
  var world = World(seed, window.x / window.y)
  for _ in 0..head_start { world.step() }
  Viewing { lens: Lens(window, world.forest.canopy.size), world }
}

pub fn Viewing.grant(edit self, request: Request) {
  match request {
    :open_blossoms(point) => {
      place = @lens.place_under(point)
      if @world.forest.canopy.contains(place) { @world.open_blossoms(place) }
    }
    :wipe(from, to) => @world.wipe(@lens.place_under(from), @lens.place_under(to))
    :open_in_middle => @world.open_blossoms(@lens.middle)
    :wipe_middle => {
      half = vec2(@lens.view().size.x / 2, 0)
      @world.wipe(@lens.middle - half, @lens.middle + half)
    }
    :pull(from, to, magnification) => {
      (@stakeout, @is_backing_out) = (:off, false)
      @lens.pull(from, to, magnification)
    }
    :rain => @world.call_rain()
    :toggle_stakeout => {
      @is_backing_out = @stakeout != :off
      @stakeout = if @is_backing_out { :off } else { :waiting }
    }
  }
}

// `elapsed` is in the viewer's seconds.
pub fn Viewing.advance(edit self, elapsed: F32, settings: Settings) {
  for k, colony in Colony.all { @world.give_order(colony, settings.orders[k]) }
  if not settings.is_paused {
    @unspent += elapsed * (if settings.is_hurried { 4 } else { 1 })
  }

  @flashes.wait(elapsed)
  while @unspent >= tick_seconds {
    @world.step()
    @flashes.step(@world.forest.traces)
    @unspent -= tick_seconds
  }

  @dimness = mix(@dimness, if settings.is_dim { 1 } else { 0 }, min(elapsed * 5, 1))
  @stakeout = @stakeout.updated(@world)
  @glide(min(elapsed * (if settings.is_hurried { 7 } else { 2.5 }), 1))
}

fn Viewing.glide(edit self, share: F32) {
  if @stakeout.place(@world) is some(spy) {
    @lens.glide(spy, spying_zoom * @lens.filling_zoom(), share)
  } else if @is_backing_out {
    @lens.glide(@lens.middle, 1, share)
  }
}

pub fn Viewing.sight(self) -> Sight {
  Sight {
    canopy: @world.forest.canopy,
    dampness: @world.forest.dampness,
    scent: @world.forest.scent,
    nests: @world.forest.nests,
    patches: @world.forest.flowers.patches,
    bees: @world.bees,
    ledger: @world.forest.ledger,
    // The world has a trace for every robbery, and only some of those may flash.
    traces: @world.forest.traces.filter(trace => trace.kind != :robbery) + @flashes.shown,
    spotlight: @stakeout.place(@world),
  }
}

// `height` is the canvas's, in its own pixels.
pub fn Viewing.stage(self, height: Int) -> Stage {
  view = @lens.view()
  Stage {
    view,
    pixel: view.size.y / F32(height),
    time: to_seconds(@world.forest.tick),
    dimness: @dimness,
    downpour: @world.forest.weather.downpour(),
  }
}
