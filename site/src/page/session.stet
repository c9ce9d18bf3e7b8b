// Runs the world, and draws it on each frame. The world belongs to one task, and the page sends it
// requests, so it survives the loss of the GPU.
import browser
import gpu
import graphics
import shading { Vec2, vec2 }
import ../draw/painter { Painter }
import ../draw/stage { Stage }
import ../forest/ticks { seconds, tick_seconds, to_seconds }
import ./lens { Lens }
import ../report { Report }
import ../world { World }

// The points are in CSS pixels, from the canvas's top left corner.
pub type Request =
  | open_blossoms(Vec2)
  | wipe(from: Vec2, to: Vec2)
  | pull(from: Vec2, to: Vec2, magnification: F32)

const seed = 1
const report_interval_ms = 400.0
const head_start = seconds(50)

// A hidden tab gets no frames, and the world doesn't try to make up for that.
const longest_frame: F32 = 0.1

pub var has_gpu: Bool? = none
pub var report: Report? = none
var requests: List<Request> = []

// This counts the GPUs that the page has had, since what was made on one is no use on the next.
var gpu_number = 0

pub fn ask(request: Request) { @requests.push(request) }

// A browser may take its GPU away, as after a long sleep, and then have none for a while.
task find_gpu {
  loop {
    @has_gpu = await gpu.start()
    if @has_gpu == true {
      @gpu_number += 1
      await gpu.lost()
      @has_gpu = none
    }

    await sleep(2s)
  }
}

pub fn play(canvas: HTMLCanvasElement) {
  var last_frame = await Window.next_frame()
  window = size_of(canvas)
  var world = first_world(window)
  var lens = Lens(window, world.forest.canopy.size)
  var painter: Painter? = none, painted_on = 0, unspent = tick_seconds / 4
  var report_due = 0.0
  loop {
    now = await Window.next_frame()
    unspent += min(F32((now - last_frame) / 1000), longest_frame)
    last_frame = now

    lens.resize(size_of(canvas))
    for request in replace(edit @requests, []) { grant(request, edit world, edit lens) }
    while unspent >= tick_seconds {
      world.step()
      unspent -= tick_seconds
    }

    if now >= report_due {
      (@report, report_due) = (Report.of(world), now + report_interval_ms)
    }

    if @has_gpu != true { continue }
    graphics.resize_to_display(canvas)
    view = lens.view()
    stage = Stage {
      view,
      pixel: view.size.y / F32(canvas.height),
      time: to_seconds(world.forest.tick),
    }

    if painted_on != @gpu_number {
      (painter, painted_on) = (Painter(world.forest.canopy, stage), @gpu_number)
    }

    if edit painter is some(ready) { ready.draw(canvas, world, stage) }
  }
}

// The bees get a head start, so that there are trails to see at once.
pub fn first_world(window: Vec2) -> World {
  var world = World(seed, window.x / window.y)
  for _ in 0..head_start { world.step() }
  world
}

fn size_of(canvas: HTMLCanvasElement) -> Vec2 {
  vec2(F32(max(canvas.client_width, 1)), F32(max(canvas.client_height, 1)))
}

fn grant(request: Request, edit world: World, edit lens: Lens) {
  match request {
    :open_blossoms(point) => world.forest.open_blossoms(lens.place_under(point))
    :wipe(from, to) => world.forest.wipe(lens.place_under(from), lens.place_under(to))
    :pull(from, to, magnification) => lens.pull(from, to, magnification)
  }
}
