// Runs the world, and draws it on each frame. The world belongs to one task, and the rest of the
// page sends it requests and reads its reports.
import browser
import gpu
import graphics
import shading { Vec2, vec2 }
import ../draw/painter { Painter }
import ../report { Report }
import ../rules/colony { Colony }
import ../rules/marking { Leaves }
import ./dossier { Dossier }
import ./viewing { Request, Settings, Viewing }

const report_interval_ms = 400.0

// A hidden tab gets no frames, and the world doesn't try to make up for that.
const longest_frame_ms = 100.0

pub var has_gpu: Bool? = none
pub var report: Report? = none
pub var dossier: Dossier? = none
pub var settings = Settings {}
var requests: List<Request> = []

// This counts the GPUs that the page has had, since what was made on one is no use on the next.
var gpu_number = 0

pub fn ask(request: Request) { @requests.push(request) }

pub fn change(settings: Settings) { @settings = settings }

pub fn give_order(colony: Colony, order: Leaves?) { @settings.orders[Int(colony)] = order }

// A browser may take its GPU away, as after a long sleep, and then have none for a while.
task find_gpu {
  loop {
    @has_gpu = await gpu.start()
    if @has_gpu == true {
      @gpu_number += 1
      await gpu.lost()
      @has_gpu = none
    }

    await sleep(2s)
  }
}

pub fn play(canvas: HTMLCanvasElement) {
  var last_frame = await Window.next_frame(), report_due = 0.0
  var viewing = Viewing(size_of(canvas))
  var painter: Painter? = none, painted_on = 0
  loop {
    now = await Window.next_frame()
    viewing.lens.resize(size_of(canvas))
    for request in replace(edit @requests, []) { viewing.grant(request) }
    viewing.advance(F32(min(now - last_frame, longest_frame_ms) / 1000), @settings)
    last_frame = now

    @dossier = Dossier.of(viewing.stakeout, viewing.world)
    if now >= report_due {
      (@report, report_due) = (Report.of(viewing.world), now + report_interval_ms)
    }

    if painted_on != @gpu_number { (painter, painted_on) = (none, @gpu_number) }
    if @has_gpu == true { paint(canvas, viewing, edit painter) }
  }
}

fn paint(canvas: HTMLCanvasElement, viewing: Viewing, edit painter: Painter?) {
  graphics.resize_to_display(canvas)
  stage = viewing.stage(max(canvas.height, 1))
  if painter is none { painter = Painter(viewing.world.forest.canopy, stage) }
  if edit painter is some(ready) { ready.draw(canvas, viewing.sight(), stage) }
}

fn size_of(canvas: HTMLCanvasElement) -> Vec2 {
  vec2(F32(max(canvas.client_width, 1)), F32(max(canvas.client_height, 1)))
}
