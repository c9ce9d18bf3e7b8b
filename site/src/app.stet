// The page.
import browser
import gpu
import graphics
import shading { Camera2d, Vec2 }
import ./draw/painter { Painter }
import ./draw/stage { Stage }
import ./forest/canopy { Canopy }
import ./forest/dice { Dice }

var screen: HTMLCanvasElement? = none
var has_gpu: Bool? = none

// A browser may take its GPU away, as after a long sleep, and then have none for a while.
task find_gpu {
  loop {
    @has_gpu = await gpu.start()
    if @has_gpu == true {
      await gpu.lost()
      @has_gpu = none
    }

    await sleep(2s)
  }
}

task play {
  run while @has_gpu == true and @screen is some(canvas)

  graphics.resize_to_display(canvas)
  var dice = Dice(1)
  canopy = Canopy(F32(canvas.width) / F32(max(canvas.height, 1)), edit dice)
  view = Camera2d { top_left: Vec2.zero(), size: canopy.size }
  stage = Stage { view, pixel: view.size.y / F32(canvas.height), time: 0 }
  var painter = Painter(canopy, stage)
  loop {
    now = await Window.next_frame()
    graphics.resize_to_display(canvas)
    painter.draw(canvas, Stage { ..stage, time: F32(now / 1000) })
  }
}

view Page() {
  <main>
    <canvas
      role="img"
      aria-label="A forest canopy, seen from above."
      on.mount={@screen = element}
    ></canvas>
    if @has_gpu == false { <p>"This page needs WebGPU."</p> }
  </main>
}
