// The page.
import browser
import shading { Vec2, vec2 }
import extra/gestures
import ./session

var screen: HTMLCanvasElement? = none
var pointers = gestures.Pointers.new()

task play {
  run while @screen is some(canvas)

  await session.play(canvas)
}

fn point(x: F64, y: F64) -> Vec2 { vec2(F32(x), F32(y)) }

fn drag(event: PointerEvent) {
  motion = @pointers.move(event) else return
  to = point(motion.x, motion.y)
  session.ask(:wipe(to - point(motion.dx, motion.dy), to))
}

view Page() {
  <main>
    <canvas
      role="img"
      aria-label="A forest canopy, seen from above. Tap to open blossoms, and drag to wipe leaves."
      on.mount={@screen = element}
      on.pointerdown={@pointers.press(event)}
      on.pointermove={drag(event)}
      on.pointerup={
        if @pointers.lift(event) { session.ask(:open_blossoms(point(event.x, event.y))) }
      }
      on.pointercancel={@pointers.cancel(event)}
    ></canvas>
    if session.has_gpu == false { <p>"This page needs WebGPU."</p> }
  </main>
}
