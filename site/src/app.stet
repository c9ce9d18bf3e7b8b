// The page.
import browser
import shading { vec2 }
import ./session

var screen: HTMLCanvasElement? = none

task play {
  run while @screen is some(canvas)

  await session.play(canvas)
}

view Page() {
  <main>
    <canvas
      role="img"
      aria-label="A forest canopy, seen from above. Tap to open blossoms."
      on.mount={@screen = element}
      on.pointerup={session.ask(:open_blossoms(vec2(F32(event.x), F32(event.y))))}
    ></canvas>
    if session.has_gpu == false { <p>"This page needs WebGPU."</p> }
  </main>
}
