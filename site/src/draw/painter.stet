// Draws a whole frame, from the forest floor up.
import browser
import graphics { Frame }
import shading { black }
import ../forest/canopy { Canopy }
import ./blossoms
import ./doorsteps
import ./foliage { Foliage }
import ./halos
import ./margin
import ./marks
import ./nests
import ./rain
import ./sight { Sight }
import ./spotlight
import ./stage { Stage }
import ./swarm
import ./traces
import ./wet

// Everything here lives on the GPU, and has to be made again if that's lost.
pub type Painter { foliage: Foliage }

pub fn Painter.new(canopy: Canopy, stage: Stage) -> Painter {
  Painter { foliage: Foliage(canopy, stage) }
}

pub fn Painter.draw(edit self, canvas: HTMLCanvasElement, sight: Sight, stage: Stage) {
  @foliage.keep_up(stage)
  Frame(canvas).render_to_screen(black, (edit pass) => {
    pass.camera = stage.view
    pass.fill(pixel => {
      vignette = 1 - (pixel.uv - 0.5).length_squared() * 0.9
      @foliage.color_at(pixel, stage) * stage.daylight(pixel.position_2d()) * vignette
    })

    wet.draw(edit pass, sight.dampness, sight.canopy, stage)
    doorsteps.draw(edit pass, sight.nests, stage)
    nests.draw(edit pass, sight.nests, sight.ledger, stage)
    halos.draw(edit pass, sight.patches, stage)
    marks.draw(edit pass, sight.scent, stage)
    blossoms.draw(edit pass, sight.patches, stage)
    traces.draw(edit pass, sight.traces, stage)
    swarm.draw(edit pass, sight.bees, sight.ledger, stage)
    rain.draw(edit pass, stage)
    margin.draw(edit pass, sight.canopy, stage)
    if sight.spotlight is some(place) { spotlight.draw(edit pass, place, stage) }
  })
}
