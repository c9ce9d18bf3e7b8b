// Draws a whole frame, from the forest floor up.
import browser
import graphics { Frame }
import shading { Vec2, black }
import ../forest/canopy { Canopy }
import ../forest/traces { Trace }
import ../world { World }
import ./blossoms
import ./doorsteps
import ./foliage { Foliage }
import ./halos
import ./margin
import ./marks
import ./nests
import ./rain
import ./signs
import ./spotlight
import ./stage { Stage }
import ./swarm
import ./wet

// Everything here lives on the GPU, and has to be made again if that's lost.
pub type Painter { foliage: Foliage }

pub fn Painter.new(canopy: Canopy, stage: Stage) -> Painter {
  Painter { foliage: Foliage(canopy, stage) }
}

pub fn Painter.draw(
  edit self,
  canvas: HTMLCanvasElement,
  world: World,
  traces: [Trace],
  spy: Vec2?,
  stage: Stage,
) {
  @foliage.keep_up(stage)
  Frame(canvas).render_to_screen(black, (edit pass) => {
    pass.camera = stage.view
    pass.fill(pixel => {
      vignette = 1 - (pixel.uv - 0.5).length_squared() * 0.9
      @foliage.color_at(pixel, stage) * stage.daylight(pixel.position_2d()) * vignette
    })

    wet.draw(edit pass, world.forest, stage)
    doorsteps.draw(edit pass, world.forest.nests, stage)
    nests.draw(edit pass, world.forest, stage)
    halos.draw(edit pass, world.forest.flowers.patches, stage)
    marks.draw(edit pass, world.forest.scent, stage)
    blossoms.draw(edit pass, world.forest.flowers.patches, stage)
    signs.draw(edit pass, traces, stage)
    swarm.draw(edit pass, world, stage)
    rain.draw(edit pass, stage)
    margin.draw(edit pass, world.forest.canopy, stage)
    if spy is some(place) { spotlight.draw(edit pass, place, stage) }
  })
}
