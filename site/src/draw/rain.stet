// Draws the rain, which falls away from the viewer and so seems to close in on the view's middle.
import gpu
import graphics { RenderPass }
import shading { Quad, Vec2, abs, floor, fract, random, rgb, sin, vec2 }
import ./stage { Stage }

const most_drops: F32 = 420
const drop_tint = rgb(0.6, 0.8, 1)

pub data Streak { from: Vec2, to: Vec2, brightness: F32 }

pub fn draw(edit pass: RenderPass, stage: Stage) {
  pass.draw_quads(
    gpu.Buffer.of(streaks(stage)),
    :add,
    drop => Quad.stroke(drop.from, drop.to, stage.view.size.y / 700),
    (pixel, drop) => drop_tint.with_alpha(
      drop.brightness * pixel.uv.x * (1 - abs(pixel.uv.y * 2 - 1))
    ),
  )
}

pub fn streaks(stage: Stage) -> List<Streak> {
  List.filled_by((stage.downpour * most_drops).to_int_clamped(0, 1000), k => streak(k, stage))
}

// Each time that a drop has fallen, it starts again over a new place.
fn streak(drop: Int, stage: Stage) -> Streak {
  falls = stage.time * 1.8 + random(drop)
  seed = (floor(falls).to_int_clamped() * 1000 + drop) * 2
  landing = stage.view.top_left + vec2(random(seed), random(seed + 1)) * stage.view.size
  upward = (landing - stage.middle()) * 0.4 - vec2(0.05, 0.12) * stage.view.size.y
  height = 1 - fract(falls)
  Streak {
    from: landing + upward * (height + 0.22),
    to: landing + upward * height,
    brightness: sin(height * 3.14) * 0.55,
  }
}
