// Draws the flowers. A patch's florets unfold one after another, and close again as it's drained.
import gpu
import graphics { RenderPass }
import math { tau }
import shading {
  Quad, Rgb, Rgba, Vec2, black, cos, direction, fract, mix, random, rgb, saturate, sin, smoothstep,
}
import ../forest/flowers { Patch, closing_time, florets_per_patch }
import ../forest/ticks { to_seconds }
import ./stage { Stage, toward_sun }

// The petals are all pale, which leaves the strong colors to the colonies.
const petal_tints = [rgb(1, 0.62, 0.72), rgb(1, 0.93, 0.74), rgb(0.95, 0.9, 1)]
const throat = rgb(0.75, 0.1, 0.22)
const pollen = rgb(1, 0.68, 0.08)
const withered = rgb(0.2, 0.12, 0.06)

// A floret begins as a bud that's this share of its size, so that a tap shows even when paused.
const bud: F32 = 0.36

// `freshness` falls from 1 to 0 as the floret runs dry.
data Floret { at: Vec2, radius: F32, turn: F32, tint: Rgb, freshness: F32 }

pub fn draw(edit pass: RenderPass, patches: [Patch], stage: Stage) {
  pass.draw_quads(
    gpu.Buffer.of(patches.flat_map(florets_of)),
    :premultiplied,
    floret => Quad.square(floret.at, floret.radius * 1.5),
    (pixel, floret) => floret.color_at(pixel.position_2d(), stage),
  )
}

// The outer florets come first, so that the inner ones lie on top.
fn florets_of(patch: Patch) -> List<Floret> {
  florets_left = patch.fullness * F32(florets_per_patch)
  remaining = 1 - F32(patch.dry_for) / F32(closing_time)
  List.filled_by(florets_per_patch, k => {
    index = florets_per_patch - 1 - k
    unfolded = smoothstep(0, 0.55, to_seconds(patch.age) + 0.1 - F32(index) * 0.07)
    freshness = saturate(florets_left - F32(index) + 0.3)
    size = (14 + random(patch.id * 31 + index) * 5) * (0.45 + 0.55 * freshness)
    Floret {
      at: patch.floret(index),
      radius: max(size * mix(bud, 1, unfolded) * remaining, 0.01),
      turn: F32(index) * 1.7 + unfolded,
      tint: petal_tints[patch.id % petal_tints.size],
      freshness,
    }
  })
}

fn Floret.color_at(self, place: Vec2, stage: Stage) -> Rgba {
  offset = (place - @at).rotate(direction(@turn + sin(stage.time * 1.1 + @turn) * 0.06))
  (distance, angle) = (offset.length() / @radius, offset.y.atan2(offset.x))

  // `across` runs from -1 to 1 over each of the five petals.
  across = fract(angle / tau * 5) * 2 - 1
  cover = stage.inside((distance - 1 + across * across * 0.42 + across.powi(8) * 0.12) * @radius)
  pleats = 0.86 + across * 0.12 + cos(across * 11) * 0.04 - across.powi(6) * 0.3
  petal = throat.mix(@tint, smoothstep(0.1, 0.58, distance)) * pleats
  stamens = stage.inside((distance - 0.17 - cos(angle * 9) * 0.04) * @radius)
  color = withered.mix(petal.mix(pollen, stamens), 0.08 + @freshness * 0.92)

  shadow = smoothstep(1.2, 0.6, (place - @at + toward_sun * 3).length() / @radius) * 0.55
  black.with_alpha(shadow).mix(color.opaque(), cover)
}
