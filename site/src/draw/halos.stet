// Draws the ring round each patch. It's as complete as the patch is full, and is shared among the
// colonies by their strength there. Perfume ripples out from a patch that nobody has found.
import gpu
import graphics { RenderPass }
import math { tau }
import shading { Quad, Rgba, Vec2, abs, fract, gray, noise, rgb, saturate, smoothstep, transparent }
import ../forest/flowers { Patch, patch_radius }
import ../rules/colony { colony_count }
import ./palette { colony_colors }
import ./stage { Stage }

const ring_radius = patch_radius + 17
const perfume_tint = rgb(1, 0.75, 0.85)

// `shares` has each colony's part of the ring, and they add up to no more than `fullness`.
data Halo { at: Vec2, fullness: F32, shares: [F32; colony_count], perfume: F32 }

pub fn draw(edit pass: RenderPass, patches: [Patch], stage: Stage) {
  pass.draw_quads(
    gpu.Buffer.of(patches.map(halo_of)),
    :premultiplied,
    halo => Quad.square(halo.at, max(halo.perfume, ring_radius + 4)),
    (pixel, halo) => halo.color_at(pixel.position_2d() - halo.at, stage),
  )
}

fn halo_of(patch: Patch) -> Halo {
  fullness = patch.fullness * smoothstep(0, 60, F32(patch.age))
  total = max(patch.presence.sum(), 1)
  var shares: [F32; colony_count] = [0; colony_count]
  for k, presence in patch.presence { shares[k] = fullness * presence / total }
  Halo {
    at: patch.at,
    fullness,
    shares,
    perfume: if patch.dry_for == 0 { patch.perfume() } else { 0 },
  }
}

fn Halo.color_at(self, offset: Vec2, stage: Stage) -> Rgba {
  (distance, turn) = (offset.length(), fract(offset.y.atan2(offset.x) / tau + 0.25))
  var color = if turn < @fullness { gray(0.8).opaque() * 0.4 } else { transparent }
  var start: F32 = 0
  for k in 0..colony_count {
    if start <= turn < start + @shares[k] { color = colony_colors[k].opaque() * 0.9 }
    start += @shares[k]
  }

  color * stage.inside(abs(distance - ring_radius) - max(1.3, stage.pixel))
    + @ripples(offset, stage)
}

fn Halo.ripples(self, offset: Vec2, stage: Stage) -> Rgba {
  distance = offset.length()
  wave = fract((distance + noise(offset / 38 + stage.time * 0.2) * 26) / 46 - stage.time * 0.45)
  crest = wave.powi(4) * smoothstep(1, 0.9, wave)
  within = saturate((@perfume - distance) / 90)
  (perfume_tint * ((0.015 + crest * 0.1) * within)).with_alpha(0)
}
