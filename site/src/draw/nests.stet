// Draws each nest as a hollow trunk with its top cut away. The brood comb spirals out from the
// middle, and the pots round it fill as the colony's store does.
import gpu
import graphics { RenderPass }
import math { tau }
import shading {
  Quad, Rgb, Rgba, Vec2, abs, black, direction, exp, floor, fract, noise, rgb, saturate, smoothstep,
  vec2,
}
import ../forest/nest { Nest, nest_radius }
import ../rules/nectar { Ledger }
import ./palette { color_of, honey }
import ./stage { Stage, toward_sun }

const pot_count: F32 = 14
const drops_per_pot: F32 = 100
const bough_length: F32 = 125
const bough_count: F32 = 5
const bark = rgb(0.1, 0.055, 0.03)
const wax = rgb(0.36, 0.19, 0.07)
const hollow = rgb(0.018, 0.008, 0.004)

data Trunk { at: Vec2, color: Rgb, full_pots: F32 }

pub fn draw(edit pass: RenderPass, nests: [Nest], ledger: Ledger, stage: Stage) {
  trunks = nests.map(nest => Trunk {
    at: nest.at,
    color: color_of(nest.colony),
    full_pots: F32(ledger.store(nest.colony)) / drops_per_pot,
  })

  pass.draw_quads(
    gpu.Buffer.of(trunks),
    :premultiplied,
    trunk => Quad.square(trunk.at, bough_length),
    (pixel, trunk) => trunk.color_at(pixel.position_2d() - trunk.at, stage),
  )
}

fn Trunk.color_at(self, offset: Vec2, stage: Stage) -> Rgba {
  (distance, outward) = (offset.length(), offset.normalize_or_zero())
  ridges = noise(outward * 9 + @at) * 0.6 + noise(outward * 2.2 + @at)
  wood = bark * (0.35 + ridges * 0.7 + outward.dot(toward_sun) * 0.4 + noise(offset * 0.5) * 0.3)

  // A lip of resin, in the colony's color, runs round the inside of the bark.
  lip = stage.inside(abs(distance - 39.5 - ridges * 0.7) - 1.3 - noise(outward * 14) * 0.9)
  inside = @pots(offset, comb(offset, stage), stage)
  color = wood.mix(inside, stage.inside(distance - 40)).mix(@color * (0.7 + ridges * 0.25), lip)

  shadow = smoothstep(nest_radius * 1.5, nest_radius * 0.9, (offset + toward_sun * 7).length())
  @boughs(offset, stage)
    .mix(black.opaque(), shadow * 0.6)
    .mix(color.opaque(), stage.inside(distance - nest_radius - ridges * 5))
}

// Crooked boughs spread from the trunk, and sink out of sight among the leaves.
fn Trunk.boughs(self, offset: Vec2, stage: Stage) -> Rgba {
  distance = offset.length()
  crook = noise(offset / 55 + @at) * 0.55 * smoothstep(35, 110, distance)
  around = (offset.y.atan2(offset.x) + @at.x + crook) / tau * bough_count
  across = (fract(around) - 0.5) * distance * tau / bough_count
  half_width = 2 + 20 * exp((nest_radius - distance) / 24)
  grain =
    noise(vec2(across * 0.8, distance * 0.06)) * 0.7 + 0.75 - (across / half_width).powi(2) * 0.7
  shadow = smoothstep(9, 0, abs(across) - half_width) * 0.6
  wood = (bark * grain * stage.daylight(@at)).opaque()
  black.with_alpha(shadow).mix(wood, stage.inside(abs(across) - half_width))
    * smoothstep(bough_length, bough_length - 50, distance)
}

fn comb(offset: Vec2, stage: Stage) -> Rgb {
  distance = offset.length()
  turn = offset.y.atan2(offset.x) / tau
  terrace = distance / 6 - turn
  along = (floor(terrace) + 0.5 + turn).powi(2) * 3.6
  cell = smoothstep(0.62, 0.15, vec2(fract(along) - 0.5, fract(terrace) - 0.5).length())
  lit = wax * ((0.3 + cell * 0.95) * (1.25 - distance / 34))
  hollow.mix(lit, stage.inside(distance - 22) * smoothstep(3, 5.5, distance))
}

// The pots fill one after another, clockwise from the top.
fn Trunk.pots(self, offset: Vec2, beneath: Rgb, stage: Stage) -> Rgb {
  index = floor(fract(offset.y.atan2(offset.x) / tau + 0.25) * pot_count)
  from_pot = offset - direction(((index + 0.5) / pot_count - 0.25) * tau) * 30.5
  level = saturate(@full_pots - index)
  glint = smoothstep(1.7, 0.3, (from_pot - toward_sun * 2.2).length()) * level
  contents = hollow.mix(
    honey * (1 - from_pot.length() * 0.11),
    stage.inside(from_pot.length() + 1 - level * 6),
  )
  wall = wax * (0.45 + from_pot.dot(toward_sun) * 0.04)
  pot = wall.mix(contents + glint * 0.7, stage.inside(from_pot.length() - 4.9))
  beneath.mix(pot, stage.inside(from_pot.length() - 6.6))
}
