// Draws the bees that are out of their nests. A forager has her colony's color. A robber is black,
// and wears it as an outline and a streak behind her.
import gpu
import graphics { RenderPass }
import shading {
  Quad, Rgb, Rgba, Vec2, abs, black, direction, gray, rgb, saturate, sin, smoothstep, transparent,
  vec2,
}
import ../bees/bee { Bee }
import ../rules/nectar { Ledger }
import ./palette { color_of }
import ./stage { Stage, toward_sun }

const chitin = rgb(0.03, 0.018, 0.012)
const wing_tint = rgb(0.85, 0.92, 1)
const streak_length: F32 = 42

// `load` is how full her crop is, and `lift` is how far she's off the leaves. Both run from 0 to 1.
data Figure {
  at: Vec2,
  facing: Vec2,
  color: Rgb,
  size: F32,
  load: F32,
  lift: F32,
  phase: F32,
  is_robber: Bool,
}

pub fn draw(edit pass: RenderPass, bees: [Bee], ledger: Ledger, stage: Stage) {
  figures = bees.filter_map(bee => figure_of(bee, ledger.crops[bee.id]))
  pass.draw_quads(
    gpu.Buffer.of(figures),
    :premultiplied,
    figure => Quad.square(figure.at, if figure.is_robber { streak_length } else { 19 }),
    (pixel, figure) => figure.color_at(pixel.position_2d() - figure.at, stage),
  )
}

fn figure_of(bee: Bee, load: Int) -> Figure? {
  if bee.errand == :resting { return none }
  Figure {
    at: bee.place(),
    facing: bee.facing,
    color: color_of(bee.colony()),
    size: 0.78 + F32(bee.colony().crop) * 0.04,
    load: F32(load) / F32(bee.colony().crop),
    lift: saturate(bee.velocity.length() / 50),
    phase: F32(bee.id),
    is_robber: bee.raid() is not none,
  }
}

fn Figure.color_at(self, offset: Vec2, stage: Stage) -> Rgba {
  // Her head is toward +x, and her two sides are mirror images.
  point = vec2(offset.dot(@facing), abs(offset.cross(@facing))) / @size
  shadow = smoothstep(8, 2, (offset + toward_sun * (2 + @lift * 7)).length()) * 0.45
  body = @body(point, stage)
  wings = wing_tint.opaque() * @wing_cover(point, stage)
  over(wings, over(body, over(@streak(offset, stage), black.with_alpha(shadow))))
}

fn Figure.streak(self, offset: Vec2, stage: Stage) -> Rgba {
  if not @is_robber { return transparent }
  behind = -offset.dot(@facing)
  left = saturate(1 - behind / streak_length)
  cover = stage.inside(abs(offset.cross(@facing)) - left * 3.6) * smoothstep(2, 6, behind)
  @color.opaque() * (cover * left * @lift)
}

fn over(top: Rgba, bottom: Rgba) -> Rgba { top + bottom * (1 - top.a) }

fn oval(point: Vec2, center: Vec2, radii: Vec2) -> F32 {
  (((point - center) / radii).length() - 1) * min(radii.x, radii.y)
}

fn Figure.body(self, point: Vec2, stage: Stage) -> Rgba {
  abdomen = oval(point, vec2(-3.6 - @load * 0.6, 0), vec2(4.9 + @load, 3.2 + @load * 0.7))
  thorax = oval(point, vec2(2.3, 0), vec2(2.9, 2.8))
  head = oval(point, vec2(5.9, 0), vec2(1.7, 2.3))
  feeler = oval(point.rotate(direction(-0.25)), vec2(8.3, 0), vec2(1.9, 0.25))

  // Stripes are finer than a pixel from afar, where they would only muddy her color.
  stripes = smoothstep(0.45, 0.85, sin(point.x * 2.5 + point.y * point.y * -0.2))
    * smoothstep(1.6, 0.5, stage.pixel)
  belly = @color.mix(chitin, stripes * 0.8) * (0.75 - abdomen * 0.16) + gray(@load * 0.08)
  back = chitin.mix(@color, 0.07 + smoothstep(0.3, 2.2, -min(thorax, head * 1.3)) * 0.4)
  fore = min(min(thorax, head), feeler)
  if @is_robber {
    outline = min(abdomen, min(thorax, head))
    return @color.mix(chitin, stage.inside(outline + 0.2)).opaque()
      * stage.inside(min(outline - 1.3, feeler))
  }

  color = chitin.mix(belly, stage.inside(abdomen)).mix(back, stage.inside(fore))
  color.opaque() * stage.inside(min(abdomen - 0.9, fore))
}

// In flight her wings beat out to the sides. At rest they lie folded along her back.
fn Figure.wing_cover(self, point: Vec2, stage: Stage) -> F32 {
  sweep = 2.85 - @lift * (0.85 + sin(stage.time * 70 + @phase) * 0.33)
  from_root = (point - vec2(2.2, 1.2)).rotate(direction(-sweep))
  wing = oval(from_root, vec2(4.8, 0), vec2(4.8, 1.5 + @lift * 0.6))
  stage.inside(wing) * (0.04 + @lift * 0.2 + smoothstep(-0.7, 0, wing) * (0.08 + @lift * 0.14))
}
