// The canopy's thousands of leaves overlap many times, so they're painted into a picture that's
// kept until the view leaves it. The wind then stirs that picture.
import gpu
import graphics { Fragment, Sampler, Texture }
import shading { Camera2d, Rgb, Vec2, direction, noise, rgb, transparent, vec2 }
import ../forest/canopy { Canopy }
import ../forest/trees { Leaf }
import ./leaf as leaf_look { mist }
import ./stage { Stage }

const depths = rgb(0.002, 0.012, 0.016)
const plain = Sampler { repeats: false, mipmaps: false }

// The picture is this much wider than the view, so that the view can move a little without a new
// one.
const overscan: F32 = 1.25

// `picture` shows the part of the canopy that `painted.view` does.
pub type Foliage {
  leaves: gpu.Buffer<Leaf>,
  size: Vec2,
  understory: Texture,
  picture: Texture,
  painted: Stage,
}

pub fn Foliage.new(canopy: Canopy, stage: Stage) -> Foliage {
  leaves = gpu.Buffer.of(canopy.leaves)
  Foliage {
    understory: paint_understory(leaves, canopy.size),
    picture: paint_leaves(leaves, widened(stage)),
    painted: widened(stage),
    size: canopy.size,
    leaves,
  }
}

// Paints the leaves again if the view has left the picture, or has zoomed in until it's blurry.
pub fn Foliage.keep_up(edit self, stage: Stage) {
  if @painted.covers(stage.view) and stage.pixel > @painted.pixel * 0.85 { return }
  @painted = widened(stage)
  @picture = paint_leaves(@leaves, @painted)
}

fn widened(stage: Stage) -> Stage {
  size = stage.view.size * overscan
  Stage { ..stage, view: Camera2d { top_left: stage.middle() - size / 2, size } }
}

fn paint_leaves(leaves: gpu.Buffer<Leaf>, stage: Stage) -> Texture {
  pixels = stage.view.size / stage.pixel
  (width, height) = (pixels.x.to_int_clamped(1, 8192), pixels.y.to_int_clamped(1, 8192))
  graphics.create_texture_by_drawing(
    width,
    height,
    transparent,
    format: :rgba8,
    sampler: plain,
    (edit pass) => {
      pass.camera = stage.view
      pass.draw_quads(
        leaves,
        :alpha,
        leaf => leaf_look.outline(leaf),
        (pixel, leaf) => leaf_look.shade(leaf, pixel.position_2d(), stage),
      )
    },
  )
}

// The lower story is the same leaves again, turned about and lost in mist. It's painted small,
// which puts it out of focus.
fn paint_understory(leaves: gpu.Buffer<Leaf>, size: Vec2) -> Texture {
  graphics.create_texture_by_drawing(400, 400, depths.opaque(), sampler: plain, (edit pass) => {
    pass.camera = Camera2d { top_left: size, size: -size }
    pass.draw_quads(
      leaves,
      :alpha,
      leaf => leaf_look.outline(leaf),
      (pixel, leaf) => depths.mix(mist + leaf.tint * 0.1, leaf.height * 0.6)
        .with_alpha(leaf_look.blur(leaf, pixel.position_2d())),
    )
  })
}

pub fn Foliage.color_at(self, pixel: Fragment, stage: Stage) -> Rgb {
  place = pixel.position_2d()
  stirred = place + sway(place, stage.time)
  above = pixel.sample(@picture, (stirred - @painted.view.top_left) / @painted.view.size)

  // The understory slides less than the canopy does as the view moves, which gives depth.
  below = pixel.sample(@understory, place.mix(stage.middle(), -0.2) / (@size * 1.4) + 0.14)
  above.rgb() + below.rgb() * (1 - above.a)
}

// Gusts roll across the canopy, and each bough circles in its own time.
pub fn sway(place: Vec2, time: F32) -> Vec2 {
  gust = noise(place / 300 - vec2(time * 0.25, time * 0.08))
  direction(time * 1.4 + noise(place / 120) * 9) * vec2(3.2, 1.8) * (gust * gust)
}
