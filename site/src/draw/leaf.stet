// The shape and color of one leaf.
import math { pi }
import shading {
  Quad, Rgb, Rgba, Vec2, abs, black, fract, rgb, saturate, sign, sin, smoothstep, vec2,
}
import ../forest/trees { Leaf }
import ./stage { Stage, toward_sun }

pub const mist = rgb(0.006, 0.04, 0.05)
const shadow_length: F32 = 5

// There's room round the leaf for its shadow.
const margin: F32 = 9

pub fn outline(leaf: Leaf) -> Quad {
  length = leaf.span.length()
  forward = leaf.span / length
  Quad {
    center: leaf.base + leaf.span / 2,
    across: forward * (length / 2 + margin),
    down: forward.perpendicular() * (length * leaf.width + margin),
  }
}

// A place in paces along the leaf from its base, and across from its midrib.
fn on_leaf(leaf: Leaf, place: Vec2) -> Vec2 {
  forward = leaf.span.normalize_or_zero()
  vec2((place - leaf.base).dot(forward), (place - leaf.base).dot(forward.perpendicular()))
}

// Roughly how far a point is outside the blade, which narrows to a tip that rain drips from.
fn outside(leaf: Leaf, point: Vec2) -> F32 {
  length = leaf.span.length()
  along = (point.x / length).clamp(0.001, 1)
  profile = sin(along.pow(leaf.belly) * pi) * (1.08 - 0.45 * smoothstep(0.75, 1, along))
  abs(point.y) - profile * leaf.width * length + abs(point.x - along * length)
}

pub fn shade(leaf: Leaf, place: Vec2, stage: Stage) -> Rgba? {
  length = leaf.span.length()
  point = on_leaf(leaf, place)
  sun = on_leaf(leaf, leaf.base + toward_sun)
  shadow = smoothstep(4, -3, outside(leaf, point + sun * shadow_length)) * 0.5

  // Veins slant toward the tip. A feathery leaf is cut into leaflets along them.
  slant = (point.x - abs(point.y) * 0.75) / length
  between_veins = abs(fract(slant * max(leaf.leaflets, 7)) - 0.5)
  notch = if leaf.leaflets > 0 {
    min((between_veins - 0.47 + (abs(point.y) / length).powi(2) * 7) * 5, abs(point.y) - 0.5)
  } else {
    -9
  }

  cover = stage.inside(max(outside(leaf, point), notch))
  if cover + shadow == 0 { return none }

  alpha = cover + shadow * (1 - cover)
  black.mix(surface(leaf, point, sun, between_veins, stage), cover / alpha).with_alpha(alpha)
}

// The blade is folded along its midrib and droops toward its tip, so one half catches the sun.
fn surface(leaf: Leaf, point: Vec2, sun: Vec2, between_veins: F32, stage: Stage) -> Rgb {
  along = point.x / leaf.span.length()
  facing = sun.x * (along - 0.3) * 0.7 - sun.y * (sign(point.y) * 0.24 - point.y * 0.012)
  exposure = 0.13 + 1.15 * leaf.height.powi(2)
  quilting = 1.06 - between_veins * between_veins * 0.8
  midrib = stage.inside(abs(point.y) - 0.55 * (1 - along))
  lit = leaf.tint * ((0.6 + along * 0.5 + facing) * quilting + midrib * 0.45)
  sheen = rgb(0.1, 0.15, 0.13) * saturate(facing * 1.6).powi(3)
  (lit + sheen) * exposure + mist * (0.35 * (1.1 - leaf.height))
}

// A soft silhouette, for a leaf that's far below.
pub fn blur(leaf: Leaf, place: Vec2) -> F32 {
  smoothstep(2, -2, outside(leaf, on_leaf(leaf, place)))
}
