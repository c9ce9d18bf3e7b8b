// Draws the traces of what has just happened: a spy's footprint, a dab, a wipe, a theft, a scuffle
// or a robbery.
import gpu
import graphics { RenderPass }
import shading { Quad, Rgb, Rgba, Vec2, abs, cos, exp, smoothstep, sqrt, white }
import ../forest/traces { Trace, TraceKind }
import ./palette { color_of }
import ./stage { Stage }

// `progress` runs from 0 to 1 over the trace's lifetime.
data DrawnTrace { kind: TraceKind, at: Vec2, color: Rgb, progress: F32 }

table radius_of(kind: TraceKind) -> F32 {
  :footprint => 7
  :dab       => 14
  :wipe      => 22
  :theft     => 34
  :scuffle   => 26
  :robbery   => 110
}

pub fn draw(edit pass: RenderPass, traces: [Trace], stage: Stage) {
  drawn = traces.map(trace => DrawnTrace {
    kind: trace.kind,
    at: trace.at,
    color: color_of(trace.colony),
    progress: F32(trace.age) / F32(trace.kind.lifetime),
  })

  pass.draw_quads(
    gpu.Buffer.of(drawn),
    :alpha,
    trace => Quad.square(trace.at, radius_of(trace.kind)),
    (pixel, trace) => trace.color_at(pixel.position_2d() - trace.at, stage),
  )
}

fn DrawnTrace.color_at(self, offset: Vec2, stage: Stage) -> Rgba {
  (distance, fading) = (offset.length(), 1 - @progress)
  front = sqrt(@progress) * (radius_of(@kind) - 2)
  match @kind {
    :footprint => {
      glow = exp(-distance / 2.5) * smoothstep(7, 4, distance) * 0.5
      @color.with_alpha(max(stage.inside(distance - 1 - fading), glow) * smoothstep(0, 0.5, fading))
    }
    :dab => @color.with_alpha(stage.inside(abs(distance - front) - 0.5) * fading * 0.5)
    :wipe => @color.with_alpha(smoothstep(front + 2, 0, distance) * fading * 0.8)
    :theft => @color.with_alpha(stage.inside(abs(distance - front) - fading * 1.5) * fading)
    :scuffle => {
      spokes = smoothstep(0.55, 0.95, cos(offset.y.atan2(offset.x) * 8 + @at.x))
      white.mix(@color, sqrt(@progress))
        .with_alpha(spokes * stage.inside(abs(distance - front * 0.85) - fading * 5) * sqrt(fading))
    }
    // The nest lights up, and a ring in the robber's color bursts out of it.
    :robbery => {
      blaze = smoothstep(60, 20, distance) * fading.powi(4) * 0.5
      ring = stage.inside(abs(distance - front) - fading * 4) * sqrt(fading)
      @color.mix(white, blaze * (1 - ring)).with_alpha(max(blaze, ring))
    }
  }
}
