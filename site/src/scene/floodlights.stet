// The cones of light that the pier's lamps throw after dark.
import gpu
import graphics { RenderPass }
import shading { Quad, Rgba, Vec2, abs, smoothstep, vec2 }
import ./light { Light, lamplight }

// It shines straight down from `lamp`, and `spread` is how wide it has grown by the end.
pub data Cone { lamp: Vec2, length: F32, spread: F32 }

pub fn draw(edit pass: RenderPass, cones: [Cone], light: Light) {
  pass.draw_quads(
    gpu.Buffer.of(cones),
    :add,
    cone => Quad.rectangle(cone.lamp + vec2(0, cone.length / 2), vec2(cone.spread, cone.length), 0),
    (pixel, _) => glow_at(pixel.uv, light),
  )
}

fn glow_at(uv: Vec2, light: Light) -> Rgba {
  off_axis = abs(uv.x * 2 - 1) / (uv.y * 0.92 + 0.08)
  strength = smoothstep(1, 0.3, off_axis) * (1 - uv.y).powi(2)
  lamplight.with_alpha(strength * light.night * 0.42)
}
