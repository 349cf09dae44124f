// Gulls, which wheel over the harbor by day. The time alone says where each one is.
import shading { Vec2, cos, gray, random, sin, smoothstep, vec2 }
import ./light { Light }
import ./pieces { Piece, bar }

const flock_size = 9

pub fn add_flock(edit parts: List<Piece>, light: Light) {
  for gull in 0..flock_size {
    phase = light.time * (0.06 + random(gull) * 0.05) + F32(gull) * 2.3
    at = vec2(sin(phase) * 150, -22 - random(gull + 20) * 62 + cos(phase * 3.1) * 6)

    // A gull beats its wings for a while, and then glides.
    effort = smoothstep(-0.2, 0.4, sin(phase * 9))
    add_gull(
      edit parts,
      at,
      0.35 + sin(light.time * 7 + F32(gull)) * 0.55 * effort,
      1 - light.night,
    )
  }
}

fn add_gull(edit parts: List<Piece>, at: Vec2, lift: F32, opacity: F32) {
  for side in [F32(-1), 1] {
    elbow = at + vec2(side * 0.9, -lift)
    parts.push(bar(at, elbow, 0.34, gray(0.85)).faded(opacity))
    parts.push(
      bar(elbow, elbow + vec2(side * 1.1, 0.35 - lift * 0.6), 0.24, gray(0.85)).faded(opacity)
    )
  }
}
