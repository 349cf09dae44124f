// How the ship lies in the water. Her bending is drawn far larger than life.
import math { pi }
import shading { Vec2, abs, cos, direction, sin, vec2 }
import ../rules/ship { Ship }
import ../rules/strain
import ./heat
import ./stage { half_length }

const sag_at_limit: F32 = 3.2

// Past this share of her limit, she folds and curves no further.
const most_sag = F32(strain.breaking_share)

// `sag` bows her in one curve and `ripple` in two. `fold` is a sharp bend at `fold_x`, where her
// back has broken. `offset` moves her off the berth.
pub data Pose {
  draft: F32,
  tilt: F32,
  sag: F32,
  ripple: F32,
  fold: F32 = 0,
  fold_x: F32 = 0,
  offset: Vec2 = Vec2.zero(),
}

pub Pose is vector

// In this pose, places aboard are the same as places in the world.
pub const ashore = Pose { draft: 0, tilt: 0, sag: 0, ripple: 0 }

pub fn Pose.at_rest(loaded: Ship) -> Pose {
  weights = loaded.weights()
  shares = heat.shares_of(loaded)
  draft = stage.draft(weights, 4)

  // The bulkheads amidships say how she sags, and the difference fore and aft how she ripples.
  sag = (shares[3] + shares[4] + shares[5] + shares[6]) / 3.7
  Pose {
    draft,
    tilt: (stage.draft(weights, 5) - draft) / stage.section_length,
    sag: sag.clamp(-most_sag, most_sag) * sag_at_limit,
    ripple: (shares[6] + shares[7] - shares[2] - shares[3]) / 16 * sag_at_limit,
  }
}

// The same pose, rocked a little by the swell.
pub fn Pose.rocked(self, time: F32) -> Pose {
  Pose { ..self, draft: @draft + sin(time * 0.8) * 0.12, tilt: @tilt + sin(time * 0.53) * 0.0012 }
}

// How far bending has moved this part of the hull down.
fn Pose.droop(self, x: F32) -> F32 {
  angle = x / half_length * pi
  @sag * (cos(angle / 2) - 0.7)
    + @ripple * sin(angle)
    + @fold * (half_length / 2 - abs(x - @fold_x))
}

pub fn Pose.to_world(self, aboard: Vec2) -> Vec2 {
  vec2(aboard.x, aboard.y + @droop(aboard.x)).rotate(direction(@tilt)) + vec2(0, @draft) + @offset
}

// Which way a short line runs in the world, if it runs `along` from a place aboard.
pub fn Pose.direction_at(self, aboard: Vec2, along: Vec2) -> Vec2 {
  @to_world(aboard + along / 2) - @to_world(aboard - along / 2)
}

pub fn Pose.to_ship(self, at: Vec2) -> Vec2 {
  bent = (at - vec2(0, @draft) - @offset).rotate(direction(-@tilt))
  vec2(bent.x, bent.y - @droop(bent.x))
}
