// All that's fixed to the hull: the deckhouse, the masts, the hatch covers and the stern gear.
// Each piece is built in its place aboard.
import shading { Rgb, Vec2, cos, rgb, vec2 }
import ../rules/ship
import ./light { Light, lamplight }
import ./pieces { Piece, bar, box, disk }
import ./pose { Pose }
import ./stage { ship_deck_y }

const white_paint = rgb(0.78, 0.76, 0.72)
const dark = rgb(0.02, 0.024, 0.04)
const bronze = rgb(0.6, 0.36, 0.1)

pub const funnel_top = vec2(-104, -36)
pub const screw_hub = vec2(-101.5, -4.4)

// `opening` runs from 0.0 to 1.0 as the hatches open. `screw_angle` is how far the propeller has
// turned.
pub fn build(paint: Rgb, opening: F32, screw_angle: F32, light: Light) -> List<Piece> {
  var parts = List<Piece>()
  add_funnel(edit parts, paint)
  add_deckhouse(edit parts, light)
  add_mast(edit parts, vec2(-93, -35), 4, light)
  add_mast(edit parts, vec2(102, -27.5), 9, light)
  add_stern_gear(edit parts, screw_angle)
  for hold in ship.holds {
    add_hatch(edit parts, stage.section_x(F32(hold)), opening, paint)
  }

  parts
}

// Moves a piece from its place aboard to its place in the world.
pub fn placed(piece: Piece, pose: Pose) -> Piece {
  center = pose.to_world(piece.center)
  axis = (pose.to_world(piece.center + piece.axis) - center).normalize_or_zero()
  Piece { ..piece, center, axis }
}

fn add_funnel(edit parts: List<Piece>, paint: Rgb) {
  parts.push(
    box(funnel_top - vec2(2.2, 0), vec2(funnel_top.x + 2.2, ship_deck_y), paint, corner: 0.4)
  )
  parts.push(box(funnel_top - vec2(2.2, 0), funnel_top + vec2(2.2, 1.4), dark, corner: 0.3))
  parts.push(box(funnel_top + vec2(-2.2, 2.8), funnel_top + vec2(2.2, 4.2), white_paint))
}

fn add_deckhouse(edit parts: List<Piece>, light: Light) {
  glass = dark.mix(lamplight * 2.2, 0.12 + light.night * 0.88)
  parts.push(box(vec2(-108, -28), vec2(-86, ship_deck_y + 0.2), white_paint * 0.8, corner: 0.2))
  parts.push(box(vec2(-100, -33), vec2(-88, ship_deck_y), white_paint, corner: 0.2))
  parts.push(box(vec2(-98.5, -35.4), vec2(-86.6, -32.6), white_paint, corner: 0.5))
  parts.push(bar(vec2(-95, -34.2), vec2(-87.8, -34.2), 1, glass).shining())
  for floor in 0..3 {
    for column in 0..5 {
      at = vec2(-98.4 + F32(column) * 2.2, -31.2 + F32(floor) * 2.2)
      is_lit = shading.random(floor * 5 + column) > 0.3
      parts.push(
        box(at - vec2(0.5, 0.4), at + vec2(0.5, 0.4), if is_lit { glass } else { dark }).shining()
      )
    }
  }

  parts.push(bar(vec2(-110, -29), vec2(-107.4, -29.8), 1.7, rgb(0.9, 0.25, 0.03)))
}

fn add_mast(edit parts: List<Piece>, foot: Vec2, height: F32, light: Light) {
  top = foot - vec2(0, height)
  parts.push(bar(foot, top, 0.45, white_paint))
  parts.push(bar(top + vec2(-1.3, 1.6), top + vec2(1.3, 1.6), 0.3, white_paint))
  parts.push(disk(top, 0.4, shading.white).shining(1 + light.night * 6))
}

fn add_stern_gear(edit parts: List<Piece>, screw_angle: F32) {
  (hub, blade) = (screw_hub, vec2(0, 3.4 * cos(screw_angle)))
  parts.push(bar(hub, hub + vec2(7, -0.6), 1.5, rgb(0.16, 0.02, 0.02)))
  parts.push(bar(hub - blade, hub + blade, 1.2, bronze))
  parts.push(box(vec2(-107.6, -11), vec2(-103.8, -1), rgb(0.2, 0.025, 0.022), corner: 0.8))
}

// Each cover is in two leaves, which swing up from the hatch's ends.
fn add_hatch(edit parts: List<Piece>, x: F32, opening: F32, paint: Rgb) {
  for side in [F32(-1), 1] {
    hinge = vec2(x + side * 9.6, ship_deck_y - 1.1)
    parts.push(box(hinge - vec2(0.7, 0.2), hinge + vec2(0.7, 1.3), dark * 4))

    // A leaf folds in the middle as it opens.
    rise = shading.direction(opening * 1.42) * 4.8
    knee = hinge + vec2(-side * rise.x, -rise.y * 0.8)
    parts.push(bar(hinge, knee, 0.7, paint * 1.3))
    parts.push(bar(knee, hinge - vec2(side * rise.x * 2, 0), 0.7, paint * 1.3))
  }
}
