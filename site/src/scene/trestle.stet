// The pier's steelwork, none of which moves.
import shading { Vec2, rgb, vec2 }
import ./floodlights { Cone }
import ./light { Light, lamplight }
import ./pieces { Piece, bar, box, disk }
import ./stage { deck_y }

const steel = rgb(0.028, 0.026, 0.048)
const far_steel = rgb(0.06, 0.048, 0.085)
const concrete = rgb(0.11, 0.09, 0.11)

// The towers stand between the piles, and the deck runs off to the shore on the left.
const tower_spacing: F32 = 48
const tower_half_width: F32 = 3
const first_tower = -5
const last_tower = 2
const deck_end_x: F32 = 104
const footing_y: F32 = -5
const low_lamp_y: F32 = -28.5

pub fn build() -> List<Piece> {
  var parts = List<Piece>()
  for tower in first_tower..=last_tower { add_tower(edit parts, F32(tower) * tower_spacing) }
  add_deck(edit parts)
  parts
}

fn add_tower(edit parts: List<Piece>, x: F32) {
  (left, right) = (x - tower_half_width, x + tower_half_width)
  panel = (footing_y - deck_y) / 9
  for k in 0..9 {
    (top, bottom) = (deck_y + F32(k) * panel, deck_y + F32(k + 1) * panel)
    parts.push(bar(vec2(left, top), vec2(right, bottom), 0.3, far_steel))
    parts.push(bar(vec2(right, top), vec2(left, bottom), 0.3, far_steel))
    parts.push(bar(vec2(left, bottom), vec2(right, bottom), 0.35, far_steel))
  }

  for leg in [left, right] {
    parts.push(bar(vec2(leg, deck_y), vec2(leg, footing_y), 0.8, far_steel))
  }

  parts.push(box(vec2(left - 2, footing_y), vec2(right + 2, -1), concrete, corner: 0.4))
  parts.push(bar(vec2(x, deck_y), lamp_at(x), 0.35, steel))
  parts.push(bar(lamp_at(x) - vec2(1.5, 0.4), lamp_at(x) + vec2(1.5, -0.4), 0.6, steel))
}

fn add_deck(edit parts: List<Piece>) {
  shore_x = F32(first_tower - 1) * tower_spacing
  parts.push(box(vec2(shore_x, deck_y), vec2(deck_end_x, deck_y + 2.2), steel))
  parts.push(box(vec2(shore_x, deck_y), vec2(deck_end_x, deck_y + 0.5), concrete * 1.8))
  parts.push(bar(vec2(deck_end_x - 0.5, deck_y + 2), vec2(99, deck_y + 9), 0.6, steel))
}

fn lamp_at(tower_x: F32) -> Vec2 { vec2(tower_x, deck_y - 13) }

// Each tower has a pair of lamps over it and one halfway down, and there's a string of bulbs along
// the deck. They all burn brighter after dark.
pub fn add_lamps(edit parts: List<Piece>, light: Light) {
  for tower in first_tower..=last_tower {
    x = F32(tower) * tower_spacing
    for side in [F32(-1), 1] {
      parts.push(disk(lamp_at(x) + vec2(side, 0.2), 0.45, lamplight).shining(1.5 + light.night * 6))
    }

    parts.push(disk(vec2(x, low_lamp_y), 0.6, lamplight).shining(0.3 + light.night * 4))
    for along in [F32(-42), -32, -16, -6] {
      parts.push(
        disk(vec2(x + along, deck_y + 1.3), 0.28, lamplight).shining(0.3 + light.night * 4)
      )
    }
  }
}

// Each tower's lamps light the deck, and another lights the water at its foot.
pub fn cones() -> List<Cone> {
  var lit = List<Cone>()
  for tower in first_tower..=last_tower {
    x = F32(tower) * tower_spacing
    lit.push(Cone { lamp: lamp_at(x), length: 24, spread: 56 })
    lit.push(Cone { lamp: vec2(x, low_lamp_y), length: 40, spread: 44 })
  }

  lit
}
