// The loaders, each of which rides its belt and tips the ore down a spout.
import shading { Rgb, Vec2, rgb, vec2 }
import ../rules/belt { Belt }
import ../rules/pier { Pier }
import ../rules/terminal { BeltId }
import ./pieces { Piece, bar, box, disk }
import ./piles { ore_color }
import ./stage

const enamel = rgb(0.72, 0.7, 0.66)
const dark = rgb(0.02, 0.022, 0.04)

// The spouts all end at this height, which clears an empty ship's hatches.
const nozzle_y: F32 = -25

pub fn nozzle(id: BeltId, section: F32) -> Vec2 { vec2(stage.spout_x(id, section), nozzle_y) }

pub fn carriage_at(id: BeltId, carrier: Belt) -> Vec2 {
  vec2(stage.spout_x(id, F32(carrier.loader) / belt.loader_steps_per_hold), stage.pier_y(id))
}

// The highest loader is drawn last, since its spout passes in front of the others.
pub fn add_all(edit parts: List<Piece>, pier: Pier) {
  for id, carrier in pier.belts {
    route = pier.first_pour(id)?.route
    is_pouring = carrier.is_running and route is some(next) and carrier.has_arrived(next)
    color = ore_color(route?.ore else carrier.ore)
    top = carriage_at(id, carrier)
    add_spout(edit parts, top, if is_pouring { color * 1.5 } else { dark })
    add_carriage(edit parts, top, color)
  }
}

// A slot down the spout shows the ore that's falling through it.
fn add_spout(edit parts: List<Piece>, top: Vec2, slot: Rgb) {
  end = vec2(top.x, nozzle_y)
  parts.push(box(top - vec2(1.15, 0), end + vec2(1.15, 0), dark * 2))
  parts.push(box(top - vec2(0.5, 0), end + vec2(0.5, 0), slot).shining())
  for k in 1..=3 {
    collar = top.mix(end, F32(k) / 3)
    parts.push(box(collar - vec2(1.55, 0.55), collar + vec2(1.55, 0), enamel, corner: 0.2))
  }
}

// The lamp leaves room on its left, where the page puts the belt's letter.
fn add_carriage(edit parts: List<Piece>, at: Vec2, lamp: Rgb) {
  parts.push(box(at - vec2(3.55, 2.45), at + vec2(3.55, 1.95), dark, corner: 1.2))
  parts.push(box(at - vec2(3.2, 2.1), at + vec2(3.2, 1.6), enamel, corner: 0.9))
  parts.push(box(at + vec2(0.5, -1.4), at + vec2(2.7, 0.4), dark, corner: 0.5))
  parts.push(bar(at + vec2(1.35, -0.5), at + vec2(1.85, -0.5), 1.1, lamp).shining(1.6))
  for side in [F32(-2.1), 2.1] {
    parts.push(disk(at + vec2(side, 1.6), 0.8, dark))
    parts.push(disk(at + vec2(side, 1.6), 0.3, enamel))
  }
}
