// Strain, which glows through the ship's frame, and the cracks that too much of it leaves.
import gpu
import graphics { RenderPass }
import shading {
  Rgb, Rgba, Vec2, abs, exp, fract, mix, noise, rgb, saturate, sin, smoothstep, vec2,
}
import ../rules/hull { section_count }
import ../rules/limits { Gauge, Limits }
import ../rules/ship { Ship }
import ../rules/strain
import ./light { Light }
import ./plating
import ./pose { Pose }
import ./stage { section_length, ship_deck_y }

// A share of the bending limit for each bulkhead, from the stern to the bow.
pub type Shares = [F32; section_count + 1]

// `scar` is the most that she has ever been bent, and `scar_x` is where.
pub data Heat { pose: Pose, shares: Shares, scar: F32, scar_x: F32 }

// The color for a share of the limit, from blue through green and amber to red at the limit itself.
pub fn color(share: F32) -> Rgb {
  load = abs(share)
  rgb(0.1, 0.65, 0.8)
    .mix(rgb(0.55, 0.85, 0.12), smoothstep(0.15, 0.33, load))
    .mix(rgb(1, 0.42, 0.05), smoothstep(0.3, 0.52, load))
    .mix(rgb(1, 0.06, 0.025), smoothstep(0.5, 1, load))
}

pub fn bulkhead_x(bulkhead: Int) -> F32 { stage.section_x(F32(bulkhead) - 0.5) }

pub fn Heat.draw(self, edit pass: RenderPass, light: Light) {
  pass.draw_quads(
    gpu.Buffer.of([@pose]),
    :premultiplied,
    pose => plating.quad(pose),
    (pixel, _) => @color_at(pixel.position_2d(), light),
  )
}

// Takes a reading at each bulkhead.
pub fn shares_by(borne: Limits, reading: fn(Gauge) -> Int) -> Shares {
  var shares: Shares = [0; section_count + 1]
  for bulkhead in 0..=section_count {
    shares[bulkhead] = F32(borne.share(:bending(bulkhead), reading(:bending(bulkhead))))
  }

  shares
}

pub fn shares_of(loaded: Ship) -> Shares {
  weights = loaded.weights()
  shares_by(loaded.limits, gauge => gauge.reading(weights))
}

pub fn share_at(shares: Shares, x: F32) -> F32 {
  along = shading.clamp(x / section_length + 4.5, 0, 8.999)
  bulkhead = along.to_int_clamped(0, section_count - 1)
  mix(shares[bulkhead], shares[bulkhead + 1], fract(along))
}

fn Heat.color_at(self, place: Vec2, light: Light) -> Rgba? {
  at = @pose.to_ship(place)
  inside = light.coverage(plating.outline_distance(at))
  if inside == 0 { return none }

  load = min(abs(share_at(@shares, at.x)), 1.1)
  throb = 1 + smoothstep(0.9, 1.1, load) * (0.35 + sin(light.time * 7) * 0.3)
  glow = color(load) * (frame_at(at, load, light) * (load * 2 + load * load * 1.4) * throb)

  (gap, rim) = @crack_at(at, light)
  ((glow + rgb(3.5, 0.9, 0.15) * rim) * (inside * (1 - gap))).with_alpha(gap * inside)
}

// How much of the frame's glow shows here. A bent beam is strained most along its top and bottom,
// and the lattice between them only shines through the cargo once the strain is high.
fn frame_at(at: Vec2, load: F32, light: Light) -> F32 {
  from_middle = abs(at.y - ship_deck_y / 2) / (ship_deck_y / -2)
  to_girder = min(min(abs(at.y - ship_deck_y - 0.3), abs(at.y + 0.35)), abs(at.y + 4.55) + 0.12)
  to_bulkhead = abs(fract(at.x / section_length) - 0.5) * section_length
  (rising, falling) = (fract((at.x + at.y) / 8) - 0.5, fract((at.x - at.y) / 8) - 0.5)
  to_brace = min(abs(rising), abs(falling)) * 5.66

  girders = light.coverage(to_girder - 0.36)
  bulkheads = light.coverage(to_bulkhead - 0.4) * (0.15 + from_middle * from_middle * 0.7)
  braces = light.coverage(to_brace - 0.11) * smoothstep(0.45 - load * 0.8, 1.4, from_middle) * 0.5
  max(max(girders, bulkheads), braces) + exp(to_girder * -0.6) * 0.05
}

// A crack runs in from the deck and the keel, and the two meet when her back breaks. The results
// are how much of the pixel is in the gap, and how much is on its hot edge.
fn Heat.crack_at(self, at: Vec2, light: Light) -> (F32, F32) {
  if @scar <= 1 { return (0, 0) }
  severity = saturate((@scar - 1) / F32(strain.breaking_share - 1))
  from_edge = 1 - abs(at.y - ship_deck_y / 2) / (ship_deck_y / -2)
  reach = saturate((0.25 + severity * 0.9 - from_edge) * 5)

  jag = (noise(vec2(at.y * 0.45, 2)) - 0.5) * 3.4 + (noise(vec2(at.y * 1.7, 8)) - 0.5) * 1.1
  stretched_side = saturate(0.5 + (at.y / ship_deck_y - 0.5) * -shading.sign(@pose.fold))
  half_gap = 0.12 * reach + abs(@pose.fold) * 22 * stretched_side
  distance = abs(at.x - @scar_x - jag) - half_gap
  (light.coverage(distance + 0.1) * reach, exp(abs(distance) * -4) * reach)
}
