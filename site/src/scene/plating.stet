// The hull, with its side cut away to show the holds and the ballast tanks.
import gpu
import graphics { RenderPass }
import shading {
  Quad, Rgb, Rgba, Vec2, abs, exp, fract, noise, rgb, saturate, sin, smoothstep, vec2,
}
import ../rules/hull { SectionId, section_count }
import ./light { Light }
import ./pieces { box_distance }
import ./pose { Pose }
import ./stage { Area, ship_deck_y }

const antifouling = rgb(0.3, 0.035, 0.03)
const frame_steel = rgb(0.055, 0.07, 0.1)
pub const ballast_water = rgb(0.06, 0.5, 0.72)

// The paint changes color at the depth that she should be loaded to.
const load_line_y: F32 = -18

// A held tank's rim shines in the color of a stopped belt's button.
const held_rim = rgb(1, 0.45, 0.06)

// `levels` says how full each tank is, from 0.0 to 1.0.
pub data Plating {
  pose: Pose,
  paint: Rgb,
  levels: [F32; section_count],
  held: [Bool; section_count],
}

pub fn Plating.draw(self, edit pass: RenderPass, light: Light) {
  pass.draw_quads(
    gpu.Buffer.of([@pose]),
    :alpha,
    pose => quad(pose),
    (pixel, _) => @color_at(pixel.position_2d(), light),
  )
}

// This covers the hull however she's bent.
pub fn quad(pose: Pose) -> Quad {
  Quad.rectangle(
    vec2(0, pose.draft - 13) + pose.offset,
    vec2(234, 44 + abs(pose.fold) * 240),
    pose.tilt,
  )
}

// The distance from a place aboard to the hull's outline, which is negative inside.
pub fn outline_distance(at: Vec2) -> F32 {
  deck = ship_deck_y - smoothstep(88, 92, at.x) * 2.6
  keel = smoothstep(-86, -108, at.x) * -11 - smoothstep(96, 110, at.x) * 3
  transom = -108.5 + (at.y + 12) * 0.12
  stem = 104 + ((at.y + 8) / 20).powi(2) * 9
  body = max(max(deck - at.y, at.y - keel), max(transom - at.x, at.x - stem))
  bulb = (((at - vec2(102, -4.2)) / vec2(9, 4)).length() - 1) * 4
  min(body, bulb)
}

fn Plating.color_at(self, place: Vec2, light: Light) -> Rgba? {
  at = @pose.to_ship(place)
  coverage = light.coverage(outline_distance(at))
  if coverage == 0 { return none }

  section = (at.x / stage.section_length + 4.5).to_int_clamped(0, section_count - 1)
  var color = @painted(at, light).mix(frame_steel, light.coverage(abs(at.x) - 84.9)) * light.ambient
  if 1 <= section <= 7 {
    color = color.mix(back_wall(at) * light.ambient, inside(stage.hold_area(section), at, light))
  }

  tank = stage.tank_area(section)
  rim = if @held[section] { held_rim } else { frame_steel * light.ambient }
  color = color.mix(rim, light.coverage(distance_to(tank, at) - 0.6))
  color.mix(tank_color(tank, @levels[section], at, light), inside(tank, at, light))
    .with_alpha(coverage)
}

fn distance_to(area: Area, at: Vec2) -> F32 { box_distance(at - area.center(), area.size / 2, 0.3) }

fn inside(area: Area, at: Vec2, light: Light) -> F32 { light.coverage(distance_to(area, at)) }

fn Plating.painted(self, at: Vec2, light: Light) -> Rgb {
  stripe = light.coverage(abs(at.y - load_line_y) - 0.3)
  color = antifouling.mix(@paint, light.coverage(at.y - load_line_y)).mix(shading.gray(0.7), stripe)
  streaks = noise(at * vec2(1.3, 0.08)) * 0.3
  rounding = smoothstep(0.5, -3, outline_distance(at)) * 0.35
  color * (0.55 + streaks + rounding)
}

// A hold's far side is ribbed, and lit from the hatch.
fn back_wall(at: Vec2) -> Rgb {
  rib = smoothstep(0.3, 0.5, abs(fract(at.x / 2) - 0.5))
  rgb(0.011, 0.014, 0.026) * (0.7 + rib * 0.5 + exp((ship_deck_y - at.y) / 7) * 1.8)
}

fn tank_color(tank: Area, level: F32, at: Vec2, light: Light) -> Rgb {
  slosh = sin(at.x * 0.9 + light.time * 3) * 0.4 * level * (1 - level)
  depth = at.y - (tank.top_left.y + tank.size.y * (1 - level) + slosh)
  water = ballast_water * (0.5 + exp(max(depth, 0) * -1.2) * 0.7)
  rgb(0.005, 0.008, 0.016).mix(water, light.coverage(-depth) * saturate(level * 50))
}
