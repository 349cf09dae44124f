// The belts, the chutes that feed them, and the ore that they carry.
import math { pi }
import shading { Vec2, direction, mix, modulo, random, rgb, vec2 }
import ../rules/belt { Belt, chute_steps, grains_per_step, turn_steps }
import ../rules/ore { Ore }
import ../rules/pier { Pier }
import ../rules/terminal { BeltId, Pour, Route, belt_count }
import ./grains { Grain }
import ./pieces { Piece, bar, box, disk }
import ./piles { ore_color }
import ./stage { deck_y, turn_center }

const casing = rgb(0.011, 0.012, 0.026)
const rubber = rgb(0.13, 0.13, 0.18)
const gallery_width: F32 = 3.3
const units_per_step: F32 = 0.5

// The ore rides this far above a belt's surface.
const clearance: F32 = 1

// ## The machinery

// The parts that never move.
pub fn build() -> List<Piece> {
  var parts = List<Piece>()
  for ore in Ore.all {
    x = stage.pile_x(ore)
    parts.push(bar(vec2(x, deck_y + 2), stage.ring_at(ore, belt_count - 1), 2.6, casing))
  }

  for id in 0..belt_count {
    add_gallery(edit parts, stage.yard_y(id), stage.yard_end_x)
    add_gallery(edit parts, stage.pier_y(id), stage.pier_end_x)
    add_turn(edit parts, id)
  }

  parts
}

fn add_gallery(edit parts: List<Piece>, y: F32, end_x: F32) {
  parts.push(bar(vec2(turn_center.x, y), vec2(end_x, y), gallery_width, casing))
  parts.push(bar(vec2(turn_center.x, y + clearance), vec2(end_x, y + clearance), 0.4, rubber))
  parts.push(disk(vec2(end_x, y + 0.3), 1, rubber))
}

fn add_turn(edit parts: List<Piece>, id: BeltId) {
  segments = 14
  for k in 0..segments {
    (from, to) = (F32(k) / F32(segments), F32(k + 1) / F32(segments))
    parts.push(bar(round_turn(id, from), round_turn(id, to), gallery_width, casing))
  }
}

// The cleats that show a belt's motion, and the gate under each pile, which is lit while it's open.
pub fn add_moving_parts(edit parts: List<Piece>, pier: Pier) {
  for id, carrier in pier.belts {
    moved = F32(carrier.run % 16) * units_per_step
    add_cleats(edit parts, stage.yard_y(id), stage.yard_end_x, -moved)
    add_cleats(edit parts, stage.pier_y(id), stage.pier_end_x, moved)
  }

  for ore in Ore.all {
    is_open = pier.terminal.pours.any(pour => pour.route.ore == ore and is_flowing(pier, pour))
    at = vec2(stage.pile_x(ore), deck_y + 1.3)
    gate = box(at - vec2(2.2, 0.5), at + vec2(2.2, 0.5), ore_color(ore), corner: 0.4)
    parts.push(gate.shining(if is_open { 2.5 } else { 0.25 }))
  }
}

fn is_flowing(pier: Pier, pour: Pour) -> Bool {
  carrier = pier.belts[pour.route.belt]
  pour.waiting > 0 and carrier.is_running and carrier.has_opened(pour.route)
}

fn add_cleats(edit parts: List<Piece>, y: F32, end_x: F32, moved: F32) {
  spacing = units_per_step * 16
  var x = turn_center.x + modulo(moved, spacing)
  while x < end_x - 1 {
    parts.push(bar(vec2(x, y + clearance), vec2(x + 1, y + clearance), 0.45, rubber * 3))
    x += spacing
  }
}

// ## The ore

// Every grain that's on a belt, whichever way it's going. A pour's grains are numbered in the order
// that they left the pile.
pub fn riding_grains(pier: Pier) -> List<Grain> {
  var riding = List<Grain>()
  for pour in pier.terminal.pours + pier.terminal.returns {
    route = pour.route
    since_opening = F32(pier.belts[route.belt].run - route.opened_at)
    for number in pour.landed..pour.landed + pour.riding {
      seed = route.opened_at * 1000 + number * 3 + route.belt
      at = along(route, since_opening - F32(number) / grains_per_step)
      scatter = vec2(random(seed + 1) - 0.5, random(seed + 2) * 0.5 - F32(number % 2) * 0.75)
      riding.push(Grain.of(route.ore, at + scatter, seed))
    }
  }

  riding
}

// Where a grain is, this many steps after it left its pile.
fn along(route: Route, steps: F32) -> Vec2 {
  ring = stage.ring_at(route.ore, route.belt)
  if steps < chute_steps {
    return vec2(ring.x, mix(deck_y + 2, ring.y, steps / chute_steps))
  }

  (in_yard, yard) = (steps - chute_steps, F32(belt.yard_steps(route.ore)))
  if in_yard < yard {
    return vec2(mix(ring.x, turn_center.x, in_yard / yard), ring.y)
  }

  in_turn = in_yard - yard
  if in_turn < turn_steps { return round_turn(route.belt, in_turn / turn_steps) }

  progress = (in_turn - turn_steps) / F32(belt.pier_steps(route.hold))
  vec2(
    mix(turn_center.x, stage.spout_x(route.belt, F32(route.hold)), progress),
    stage.pier_y(route.belt),
  )
}

fn round_turn(id: BeltId, progress: F32) -> Vec2 {
  turn_center + direction((-0.5 - progress) * pi) * stage.turn_radius(id)
}
