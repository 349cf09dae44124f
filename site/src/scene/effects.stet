// What gives off motes: ore as it lands, the pumps, the engine, and steel that's giving way.
import shading { Vec2, gray, rgb, vec2 }
import ../rules/call { Call }
import ../rules/harbor { Harbor }
import ../rules/pier { Landing }
import ../rules/ship { Ship }
import ./drawn_ship { DrawnShip }
import ./fittings
import ./motes { Motes }
import ./piles { ore_color }
import ./stage

const foam = rgb(0.5, 0.85, 1)

pub fn add_all(edit motes: Motes, drawn: DrawnShip, harbor: Harbor, landings: [Landing]) {
  for landing in landings { add_dust(edit motes, drawn, landing) }
  add_pump_streams(edit motes, drawn, harbor.call.ship())
  add_sparks(edit motes, drawn, harbor.call)
  if harbor.call.condition.is_wrecked {
    add_escaping_air(edit motes, drawn)
  } else {
    add_exhaust(edit motes, drawn, harbor.phase is not :loading)
  }
}

fn add_dust(edit motes: Motes, drawn: DrawnShip, landing: Landing) {
  if motes.chance() > 0.3 { return }
  route = landing.route
  at = drawn.surface_under(route.hold, stage.spout_x(route.belt, F32(route.hold)))
  motes.add(:dust, at, vec2(0, -0.05), 0.2, ore_color(route.ore).mix(gray(0.6), 0.3))
}

// Water streams away under a tank that's draining, and up into one that's filling.
fn add_pump_streams(edit motes: Motes, drawn: DrawnShip, loaded: Ship) {
  for section, part in loaded.parts {
    if not part.is_pumping() { continue }
    x = stage.tank_area(section).center().x
    outlet = drawn.pose.to_world(vec2(x, 0))
    if part.ballast_goal < part.ballast {
      motes.add(:bubble, outlet, vec2(0, 0.42), 0.17, foam)
    } else {
      offset = vec2(motes.chance() * 12 - 6, 6)
      motes.add(:bubble, outlet + offset, offset * -0.035, 0.02, foam)
    }
  }
}

fn add_sparks(edit motes: Motes, drawn: DrawnShip, call: Call) {
  if drawn.scar <= 1 { return }
  excess = F32(call.strain().bending.abs()) - 1
  if motes.chance() > excess * 5 { return }
  at = drawn.pose.to_world(vec2(drawn.scar_x, stage.ship_deck_y * motes.chance().sqrt()))
  motes.add(:spark, at, vec2(0, -0.35), 0.6, rgb(1, 0.4, 0.08))
}

fn add_escaping_air(edit motes: Motes, drawn: DrawnShip) {
  for _ in 0..3 {
    at = drawn.pose.to_world(vec2(motes.chance() * 170 - 85, stage.ship_deck_y))
    if at.y > 0 { motes.add(:bubble, at, vec2(0, -0.5), 0.2, foam) }
  }
}

fn add_exhaust(edit motes: Motes, drawn: DrawnShip, is_under_way: Bool) {
  if motes.chance() < (if is_under_way { 0.7 } else { 0.07 }) {
    motes.add(:smoke, drawn.pose.to_world(fittings.funnel_top), vec2(-0.06, -0.1), 0.04, gray(0.3))
  }

  if not is_under_way { return }
  for place in [fittings.screw_hub, vec2(109, -drawn.pose.draft + 1)] {
    motes.add(:bubble, drawn.pose.to_world(place), vec2(-0.3, 0.1), 0.3, foam)
  }
}
