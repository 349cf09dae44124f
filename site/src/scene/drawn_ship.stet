// The ship that's at the berth, as she's drawn. She trails the rules a little, so that she moves
// smoothly.
import graphics { RenderPass }
import shading { Rgb, Vec2, mix, rgb, random, saturate, sin, smoothstep, vec2 }
import ../rules/call { Call }
import ../rules/fleet { Vessel }
import ../rules/harbor { Harbor, Phase, passage_steps }
import ../rules/hull
import ../rules/pier { Landing, Pier }
import ../rules/ship { HoldId }
import ../rules/strain
import ./fittings
import ./grains { Grain }
import ./heap { OreHeap }
import ./heat { Heat }
import ./light { Light }
import ./loaders
import ./markers
import ./pieces
import ./plating { Plating }
import ./pose { Pose }
import ./stage

table paint(vessel: Vessel) -> Rgb {
  :marigold => rgb(0.015, 0.07, 0.16)
  :petrel   => rgb(0.035, 0.04, 0.055)
  :ferrous  => rgb(0.32, 0.09, 0.02)
  :patience => rgb(0.025, 0.13, 0.07)
  :halcyon  => rgb(0.02, 0.24, 0.3)
}

// She comes from this far to the left, and goes as far to the right.
const offing: F32 = 330
const seabed: F32 = 100

// The share of the way to her resting pose that she settles in each step.
const settling: F32 = 0.035

// `scar` is the most that she has been bent, as a share of her limit, and `scar_x` is where.
pub type DrawnShip {
  pub readonly vessel: Vessel,
  pub readonly pose: Pose,
  hatch_opening: F32,
  heaps: List<OreHeap>,
  grains_dropped: Int = 0,
  pub readonly scar: F32 = 0,
  pub readonly scar_x: F32 = 0,
}

pub fn DrawnShip.new(harbor: Harbor) -> DrawnShip {
  pose = Pose { ..Pose.at_rest(harbor.call.ship()), offset: offset_of(harbor) }
  heaps = ship.holds.map(hold => OreHeap(stage.hold_area(hold)))
  DrawnShip { vessel: harbor.call.vessel, pose, hatch_opening: 0, heaps }
}

pub fn DrawnShip.step(edit self, harbor: Harbor, landings: [Landing]) {
  @note_scar(harbor.call)
  @pose += (@resting_pose(harbor.call) - @pose) * settling
  (@pose.offset, @pose.fold_x) = (offset_of(harbor), @scar_x)
  @hatch_opening = saturate(@hatch_opening + (if harbor.phase is :loading { 0.01 } else { -0.01 }))
  for landing in landings { @drop_from_spout(landing, harbor.call.steps) }
  for edit heap in @heaps { heap.step() }
}

// The stream swings slowly from side to side, which spreads each layer.
fn DrawnShip.drop_from_spout(edit self, landing: Landing, steps: Int) {
  route = landing.route
  nozzle = @pose.to_ship(loaders.nozzle(route.belt, F32(route.hold)))
  swing = sin(F32(steps) * 0.035 + F32(route.belt) * 2) * 0.045
  for _ in 0..landing.grains {
    seed = @grains_dropped * 3
    (across, down) = (random(seed + 1) - 0.5, random(seed + 2))
    grain = Grain.of(route.ore, nozzle + vec2(across, down * -0.4) * 1.2, seed)
    @heaps[route.hold - 1].drop(grain, swing + across * 0.035)
    @grains_dropped += 1
  }
}

// A crack stays where it began.
fn DrawnShip.note_scar(edit self, call: Call) {
  if @scar <= 1 and call.peak.bending > 1.0 {
    shares = heat.shares_of(call.ship())
    @scar_x = heat.bulkhead_x(hull.sections.max_by(bulkhead => shares[bulkhead].abs()) else 0)
  }

  @scar = F32(call.peak.bending)
}

fn DrawnShip.resting_pose(self, call: Call) -> Pose {
  pose = Pose.at_rest(call.ship())
  if call.condition is not :broken { return pose }
  Pose { ..pose, fold: shading.sign(pose.sag) * 0.075, draft: pose.draft + 3 }
}

// A wreck goes down at the berth, where any other ship sails away.
fn offset_of(harbor: Harbor) -> Vec2 {
  departure = if harbor.call.condition.is_wrecked { vec2(0, seabed) } else { vec2(offing, 0) }
  match harbor.phase {
    :arriving(left) => vec2(-offing, 0) * (F32(left) / passage_steps).powi(2)
    :leaving(left) => departure * (1 - F32(left) / passage_steps).powi(2)
    :loading | :casting_off(_) => Vec2.zero()
  }
}

// The place in the world where a hold's heap has reached, at some distance along her.
pub fn DrawnShip.surface_under(self, hold: HoldId, x: F32) -> Vec2 {
  @pose.to_world(@heaps[hold - 1].surface_at(x))
}

// This is 1.0 while she's at the berth, and falls to 0.0 as she leaves it.
pub fn DrawnShip.presence(self) -> F32 { smoothstep(25, 0, @pose.offset.length()) }

pub fn DrawnShip.draw(self, edit pass: RenderPass, pier: Pier, light: Light) {
  loaded = pier.terminal.ship
  pose = @pose.rocked(light.time)
  parts =
    fittings.build(paint(@vessel), smoothstep(0, 1, @hatch_opening), pose.offset.x * 0.7, light)
  pieces.draw(edit pass, parts.map(part => fittings.placed(part, pose)), light)

  var levels = [F32(0); hull.section_count]
  for section, part in loaded.parts { levels[section] = F32(part.ballast) / ship.tank_capacity }
  Plating { pose, paint: paint(@vessel), levels, held: pier.held }.draw(edit pass, light)
  for heap in @heaps { grains.draw(edit pass, heap.resting, pose, light) }
  grains.draw(edit pass, @heaps.flat_map(heap => heap.moving()), pose, light)
  Heat { pose, shares: heat.shares_of(loaded), scar: @scar, scar_x: @scar_x }.draw(edit pass, light)

  marks = ship.holds.flat_map(hold => markers.build(loaded, hold))
  pieces.draw(edit pass, marks.map(mark => fittings.placed(mark, pose)), light)
}
