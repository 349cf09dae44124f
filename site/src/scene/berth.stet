// The ship that's at the berth, as she's seen. She trails the rules a little, so that she moves
// smoothly.
import arrays
import graphics { RenderPass }
import shading { Rgb, Vec2, mix, rgb, saturate, smoothstep, vec2 }
import ../rules/fleet { Vessel }
import ../rules/harbor { Harbor, Phase, passage_steps }
import ../rules/ship { Ship }
import ./fittings
import ./light { Light }
import ./pieces
import ./plating { Plating }
import ./pose { Pose }

table paint(vessel: Vessel) -> Rgb {
  :marigold => rgb(0.015, 0.07, 0.16)
  :petrel   => rgb(0.035, 0.04, 0.055)
  :ferrous  => rgb(0.32, 0.09, 0.02)
  :patience => rgb(0.025, 0.13, 0.07)
  :halcyon  => rgb(0.02, 0.24, 0.3)
}

// She comes from this far to the left, and goes as far to the right.
const offing: F32 = 330

// The share of the way to her resting pose that she settles in each step.
const settling: F32 = 0.035

pub type Berth { pub readonly vessel: Vessel, pub readonly pose: Pose, hatch_opening: F32 }

pub fn Berth.new(harbor: Harbor) -> Berth {
  pose = Pose { ..Pose.at_rest(harbor.call.ship()), offset: offset_in(harbor.phase) }
  Berth { vessel: harbor.call.vessel, pose, hatch_opening: 0 }
}

pub fn Berth.step(edit self, harbor: Harbor) {
  @pose += (Pose.at_rest(harbor.call.ship()) - @pose) * settling
  @pose.offset = offset_in(harbor.phase)
  @hatch_opening = saturate(@hatch_opening + (if harbor.phase is :loading { 0.01 } else { -0.01 }))
}

fn offset_in(phase: Phase) -> Vec2 {
  match phase {
    :arriving(left) => vec2(-offing * (F32(left) / passage_steps).powi(2), 0)
    :leaving(left) => vec2(offing * (1 - F32(left) / passage_steps).powi(2), 0)
    :loading | :casting_off(_) => Vec2.zero()
  }
}

pub fn Berth.draw(self, edit pass: RenderPass, loaded: Ship, light: Light) {
  pose = @pose.rocked(light.time)
  parts =
    fittings.build(paint(@vessel), smoothstep(0, 1, @hatch_opening), pose.offset.x * 0.7, light)
  pieces.draw(edit pass, parts.map(part => fittings.placed(part, pose)), light)

  levels = arrays.map(loaded.parts, part => F32(part.ballast) / ship.tank_capacity)
  Plating { pose, paint: paint(@vessel), levels }.draw(edit pass, light)
}
