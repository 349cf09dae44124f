// Single grains of ore. Each one that's on a belt or in a hold is drawn by itself.
import gpu
import graphics { RenderPass }
import shading { Quad, Rgb, Rgba, Vec2, random, vec2 }
import ../rules/ore { Ore }
import ./light { Light }
import ./piles { ore_color }
import ./pose { Pose }

pub data Grain { at: Vec2, color: Rgb }

const radius: F32 = 0.29

// `seed` picks the grain's shade, and a few glint.
pub fn Grain.of(ore: Ore, at: Vec2, seed: Int) -> Grain {
  chance = random(seed)
  Grain { at, color: ore_color(ore) * (0.58 + chance * 0.62) + shading.gray(chance.powi(40) * 0.3) }
}

// The grains' places are aboard a ship that lies in this pose.
pub fn draw(edit pass: RenderPass, grains: [Grain], pose: Pose, light: Light) {
  pass.draw_quads(
    gpu.Buffer.of(grains),
    :alpha,
    grain => Quad.square(pose.to_world(grain.at), radius + light.pixel / 2),
    (pixel, grain) => grain.color_at(pixel.uv, light),
  )
}

fn Grain.color_at(self, uv: Vec2, light: Light) -> Rgba {
  offset = (uv * 2 - vec2(1, 1)) * (radius + light.pixel / 2)
  shade = 1 - offset.y / radius * 0.2
  (@color * light.ambient * shade).with_alpha(light.coverage(offset.length() - radius))
}
