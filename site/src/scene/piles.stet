// The stockpiles, whose sizes follow the grains that they have left.
import gpu
import graphics { RenderPass }
import shading { Quad, Rgb, Rgba, Vec2, floor, noise, random, rgb, sqrt, tanh, vec2 }
import ../rules/ore { Ore }
import ../rules/terminal
import ./light { Light }
import ./stage

pub table ore_color(ore: Ore) -> Rgb {
  :hematite  => rgb(0.78, 0.085, 0.05)
  :limonite  => rgb(0.9, 0.55, 0.06)
  :malachite => rgb(0.04, 0.55, 0.26)
  :azurite   => rgb(0.09, 0.25, 0.92)
}

const full_height: F32 = 16.5
const slope: F32 = 0.74
const grain_size: F32 = 0.36

pub data Pile { foot: Vec2, height: F32, color: Rgb }

// It's a pile's area that's in proportion to its grains.
pub fn Pile.of(ore: Ore, grains: F32) -> Pile {
  Pile {
    foot: vec2(stage.pile_x(ore), stage.deck_y),
    height: full_height * sqrt(max(grains, 0) / terminal.stock),
    color: ore_color(ore),
  }
}

pub fn draw(edit pass: RenderPass, piles: [Pile], light: Light) {
  pass.draw_quads(
    gpu.Buffer.of(piles),
    :alpha,
    pile => pile.quad(),
    (pixel, pile) => pile.color_at(pixel.position_2d(), light),
  )
}

fn Pile.quad(self) -> Quad {
  Quad.rectangle(@foot - vec2(0, @height / 2 + 0.5), vec2(@height / slope * 2 + 3, @height + 1), 0)
}

fn Pile.color_at(self, at: Vec2, light: Light) -> Rgba {
  (across, up) = (at.x - @foot.x, @foot.y - at.y)
  below_peak = max(@height + 1 - up, 0.1)
  surface = @height + 0.9 - sqrt(across * across + 3) * slope + noise(vec2(at.x * 0.9, 0)) * 0.45

  // It's shaded as a cone, with gullies that run down from the peak.
  around = across * slope / below_peak
  sunward = around * tanh((light.sun_at.x - @foot.x) / 40) * (1 - light.night)
  gullies = noise(vec2(around * 7 + @foot.x, up * 0.12))
  cell = (floor(at.x / grain_size) * 131 + floor(at.y / grain_size) * 7919).to_int_clamped(
    -9_000_000,
    9_000_000,
  )
  shade = (0.62 + sunward * 0.36) * (0.75 + gullies * 0.4) * (0.62 + random(cell) * 0.76)
  (@color * light.ambient * shade).with_alpha(light.coverage(up - surface))
}
