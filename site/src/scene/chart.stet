// The two charts that hang in the water, each lined up with the hull above it. One compares weight
// with buoyancy, and the other shows the bending that comes of their difference.
import gpu
import graphics { RenderPass }
import shading { Quad, Rgb, Rgba, Vec2, abs, fract, gray, rgb, step, tanh, vec2 }
import ../rules/hull { SectionId, Weights }
import ../rules/ore { Ore }
import ../rules/ship { Section, Ship }
import ./heat { Shares, share_at }
import ./light { Light }
import ./pieces { Piece, bar, box }
import ./piles { ore_color }
import ./plating { ballast_water }
import ./stage { bending_chart_y, half_length, limit_height, load_chart_y, section_length }

const tonnes_per_unit: F32 = 1650
const bar_half_width: F32 = 8
const steel = rgb(0.12, 0.15, 0.2)

// `opacity` lets the charts fade while there's no ship at the berth.
pub fn draw(edit pass: RenderPass, loaded: Ship, opacity: F32, light: Light) {
  parts = load_chart(loaded).map(part => part.shining().faded(part.opacity * opacity))
  pieces.draw(edit pass, parts, light)

  curves = Curves.of(loaded)
  pass.draw_quads(
    gpu.Buffer.of([bending_chart_y]),
    :premultiplied,
    y => Quad.rectangle(vec2(0, y), vec2(half_length * 2, limit_height * 3.2), 0),
    (pixel, y) => curves.color_at(pixel.position_2d() - vec2(0, y), light) * opacity,
  )
}

// ## Weight and buoyancy

fn load_chart(loaded: Ship) -> List<Piece> {
  var parts = List<Piece>()
  for section, part in loaded.parts { add_stack(edit parts, stage.section_x(F32(section)), part) }

  weights = loaded.weights()
  for section in hull.sections {
    (x, y) = (heat.bulkhead_x(section), buoyancy_y(weights, section))
    parts.push(bar(vec2(x, y), vec2(x + section_length, y), 0.35, gray(0.9)))
    if section > 0 {
      parts.push(bar(vec2(x, buoyancy_y(weights, section - 1)), vec2(x, y), 0.35, gray(0.9)))
    }
  }

  parts
}

fn buoyancy_y(weights: Weights, section: SectionId) -> F32 {
  load_chart_y - F32(hull.buoyancy(weights, section)) / hull.parts_per_tonne / tonnes_per_unit
}

// A section's steel, ballast and cargo, and over them, faintly, the ore that's on its way.
fn add_stack(edit parts: List<Piece>, x: F32, part: Section) {
  var layers: List<(Int, Rgb, F32)> = [(part.steel, steel, 1), (part.ballast, ballast_water, 0.8)]
  for ore in Ore.all {
    layers.push((part.cargo.of(ore) * ore.tonnes, ore_color(ore), 0.8))
  }

  for ore in Ore.all {
    layers.push((part.expected.of(ore) * ore.tonnes, ore_color(ore), 0.16))
  }

  var y = load_chart_y
  for (tonnes, color, opacity) in layers {
    top = y - F32(tonnes) / tonnes_per_unit
    parts.push(
      box(vec2(x - bar_half_width, top), vec2(x + bar_half_width, y), color).faded(opacity)
    )
    y = top
  }
}

// ## Bending

// The bending now, and the least and the most that the ore and water in motion could make it.
data Curves { now: Shares, lowest: Shares, highest: Shares }

fn Curves.of(loaded: Ship) -> Curves {
  (borne, outlook) = (loaded.limits, loaded.outlook())
  Curves {
    now: heat.shares_of(loaded),
    lowest: heat.shares_by(borne, gauge => outlook.lowest(gauge)),
    highest: heat.shares_by(borne, gauge => outlook.highest(gauge)),
  }
}

// The scale is squeezed beyond the limits, so that no curve runs off the chart.
fn height_of(share: F32) -> F32 {
  within = share.clamp(-1, 1)
  (within + tanh((share - within) * 2.5) * 0.4) * limit_height
}

// A sag is drawn downward, the way that the hull goes. The color is premultiplied.
fn Curves.color_at(self, at: Vec2, light: Light) -> Rgba {
  now = share_at(@now, at.x)
  (top, bottom) = (height_of(share_at(@lowest, at.x)), height_of(share_at(@highest, at.x)))
  outside_band = max(top - at.y, at.y - bottom)

  axis = gray(0.05) * light.coverage(abs(at.y) - 0.08)
  limits = heat.color(1)
    * (light.coverage(abs(abs(at.y) - limit_height) - 0.12) * step(0.4, fract(at.x / 3)) * 0.7)
  band = heat.color(at.y / limit_height)
    * (light.coverage(outside_band) * 0.13 + light.coverage(abs(outside_band) - 0.06) * 0.25)
  line = (heat.color(now) + gray(0.1)) * (light.coverage(abs(at.y - height_of(now)) - 0.28) * 1.2)
  (axis + limits + band + line).with_alpha(0)
}
