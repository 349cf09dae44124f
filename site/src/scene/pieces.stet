// Bars, boxes and disks, from which all the machinery is put together.
import gpu
import graphics { RenderPass }
import shading { Quad, Rgb, Rgba, Vec2, black, vec2 }
import ./light { Light }

// A rectangle with rounded corners, which lies along `axis`. The light falls on its `paint`, and
// its `glow` shines by itself.
pub data Piece {
  center: Vec2,
  axis: Vec2,
  half: Vec2,
  corner: F32,
  paint: Rgb,
  glow: Rgb = black,
  opacity: F32 = 1,
}

// A bar with round ends.
pub fn bar(from: Vec2, to: Vec2, width: F32, paint: Rgb) -> Piece {
  (length, radius) = ((to - from).length(), width / 2)
  axis = if length > 0 { (to - from) / length } else { vec2(1, 0) }
  Piece {
    center: from.mix(to, 0.5),
    axis,
    half: vec2(length / 2 + radius, radius),
    corner: radius,
    paint,
  }
}

// An upright box between two opposite corners.
pub fn box(from: Vec2, to: Vec2, paint: Rgb, corner: F32 = 0) -> Piece {
  Piece { center: from.mix(to, 0.5), axis: vec2(1, 0), half: (to - from).abs() / 2, corner, paint }
}

pub fn disk(center: Vec2, radius: F32, paint: Rgb) -> Piece {
  bar(center, center, radius * 2, paint)
}

// The same shape, giving off its color where it would have reflected it.
pub fn Piece.shining(self, strength: F32 = 1) -> Piece {
  Piece { ..self, paint: black, glow: @paint * strength }
}

pub fn Piece.faded(self, opacity: F32) -> Piece { Piece { ..self, opacity } }

// The distance from a box's edge to a point that's measured from its center. It's negative inside.
pub fn box_distance(offset: Vec2, half: Vec2, corner: F32) -> F32 {
  beyond = offset.abs() - half + vec2(corner, corner)
  beyond.max(Vec2.zero()).length() + min(max(beyond.x, beyond.y), 0) - corner
}

pub fn draw(edit pass: RenderPass, pieces: [Piece], light: Light) {
  pass.draw_quads(
    gpu.Buffer.of(pieces),
    :alpha,
    piece => piece.quad(light),
    (pixel, piece) => piece.color_at(pixel.position_2d(), light),
  )
}

// The quad has a pixel to spare, for the smooth edge.
fn Piece.quad(self, light: Light) -> Quad {
  Quad {
    center: @center,
    across: @axis * (@half.x + light.pixel),
    down: @axis.perpendicular() * (@half.y + light.pixel),
  }
}

fn Piece.color_at(self, at: Vec2, light: Light) -> Rgba {
  offset = at - @center
  distance =
    box_distance(vec2(offset.dot(@axis), offset.dot(@axis.perpendicular())), @half, @corner)

  // A lighter top makes a flat shape look solid, and one that's thinner than a pixel is fainter.
  height = (@axis.y * @half.x).abs() + (@axis.x * @half.y).abs()
  shade = 1 - shading.clamp(offset.y / max(height, 0.1), -1, 1) * 0.25
  thinness = shading.saturate(min(@half.x, @half.y) * 2 / light.pixel)
  (@paint * light.ambient * shade + @glow).with_alpha(
    light.coverage(distance) * thinness * @opacity
  )
}
