// The halo round bright things, and the last touches that go on a whole picture.
import graphics { Frame, Texture }
import shading { Rgb, Vec2, black, exp, smoothstep, transparent, vec2 }

// The halo is worked out in a small picture, and spreads this many of its pixels.
const halo_height = 200
const reach = 7

// Draws `picture` on the screen, with its halo.
pub fn show(take frame: Frame, picture: Texture) {
  width = (halo_height * frame.width / frame.height).clamp(1, 1000)
  step = vec2(1 / F32(width), 1 / F32(halo_height))
  bright = frame.render_to_texture(width, halo_height, transparent, (edit pass) => {
    pass.fill(pixel => highlights(picture, pixel.uv, step))
  })

  smeared = frame.render_to_texture(width, halo_height, transparent, (edit pass) => {
    pass.fill(pixel => blur(bright, pixel.uv, vec2(step.x, 0)))
  })

  halo = frame.render_to_texture(width, halo_height, transparent, (edit pass) => {
    pass.fill(pixel => blur(smeared, pixel.uv, vec2(0, step.y)))
  })

  frame.render_to_screen(black, (edit pass) => pass.fill(pixel => {
    color = picture.sample(pixel.uv).rgb() + halo.sample(pixel.uv).rgb() * 0.9
    vignette = 1.04 - (pixel.uv - vec2(0.5, 0.45)).length_squared() * 0.45
    (color * vignette).map(roll_off)
  }))
}

// Four samples keep a thin bright line from slipping between the small picture's pixels.
fn highlights(picture: Texture, uv: Vec2, step: Vec2) -> Rgb {
  var sum = black
  for corner in 0..4 {
    color =
      picture.sample(uv + step * vec2(F32(corner % 2) - 0.5, F32(corner / 2) - 0.5) * 0.5).rgb()
    sum += color * smoothstep(1, 2.2, max(color.r, max(color.g, color.b)))
  }

  sum / 4
}

fn blur(picture: Texture, uv: Vec2, step: Vec2) -> Rgb {
  var sum = black, total: F32 = 0
  for k in -reach..=reach {
    weight = exp(F32(k * k) * -0.1)
    sum += picture.sample(uv + step * F32(k)).rgb() * weight
    total += weight
  }

  sum / total
}

// Leaves most colors alone, and eases the brightest toward white.
fn roll_off(amount: F32) -> F32 {
  if amount < 0.7 { amount } else { 1 - 0.3 * exp((0.7 - amount) / 0.3) }
}
