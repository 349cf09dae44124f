// The sky, and the headlands across the bay.
import shading { Rgb, Vec2, exp, fract, noise, random, rgb, saturate, sin, smoothstep, vec2 }
import ./light { Light, horizon_y }

pub fn color_at(at: Vec2, light: Light) -> Rgb {
  clear = glow(at, light)
  var color = clear + sun_and_stars(at, light) + moon(at, light)
  color = color.mix(cloud_color(at, light), cloud_cover(at, light))

  // Each range is nearer than the last, and so lower and less hazy.
  for range in 0..3 {
    nearness = F32(range) / 2
    rock = clear.mix(light.zenith * 0.7 + light.horizon * 0.03, 0.35 + nearness * 0.42)
    mist = smoothstep(-14, 2, at.y - horizon_y) * 0.3
    color = color.mix(rock.mix(clear, mist), light.coverage(ridge_y(at.x, nearness) - at.y))
  }

  color
}

// The color of clear sky, which the sea reflects too.
pub fn glow(at: Vec2, light: Light) -> Rgb {
  height = saturate((horizon_y - at.y) / 110)
  between = light.zenith * 1.3 + light.horizon * rgb(0.3, 0.28, 0.75)
  from_sun = ((at - light.sun_at) * vec2(0.55, 1)).length()
  light.horizon
      .mix(between, smoothstep(0, 0.5, height))
      .mix(light.zenith, smoothstep(0.25, 1, height))
    + light.sun * (exp(from_sun / -26) * 0.55)
}

fn sun_and_stars(at: Vec2, light: Light) -> Rgb {
  disk = smoothstep(5.6, 5, (at - light.sun_at).length())
  cell = (at / 4).map(shading.floor)
  seed = (cell.x * 57 + cell.y * 1013).to_int_clamped(-1_000_000, 1_000_000)
  star_at = (cell + vec2(0.2, 0.2) + vec2(random(seed), random(seed + 7)) * 0.6) * 4
  brightness = random(seed + 13).powi(16) * (1 + sin(light.time * 2 + F32(seed % 100)) * 0.35)
  star = smoothstep(0.34, 0, (at - star_at).length()) * brightness * light.night
    * smoothstep(-25, -80, at.y)
  (light.sun + light.sun.map(shading.sqrt)) * (disk * 1.6) + rgb(1.4, 1.5, 2) * star
}

// It's a disk with a second one bitten out of it.
fn moon(at: Vec2, light: Light) -> Rgb {
  from_moon = at - light.moon_at
  crescent = light.coverage(max(from_moon.length() - 4, 3.7 - (from_moon - vec2(1.9, -1)).length()))
  rgb(1, 1.05, 1.2) * ((crescent * 1.5 + exp(from_moon.length() / -11) * 0.09) * light.night)
}

fn cloud_cover(at: Vec2, light: Light) -> F32 {
  drift = vec2(at.x + light.time * 0.7, at.y)
  shape = noise(drift * vec2(0.013, 0.085)) * 0.62
    + noise(drift * vec2(0.05, 0.24)) * 0.27
    + noise(drift * vec2(0.17, 0.6)) * 0.11
  smoothstep(0.52, 0.72, shape) * smoothstep(-15, -45, at.y) * 0.7
}

fn cloud_color(at: Vec2, light: Light) -> Rgb {
  light.horizon * 0.42
    + light.zenith * 0.7
    + light.sun * (0.06 + exp((at - light.sun_at).length() / -70) * 0.5)
}

// The ranges fall away on the right, where the bay opens to the sea.
fn ridge_y(x: F32, nearness: F32) -> F32 {
  along = x * (0.016 + nearness * 0.008) + nearness * 31
  crags = noise(vec2(along, 3)) * 0.7
    + noise(vec2(along * 3.1, 9)) * 0.22
    + noise(vec2(along * 11, 5)) * 0.08
  inland = smoothstep(170 - nearness * 110, -40 - nearness * 70, x)
  horizon_y + 1 - crags * inland * (46 - nearness * 22)
}
