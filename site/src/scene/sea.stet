// The sea. Its surface is seen from the horizon to the berth, and there it's cut open.
import shading { Rgb, Rgba, Vec2, exp, noise, rgb, saturate, sin, smoothstep, vec2 }
import ./light { Light, horizon_y }
import ./sky

pub fn surface_y(x: F32, time: F32) -> F32 {
  sin(x * 0.21 - time * 1.3) * 0.26 + sin(x * 0.47 + time * 1.9) * 0.13
}

// Everything that's behind the pier.
pub fn backdrop(at: Vec2, light: Light) -> Rgb {
  if at.y < horizon_y { return sky.color_at(at, light) }
  distant_water(at, light)
    .mix(depths(at, light), light.coverage(surface_y(at.x, light.time) - at.y))
}

fn distant_water(at: Vec2, light: Light) -> Rgb {
  nearness = saturate(1 - at.y / horizon_y)
  ripple =
    noise(vec2(at.x * (0.5 - nearness * 0.3) + light.time * 0.4, at.y * 2.6 - light.time * 0.7))
  mirrored = sky.glow(vec2(at.x, horizon_y - 8 - nearness * 35 - ripple * 30), light)
  glitter = smoothstep(0.55, 0.8, ripple) * exp(((at.x - light.sun_at.x) / 13).powi(2) * -1)
  mirrored * 0.62 + light.sun * (glitter * 1.2)
}

fn depths(at: Vec2, light: Light) -> Rgb {
  depth = max(at.y, 0)
  slant = at.x + depth * light.sun_at.x / 260
  beams =
    noise(vec2(slant * 0.11, light.time * 0.25)) * noise(vec2(slant * 0.29, light.time * 0.4 + 7))
  shallows = rgb(0.008, 0.11, 0.15) * (1 - light.night * 0.68)
  rgb(0.002, 0.009, 0.022) + shallows * (exp(depth / -13) * (0.85 + beams * 1.1))
}

// The water between the viewer and the ship. It's thin enough to see her cargo through, but hides
// whatever sinks.
pub fn veil(at: Vec2, light: Light) -> Rgba {
  depth = at.y - surface_y(at.x, light.time)
  crest = smoothstep(0.55, 0, depth)
  color = depths(at, light).mix(light.horizon * 0.5 + rgb(0.2, 0.42, 0.5) * light.ambient, crest)
  thickness = 0.16 + crest * 0.55 + smoothstep(24, 50, depth) * 0.84
  color.with_alpha(saturate(thickness) * light.coverage(-depth))
}
