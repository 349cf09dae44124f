// The time of day, which colors everything.
import math { tau }
import shading { Rgb, Vec2, direction, rgb, smoothstep, vec2 }

const day_seconds: F32 = 380

// The first thing that a visitor sees is a low evening sun.
const first_hour: F32 = 2.15

pub const horizon_y: F32 = -7
pub const lamplight = rgb(1, 0.72, 0.4)

// `pixel` is the size of one in the world's units, and `night` runs from 0.0 to 1.0. `ambient` is
// the light that falls on things, which the pier's lamps keep up after dark.
pub data Light {
  time: F32,
  pixel: F32,
  night: F32,
  sun_at: Vec2,
  moon_at: Vec2,
  sun: Rgb,
  zenith: Rgb,
  horizon: Rgb,
  ambient: Rgb,
}

// The sky's colors at one time of day.
data Palette { sun: Rgb, zenith: Rgb, horizon: Rgb, ambient: Rgb }
Palette is vector

const noon = Palette {
  sun: rgb(1, 0.9, 0.7),
  zenith: rgb(0.025, 0.2, 0.36),
  horizon: rgb(0.5, 0.66, 0.72),
  ambient: rgb(1.1, 1.08, 1.02),
}

const dusk = Palette {
  sun: rgb(1.3, 0.5, 0.14),
  zenith: rgb(0.018, 0.035, 0.13),
  horizon: rgb(0.95, 0.33, 0.14),
  ambient: rgb(1.05, 0.88, 0.8),
}

const midnight = Palette {
  sun: rgb(0, 0, 0),
  zenith: rgb(0.002, 0.005, 0.02),
  horizon: rgb(0.02, 0.04, 0.1),
  ambient: rgb(0.86, 0.76, 0.7),
}

pub fn Light.at(time: F32, pixel: F32) -> Light {
  orbit = direction(first_hour + time / day_seconds * tau)
  (day, night) = (smoothstep(0.55, 1, orbit.y), smoothstep(0, -0.75, orbit.y))
  colors = dusk + (noon - dusk) * day + (midnight - dusk) * night
  Light {
    time,
    pixel,
    night,
    sun_at: vec2(orbit.x * -132, horizon_y - orbit.y * orbit.y.abs() * 80),
    moon_at: vec2(orbit.x * 30 + 112, horizon_y + orbit.y * 62),
    sun: colors.sun,
    zenith: colors.zenith,
    horizon: colors.horizon,
    ambient: colors.ambient,
  }
}

// How much of a pixel a shape covers, given the distance to its edge, which is negative inside.
pub fn Light.coverage(self, distance: F32) -> F32 { shading.saturate(0.5 - distance / @pixel) }
