// Small things in the air and the water, which are only for show.
import gpu
import graphics { RenderPass }
import math
import shading { Quad, Rgb, Rgba, Vec2, direction, mix, random, saturate, smoothstep, vec2 }
import ./light { Light }

// `life` is in steps. `fall` is the pull downward and `keep` is the share of its speed that's left,
// both for one step. A mote that has no `cover` only adds light.
pub table Kind | life: F32 | fall: F32 | keep: F32 | first_size: F32 | last_size: F32 | cover: F32
    | strength: F32 {
  dust   | 70  | -0.0008 | 0.96  | 0.8 | 3.2  | 1 | 0.11
  smoke  | 220 | -0.0006 | 0.985 | 0.9 | 5    | 1 | 0.2
  spark  | 55  | 0.012   | 0.98  | 0.4 | 0.2  | 0 | 5
  bubble | 60  | -0.0035 | 0.95  | 0.3 | 0.55 | 0 | 0.45
}

pub data Mote { kind: Kind, at: Vec2, velocity: Vec2, color: Rgb, age: F32 = 0 }

// This is how a mote looks at one moment.
data Speck { at: Vec2, radius: F32, color: Rgba }

pub type Motes { pub readonly all: List<Mote> = [], draws: Int = 0 }

pub fn Motes.new() -> Motes { Motes {} }

// The next of a series of random numbers from 0.0 to 1.0.
pub fn Motes.chance(edit self) -> F32 {
  @draws += 1
  random(@draws)
}

// `scatter` is the most speed that it may be given in a random direction.
pub fn Motes.add(edit self, kind: Kind, at: Vec2, velocity: Vec2, scatter: F32, color: Rgb) {
  push = direction(@chance() * math.tau) * (@chance() * scatter)
  @all.push(Mote { kind, at, velocity: velocity + push, color })
}

pub fn Motes.step(edit self) {
  for edit mote in @all {
    mote.velocity = mote.velocity * mote.kind.keep + vec2(0, mote.kind.fall)
    mote.at += mote.velocity
    mote.age += 1 / mote.kind.life
  }

  @all.retain(mote => mote.age < 1 and not (mote.kind is :bubble and mote.at.y < 0))
}

fn Mote.speck(self, light: Light) -> Speck {
  opacity = @kind.strength * saturate(@age * 12) * (1 - @age)
  color = if @kind is :spark { @color } else { @color * light.ambient }
  Speck {
    at: @at,
    radius: mix(@kind.first_size, @kind.last_size, @age),
    color: (color * opacity).with_alpha(opacity * @kind.cover),
  }
}

pub fn Motes.draw(self, edit pass: RenderPass, light: Light) {
  pass.draw_quads(
    gpu.Buffer.of(@all.map(mote => mote.speck(light))),
    :premultiplied,
    speck => Quad.square(speck.at, speck.radius),
    (pixel, speck) => speck.color * smoothstep(0.5, 0.12, (pixel.uv - vec2(0.5, 0.5)).length()),
  )
}
