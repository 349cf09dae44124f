// The ore in one hold. Each grain falls from a spout, rolls down the heap and comes to rest, so the
// pours are left lying in layers. Places here are measured aboard.
import shading { Vec2, random, vec2 }
import ./grains { Grain }
import ./stage { Area }

const columns = 62
const rows = 54
const cell: F32 = 0.36

// These are for one step.
const gravity: F32 = 0.016
const spout_speed: F32 = 0.3

data Falling { grain: Grain, velocity: Vec2 }

// `heading` is -1 or 1.
data Rolling { grain: Grain, column: Int, heading: Int }

// `heights` counts the grains at rest in each column.
pub type OreHeap {
  area: Area,
  heights: List<Int> = List.filled(columns, 0),
  falling: List<Falling> = [],
  rolling: List<Rolling> = [],
  pub readonly resting: List<Grain> = [],
}

pub fn OreHeap.new(area: Area) -> OreHeap { OreHeap { area } }

// `drift` is how fast the grain moves sideways.
pub fn OreHeap.drop(edit self, grain: Grain, drift: F32) {
  @falling.push(Falling { grain, velocity: vec2(drift, spout_speed) })
}

pub fn OreHeap.moving(self) -> List<Grain> {
  @falling.map(falling => falling.grain) + @rolling.map(rolling => rolling.grain)
}

// The top of the heap, at some distance along the ship.
pub fn OreHeap.surface_at(self, x: F32) -> Vec2 { @top_of(@column_at(x)) }

fn OreHeap.column_at(self, x: F32) -> Int {
  ((x - @area.top_left.x) / cell).to_int_clamped(0, columns - 1)
}

fn OreHeap.top_of(self, column: Int) -> Vec2 {
  @area.top_left + vec2(F32(column) + 0.5, F32(rows - @heights[column]) - 0.5) * cell
}

pub fn OreHeap.step(edit self) {
  for rolling in replace(edit @rolling, []) { @roll(rolling) }
  for falling in replace(edit @falling, []) { @fall(falling) }
}

fn OreHeap.fall(edit self, falling: Falling) {
  grain = Grain { ..falling.grain, at: falling.grain.at + falling.velocity }
  if grain.at.y < @surface_at(grain.at.x).y {
    @falling.push(Falling { grain, velocity: falling.velocity + vec2(0, gravity) })
    return
  }

  heading = if random(@resting.size + @rolling.size) < 0.5 { -1 } else { 1 }
  @roll(Rolling { grain, column: @column_at(grain.at.x), heading })
}

fn OreHeap.roll(edit self, rolling: Rolling) {
  if @way_on(rolling) is some(heading) {
    column = rolling.column + heading
    @rolling.push(Rolling {
      grain: Grain { ..rolling.grain, at: @top_of(column) },
      column,
      heading,
    })

    return
  }

  // A little disorder hides the columns.
  jostle = vec2(random(@resting.size * 2) - 0.5, random(@resting.size * 2 + 1) - 0.5) * cell * 0.5
  @resting.push(Grain { ..rolling.grain, at: @top_of(rolling.column) + jostle })
  @heights[rolling.column] += 1
}

// The way that a grain rolls next, or none if it stays. It can't stay where the heap has reached
// the deck, so there it goes on until it finds room.
fn OreHeap.way_on(self, rolling: Rolling) -> Int? {
  (column, heading) = (rolling.column, rolling.heading)
  if @heights[column] >= rows {
    return if 0 <= column + heading < columns { heading } else { -heading }
  }

  [heading, -heading].first_where(way => @is_steep(column, way))
}

// Looking a few columns ahead gives a gentler slope than the next column alone could.
fn OreHeap.is_steep(self, column: Int, way: Int) -> Bool {
  for distance in 1..=3 {
    drop = @heights[column] - (@heights.get(column + way * distance) else return false)
    if drop < 0 { return false }
    if drop >= 2 { return true }
  }

  false
}
