// The marker on each hold's after bulkhead, which shows its planned layers from the floor up, and
// fills as they land. Each piece is built in its place aboard.
import shading { Rgb, rgb, vec2 }
import ../rules/ship { HoldId, Ship }
import ./pieces { Piece, box }
import ./piles { ore_color }
import ./stage

const backing = rgb(0.004, 0.005, 0.01)

// It's narrow, and stands mostly on the bulkhead, so that it hides little of the heap.
const width: F32 = 1.7
const rim: F32 = 0.35
const height_per_grain = stage.hold_size.y / ship.hold_capacity

pub fn build(loaded: Ship, hold: HoldId) -> List<Piece> {
  plan = loaded.plan_for(hold) else return []
  var parts = List<Piece>()
  var foot = vec2(stage.hold_area(hold).top_left.x - 0.5, stage.hold_floor_y)
  for layer in plan.layers {
    head = foot + vec2(width, -F32(layer.grains) * height_per_grain)
    parts.push(box(foot - vec2(0.25, 0), head + vec2(0.25, -0.25), backing))
    parts.push(box(foot, head, ore_color(layer.ore)).shining())

    // The part that has yet to land is hollow.
    landed = F32(loaded.parts[hold].cargo.of(layer.ore)) / F32(layer.grains)
    (low, high) = (foot + vec2(rim, -rim), head + vec2(-rim, rim))
    parts.push(box(vec2(low.x, shading.mix(low.y, high.y, landed)), high, backing))
    foot.y = head.y
  }

  parts
}
