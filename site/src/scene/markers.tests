import ../rules/fleet { Vessel }
import ../rules/ore { Ore }

// The ore that shows on hold 4's marker at the height of some grains, this far in from its edge.
fn ore_shown(loaded: Ship, grains: Int, inset: F32) -> Ore? {
  at = vec2(-11.66 + inset, stage.hold_floor_y - F32(grains) * height_per_grain)
  top = try build(loaded, 4)
    .last_where(part => pieces.box_distance(at - part.center, part.half, 0) < 0)
  Ore.all.first_where(ore => ore_color(ore) == top.glow)
}

test "a marker outlines each planned layer, and is solid as far as the ore has landed" {
  var loaded = Vessel.marigold.ship()
  loaded.set_under_plan(true)
  for (ore, grains) in [(Ore.hematite, 700), (Ore.malachite, 400)] {
    expect loaded.expect_ore(4, ore, 700, :hand)
    loaded.receive(4, ore, grains)
  }

  heights = [690, 1090, 1110, 1600, 2100]
  expect heights.map(grains => ore_shown(loaded, grains, 0.1))
    == [:hematite, :malachite, :malachite, :limonite, none]
  expect heights.map(grains => ore_shown(loaded, grains, 0.8))
    == [:hematite, :malachite, none, none, none]

  loaded.set_under_plan(false)
  expect build(loaded, 4).is_empty()
}
