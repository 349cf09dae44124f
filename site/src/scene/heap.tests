import ../rules/ore { Ore }
import ../rules/ship

fn pour(edit heap: OreHeap, ore: Ore, x: F32, grains: Int) {
  for seed in 0..grains {
    heap.drop(Grain.of(ore, vec2(x, -35), seed), 0)
    heap.step()
  }

  for _ in 0..300 { heap.step() }
}

test "a full load comes to rest inside its hold, wherever it's poured" {
  area = stage.hold_area(4)
  var heap = OreHeap(area)
  pour(edit heap, :hematite, each(-40, -11, -4.6, 0, 9), ship.hold_capacity)
  expect heap.resting.size == ship.hold_capacity and heap.moving().is_empty()
  expect heap.resting.all(grain => {
    offset = (grain.at - area.center()).abs()
    offset.x < area.size.x / 2 and offset.y < area.size.y / 2
  })
}

test "a later pour lies over an earlier one, in a heap that peaks under the spout" {
  var heap = OreHeap(stage.hold_area(4))
  pour(edit heap, :hematite, 0, 400)
  pour(edit heap, :azurite, 0, 400)
  expect heap.surface_at(0).y < heap.surface_at(-10).y - 3

  middle = heap.resting.filter(grain => grain.at.x.abs() < 0.5).sorted_by(grain => grain.at.y)
  expect middle[..10].all(grain => grain.color.b > grain.color.r)
  expect middle[middle.size - 10..].all(grain => grain.color.r > grain.color.b)
}
