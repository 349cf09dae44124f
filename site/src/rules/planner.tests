test "a hogging ship's first pour goes near her middle" {
  var loading = pier.sample_pier()
  plan_pour(edit loading, 1)
  expect loading.terminal.pours.map(pour => (pour.route.hold, pour.waiting)) == [(4, 360)]
}

test "under her plan, a belt only pours into a hold whose open layer is of its ore" {
  var loading = pier.pier_under_plan()
  loading.connect(1, :malachite)
  plan_pour(edit loading, 1)
  expect loading.terminal.pours.map(pour => (pour.route.hold, pour.waiting)) == [(5, 360)]
}

test "the planner answers ore that's still on a belt" {
  var loading = pier.sample_pier()
  expect loading.pour(0, 2, 1000, :planner)
  plan_pour(edit loading, 1)
  expect loading.terminal.ship.cargo() == 0 and loading.terminal.pours[1].route.hold > 4
}

test "no pour is started while the ore on the belts would break her" {
  var loading = pier.sample_pier()
  expect loading.pour(0, 4, 2700, :hand)
  plan_pour(edit loading, 1)
  expect loading.terminal.pours.size == 1
}

test "ballast is pumped out of the ends of a hogging ship" {
  var loading = pier.sample_pier()
  plan_pumping(edit loading)
  plan_pumping(edit loading)
  plan_pumping(edit loading)
  pumping = hull.sections.filter(section => loading.terminal.ship.parts[section].is_pumping())
  expect pumping == [0, 8]
}
