import ./helpers { call_under_plan, run_call, sample_call }

// ## Pours and pumps

test "a hogging ship's first pour goes near her middle" {
  var loading = pier.sample_pier()
  start_best_pour(edit loading, 1)
  expect loading.terminal.pours.map(pour => (pour.route.hold, pour.waiting)) == [(4, 360)]
}

test "under her plan, a belt only pours into a hold whose open layer is of its ore" {
  var loading = pier.pier_under_plan()
  loading.connect(1, :malachite)
  start_best_pour(edit loading, 1)
  expect loading.terminal.pours.map(pour => (pour.route.hold, pour.waiting)) == [(5, 360)]
}

test "the planner answers ore that's still on a belt" {
  var loading = pier.sample_pier()
  expect loading.pour(0, 2, 1000, :planner)
  start_best_pour(edit loading, 1)
  expect loading.terminal.ship.cargo() == 0 and loading.terminal.pours[1].route.hold > 4
}

test "no pour is started while the ore on the belts would break her" {
  var loading = pier.sample_pier()
  expect loading.pour(0, 4, 2700, :hand)
  start_best_pour(edit loading, 1)
  expect loading.terminal.pours.size == 1
}

test "ballast is pumped out of the ends of a hogging ship" {
  var loading = pier.sample_pier()
  start_best_pump(edit loading)
  start_best_pump(edit loading)
  start_best_pump(edit loading)
  pumping = hull.sections.filter(section => loading.terminal.ship.parts[section].is_pumping())
  expect pumping == [0, 8]
}

// ## Switching an idle belt

test "the planner gives a person four seconds to switch a belt whose ore is finished" {
  var call = sample_call()
  while not (call.pier.is_free(2) and call.pier.wanted(:azurite) == 0) { _ = call.step(true) }
  run_call(edit call, 3)
  expect call.pier.belts[2].ore == :azurite
  run_call(edit call, 2)
  expect call.pier.belts[2].ore != :azurite
}

test "an idle belt's four seconds start again when the planner is turned off and on" {
  var call = sample_call()
  while not (call.pier.is_free(2) and call.pier.wanted(:azurite) == 0) { _ = call.step(true) }
  run_call(edit call, 3)
  run_call(edit call, 1, is_planning: false)
  run_call(edit call, 3)
  expect call.pier.belts[2].ore == :azurite
}

test "a belt that has had nothing to pour for four seconds is connected to an ore that has" {
  // Each of her holds begins with hematite.
  var call = call_under_plan(:ferrous)
  call.switch_belt(2)
  run_call(edit call, 4)
  expect call.pier.belts[1].ore == :limonite
  _ = call.step(true)
  expect call.pier.open_pour(1)?.route.ore == :hematite and call.pier.belts[2].ore == :azurite
}

test "an idle belt's four seconds run on when her plan is turned off" {
  var call = call_under_plan()
  while call.pier.wanted(:azurite) > 0 { _ = call.step(true) }
  id = call.pier.belts.find_where(carrier => carrier.ore == :azurite) else panic("one pours it")
  while not call.pier.is_free(id) { _ = call.step(true) }
  run_call(edit call, 2)
  expect call.pier.belts[id].ore == :azurite

  call.set_under_plan(false)
  run_call(edit call, 3)
  expect call.pier.belts[id].ore != :azurite
}
