fn run(edit harbor: Harbor, seconds: Int) {
  for _ in 0..seconds * steps_per_second { _ = harbor.step() }
}

test "left alone, the harbor loads ship after ship and harms none" {
  var harbor = Harbor()
  run(edit harbor, 30 * 60)
  expect harbor.tally.sound >= 17 and harbor.tally.harmed == 0
  expect harbor.tally.fastest_steps is some(steps) and steps < 80 * steps_per_second
}

test "the next ship finds full piles, and each belt on a different one" {
  var harbor = Harbor()
  for id in 0..3 { harbor.connect(id, :malachite) }
  run(edit harbor, 2)
  harbor.send_off()
  while harbor.phase is not :arriving(_) { _ = harbor.step() }
  expect harbor.call.vessel == :petrel and harbor.call.ship().is_empty()
  expect harbor.call.pier.terminal.piles.grains() == 24_000
  expect harbor.call.pier.belts.map(carrier => carrier.ore) == [:limonite, :malachite, :azurite]
  expect harbor.tally == Tally { sound: 1, harmed: 0, fastest_steps: none }
}

test "a wreck is counted as harmed, and makes way for the next ship" {
  var harbor = Harbor()
  harbor.is_planning = false
  for _ in 0..5 { harbor.request_pour(1) }
  run(edit harbor, 45)
  expect harbor.tally == Tally { harmed: 1 } and harbor.call.vessel == :petrel
}

test "a ship that's still coming in takes no pour or pump, and can't be sent off" {
  var harbor = Harbor()
  harbor.send_off()
  while harbor.phase is not :arriving(_) { _ = harbor.step() }
  harbor.request_pour(4)
  harbor.switch_pump(4)
  harbor.send_off()
  expect harbor.call.requests.is_empty() and harbor.call.pier.is_still()
  expect not harbor.call.is_closing
}
