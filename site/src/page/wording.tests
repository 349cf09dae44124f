fn run(edit busy: Harbor, seconds: Int) {
  for _ in 0..seconds * steps_per_second { _ = busy.step() }
}

expect clock(67 * 60 + 59) == "1:07"
expect (bending(0.334), bending(-1.001)) == ("34% sag", "101% hog")
expect (trim(0.5), trim(-0.25), trim(0.0)) == ("50% bow down", "25% stern down", "Level")

expect tally(Tally { sound: 2, harmed: 1, fastest_steps: 3660 })
  == "2 sound, 1 harmed, fastest 1:01"

test "a belt says what it's pouring, or why it isn't" {
  var busy = Harbor()
  busy.is_planning = false
  expect belt_plan(busy, 0) == "Press a hold to pour"

  busy.call.switch_belt(1)
  busy.call.request_pour(1)
  busy.call.request_pour(1)
  run(edit busy, 1)
  expect belt_plan(busy, 0) == "3,780 t to hold 1, by hand" and belt_plan(busy, 1) == "Stopped"

  busy.is_planning = true
  busy.call.switch_belt(1)
  expect belt_plan(busy, 1) == "Held: she could pass a limit"

  busy.call.close()
  expect belt_plan(busy, 0) == "Gate shut" and status(busy) == "Running the belts empty"
}

test "the pumps say which way each is running" {
  var busy = Harbor()
  busy.is_planning = false
  expect pump_plan(busy.call.ship()) == "idle"

  busy.call.switch_pump(3)
  run(edit busy, 14)
  busy.call.switch_pump(3)
  busy.call.switch_pump(8)
  expect pump_plan(busy.call.ship()) == "filling tank 3, draining the bow tank"
}
