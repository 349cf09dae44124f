import ./harbor { Harbor }
import ./helpers {
  OreMove, call_under_plan, hand_gates, play, run, run_call, sample_call, tonnes_lacking,
}
import ./ore { Mix }

// ## Waiting and being served

test "a person's pour takes the planner's belt at once" {
  var call = sample_call()
  run_call(edit call, 1)
  call.request_pour(6)
  _ = call.step(true)
  expect call.presses.waiting.is_empty()
  expect call.pier.open_pour(0).map(pour => (pour.route.hold, pour.route.author)) == (6, :hand)
}

test "without her plan, presses take the running belts in order, and the rest wait for one" {
  var call = sample_call()
  call.switch_belt(0)
  for hold in [3, 5, 4] { call.request_pour(hold) }
  for _ in 1..=270 {
    _ = call.step(false)
    expect call.presses.waiting == [4]
    if call.steps == 1 { expect hand_gates(call) == [(1, 3, 540), (2, 5, 540)] }
  }

  _ = call.step(false)
  expect call.presses.waiting.is_empty() and call.pier.open_pour(1)?.route.hold == 4
  for _ in 272..=25 * steps_per_second { _ = call.step(false) }
  expect [3, 4, 5].map(hold => call.ship().parts[hold].cargo)
    == [Mix(limonite: 540), Mix(limonite: 540), Mix(azurite: 540)]
  expect call.ship().weight() == 55_060
}

test "no more pours are queued for a hold than it has room for" {
  var call = sample_call()
  for _ in 0..9 { call.request_pour(2) }
  expect call.presses.waiting == [2, 2, 2, 2, 2]
}

test "a press pours what the layer lacks, and one that waits holds up no other hold's" {
  var call = call_under_plan()
  for hold in [4, 4, 4, 2] { call.request_pour(hold) }
  _ = call.step(false)
  expect hand_gates(call) == [(0, 4, 540), (1, 2, 540)] and call.presses.waiting == [4, 4]

  run_call(edit call, 5, is_planning: false)
  expect hand_gates(call) == [(0, 4, 160)] and call.presses.waiting.is_empty()
  expect call.why_dropped(4) == :lacks_nothing(:hematite) and call.why_dropped(2) is none

  run_call(edit call, 20, is_planning: false)
  expect call.ship().cargo() == 7060 and call.why_dropped(4) is none
  expect call.ship().lacking(4, :malachite) * 5 == 4000
    and call.ship().lacking(2, :limonite) * 4 == 1040
}

test "a press waits for a stopped belt, and takes the first that can serve it" {
  var call = call_under_plan()
  call.switch_belt(0)
  call.request_pour(4)
  run_call(edit call, 5, is_planning: false)
  expect call.presses.waiting == [4] and call.ship().is_empty()

  for id in [2, 1] { call.connect(id, :hematite) }
  _ = call.step(false)
  expect hand_gates(call) == [(1, 4, 540)]
}

test "under her plan, a press takes the planner's belt, and the grains that it hadn't let out" {
  var call = call_under_plan()
  _ = call.step(true)
  expect call.pier.open_pour(0)?.route.hold == 4 and call.ship().lacking(4, :hematite) == 340
  call.request_pour(4)
  _ = call.step(true)
  expect hand_gates(call) == [(0, 4, 540)]
}

// ## Being dropped

test "a press with no belt on its ore is dropped for good, even if no time passes" {
  var call = call_under_plan()
  call.request_pour(5)
  run_call(edit call, each(0, 20), is_planning: false)
  expect call.why_dropped(5) == :no_belt(:malachite)

  call.connect(1, :malachite)
  expect call.why_dropped(5) is none
  run_call(edit call, 20, is_planning: false)
  expect call.ship().is_empty()

  call.request_pour(5)
  _ = call.step(false)
  expect hand_gates(call) == [(1, 5, 540)]
}

test "connecting the last belt away cuts its pour short, and drops the presses that waited for it" {
  var call = call_under_plan()
  for _ in 0..each(1, 2) { call.request_pour(4) }
  run_call(edit call, 2, is_planning: false)
  call.connect(0, :limonite)
  expect call.presses.waiting.is_empty()

  call.request_pour(4)
  run_call(edit call, 20, is_planning: false)
  expect call.ship().cargo() == 240 * 7 and call.ship().lacking(4, :hematite) * 7 == 3220
}

// ## Turning her plan off and on

test "once her plan is given up, the pours carry on, and a press that waited takes any belt" {
  var call = call_under_plan()
  for hold in [4, 4, 5] { call.request_pour(hold) }
  _ = call.step(false)
  call.set_under_plan(false)
  _ = call.step(false)
  expect hand_gates(call) == [(0, 4, 540), (1, 4, 540)] and call.presses.dropped[5] is none
}

test "put under her plan, she drops the presses that it can't serve, even if no time passes" {
  var call = sample_call()
  for hold in [5, 4] { call.request_pour(hold) }
  call.set_under_plan(true)
  expect call.presses.waiting == [4] and call.why_dropped(5) == :no_belt(:malachite)
  _ = call.step(false)
  expect hand_gates(call) == [(0, 4, 540)]
}

test "turning her plan off and on drops no press, even one whose grains the planner has just taken" {
  var call = call_under_plan()
  run_call(edit call, 17)
  call.switch_belt(0)
  call.request_pour(1)
  while obstacle(call.pier, 1) is none { _ = call.step(true) }
  expect call.presses.waiting == [1]

  for is_wanted in [false, true] { call.set_under_plan(is_wanted) }
  expect call.presses.waiting == [1]
}

test "a hold stops asking for a belt once a step has passed with her plan off" {
  var harbor = Harbor()
  harbor.switch_planner()
  harbor.request_pour(5)
  expect harbor.call.why_dropped(5) == :no_belt(:malachite)

  harbor.switch_stowage()
  _ = harbor.step()
  harbor.switch_stowage()
  expect harbor.call.ship().is_under_plan() and harbor.call.why_dropped(5) is none
}

// ## How long a hold says that it lacks no more

test "a press that's dropped just as its layer finishes keeps its reason for three seconds" {
  var call = call_under_plan()
  for _ in 0..2 { call.request_pour(4) }
  while call.ship().aboard(:hematite) < 698 { _ = call.step(false) }
  call.request_pour(4)
  run_call(edit call, 3, is_planning: false)
  expect call.why_dropped(4) == :lacks_nothing(:hematite)
  _ = call.step(false)
  expect call.why_dropped(4) is none
}

fn says_it_lacks_no_more(harbor: Harbor, hold: HoldId, ore: Ore) -> Bool {
  harbor.call.presses.dropped[hold]?.reason == :lacks_nothing(ore)
}

// With the planner off, hold 4 was pressed twice, and has just been pressed once too often.
fn pressed_again_after(seconds: Int) -> Harbor {
  var harbor = Harbor()
  harbor.switch_planner()
  for _ in 0..2 { harbor.request_pour(4) }
  run(edit harbor, seconds)
  harbor.request_pour(4)
  expect says_it_lacks_no_more(harbor, 4, :hematite)
  harbor
}

test "a hold stops saying it lacks no more as soon as its belt is connected away" {
  var harbor = pressed_again_after(5)
  harbor.connect(0, :limonite)
  expect tonnes_lacking(harbor, 4, :hematite) == 868 and harbor.call.why_dropped(4) is none
}

test "a hold stops saying it lacks no more as soon as another hold's press takes its belt" {
  var harbor = Harbor()
  run(edit harbor, 4)
  for hold in [4, 1] { harbor.request_pour(hold) }
  expect says_it_lacks_no_more(harbor, 4, :hematite)
  _ = harbor.step()
  expect hand_gates(harbor.call) == [(0, 1, 540)]
  expect tonnes_lacking(harbor, 4, :hematite) == 1708 and harbor.call.why_dropped(4) is none
}

test "a hold goes on saying it lacks no more if the planner makes up its cut pour in the same step" {
  var harbor = Harbor()
  run(edit harbor, 4)
  harbor.connect(1, :hematite)
  for hold in [4, 1] { harbor.request_pour(hold) }
  _ = harbor.step()
  expect hand_gates(harbor.call) == [(0, 1, 540)] and harbor.call.pier.open_pour(1)?.route.hold == 4
  expect says_it_lacks_no_more(harbor, 4, :hematite)
}

test "a hold goes on saying it lacks no more for three seconds if the layer has simply finished" {
  var harbor = pressed_again_after(12)
  run(edit harbor, 1)
  expect tonnes_lacking(harbor, 4, :malachite) == 4000
  run(edit harbor, 2)
  expect says_it_lacks_no_more(harbor, 4, :hematite)
  _ = harbor.step()
  expect harbor.call.why_dropped(4) is none
}

test "whatever happens, a hold says it lacks no more for three seconds, or until it lacks that ore" (
  moves: [OreMove; 12],
) {
  set_time_limit(120s)
  var harbor = pressed_again_after(each(5, 12)), has_lacked = false
  for move in moves {
    // A quarter of a second follows each move. A press on hold 4 would start its time again.
    if move is not :wait_steps(_) | :pour(4) { _ = play(edit harbor, move) }
    for _ in 0..15 {
      has_lacked = has_lacked or tonnes_lacking(harbor, 4, :hematite) > 0
      expect says_it_lacks_no_more(harbor, 4, :hematite) != has_lacked
      _ = harbor.step()
    }
  }
}
