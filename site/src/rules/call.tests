import ./harbor { harbor_with }
import ./helpers {
  BeltMove, Move, PierMove, call_under_plan, hand_gates, is_stowed_to_plan, play_in_call, run_call,
  sample_call, stow_by_hand,
}
import ./ore { Mix }

// ## Loading without her plan

test "the planner fills every ship's order, and leaves her level and mostly dry" {
  var call = sample_call(Vessel.all[each(0..Vessel.all.size)])
  run_call(edit call, 100)
  expect call.is_over() and call.is_filled() and call.condition == :sound
  expect call.ship().ballast() <= 2400
  expect call.strain().trim.abs() < 0.35 and call.strain().bending.abs() < 0.65
}

test "filling the middle hold first breaks her" {
  var call = sample_call()
  for id in 0..belt_count { call.connect(id, :hematite) }
  for _ in 0..5 { call.request_pour(4) }
  run_call(edit call, 30, is_planning: false)
  expect call.condition == :broken and call.strain().bending > 1.3 and call.is_over()
}

test "filling the after holds first tips her" {
  var call = sample_call()
  for hold in [2, 2, 2, 3, 2, 3, 2, 1, 1, 1] { call.request_pour(hold) }
  run_call(edit call, 40, is_planning: false)
  expect call.condition == :tipped and call.strain().trim < -2.2
}

test "a strained ship stays so, though the planner pumps her level again" {
  var call = sample_call()
  for _ in 0..2 { call.request_pour(1) }
  run_call(edit call, 15, is_planning: false)
  expect call.condition == :strained

  run_call(edit call, 120)
  expect call.is_filled() and call.condition == :strained and call.strain().condition() == :sound
}

// The first press starts an idle tank's pump, and the second stops it.
fn hold_idle_tank(edit call: Call, section: SectionId) {
  for _ in 0..2 { call.switch_pump(section, true) }
}

test "a strained ship with every tank held has no safe pour, and sails short after twelve seconds" {
  var call = sample_call()
  for _ in 0..2 { call.request_pour(1) }
  run_call(edit call, 15, is_planning: false)
  for section in hull.sections { hold_idle_tank(edit call, section) }
  run_call(edit call, 11)
  expect not call.is_closing
  run_call(edit call, 1)
  expect call.is_over() and not call.is_filled() and call.ship().ballast() == 21_600
}

test "whichever tank is held, the planner pumps the others, and fills her order" {
  var call = sample_call(Vessel.all[each(0..Vessel.all.size)])
  section = each(0..hull.section_count)
  hold_idle_tank(edit call, section)
  run_call(edit call, 120)
  expect call.is_over() and call.is_filled() and call.condition == :sound
  expect call.ship().parts[section].ballast == 2400 and call.ship().ballast() <= 4800
}

test "a tank's pump is started, stopped and reversed by hand" {
  var call = sample_call()
  call.switch_pump(8, false)
  run_call(edit call, 10, is_planning: false)
  call.switch_pump(8, false)
  run_call(edit call, 5, is_planning: false)
  expect call.ship().parts[8].ballast == 600

  call.switch_pump(8, false)
  run_call(edit call, 15, is_planning: false)
  expect call.ship().parts[8].ballast == 2400
}

test "a press drains a tank that's over half full, and fills one that's exactly half full" {
  (steps, ballast, goal) = each((399, 1203, 0), (400, 1200, 2400))
  var call = call_under_plan()
  call.switch_pump(8, false)
  for _ in 0..steps { _ = call.step(false) }
  for _ in 0..2 { call.switch_pump(8, false) }
  expect call.ship().parts[8].ballast == ballast and call.ship().parts[8].ballast_goal == goal
}

test "she waits for as long as the belts are stopped" {
  var call = sample_call()
  for id in 0..belt_count { call.switch_belt(id) }
  run_call(edit call, 90)
  expect not call.is_closing and call.ship().cargo() == 0
}

test "closing early clears every belt, and the planner's ore on a stopped one goes back" {
  var call = sample_call()
  run_call(edit call, 2)
  call.switch_belt(0)
  expect call.pier.terminal.piles.of(:hematite) < 6000
  call.close()
  run_call(edit call, 20)
  expect call.is_over() and not call.is_filled()
  expect call.ship().aboard(:hematite) == 0 and call.ship().aboard(:limonite) > 0
  expect Ore.all.all(ore => call.pier.terminal.piles.of(ore) + call.ship().aboard(ore) == 6000)
}

test "closing stops a person's pump, and leaves the call by hand, with no tank held" {
  var call = sample_call()
  call.switch_pump(0, false)
  run_call(edit call, 1, is_planning: false)
  call.close()
  expect call.is_over() and call.ship().parts[0].ballast == 2220
  expect call.pier.loaded_by == :hand and not call.pier.held[0]
}

fn finish(edit call: Call) {
  for id in 0..belt_count {
    if not call.pier.belts[id].is_running { call.switch_belt(id) }
  }

  run_call(edit call, 300)
}

test "however the belts are switched, she ends up full and sound" (
  vessel: Vessel,
  moves: [BeltMove; 20],
) {
  set_time_limit(120s)
  var call = sample_call(vessel)
  for move in moves { play_in_call(edit call, move) }
  finish(edit call)
  expect call.is_over() and call.is_filled() and call.condition == :sound
}

test "whatever a person does, the call comes to an end" (vessel: Vessel, moves: [PierMove; 34]) {
  set_time_limit(120s)
  var call = sample_call(vessel)
  for move in moves { play_in_call(edit call, move) }
  finish(edit call)
  expect call.is_over()
}

test "she gets what was on the running belts when she closed, and the piles get all the rest" (
  vessel: Vessel,
  moves: [PierMove; 20],
  stops: [Bool; belt_count],
) {
  set_time_limit(120s)
  var call = sample_call(vessel)
  run_call(edit call, 6)
  for move in moves { play_in_call(edit call, move) }
  for id, is_stopped in stops {
    if is_stopped == call.pier.belts[id].is_running { call.switch_belt(id) }
  }

  landing = call.pier.terminal.pours.filter(pour => call.pier.belts[pour.route.belt].is_running)
  due = Ore.all.map(
    ore => call.ship().aboard(ore)
      + landing.filter(pour => pour.route.ore == ore).sum(pour => pour.riding)
  )

  call.close()
  run_call(edit call, 15)
  expect call.is_over() and Ore.all.map(ore => call.ship().aboard(ore)) == due
  expect Ore.all.map(ore => 6000 - call.pier.terminal.piles.of(ore)) == due
}

test "a pour and a pump by hand that are safe don't overrule her" {
  var call = sample_call()
  call.request_pour(4)
  call.switch_pump(0, false)
  run_call(edit call, 20, is_planning: false)
  expect call.ship().aboard(:hematite) == 540 and call.ship().parts[0].ballast == 0
  expect not call.ship().is_overruled and call.condition == :sound
}

test "a wreck takes just the ore that was on the belts, whatever is pressed" {
  var call = sample_call()
  for hold in [1, 2, 3] {
    for _ in 0..5 { call.request_pour(hold) }
  }

  var was_pouring = false
  while not call.condition.is_wrecked {
    was_pouring = call.pier.terminal.pours.any(pour => pour.waiting > 100)
    _ = call.step(false)
  }

  expect was_pouring
  piles = call.pier.terminal.piles

  call.request_pour(2)
  call.switch_pump(0, true)
  call.switch_belt(0)
  run_call(edit call, 30)
  expect call.is_over() and call.pier.terminal.piles == piles and call.ship().ballast() == 21_600
}

test "she's only full once she has all of every ore" {
  var call = sample_call()
  while call.ship().aboard(:azurite) < 2900 { _ = call.step(true) }
  expect call.ship().aboard(:malachite) < 3600 and not call.is_filled()
}

// ## The planner after a slip by hand

test "if a person leaves the planner no safe pour, she sails short" {
  var call = sample_call()
  for _ in 0..4 { call.request_pour(1) }
  run_call(edit call, 45)
  expect call.is_over() and not call.is_filled() and call.condition == :strained
  expect call.ship().aboard(:malachite) == 0 and not call.ship().is_secure()
}

// Presses a hold, and stops every belt some seconds later.
fn think_better_of(
  edit call: Call,
  hold: HoldId,
  presses: Int,
  seconds: Int,
  is_planning: Bool = true,
) {
  for _ in 0..presses { call.request_pour(hold) }
  run_call(edit call, seconds, is_planning: is_planning)
  for id in 0..belt_count { call.switch_belt(id) }
}

test "the planner doesn't tip her to balance ore that a person has stopped on the belts" {
  var call = sample_call(:ferrous)
  run_call(edit call, 19)
  think_better_of(edit call, hold: 1, presses: 3, seconds: 1)
  expect not call.ship().is_secure()

  run_call(edit call, 60)
  expect call.condition == :sound
}

test "the planner doesn't break an empty ship to make ready for ore that never lands" {
  var call = sample_call(:patience)
  think_better_of(edit call, hold: 4, presses: 5, seconds: 5)
  run_call(edit call, 60)
  expect call.ship().cargo() == 0 and call.condition == :sound
}

test "after a slip by hand, she's never further past a limit with the planner on than off" {
  set_time_limit(120s)
  var helped = sample_call(Vessel.all[each(0..Vessel.all.size)])
  run_call(edit helped, each(0, 19))
  (hold, seconds) = (each(1..=7), each(1, 3))
  var alone = copy helped

  think_better_of(edit helped, hold, 3, seconds)
  think_better_of(edit alone, hold, 3, seconds, is_planning: false)
  run_call(edit helped, 30)
  run_call(edit alone, 30, is_planning: false)
  expect helped.peak.bending <= max(alone.peak.bending, 1.0)
  expect helped.peak.trim <= max(alone.peak.trim, 1.0)
}

// A person has left the planner no safe pour, and it has waited for ten of its twelve seconds.
fn stuck_call() -> Call {
  var call = sample_call()
  for _ in 0..4 { call.request_pour(1) }
  run_call(edit call, 1)
  while not call.pier.is_still() { _ = call.step(true) }
  run_call(edit call, 10)
  call
}

test "the planner finishes a ship that a person has taken over, leveled and handed back" {
  var call = stuck_call()
  for hold in [4, 5, 6, 3, 6, 5, 5, 6, 7, 7, 7, 7, 3, 4, 2, 4, 2] { call.request_pour(hold) }
  for section in 2..hull.section_count { call.switch_pump(section, false) }
  run_call(edit call, 60, is_planning: false)
  expect call.ship().is_secure() and call.ship().aboard(:malachite) == 0 and not call.is_closing

  run_call(edit call, 60)
  expect call.is_filled()
}

test "the planner only gives up after twelve seconds on end of being on, with nothing moving" (
  moves: [(PierMove, Bool); 6],
) {
  set_time_limit(120s)
  var call = stuck_call(), idle_steps = 10 * steps_per_second
  for (move, is_planning) in moves[..] + [(PierMove(Move.wait(6)), true)] {
    // A second follows any move but a wait.
    if move is not :wait(_) { play_in_call(edit call, move) }
    seconds = if move is :wait(waited) { waited } else { 1 }
    for _ in 0..seconds * steps_per_second {
      idle_steps = if is_planning and call.pier.is_still() { idle_steps + 1 } else { 0 }
      _ = call.step(is_planning)
      if not call.is_closing { continue }

      // It only looks four times a second.
      expect call.condition.is_wrecked or idle_steps >= 12 * steps_per_second - 15
      return
    }
  }
}

// ## Layers and marked rings

test "nothing lands on a layer whose last grains are on a stopped belt" {
  var call = call_under_plan()
  for _ in 0..2 { call.request_pour(4) }
  run_call(edit call, 7, is_planning: false)
  call.switch_belt(0)
  expect call.ship().aboard(:hematite) == 80
    and call.pier.terminal.pours.sum(pour => pour.riding) == 620

  call.connect(1, :malachite)
  call.request_pour(4)
  _ = call.step(false)
  expect hand_gates(call).is_empty() and call.presses.waiting.is_empty()

  run_call(edit call, 60)
  call.close()
  run_call(edit call, 20)
  expect call.is_over() and call.condition == :sound
  expect call.ship().parts[4].cargo == Mix(hematite: 80)
}

fn marked_rings(call: Call) -> List<List<Ore>> {
  [0, 1, 2].map(id => Ore.all.filter(ore => call.suggests(id, ore)))
}

test "while no open layer lacks a belt's ore, its rings for those that are lacking are marked" {
  var call = call_under_plan()
  expect marked_rings(call) == [[], [], []]
  for hold in [3, 3, 7, 7] { call.request_pour(hold) }
  run_call(edit call, 40, is_planning: false)
  expect [3, 7].all(hold => call.ship().parts[hold].cargo == Mix(azurite: 600))
  expect marked_rings(call) == [[], [], [:hematite, :limonite, :malachite]]

  if each(true, false) { call.close() } else { call.set_under_plan(false) }
  expect marked_rings(call) == [[], [], []]
  expect marked_rings(call_under_plan(:ferrous)) == [[], [:hematite], [:hematite]]
}

// ## The planner under her plan

test "the planner stows every ship to her plan, and trims her" {
  var call = call_under_plan(Vessel.all[each(0..Vessel.all.size)])
  run_call(edit call, 150)
  expect call.is_over() and is_stowed_to_plan(call) and call.condition == :sound
  expect call.ship().is_level()
}

test "whichever tank is held, the planner still stows her to her plan, and trims her" {
  var call = call_under_plan(Vessel.all[each(0..Vessel.all.size)])
  hold_idle_tank(edit call, each(0..hull.section_count))
  run_call(edit call, 150)
  expect call.is_over() and is_stowed_to_plan(call) and call.ship().is_level()
}

// ## Trimming

// She has her whole plan aboard, and nothing has been pumped.
fn stowed_by_hand(vessel: Vessel = :marigold) -> Call {
  var busy = harbor_with(call_under_plan(vessel))
  busy.switch_planner()
  stow_by_hand(edit busy)
  busy.call
}

test "every plan can be loaded soundly by hand, and she then waits to be trimmed" {
  var call = stowed_by_hand(Vessel.all[each(0..Vessel.all.size)])
  run_call(edit call, 60, is_planning: false)
  expect call.condition == :sound and call.needs_trimming() and not call.is_closing

  call.request_pour(1)
  expect call.why_dropped(1) == :finished
}

test "she doesn't cast off as a running pump takes her through level" {
  var call = stowed_by_hand()
  call.switch_pump(0, false)
  run_call(edit call, 30, is_planning: false)
  expect call.strain().trim > 0.3 and not call.is_closing
}

test "the planner trims her with any one tank that can, and otherwise waits twelve seconds" {
  var call = stowed_by_hand()
  free = each(0..hull.section_count)
  for section in hull.sections {
    if section != free { hold_idle_tank(edit call, section) }
  }

  // A stopped belt doesn't keep a full ship waiting.
  call.switch_belt(1)
  run_call(edit call, 11)
  expect free < 4 or not call.is_closing

  // She's down by the stern with every tank full, so only draining one aft can help.
  run_call(edit call, 1)
  expect call.is_over() and call.ship().is_level() == (free < 4) and call.condition == :sound
}

type PumpSeconds = Int where 0 <= it <= 14

test "however a person has left her tanks, the planner trims a full ship that's still sound" (
  vessel: Vessel,
  draining: [PumpSeconds; hull.section_count],
) {
  set_time_limit(120s)
  var call = stowed_by_hand(vessel)
  for section in hull.sections { call.switch_pump(section, false) }
  for second in 0..14 {
    for section, seconds in draining {
      if seconds == second { call.switch_pump(section, false) }
    }

    run_call(edit call, 1, is_planning: false)
  }

  was_sound = call.condition == :sound
  run_call(edit call, 90)
  expect call.is_over()
  if was_sound { expect call.ship().is_level() and call.condition == :sound }
}

test "a ship that needs trimming sails as she is, once her plan is given up" {
  var call = stowed_by_hand()
  call.set_under_plan(false)
  run_call(edit call, 1, is_planning: false)
  expect call.is_over() and not call.ship().is_level()
}

test "however the belts are switched under her plan, she ends up stowed to it, sound and level" (
  vessel: Vessel,
  moves: [BeltMove; 20],
) {
  set_time_limit(120s)
  var call = call_under_plan(vessel)
  for move in moves {
    play_in_call(edit call, move)
    run_call(edit call, 2)
  }

  finish(edit call)
  expect call.is_over() and is_stowed_to_plan(call)
  expect call.condition == :sound and call.ship().is_level()
}

test "whatever a person does, each grain that lands is the next in her plan, and the call ends" (
  vessel: Vessel,
  moves: [PierMove; 68],
) {
  set_time_limit(120s)
  var call = call_under_plan(vessel)
  var due = vessel.stowage()
    .map(plan => plan.layers.flat_map(layer => List.filled(layer.grains, layer.ore)).reversed())

  // Two seconds follow each move, and in a wait the planner is off.
  for move in moves {
    is_wait = move is :wait(_)
    if not is_wait { play_in_call(edit call, move) }
    for _ in 0..2 * steps_per_second {
      for landing in call.step(not is_wait) {
        for _ in 0..landing.grains {
          expect due[landing.route.hold - 1].pop() == landing.route.ore
        }
      }
    }
  }

  finish(edit call)
  expect call.is_over()
}
