// What the tests of the rules share. The plain models are beside the tests that use them.
import ./call { Call }
import ./fleet { Vessel }
import ./harbor { Harbor, harbor_with }
import ./hull { SectionId }
import ./ore { Mix, Ore }
import ./pier { Landing, steps_per_second }
import ./presses { hand_pour_grains }
import ./ship { HoldId }
import ./terminal { BeltId }

// ## Letting time pass

pub fn run(edit harbor: Harbor, seconds: Int) {
  for _ in 0..seconds * steps_per_second { _ = harbor.step() }
}

pub fn run_until(edit harbor: Harbor, is_reached: fn(Harbor) -> Bool) {
  while not is_reached(harbor) { _ = harbor.step() }
}

// Runs until a ship is coming in.
pub fn await_next_ship(edit harbor: Harbor) {
  run_until(edit harbor, now => now.phase is :arriving(_))
}

pub fn await_berthing(edit harbor: Harbor) { run_until(edit harbor, now => now.phase is :loading) }

// Runs until the ship that's at the pier, or else the next one, casts off.
pub fn finish_call(edit harbor: Harbor) {
  await_berthing(edit harbor)
  run_until(edit harbor, now => now.phase is not :loading)
}

// Runs a call that has no harbor around it, and stops early if it's over.
pub fn run_call(edit call: Call, seconds: Int, is_planning: Bool = true) {
  for _ in 0..seconds * steps_per_second {
    if not call.is_over() { _ = call.step(is_planning) }
  }
}

// ## A person's moves

pub type Seconds = Int where 0 <= it <= 6
pub type Steps = Int where 0 <= it <= 510

// A test that generates moves says with a `where` which kinds it wants.
pub type Move =
  | pour(HoldId)
  | pump(SectionId)
  | connect(BeltId, Ore)
  | switch_belt(BeltId)
  | switch_planner
  | switch_stowage
  | wait(Seconds)
  | wait_steps(Steps)

// Returns the ore that landed meanwhile.
pub fn play(edit harbor: Harbor, move: Move) -> List<Landing> {
  var landings = List<Landing>()
  match move {
    :pour(hold) => harbor.request_pour(hold)
    :pump(section) => harbor.switch_pump(section)
    :connect(id, ore) => harbor.connect(id, ore)
    :switch_belt(id) => harbor.switch_belt(id)
    :switch_planner => harbor.switch_planner()
    :switch_stowage => harbor.switch_stowage()
    :wait(seconds) => for _ in 0..seconds * steps_per_second { landings.append(harbor.step()) }
    :wait_steps(steps) => for _ in 0..steps { landings.append(harbor.step()) }
  }

  landings
}

// The moves that leave the pumps alone, that leave the switches alone, and that only work the
// belts.
pub type OreMove = Move where it is not :pump(_) | :wait(_)
pub type PierMove = Move where it is not :switch_planner | :switch_stowage | :wait_steps(_)
pub type BeltMove = Move where it is :connect(_, _) | :switch_belt(_) | :wait(_)

// Makes a move in a call that has no harbor around it, with the planner on.
pub fn play_in_call(edit call: Call, move: PierMove) {
  var busy = harbor_with(call)
  _ = play(edit busy, move)
  call = busy.call
}

// ## Places to start from

pub fn sample_call(vessel: Vessel = :marigold) -> Call { Call(vessel, pier.sample_pier().belts) }

pub fn call_under_plan(vessel: Vessel = :marigold) -> Call {
  var call = sample_call(vessel)
  call.set_under_plan(true)
  call
}

// The stowage plan is turned off before Marigold's first step.
pub fn free_harbor() -> Harbor {
  var harbor = Harbor()
  harbor.switch_stowage()
  harbor
}

// With the planner off, presses a hold, and stops some belts some seconds later.
pub fn after_stopping(belts: [BeltId], hold: HoldId, presses: Int, seconds: Int) -> Harbor {
  var harbor = free_harbor()
  harbor.switch_planner()
  for _ in 0..presses { harbor.request_pour(hold) }
  run(edit harbor, seconds)
  for id in belts { harbor.switch_belt(id) }
  harbor
}

// The planner has been draining the stern tank for a second, and a person has just pressed it.
pub fn holding_the_stern() -> Harbor {
  var harbor = free_harbor()
  run(edit harbor, 1)
  expect harbor.call.ship().parts[0].ballast == 2220 and harbor.call.ship().parts[0].is_pumping()
  harbor.switch_pump(0)
  harbor
}

// Marigold has sailed, and the planner is turned off while Storm Petrel first comes in.
pub fn awaiting_petrel() -> Harbor {
  var harbor = Harbor()
  await_next_ship(edit harbor)
  harbor.switch_planner()
  harbor
}

// Marigold has her whole plan aboard, and the planner has been off from the start.
pub fn marigold_stowed() -> Harbor {
  var harbor = Harbor()
  harbor.switch_planner()
  stow_by_hand(edit harbor)
  harbor
}

// ## Loading by hand

data CarefulPress { belt: BeltId, ore: Ore, hold: HoldId }

// A press that's safe under her plan, for the emptiest hold that has one, and a free belt for it.
fn careful_press(call: Call) -> CarefulPress? {
  if not call.presses.waiting.is_empty() { return none }
  id = try [0, 1, 2].first_where(id => call.pier.is_free(id))
  loaded = call.ship()
  for hold in ship.holds.sorted_by(hold => -loaded.parts[hold].room()) {
    ore = loaded.open_layer(hold)?.ore else continue
    grains = min(hand_pour_grains, loaded.lacking(hold, ore))
    if grains == 0 { continue }
    var trial = copy loaded
    if trial.expect_ore(hold, ore, grains, :planner) { return CarefulPress { belt: id, ore, hold } }
  }

  none
}

// Loads the whole plan of the ship that's at the pier, or else the next one's, and pumps nothing.
pub fn stow_by_hand(edit harbor: Harbor) {
  await_berthing(edit harbor)
  while not harbor.call.is_filled() {
    if careful_press(harbor.call) is some(press) {
      harbor.connect(press.belt, press.ore)
      harbor.request_pour(press.hold)
    }

    run(edit harbor, 1)
  }
}

// Stows her, and drains the tank at her lower end until she's level, and so casts off.
pub fn load_by_hand(edit harbor: Harbor, idle_seconds: Int = 0) {
  stow_by_hand(edit harbor)
  run(edit harbor, idle_seconds)
  lower_end = if harbor.call.strain().trim > 0.0 { 8 } else { 0 }
  harbor.switch_pump(lower_end)
  run_until(edit harbor, now => now.call.ship().is_level())
  harbor.switch_pump(lower_end)
  finish_call(edit harbor)
}

// ## Reading a call back

// The belt, the hold and the grains of each pour by hand whose gate is open.
pub fn hand_gates(call: Call) -> List<(Int, Int, Int)> {
  call.pier.terminal.pours
    .filter(pour => pour.waiting > 0 and pour.route.author is :hand)
    .map(pour => (Int(pour.route.belt), Int(pour.route.hold), pour.grains()))
}

// Whether each hold has just the layers of her plan.
pub fn is_stowed_to_plan(call: Call) -> Bool {
  ship.holds.all(hold => {
    var planned = Mix()
    for layer in call.vessel.stowage()[hold - 1].layers { planned.add(layer.ore, layer.grains) }
    call.ship().parts[hold].cargo == planned
  })
}

pub fn tonnes_lacking(harbor: Harbor, hold: HoldId, ore: Ore) -> Int {
  harbor.call.ship().lacking(hold, ore) * ore.tonnes
}
