import ./helpers {
  Move, OreMove, play, after_stopping, await_berthing, await_next_ship, awaiting_petrel,
  finish_call, free_harbor, hand_gates, holding_the_stern, is_stowed_to_plan, load_by_hand,
  marigold_stowed, run, run_until, tonnes_lacking,
}
import ./ore { Mix }

// A harbor that has this call at its pier. It's here since no other module can build a harbor.
pub fn harbor_with(take call: Call) -> Harbor {
  Harbor { is_stowage_on: call.ship().is_under_plan(), call }
}

// ## One ship after another

test "left alone without plans, the harbor loads ship after ship, harms none and sets no time" {
  var harbor = free_harbor()
  run(edit harbor, 30 * 60)
  expect harbor.tally.sound >= 17 and harbor.tally.harmed == 0
  expect times_set(harbor).is_empty()
}

test "left alone without plans, each ship takes these steps, and ends with these weights" {
  var harbor = free_harbor()
  for (steps, weights) in [
    (5041, [2800, 15_880, 13_640, 16_240, 11_240, 11_120, 16_880, 18_100, 1500]),
    (4726, [3000, 15_520, 14_000, 13_540, 10_760, 11_240, 17_240, 15_000, 1200]),
    (5101, [3100, 17_960, 14_440, 13_280, 15_440, 12_200, 18_720, 18_160, 1700]),
    (4456, [2500, 14_240, 12_920, 13_360, 10_760, 10_900, 12_560, 16_760, 1300]),
    (4846, [1600, 16_960, 15_800, 13_360, 9680, 14_800, 14_720, 16_880, 2400]),
    (4831, [2800, 15_800, 13_640, 13_640, 13_500, 11_960, 16_880, 16_880, 2300]),
    (4726, [3000, 15_520, 14_000, 13_540, 10_760, 11_240, 17_240, 15_000, 1200]),
  ] {
    finish_call(edit harbor)
    expect harbor.call.steps == steps
    expect harbor.call.ship().weights().map(weight => Int(weight)) == weights
  }
}

test "the next ship finds full piles, and each belt on a different one" {
  var harbor = free_harbor()
  for id in 0..3 { harbor.connect(id, :malachite) }
  run(edit harbor, 2)
  harbor.send_off()
  await_next_ship(edit harbor)
  expect harbor.call.vessel == :petrel and harbor.call.ship().is_empty()
  expect harbor.call.pier.terminal.piles.grains() == 24_000
  expect harbor.call.pier.belts.map(carrier => carrier.ore) == [:limonite, :malachite, :azurite]
  expect harbor.tally == Tally { sound: 1, harmed: 0 }
}

test "each ship comes in with her own piles connected to the belts" {
  var harbor = Harbor()
  harbor.switch_planner()
  for (vessel, piles) in [
    (Vessel.petrel, [Ore.limonite, :malachite, :azurite]),
    (Vessel.ferrous, [Ore.malachite, :azurite, :hematite]),
    (Vessel.patience, [Ore.azurite, :hematite, :limonite]),
    (Vessel.halcyon, [Ore.hematite, :limonite, :malachite]),
    (Vessel.marigold, [Ore.hematite, :limonite, :malachite]),
  ] {
    harbor.send_off()
    await_next_ship(edit harbor)
    await_berthing(edit harbor)
    expect harbor.call.vessel == vessel
    expect harbor.call.pier.belts.map(carrier => carrier.ore) == piles
  }
}

test "a wreck is counted as harmed, and makes way for the next ship" {
  var harbor = free_harbor()
  harbor.switch_planner()
  for _ in 0..5 { harbor.request_pour(1) }
  run(edit harbor, 45)
  expect harbor.tally == Tally { harmed: 1 } and harbor.call.vessel == :petrel
}

test "a ship that's still coming in takes no pour or pump, and can't be sent off" {
  var harbor = free_harbor()
  harbor.send_off()
  await_next_ship(edit harbor)
  harbor.request_pour(4)
  harbor.switch_pump(4)
  harbor.send_off()
  expect harbor.call.presses.waiting.is_empty() and harbor.call.pier.is_still()
  expect not harbor.call.is_closing
}

// ## Ore that goes back

fn aboard(harbor: Harbor) -> List<Int> { Ore.all.map(ore => harbor.call.ship().aboard(ore)) }

test "a ship that was saved by stopping the belts sails sound" {
  var harbor = after_stopping([0, 1, 2], hold: 1, presses: 5, seconds: 5)
  expect harbor.call.condition == :sound and aboard(harbor) == [128, 0, 0, 0]
  expect harbor.call.pier.terminal.pours.sum(pour => pour.riding) == 1564

  harbor.send_off()
  finish_call(edit harbor)
  expect harbor.call.condition == :sound and harbor.call.ship().cargo() == 896
  expect harbor.call.pier.terminal.piles == Mix(5872, 6000, 6000, 6000)
}

test "only the running belt lands its ore, and the next ship finds all three running" {
  var harbor = after_stopping([1, 2], hold: 4, presses: 3, seconds: 2)
  harbor.send_off()
  finish_call(edit harbor)
  expect aboard(harbor) == [240, 0, 0, 0] and harbor.call.ship().cargo() == 1680
  expect harbor.call.pier.terminal.piles == Mix(5760, 6000, 6000, 6000)

  await_next_ship(edit harbor)
  expect harbor.call.vessel == :petrel
  expect harbor.call.pier.belts.all(carrier => carrier.is_running)
}

test "every belt lands its ore if none is stopped, or if each was started again" {
  stopped: List<BeltId> = each([], [0, 1, 2])
  var harbor = after_stopping(stopped, hold: 4, presses: 3, seconds: 2)
  run(edit harbor, stopped.size)
  for id in stopped { harbor.switch_belt(id) }
  harbor.send_off()
  finish_call(edit harbor)
  expect aboard(harbor) == [240, 240, 0, 240] and harbor.call.ship().cargo() == 4080
}

test "a wreck takes nothing from a stopped belt" {
  var harbor = after_stopping([2], hold: 1, presses: 5, seconds: 2)
  finish_call(edit harbor)
  expect harbor.call.condition == :broken and aboard(harbor) == [1080, 1080, 0, 0]
  expect harbor.call.pier.terminal.piles.of(:azurite) == 6000
}

test "a belt that's taking its ore back can't be started" {
  var harbor = after_stopping([0, 1, 2], hold: 4, presses: 3, seconds: 2)
  harbor.send_off()
  harbor.switch_belt(0)
  finish_call(edit harbor)
  expect harbor.call.ship().cargo() == 0
}

// ## Held tanks

fn held_tanks(harbor: Harbor) -> List<SectionId> {
  hull.sections.filter(section => harbor.call.pier.held[section])
}

test "a held tank keeps its ballast until she sails, and the next ship has none held" {
  var harbor = holding_the_stern()
  expect held_tanks(harbor) == [0]
  finish_call(edit harbor)
  expect held_tanks(harbor) == [0] and harbor.call.ship().parts[0].ballast == 2220
  expect harbor.call.condition == :sound and harbor.call.is_filled()

  await_next_ship(edit harbor)
  expect held_tanks(harbor).is_empty()
}

test "the next press frees a held tank and pumps it, and reaching the goal holds nothing" {
  var harbor = holding_the_stern()
  run(edit harbor, 1)
  harbor.switch_pump(0)
  expect held_tanks(harbor).is_empty() and harbor.call.ship().parts[0].ballast_goal == 0
  run_until(edit harbor, now => now.call.ship().parts[0].ballast == 0)
  expect held_tanks(harbor).is_empty()
}

test "turning the planner off and on frees every tank, though no time has passed" {
  var harbor = holding_the_stern()
  harbor.switch_pump(1)
  expect held_tanks(harbor) == [0, 1]
  harbor.switch_planner()
  harbor.switch_planner()
  expect held_tanks(harbor).is_empty()
  run(edit harbor, 30)
  expect harbor.call.ship().parts[0].ballast < 2220
}

test "stopping a person's own pump holds its tank, but only while the planner is on" {
  var harbor = free_harbor()
  is_planning = each(true, false)
  if not is_planning { harbor.switch_planner() }
  harbor.switch_pump(3)
  harbor.switch_pump(3)
  if not is_planning { harbor.switch_planner() }
  expect harbor.call.pier.held[3] == is_planning
}

test "the planner leaves a held tank alone, even when pumping it would ease her danger" {
  var held = holding_the_stern()
  for _ in 0..4 { held.request_pour(1) }
  var freed = copy held
  freed.switch_planner()
  freed.switch_planner()
  run(edit held, 10)
  run(edit freed, 10)
  expect not held.call.ship().is_secure() and held.call.ship().parts[0].ballast == 2220
  expect freed.call.ship().parts[0].ballast < 2220
}

type TankMove = Move where it is :pump(_) | :switch_planner | :pour(_) | :wait_steps(_)

test "the held tanks are those of a plain model, and their ballast stays as it was" (
  is_under_plan: Bool,
  moves: [TankMove; 40],
) {
  set_time_limit(120s)
  var harbor = if is_under_plan { Harbor() } else { free_harbor() }, kept = Map<Int, Int>()
  for move in moves {
    if not harbor.is_open() { return }
    if move is :switch_planner { kept.clear() }
    if move is :pump(section) {
      part = harbor.call.ship().parts[section]
      _ = kept.swap_remove(section)
      if part.is_pumping() and harbor.is_planning { kept[section] = part.ballast }
    }

    _ = play(edit harbor, move)
    expect hull.sections.all(section => harbor.call.pier.held[section] == kept.has(section))
    expect kept.all((section, ballast) => harbor.call.ship().parts[section].ballast == ballast)
  }
}

// ## Best times

// Every time that's set.
fn times_set(harbor: Harbor) -> List<(Vessel, ship.Author)> {
  Vessel.all
    .flat_map(vessel => ship.Author.all.map(kind => (vessel, kind)))
    .filter(((vessel, kind)) => harbor.tally.best.of(vessel, kind) is not none)
}

test "a ship that's loaded by hand sets her time by hand, and no other" {
  var harbor = awaiting_petrel()
  load_by_hand(edit harbor)
  expect times_set(harbor) == [(:marigold, :planner), (:petrel, :hand)]
  expect harbor.tally.best.of(:petrel, :hand) == harbor.call.steps / 60
  expect harbor.tally.best.of(:marigold, :planner) == 95 and not harbor.tally.is_new_best
}

// Has the planner take her first step, with these belts stopped and these tanks held.
fn lend_first_step(edit harbor: Harbor, stopped: [BeltId], held: [SectionId]) {
  await_berthing(edit harbor)
  harbor.switch_planner()
  for id in stopped { harbor.switch_belt(id) }
  for section in held + held { harbor.switch_pump(section) }
  _ = harbor.step()
  for id in stopped { harbor.switch_belt(id) }
  harbor.switch_planner()
}

test "one pour or one pump by the planner makes it her time with the planner" {
  var harbor = awaiting_petrel()
  is_pour = each(true, false)
  if is_pour {
    lend_first_step(edit harbor, stopped: [1, 2], held: hull.sections)
  } else {
    lend_first_step(edit harbor, stopped: [0, 1, 2], held: [])
  }

  pumps = harbor.call.ship().parts.count(part => part.is_pumping())
  expect (harbor.call.pier.terminal.pours.size, pumps) == if is_pour { (1, 0) } else { (0, 1) }
  load_by_hand(edit harbor)
  expect times_set(harbor) == [(:marigold, :planner), (:petrel, :planner)]
}

test "a planner that's on, but starts nothing, leaves it her time by hand" {
  var harbor = awaiting_petrel()
  lend_first_step(edit harbor, stopped: [0, 1, 2], held: hull.sections)
  load_by_hand(edit harbor)
  expect times_set(harbor) == [(:marigold, :planner), (:petrel, :hand)]
}

test "a ship that's sent off short sets no time" {
  var harbor = awaiting_petrel()
  run(edit harbor, 8)
  harbor.request_pour(4)
  run(edit harbor, 2)
  harbor.send_off()
  finish_call(edit harbor)
  expect harbor.tally.sound == 2 and times_set(harbor) == [(:marigold, :planner)]
}

test "a ship that sails under her plan, full and level but damaged, sets no time" {
  var harbor = Harbor()
  harbor.switch_planner()
  for _ in 0..2 { harbor.request_pour(1) }
  run(edit harbor, 15)
  harbor.switch_planner()
  finish_call(edit harbor)
  expect harbor.call.is_filled() and harbor.call.ship().is_level()
  expect harbor.tally == Tally { harmed: 1 }
}

// ## Her plan, and sailing level

test "a ship that's stowed by hand waits until she's trimmed, and then sets her time by hand" {
  var harbor = marigold_stowed()
  run(edit harbor, 60)
  expect harbor.is_open() and hull.trim(harbor.call.ship().weights()) == -1900

  harbor.switch_pump(0)
  run(edit harbor, 2)
  harbor.switch_pump(0)
  run(edit harbor, 1)
  expect harbor.phase is :casting_off(_) and harbor.call.ship().parts[0].ballast == 2040
  expect times_set(harbor) == [(:marigold, :hand)]
}

test "a full ship that's sent off untrimmed sails sound and sets no time" {
  var harbor = marigold_stowed()
  harbor.send_off()
  finish_call(edit harbor)
  expect harbor.tally == Tally { sound: 1 }
}

test "with every tank held, she sails untrimmed after twelve seconds, and sets no time" {
  var harbor = marigold_stowed()
  harbor.switch_planner()
  for section in hull.sections {
    for _ in 0..2 { harbor.switch_pump(section) }
  }

  run(edit harbor, 11)
  expect harbor.is_open()
  run(edit harbor, 1)
  expect harbor.tally == Tally { sound: 1 } and not harbor.call.ship().is_level()
}

test "a ship that gives up her plan at the last moment sets no time" {
  var harbor = marigold_stowed()
  harbor.switch_pump(0)
  run(edit harbor, 2)
  harbor.switch_pump(0)
  for _ in 0..each(1, 3) { harbor.switch_stowage() }
  finish_call(edit harbor)
  expect harbor.call.ship().is_level() and harbor.tally == Tally { sound: 1 }
}

test "left alone, every ship sails stowed to her plan, sound and level, and has a time" {
  var harbor = Harbor(), loaders = List<List<Int>>()
  for _ in 0..15 {
    finish_call(edit harbor)
    expect is_stowed_to_plan(harbor.call) and harbor.call.strain().trim.abs() <= 0.05
    loaders.push(harbor.call.pier.belts.map(carrier => carrier.loader))
  }

  expect harbor.tally.sound == 15
  expect times_set(harbor) == Vessel.all.map(vessel => (vessel, Author.planner))

  // Only the loaders' places carry over from one call to the next, so from here the calls repeat.
  expect loaders[14] == loaders[9]
}

test "it's the switch as she berths that counts, and not as she comes into sight" {
  var harbor = if each(true, false) { Harbor() } else { free_harbor() }
  harbor.send_off()
  run_until(edit harbor, now => now.phase == :arriving(0))
  for _ in 0..each(0, 1, 2) { harbor.switch_stowage() }
  _ = harbor.step()
  expect harbor.is_open() and harbor.call.ship().is_under_plan() == harbor.is_stowage_on
}

// ## Turning her plan back on

fn turn_off_and_on(edit harbor: Harbor) {
  for _ in 0..2 { harbor.switch_stowage() }
}

test "with her plan turned off and straight on again, she casts off at the same step" {
  var harbor = Harbor(), untouched = Harbor()
  run(edit harbor, each(0, 40))
  turn_off_and_on(edit harbor)
  expect harbor.call.ship().is_under_plan()

  finish_call(edit harbor)
  finish_call(edit untouched)
  expect harbor.call.steps == untouched.call.steps and is_stowed_to_plan(harbor.call)
  expect harbor.tally == untouched.tally and harbor.tally.best.of(:marigold, :planner) == 95
}

test "back under her plan, her clock has run on, and a press pours what the layer still lacks" {
  var harbor = Harbor()
  harbor.switch_planner()
  harbor.request_pour(4)
  run(edit harbor, 12)
  harbor.switch_stowage()
  run(edit harbor, 10)
  harbor.switch_stowage()
  expect harbor.call.seconds() == 22 and tonnes_lacking(harbor, 4, :hematite) == 1120

  harbor.request_pour(4)
  _ = harbor.step()
  expect hand_gates(harbor.call) == [(0, 4, 160)]
}

test "a pour carries on while her plan is turned off and on" {
  var harbor = Harbor()
  harbor.switch_planner()
  harbor.request_pour(2)
  for seconds in [2, 1] {
    run(edit harbor, seconds)
    harbor.switch_stowage()
  }

  run(edit harbor, 20)
  expect aboard(harbor) == [0, 540, 0, 0] and tonnes_lacking(harbor, 2, :limonite) == 1040
  harbor.request_pour(5)
  run(edit harbor, 1)
  expect harbor.call.pier.is_still() and harbor.call.why_dropped(5) == :no_belt(:malachite)
}

test "a ship that berthed with the switch off can be put under her plan, and sets a time" {
  var harbor = awaiting_petrel()
  harbor.switch_stowage()
  await_berthing(edit harbor)
  var prompt = copy harbor
  run(edit harbor, 10)
  harbor.switch_stowage()
  expect tonnes_lacking(harbor, 1, :azurite) == 5400
  harbor.switch_planner()
  finish_call(edit harbor)
  expect is_stowed_to_plan(harbor.call)

  // Her time counts those ten seconds.
  prompt.switch_stowage()
  prompt.switch_planner()
  finish_call(edit prompt)
  expect harbor.tally.best.of(:petrel, :planner) == prompt.call.seconds() + 10
}

test "with her plan turned off and on, a full ship waits to be trimmed, and sets her time by hand" {
  var harbor = marigold_stowed()
  turn_off_and_on(edit harbor)
  run(edit harbor, 60)
  expect harbor.is_open() and hull.trim(harbor.call.ship().weights()) == -1900

  harbor.switch_pump(0)
  run(edit harbor, 2)
  harbor.switch_pump(0)
  finish_call(edit harbor)
  expect harbor.call.ship().is_level() and times_set(harbor) == [(:marigold, :hand)]
}

test "she can be put under her plan up to the step at which she casts off" {
  var harbor = marigold_stowed()
  harbor.switch_pump(0)
  run(edit harbor, 2)
  harbor.switch_pump(0)
  harbor.switch_stowage()
  run_until(edit harbor, now => now.call.is_over())
  harbor.switch_stowage()
  _ = harbor.step()
  expect harbor.phase is :casting_off(_) and times_set(harbor) == [(:marigold, :hand)]
}

test "once she has cast off, the switch applies from the next berthing" {
  var harbor = free_harbor()
  harbor.switch_planner()
  harbor.send_off()
  finish_call(edit harbor)
  run(edit harbor, each(0, 5))
  harbor.switch_stowage()
  expect harbor.is_stowage_on and not harbor.call.ship().is_under_plan()

  await_berthing(edit harbor)
  expect harbor.call.vessel == :petrel and harbor.call.ship().is_under_plan()
  expect times_set(harbor).is_empty()
}

test "a ship that has left her plan loads on freely, and the switch applies from the next berthing" {
  var harbor = free_harbor()
  run(edit harbor, each(1, 40, 83))
  harbor.switch_stowage()
  expect harbor.is_stowage_on and not harbor.call.ship().is_under_plan()

  finish_call(edit harbor)
  expect harbor.call.steps == 5041 and times_set(harbor).is_empty()
  finish_call(edit harbor)
  expect is_stowed_to_plan(harbor.call) and times_set(harbor) == [(:petrel, :planner)]
}

test "once a pour that was too large has been cut short, the switch can be tried again" {
  var harbor = free_harbor()
  harbor.switch_planner()
  for id in [1, 2] { harbor.switch_belt(id) }
  for _ in 0..2 { harbor.request_pour(4) }
  run(edit harbor, 5)
  harbor.switch_stowage()
  harbor.connect(0, :malachite)
  run(edit harbor, 20)
  expect 540 < harbor.call.ship().aboard(:hematite) < 700 and not harbor.call.ship().is_under_plan()

  turn_off_and_on(edit harbor)
  expect harbor.call.ship().is_under_plan()
}

// A plain model, which lists a hold's grains one by one. Those that have landed must be the first
// of her plan's, and those on their way must be the next, and all of one ore.
fn fits_plan(call: Call, hold: HoldId, landed: [Ore]) -> Bool {
  planned =
    call.vessel.stowage()[hold - 1].layers.flat_map(layer => List.filled(layer.grains, layer.ore))
  coming = call.pier.terminal.pours
    .filter(pour => pour.route.hold == hold)
    .flat_map(pour => List.filled(pour.waiting + pour.riding, pour.route.ore))
  given = landed + coming
  given.size <= planned.size
    and given == planned[..given.size]
    and coming.all(ore => ore == coming[0])
}

test "the switch puts her under her plan just when a plain model does, and no grain is lost" (
  head_start: u8,
  moves: [OreMove; 40],
) {
  set_time_limit(120s)
  var harbor = Harbor(), landed = List.filled(8, List<Ore>()), is_under_plan = true
  for move in List.filled(Int(head_start) % 8, Move.wait_steps(510))
      + [Move.switch_planner]
      + moves {
    for landing in play(edit harbor, move) {
      landed[landing.route.hold].grow_by(landing.grains, landing.route.ore)
    }

    if harbor.phase is not :loading { return }
    fits = ship.holds.all(hold => fits_plan(harbor.call, hold, landed[hold]))
    if move is :switch_stowage { is_under_plan = harbor.is_stowage_on and fits }
    expect harbor.call.ship().is_under_plan() == is_under_plan and (fits or not is_under_plan)

    yard = harbor.call.pier.terminal
    on_belts = (yard.pours + yard.returns).sum(pour => pour.riding)
    expect yard.piles.grains() + on_belts + landed.sum(grains => grains.size) == 24_000
  }
}

test "whatever else a person does, turning her plan off and straight on again changes nothing" (
  moves: [OreMove; 30],
) {
  set_time_limit(120s)
  var harbor = Harbor(), untouched = Harbor()
  for move in moves {
    _ = play(edit harbor, move)
    _ = play(edit untouched, move)
    if harbor.is_open() and harbor.call.ship().is_under_plan() { turn_off_and_on(edit harbor) }
    expect harbor.call.pier == untouched.call.pier
      and harbor.call.presses.waiting == untouched.call.presses.waiting
  }

  run(edit harbor, 180)
  run(edit untouched, 180)
  expect harbor.call.pier == untouched.call.pier and harbor.tally == untouched.tally
}
