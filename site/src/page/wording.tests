import ../rules/fleet { Vessel }
import ../rules/helpers {
  awaiting_petrel, finish_call, free_harbor, holding_the_stern, load_by_hand, marigold_stowed, run,
  run_until,
}
import ../rules/limits { Gauge }
import ../rules/ship

expect clock(67) == "1:07"
expect (bending(0.334), bending(-1.001)) == ("34% sag", "101% hog")
expect (trim(0.5), trim(-0.25), trim(0.0)) == ("50% bow down", "25% stern down", "Level")

expect tally(Tally { sound: 2, harmed: 1 }) == "2 sound, 1 harmed"

test "a ship at exactly 220% of her trim limit, who stays afloat, doesn't read 221%" {
  share = Vessel.marigold.ship().limits.share(:trim, 48_400)
  expect trim(share) == "220% bow down"
}

test "a gauge reads the least whole percentage that her reading doesn't pass" {
  borne = Vessel.all[each(0..Vessel.all.size)].ship().limits
  (gauge, sign) = (each(Gauge.trim, Gauge.bending(4)), each(1, -1))
  for whole in 1..=400 {
    exact = borne.on(gauge) * whole / 100
    shown =
      [exact - 1, exact, exact + 1].map(reading => percent(borne.share(gauge, reading * sign)))
    expect shown == ["{whole}%", "{whole}%", "{whole + 1}%"]
  }
}

test "a belt says what it's pouring, or why it isn't" {
  var busy = free_harbor()
  busy.switch_planner()
  expect belt_line(busy, 0) == "Press a hold to pour"

  busy.switch_belt(1)
  busy.request_pour(1)
  busy.request_pour(1)
  run(edit busy, 1)
  expect belt_line(busy, 0) == "3,780 t to hold 1, by hand" and belt_line(busy, 1) == "Stopped"

  busy.switch_planner()
  busy.switch_belt(1)
  expect belt_line(busy, 1) == "Waiting: she could pass a limit"

  busy.send_off()
  expect belt_line(busy, 0) == "Gate shut" and status(busy) == "Running the belts empty"
}

test "a belt whose ore is finished says so, until the planner connects the ore that's most wanted" {
  var busy = free_harbor()
  run(edit busy, 43)
  expect busy.call.pier.belts[2].ore == :azurite
  expect belt_line(busy, 2) == "Done. Connect another pile"

  run(edit busy, 2)
  expect Ore.all.max_by(ore => busy.call.pier.wanted(ore)) == :malachite
  expect busy.call.pier.belts[2].ore == :malachite and belt_line(busy, 2) == "1,800 t to hold 3"
}

test "under her plan, a belt whose ore no layer lacks says what it's waiting for" {
  var busy = Harbor()
  busy.switch_planner()
  for hold in [3, 3, 7, 7] { busy.request_pour(hold) }
  run(edit busy, 40)
  expect belt_line(busy, 2) == "Connect a marked ring"
    and belt_line(busy, 0) == "Press a hold to pour"

  busy.switch_planner()
  run_until(edit busy, now => {
    not Ore.all.any(ore => now.call.ship().lacks(ore)) and now.call.pier.is_free(0)
  })

  busy.connect(0, Ore.all.max_by(ore => busy.call.pier.wanted(ore)) else :hematite)
  expect belt_line(busy, 0) == "Waiting for a layer to land"
}

test "the pumps say which way each is running" {
  var busy = Harbor()
  busy.switch_planner()
  expect pumps_line(busy.call.pier) == "idle"

  busy.switch_pump(3)
  run(edit busy, 14)
  busy.switch_pump(3)
  busy.switch_pump(8)
  expect pumps_line(busy.call.pier) == "filling tank 3, draining the bow tank"
}

test "the pumps name each held tank" {
  var busy = holding_the_stern()
  expect pumps_line(busy.call.pier) == "holding the stern tank, draining tank 1"
  busy.switch_pump(1)
  expect pumps_line(busy.call.pier) == "holding the stern tank and tank 1"
}

// A harbor whose ship has just cast off, after these pours by hand and no others.
fn after_pours(holds: [ship.HoldId]) -> Harbor {
  var busy = free_harbor()
  busy.switch_planner()
  for hold in holds { busy.request_pour(hold) }
  run(edit busy, 12)
  run_until(edit busy, now => now.call.presses.waiting.is_empty() and now.call.pier.is_still())
  busy.send_off()
  finish_call(edit busy)
  busy
}

test "a ship that passed a limit is said to be damaged, with her worst figures" {
  // Hold 1 takes 540 grains at 7 t and 540 at 4 t, three sections aft of midship. With the 2,000
  // that her heavier stern adds, that's 19,820 of her trim limit of 22,000.
  expect verdict(after_pours([1, 1]))
    == "Marigold sails damaged, with 5,940 t. Her bending reached 114%, and her trim 91%."
}

test "a ship that tips too far is said to have gone down" {
  tipped = after_pours([2, 2, 2, 3, 2, 3, 2, 1, 1, 1])
  expect status(tipped) == "She has tipped too far"
  expect verdict(tipped).starts_with("Marigold tipped too far, and went down.")
}

test "a ship's time by hand is shown beside the planner's, and the verdict says when it's beaten" {
  var busy = awaiting_petrel()
  load_by_hand(edit busy, idle_seconds: 60)
  first = clock(busy.call.seconds())
  expect best_times(busy) == "{first} by hand, – with the planner"
  expect verdict(busy).starts_with("Storm Petrel sails full, sound and level after {first}. ")

  busy.switch_planner()
  for _ in 0..4 { finish_call(edit busy) }
  busy.switch_planner()
  load_by_hand(edit busy)
  second = clock(busy.call.seconds())
  expect best_times(busy) == "{second} by hand, – with the planner"
  expect verdict(busy)
    .starts_with("Storm Petrel sails full, sound and level after {second}, her best by hand. ")
}

test "a full ship is said to need trimming until she's level, or gives up her plan" {
  var busy = marigold_stowed()
  expect status(busy) == "Needs trimming at {clock(busy.call.seconds())}"
  expect trim(busy.call.strain().trim) == "9% stern down"

  if each(true, false) { busy.switch_stowage() }
  busy.switch_pump(0)
  run(edit busy, 2)
  expect status(busy).starts_with("100% loaded")
}

fn verdict_if_sent_off(take busy: Harbor) -> Text {
  busy.send_off()
  finish_call(edit busy)
  verdict(busy)
}

test "the verdict on a full ship that sets no time says what was missing" {
  var busy = marigold_stowed()
  expect verdict_if_sent_off(busy).starts_with(
    "Marigold sails full and sound after {clock(busy.call.seconds())}. She isn't level, so she sets no time. "
  )

  busy.switch_stowage()
  expect verdict_if_sent_off(busy).contains("She isn't under her plan and isn't level, so")
  busy.switch_pump(0)
  run(edit busy, 2)
  expect verdict_if_sent_off(busy).contains("She isn't under her plan, so she sets no time.")
}

test "the verdict on a ship that sails short says all that was missing" {
  expect verdict_if_sent_off(free_harbor())
    .ends_with("She isn't under her plan, isn't full and isn't level, so she sets no time.")

  var busy = Harbor()
  busy.switch_planner()
  busy.switch_pump(0)
  run(edit busy, 2)
  expect verdict_if_sent_off(busy)
    == "Marigold sails sound, with 0 t of the 79,900 t she came for. She isn't full, so she sets no time."
}

test "a hold that has all its layers is said to be full" {
  expect hold_name(marigold_stowed().call.ship(), 2) == "Pour into hold 2, which is full"
}
