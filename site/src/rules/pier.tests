import ./fleet { Vessel }

pub fn sample_pier(vessel: Vessel = :marigold) -> Pier {
  belts: Belts = [
    Belt { ore: :hematite, loader: belt.loader_place(1) },
    Belt { ore: :limonite, loader: belt.loader_place(4) },
    Belt { ore: :azurite, loader: belt.loader_place(7) },
  ]

  Pier(vessel.ship(), vessel.order, belts)
}

pub fn pier_under_plan() -> Pier {
  var pier = sample_pier()
  pier.set_under_plan(true)
  pier
}

fn run(edit pier: Pier, steps: Int) {
  for _ in 0..steps { _ = pier.step() }
}

test "ore takes the whole journey to reach its hold" {
  var pier = sample_pier()
  expect pier.pour(0, 2, 100, :planner)

  // The chute, the yard, the turn and the pier take 16 + 80 + 60 + 128 steps.
  run(edit pier, 284)
  expect pier.terminal.piles.of(:hematite) == 5900 and pier.terminal.ship.cargo() == 0
  run(edit pier, 1)
  expect pier.terminal.ship.aboard(:hematite) == 2 and pier.undrawn(:hematite) == 4200
  run(edit pier, 49)
  expect pier.terminal.ship.aboard(:hematite) == 100 and pier.is_still()
}

test "a stopped belt keeps its ore, and delivers it once it's started" {
  var pier = sample_pier()
  expect pier.pour(1, 4, 100, :planner)
  run(edit pier, 20)
  pier.set_running(1, false)
  run(edit pier, 1000)
  expect pier.terminal.pours.map(pour => pour.riding) == [40]

  pier.set_running(1, true)
  run(edit pier, 1000)
  expect pier.terminal.ship.aboard(:limonite) == 100
}

test "a stopped belt takes each of its ores back to its own pile, the way that it came" {
  var pier = sample_pier()
  expect pier.pour(0, 1, 100, :planner)
  run(edit pier, 100)
  pier.connect(0, :malachite)
  expect pier.pour(0, 1, 100, :hand)
  run(edit pier, 20)
  pier.set_running(0, false)
  pier.turn_back_stopped()
  expect pier.terminal.piles == Mix(5900, 6000, 5960, 6000)
  expect pier.terminal.ship.forecast() == pier.terminal.ship.weights()

  run(edit pier, 70)
  expect pier.terminal.piles == Mix(5900, 6000, 6000, 6000)
  run(edit pier, 49)
  expect pier.terminal.piles.of(:hematite) == 5998 and not pier.is_still()
  run(edit pier, 1)
  expect pier.terminal.piles.grains() == 24_000 and pier.is_still()
}

test "connecting another pile shuts the gate, and the order still wants the rest" {
  var pier = sample_pier()
  expect pier.pour(0, 1, 100, :planner)
  run(edit pier, 10)
  pier.connect(0, :malachite)
  run(edit pier, 1000)
  expect pier.terminal.ship.aboard(:hematite) == 20 and pier.wanted(:hematite) == 4280
}

test "no more is poured than was ordered" {
  var pier = sample_pier()
  expect pier.pour(2, 4, 2700, :hand)
  expect pier.pourable(2, 5, 2700) == 200
}

test "under her plan, a pour is cut down to what its layer lacks" {
  var pier = pier_under_plan()
  expect not pier.pour(1, 4, 100, :hand)
  expect pier.pour(0, 4, 2700, :hand) and pier.open_pour(0)?.waiting == 700
}

type Operation = pour(BeltId, HoldId, u8) | connect(BeltId, Ore) | toggle(BeltId) | wait(u8)

test "ore only ever leaves a belt over its own hold" (operations: List<Operation>) {
  var pier = sample_pier()
  for operation in operations + [:wait(255), :wait(255), :wait(255), :wait(255)] {
    match operation {
      :pour(id, hold, grains) => _ = pier.pour(id, hold, grains, :hand)
      :connect(id, ore) => pier.connect(id, ore)
      :toggle(id) => pier.set_running(id, not pier.belts[id].is_running)
      :wait(steps) => {
        for _ in 0..steps {
          for landing in pier.step() {
            expect pier.belts[landing.route.belt].loader == belt.loader_place(landing.route.hold)
          }
        }
      }
    }
  }
}
