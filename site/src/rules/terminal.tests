import ./fleet { Vessel }

fn route(ore: Ore, hold: HoldId) -> Route {
  Route { ore, belt: 0, hold, opened_at: 0, author: :hand }
}

test "grains go from the pile, by the belt, to the hold" {
  var terminal = Terminal(Vessel.marigold.ship())
  expect terminal.start_pour(route(:azurite, 2), 10)
  expect terminal.piles.of(:azurite) == 6000 and terminal.committed(:azurite) == 10

  terminal.release(0, 6)
  expect terminal.land(0, 4) == 4
  expect terminal.piles == Mix(6000, 6000, 6000, 5994)
  expect terminal.pours.map(pour => (pour.waiting, pour.riding, pour.landed)) == [(4, 2, 4)]
  expect terminal.ship.parts[2].cargo == Mix(azurite: 4)
}

test "a pour that's cut short still lands what's on the belt, and is then forgotten" {
  var terminal = Terminal(Vessel.marigold.ship())
  expect terminal.start_pour(route(:limonite, 5), 100)
  terminal.release(0, 30)
  terminal.cut_short(0)
  terminal.forget_finished()
  expect terminal.committed(:limonite) == 30

  expect terminal.land(0, 100) == 30
  terminal.forget_finished()
  expect terminal.pours.is_empty() and terminal.ship.cargo() == 120
}

test "a pile can't be promised twice" {
  var terminal = Terminal(Vessel.marigold.ship())
  expect terminal.start_pour(route(:limonite, 1), 2500)
  expect terminal.start_pour(route(:limonite, 2), 2500)
  expect not terminal.start_pour(route(:limonite, 3), 1001)
  expect terminal.start_pour(route(:limonite, 3), 1000)
}
