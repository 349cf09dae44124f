import ./fleet { Vessel }

test "a ship arrives in ballast, with empty holds" {
  ship = Vessel.marigold.ship()
  expect (ship.steel(), ship.cargo(), ship.ballast()) == (25_900, 0, 21_600)
  expect ship.weight() == 47_500
  expect Vessel.all.all(vessel => vessel.ship().is_secure())
}

test "a hull that can't bear her own ballast never arrives" {
  expect Ship.in_ballast([3000; 9], Limits { bending: 1000, trim: 1000 }, Vessel.marigold.stowage())
    is none
}

test "ore weighs on her when it lands, and not when it's promised" {
  var ship = Vessel.marigold.ship()
  expect ship.expect_ore(4, :hematite, 100, :planner)
  expect ship.weight() == 47_500 and ship.forecast()[4] == 3200 + 2400 + 700

  ship.receive(4, :hematite, 30)
  ship.call_off(4, :hematite, 70)
  expect ship.weight() == 47_710 and ship.forecast() == ship.weights()
}

test "the planner is refused a pour that's only unsafe with the ore that's already coming" {
  var ship = Vessel.marigold.ship()
  expect ship.expect_ore(4, :hematite, 1200, :planner)
  expect not ship.expect_ore(4, :hematite, 1200, :planner)
  expect not ship.is_overruled

  expect ship.expect_ore(4, :hematite, 1200, :hand)
  expect ship.is_overruled and not ship.is_secure()
}

test "nobody can overfill a hold" {
  var ship = Vessel.marigold.ship()
  expect ship.expect_ore(3, :limonite, hold_capacity, :hand)
  expect not ship.expect_ore(3, :azurite, 1, :hand)
}

test "under her plan, anyone is refused another ore, or more than the open layer lacks" {
  var ship = Vessel.marigold.ship()
  ship.set_under_plan(true)
  author = each(Author.hand, :planner)
  expect not ship.expect_ore(4, :malachite, 1, author)
  expect ship.expect_ore(4, :hematite, 600, author) and ship.lacking(4, :hematite) == 100
  expect not ship.expect_ore(4, :hematite, 101, author)
  expect ship.expect_ore(4, :hematite, 100, author)

  ship.receive(4, :hematite, 699)
  expect not ship.expect_ore(4, :malachite, 1, author)
  ship.receive(4, :hematite, 1)
  expect not ship.expect_ore(4, :limonite, 1, author) and ship.expect_ore(4, :malachite, 1, author)

  ship.set_under_plan(false)
  expect ship.expect_ore(4, :azurite, 1, author)
}

// Whether Marigold can be put under her plan, once hold 4 has been loaded freely. Its plan is 700
// grains of hematite, 800 of malachite and 500 of limonite.
fn takes_plan(landed: [(Grains, Ore)], coming: [(Grains, Ore)] = []) -> Bool {
  var ship = Vessel.marigold.ship()
  for (grains, ore) in landed + coming { expect ship.expect_ore(4, ore, grains, :hand) }
  for (grains, ore) in landed { ship.receive(4, ore, grains) }
  ship.set_under_plan(true)
  ship.is_under_plan()
}

test "a ship that was loaded freely can be put under her plan if each grain landed in its turn" {
  expect takes_plan([]) and takes_plan([(0, :azurite), (700, :hematite), (1, :malachite)])
  expect takes_plan([(700, :hematite), (800, :malachite), (500, :limonite)])
  expect not takes_plan([(1, :azurite)]) and not takes_plan([(701, :hematite)])
  expect not takes_plan([(700, :hematite), (800, :malachite), (501, :limonite)])
}

test "the right grains in the wrong order won't do" {
  expect not takes_plan([(800, :malachite), (700, :hematite)])
  expect not takes_plan([(699, :hematite), (1, :malachite), (1, :hematite)])
}

test "the ore that's on its way has to fit the open layer too" {
  expect takes_plan([(540, :hematite)], coming: [(160, :hematite)])
  expect takes_plan([(700, :hematite)], coming: [(800, :malachite)])
  expect not takes_plan([(540, :hematite)], coming: [(161, :hematite)])
  expect not takes_plan([], coming: [(1, :azurite)])
  expect not takes_plan([(699, :hematite)], coming: [(1, :hematite), (1, :malachite)])
}

test "she's level up to 5% of her trim limit exactly, either way" {
  // That's 1,100, and her heavier stern starts her at -2,000. Hold 5 is one section forward.
  (grains, is_level) = each((224, false), (225, true), (775, true), (776, false))
  var ship = Vessel.marigold.ship()
  expect ship.expect_ore(5, :limonite, grains, :hand) and not ship.is_level()
  ship.receive(5, :limonite, grains)
  expect ship.is_level() == is_level
}

test "a pump stops at its goal" {
  var ship = Vessel.marigold.ship()
  expect ship.set_pump(0, 2393, :planner)
  var levels = List<Int>()
  for _ in 0..4 {
    ship.pump(0)
    levels.push(ship.parts[0].ballast)
  }

  expect levels == [2397, 2394, 2393, 2393]
}

test "the planner is refused pumping that would hog her, and may ease a ship that's in danger" {
  var ship = Vessel.marigold.ship()
  expect ship.set_pump(4, 0, :planner)
  expect not ship.set_pump(3, 0, :planner)

  expect ship.set_pump(5, 0, :hand)
  expect not ship.set_pump(3, 2300, :planner)
  expect ship.set_pump(0, 2300, :planner) and not ship.is_secure()
}

test "a ship that was overruled and is secure again is refused unsafe pumping as before" {
  var ship = Vessel.marigold.ship()
  expect ship.set_pump(4, 0, :planner)
  expect ship.set_pump(3, 0, :hand) and not ship.is_secure()
  expect ship.set_pump(3, tank_capacity, :hand) and ship.is_secure() and ship.is_overruled

  expect not ship.set_pump(3, 0, :planner) and ship.is_secure()
}
