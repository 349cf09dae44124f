test "each hold shows as many grains as the rules have put in it" {
  var busy = Harbor(), drawn = DrawnShip(busy)
  while busy.phase is :loading {
    landings = busy.step()
    drawn.step(busy, landings)
    for hold in ship.holds {
      shown = drawn.heaps[hold - 1]
      expect shown.resting.size + shown.moving().size == busy.call.ship().parts[hold].cargo.grains()
    }
  }
}

test "she cracks where she first passes her bending limit, and the crack never heals" {
  var busy = Harbor(), drawn = DrawnShip(busy), first_x: F32? = none
  busy.switch_planner()
  for _ in 0..2 { busy.request_pour(1) }
  for step in 0..60 * 60 {
    if step == 15 * 60 + 1 { busy.switch_planner() }
    landings = busy.step()
    drawn.step(busy, landings)
    if first_x is none and busy.call.strain().bending.abs() > 1.0 {
      weights = busy.call.ship().weights()
      worst = hull.sections.max_by(bulkhead => hull.bending(weights, bulkhead).abs()) else 0
      first_x = heat.bulkhead_x(worst)
    }

    expect (drawn.scar > 1) == (first_x is not none) and drawn.scar_x == (first_x else 0)
  }

  expect first_x is some(x) and x < 0 and busy.call.strain().bending.abs() < 1.0
}
