import ../rules/harbor { Harbor }
import ../rules/helpers { after_stopping }

test "as many grains are drawn on the belts as are riding them" {
  var busy = Harbor()
  for _ in 0..40 {
    for _ in 0..97 { _ = busy.step() }
    loading = busy.call.pier
    aboard = Ore.all.sum(ore => loading.terminal.ship.aboard(ore))
    expect riding_grains(loading).size == 24_000 - loading.terminal.piles.grains() - aboard
  }
}

test "a grain goes from its pile's gate to its hold without a jump" (ore: Ore, id: BeltId) {
  route = Route { ore, belt: id, hold: each(1, 4, 7), opened_at: 0, author: :hand }
  journey = belt.journey(ore, route.hold)
  expect along(route, 0) == vec2(stage.pile_x(ore), -62)
  expect (along(route, F32(journey)).x - stage.section_x(F32(route.hold))).abs() < 5
  for step in 0..journey {
    expect (along(route, F32(step + 1)) - along(route, F32(step))).length() < 0.9
  }
}

test "ore that goes back is drawn all the way, and leaves the picture at its pile's gate" {
  var busy = after_stopping([0, 1, 2], hold: 1, presses: 5, seconds: 5)
  var before = riding_grains(busy.call.pier)
  busy.send_off()
  expect riding_grains(busy.call.pier) == before

  while busy.phase is :loading {
    _ = busy.step()
    (now, piles) = (riding_grains(busy.call.pier), busy.call.pier.terminal.piles)
    expect now.size == 24_000 - piles.grains() - 128

    // Each grain has moved a little, unless it was at a gate.
    var next = 0
    for grain in before {
      if now.get(next) is some(moved) and moved.color == grain.color {
        expect 0 < (moved.at - grain.at).length() < 0.9
        next += 1
      } else {
        expect Ore.all.any(ore => (grain.at - vec2(stage.pile_x(ore), -62)).length() < 2)
      }
    }

    expect next == now.size
    before = now
  }

  expect before.is_empty()
}
