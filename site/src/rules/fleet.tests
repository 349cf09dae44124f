test "each plan has two or three layers to a hold, which fit it and add up to her order" {
  vessel = Vessel.all[each(0..Vessel.all.size)]
  var total = Mix()
  for plan in vessel.stowage() {
    expect 2 <= plan.layers.size <= 3 and plan.layers.all(layer => layer.grains > 0)
    expect plan.layers.sum(layer => Int(layer.grains)) <= ship.hold_capacity
    for layer in plan.layers { total.add(layer.ore, layer.grains) }
  }

  expect total == vessel.order
}

test "Marigold's plan gives each hold the tonnes that her owner asked for" {
  expect Vessel.marigold.stowage()
      .map(plan => plan.layers.sum(layer => layer.grains * layer.ore.tonnes))
    == [13_500, 11_100, 9900, 10_900, 10_200, 10_400, 13_900]
}
