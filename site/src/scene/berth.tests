test "each hold shows as many grains as the rules have put in it" {
  var busy = Harbor(), berth = Berth(busy)
  while busy.phase is :loading {
    landings = busy.step()
    berth.step(busy, landings)
    for hold in ship.holds {
      shown = berth.heaps[hold - 1]
      expect shown.resting.size + shown.moving().size == busy.call.ship().parts[hold].cargo.grains()
    }
  }
}
