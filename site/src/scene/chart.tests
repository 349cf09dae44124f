import ../rules/fleet { Vessel }

test "the band covers whichever of two pours lands first, and no more" {
  var loaded = Vessel.marigold.ship()
  expect loaded.expect_ore(1, :hematite, 500, :hand) and loaded.expect_ore(4, :azurite, 900, :hand)
  curves = Curves.of(loaded)

  var outcomes = List<Shares>()
  for (aft, middle) in [(0, 0), (500, 0), (0, 900), (500, 900)] {
    var later = copy loaded
    later.receive(1, :hematite, aft)
    later.receive(4, :azurite, middle)
    outcomes.push(heat.shares_of(later))
  }

  expect curves.now == outcomes[0]
  for bulkhead in 0..=hull.section_count {
    shares = outcomes.map(outcome => outcome[bulkhead])
    expect shares.min() == curves.lowest[bulkhead] and shares.max() == curves.highest[bulkhead]
  }
}
