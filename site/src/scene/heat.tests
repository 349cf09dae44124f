import ../rules/fleet { Vessel }
import ../rules/strain { Strain }

test "the glow shows each bulkhead's own bending, and is brightest where the gauge reads" {
  var loaded = Vessel.marigold.ship()
  hold = each(1..=7)
  expect loaded.expect_ore(hold, :hematite, 1500, :hand)
  loaded.receive(hold, :hematite, 1500)

  shares = shares_of(loaded)
  for bulkhead in 0..=section_count {
    moment = F64(hull.bending(loaded.weights(), bulkhead)) / hull.parts_per_moment
    expect F64(share_at(shares, bulkhead_x(bulkhead))).is_near(moment / 7000.0, 0.002)
  }

  brightest = shares.max_by(share => share.abs()) else 0
  expect brightest == F32(Strain.of(loaded.limits, loaded.weights()).bending)
}
