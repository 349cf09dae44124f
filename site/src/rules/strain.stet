// How near a load is to a ship's limits, and what that does to her.
import ./hull { Weights }
import ./limits { Limits }

// Each is a share of its limit. Bending is positive for a sag, and trim if the bow is down.
pub data Strain { bending: F64 = 0.0, trim: F64 = 0.0 }

// The bending is the worst along her length.
pub fn Strain.of(borne: Limits, weights: Weights) -> Strain {
  var bending = 0.0
  for gauge in limits.gauges {
    share = borne.share(gauge, gauge.reading(weights))
    if gauge is :bending(_) and share.abs() > bending.abs() { bending = share }
  }

  Strain { bending, trim: borne.share(:trim, hull.trim(weights)) }
}

// The greater of each, without its sign.
pub fn Strain.peak(self, other: Strain) -> Strain {
  Strain {
    bending: max(@bending.abs(), other.bending.abs()),
    trim: max(@trim.abs(), other.trim.abs()),
  }
}

pub table Condition | is_wrecked: Bool {
  sound             | false
  strained          | false
  tipped            | true
  broken            | true
}

pub const breaking_share = 1.3
const tipping_share = 2.2

pub fn Strain.condition(self) -> Condition {
  if @bending.abs() > breaking_share { return :broken }
  if @trim.abs() > tipping_share { return :tipped }
  if @bending.abs() > 1.0 or @trim.abs() > 1.0 { :strained } else { :sound }
}

expect Strain { bending: -1.0, trim: 1.0 }.condition() == :sound
expect Strain { bending: -1.01 }.condition() == :strained
expect Strain { trim: -1.01 }.condition() == :strained
expect Strain { trim: -2.3 }.condition() == :tipped
expect Strain { bending: 1.4 }.condition() == :broken
