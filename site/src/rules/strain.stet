// How near a load is to a ship's limits, and what that does to her.
must not panic

import ./hull { Bulkhead, Weights, section_count }
import ./limits { Gauge, Limits }

// Each is a share of its limit. Bending is positive for a sag, and trim if the bow is down.
pub data Strain { bending: F64 = 0.0, trim: F64 = 0.0 }

// The bending is the worst along her length.
pub fn Strain.of(borne: Limits, weights: Weights) -> Strain {
  // The gauges show each limit as passed just when it is.
  claim (result.bending.abs() <= 1.0) == every bulkhead in 0..=section_count {
    hull.bending(weights, bulkhead).abs() <= borne.bending * hull.parts_per_moment
  }

  claim (result.trim.abs() <= 1.0) == (hull.trim(weights).abs() <= borne.trim)
  claim (result.condition() == :sound) == borne.bear(weights)
  claim result.is_measured()
  claim never panics

  // They show the worst bulkhead, and each sign is the reading's own.
  claim every bulkhead in 1..section_count {
    bending_share(borne, weights, bulkhead).abs() <= result.bending.abs()
  }

  claim result.bending == 0.0 or any bulkhead in 1..section_count {
    result.bending == bending_share(borne, weights, bulkhead)
  }

  claim result.trim == borne.share(:trim, hull.trim(weights))

  proof hull.floats_at_rest(weights)
  var bending = 0.0
  for done, gauge in limits.gauges {
    invariant bending.abs() >= 0.0
    invariant every bulkhead in 1..done {
      bending_share(borne, weights, bulkhead).abs() <= bending.abs()
    }

    invariant bending == 0.0
      or any bulkhead in 1..done { bending == bending_share(borne, weights, bulkhead) }

    share = borne.share(gauge, gauge.reading(weights))
    if gauge is :bending(_) and share.abs() > bending.abs() { bending = share }
  }

  Strain { bending, trim: borne.share(:trim, hull.trim(weights)) }
}

spec fn bending_share(borne: Limits, weights: Weights, bulkhead: Bulkhead) -> F64 {
  borne.share(:bending(bulkhead), hull.bending(weights, bulkhead))
}

// Whether neither share is NaN, which would pass for sound.
pub spec fn Strain.is_measured(self) -> Bool { @bending.abs() >= 0.0 and @trim.abs() >= 0.0 }

// The greater of each, without its sign.
pub fn Strain.peak(self, other: Strain) -> Strain {
  claim if @is_measured() and other.is_measured() {
    result.bending >= 0.0
      and result.trim >= 0.0
      and (@condition().is_wrecked or result.condition() == @condition().after(other.condition()))
  }

  Strain {
    bending: max(@bending.abs(), other.bending.abs()),
    trim: max(@trim.abs(), other.trim.abs()),
  }
}

pub table Condition | is_wrecked: Bool {
  sound             | false
  strained          | false
  tipped            | true
  broken            | true
}

// A wreck stays as she is. Any other ship takes the worse of the two.
pub spec fn Condition.after(self, found: Condition) -> Condition {
  if @is_wrecked or found == :sound { self } else { found }
}

pub const breaking_share = 1.3
const tipping_share = 2.2

pub fn Strain.condition(self) -> Condition {
  if @bending.abs() > breaking_share { return :broken }
  if @trim.abs() > tipping_share { return :tipped }
  if @bending.abs() > 1.0 or @trim.abs() > 1.0 { :strained } else { :sound }
}

// Her back breaks past 130% of her bending limit. Short of that, she goes down past 220% of her
// trim limit. What happens at exactly those figures depends on rounding, and is tested.
pub proof fn wrecks_at_the_stated_figures(borne: Limits, weights: Weights) {
  spec condition = Strain.of(borne, weights).condition()
  spec breaking = borne.bending * hull.parts_per_moment * 130
  spec is_whole = every bulkhead in 1..section_count {
    hull.bending(weights, bulkhead).abs() * 100 < breaking
  }

  claim every bulkhead in 1..section_count {
    if hull.bending(weights, bulkhead).abs() * 100 > breaking { condition == :broken }
  }

  claim if is_whole { condition != :broken }
  claim if is_whole and hull.trim(weights).abs() * 100 > borne.trim * 220 { condition == :tipped }
  claim if is_whole and hull.trim(weights).abs() * 100 < borne.trim * 220 {
    not condition.is_wrecked
  }

  prove every bulkhead in 1..section_count {
    (reading, share) =
      (hull.bending(weights, bulkhead).abs(), bending_share(borne, weights, bulkhead).abs())
    (reading * 100 <= breaking or share > breaking_share)
      and (reading * 100 >= breaking or share < breaking_share)
  } by {
    rounding_is_slight(borne, :bending(bulkhead), hull.bending(weights, bulkhead))
  }

  rounding_is_slight(borne, :trim, hull.trim(weights))
}

proof fn rounding_is_slight(borne: Limits, gauge: Gauge, reading: Int) {
  spec share = borne.share(gauge, reading).abs()
  claim if reading.abs() * 100 > borne.on(gauge) * 130 { share > breaking_share }
  claim if reading.abs() * 100 < borne.on(gauge) * 130 { share < breaking_share }
  claim if reading.abs() * 100 > borne.on(gauge) * 220 { share > tipping_share }
  claim if reading.abs() * 100 < borne.on(gauge) * 220 { share < tipping_share }
}

expect Strain { bending: -1.0, trim: 1.0 }.condition() == :sound
expect Strain { bending: -1.01 }.condition() == :strained
expect Strain { trim: -1.01 }.condition() == :strained
expect Strain { trim: -2.3 }.condition() == :tipped
expect Strain { bending: 1.4 }.condition() == :broken
