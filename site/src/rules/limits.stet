// What a hull can bear, and whether she's sure to stay within that while ore and water are moving.
must not panic

import ./hull { Bulkhead, SectionId, Weights, section_count, sections }

// The things that are measured, each of which has a limit in both directions.
pub type Gauge = trim | bending(Bulkhead)

pub const gauges: [Gauge; _] = [
  :trim, :bending(1), :bending(2), :bending(3), :bending(4), :bending(5), :bending(6), :bending(7),
  :bending(8),
]

pub fn Gauge.reading(self, weights: Weights) -> Int {
  match self {
    :trim => hull.trim(weights)
    :bending(bulkhead) => hull.bending(weights, bulkhead)
  }
}

type Effect = Int where -100_000 <= it <= 100_000

fn Gauge.per_tonne(self, section: SectionId) -> Effect {
  match self {
    :trim => section - hull.midship
    :bending(bulkhead) => hull.bending_per_tonne(bulkhead, section)
  }
}

// The least and the most that each section can come to weigh, if nothing new is started. Belts and
// pumps can stop at any time, so any weights between the two may really happen.
pub data Outlook { lightest: Weights, heaviest: Weights }

pub spec fn Outlook.includes(self, weights: Weights) -> Bool {
  every section in 0..section_count { @lightest[section] <= weights[section] <= @heaviest[section] }
}

pub fn Outlook.highest(self, gauge: Gauge) -> Int {
  sections.sum(section => {
    effect = gauge.per_tonne(section)
    max(@lightest[section] * effect, @heaviest[section] * effect)
  })
}

pub fn Outlook.lowest(self, gauge: Gauge) -> Int {
  sections.sum(section => {
    effect = gauge.per_tonne(section)
    min(@lightest[section] * effect, @heaviest[section] * effect)
  })
}

// Both limits are in tonnes times sections.
pub type Moment = Int where 1 <= it <= 1_000_000
pub data Limits { bending: Moment, trim: Moment }

pub fn Limits.on(self, gauge: Gauge) -> Int {
  if gauge is :trim { @trim } else { @bending * hull.parts_per_moment }
}

// A reading as a share of its limit, so that she's safe from -1.0 to 1.0.
pub fn Limits.share(self, gauge: Gauge, reading: Int) -> F64 {
  // Rounding never moves a reading to the other side of its limit.
  claim (result.abs() <= 1.0) == (reading.abs() <= @on(gauge))
  claim (result > 0.0) == (reading > 0)
  claim (result < 0.0) == (reading < 0)
  claim result.abs() >= 0.0  // It's never NaN.

  // The prover allows for rounding, so it has to be shown that there's none at the limit itself.
  prove if reading == -@on(gauge) { F64(reading) == -F64(@on(gauge)) }
  prove if reading == -@on(gauge) { F64(reading) / F64(@on(gauge)) == -1.0 }
  F64(reading) / F64(@on(gauge))
}

// This is what it means for a ship to be safe.
pub spec fn Limits.bear(self, weights: Weights) -> Bool {
  -@trim <= hull.trim(weights) <= @trim and every bulkhead in 0..=section_count {
    hull.bending(weights, bulkhead).abs() <= @bending * hull.parts_per_moment
  }
}

pub fn Limits.allow(self, outlook: Outlook) -> Bool {
  gauges.all(gauge => -@on(gauge) <= outlook.lowest(gauge) and outlook.highest(gauge) <= @on(gauge))
}

// Whether each gauge stays within its limits in the `later` outlook, or else goes no further past
// them than it already could.
pub fn Limits.allow_change(self, earlier: Outlook, later: Outlook) -> Bool {
  gauges.all(
    gauge => min(-@on(gauge), earlier.lowest(gauge)) <= later.lowest(gauge)
      and later.highest(gauge) <= max(@on(gauge), earlier.highest(gauge))
  )
}

// If an outlook is allowed, she's safe at every weight in it.
pub proof fn allowed_is_safe(limits: Limits, outlook: Outlook, weights: Weights) {
  require limits.allow(outlook) and outlook.includes(weights)
  claim limits.bear(weights)

  prove every gauge in gauges {
    outlook.lowest(gauge) <= gauge.reading(weights) <= outlook.highest(gauge)
  } by {
    reading_is_bounded(outlook, weights, gauge)
  }

  hull.floats_at_rest(weights)
}

// Nothing is refused for no reason. An outlook is only refused if one of its bounds is past a
// limit, and each bound is the reading at some weights that it includes.
pub proof fn refused_is_unsafe(limits: Limits, outlook: Outlook) {
  require outlook.includes(outlook.lightest)
  claim limits.allow(outlook) or any gauge in gauges {
    outlook.highest(gauge) > limits.on(gauge) or outlook.lowest(gauge) < -limits.on(gauge)
  }

  claim every gauge in gauges {
    (up, down) = (outlook.worst(gauge, true), outlook.worst(gauge, false))
    outlook.includes(up)
      and gauge.reading(up) == outlook.highest(gauge)
      and outlook.includes(down)
      and gauge.reading(down) == outlook.lowest(gauge)
  } by {
    bound_is_reached(outlook, gauge, true)
    bound_is_reached(outlook, gauge, false)
  }
}

// If a change is allowed, then however far past a limit she may come to be, she could already have
// been that far past it.
pub proof fn allowed_change_adds_no_danger(
  limits: Limits,
  earlier: Outlook,
  later: Outlook,
  weights: Weights,
  gauge: Gauge,
) {
  require earlier.includes(earlier.lightest) and gauges.has(gauge)
  require limits.allow_change(earlier, later) and later.includes(weights)

  spec (up, down) = (earlier.worst(gauge, true), earlier.worst(gauge, false))
  spec reading = gauge.reading(weights)
  claim earlier.includes(up) and earlier.includes(down)
  claim if reading > limits.on(gauge) { gauge.reading(up) >= reading }
  claim if reading < -limits.on(gauge) { gauge.reading(down) <= reading }

  reading_is_bounded(later, weights, gauge)
  bound_is_reached(earlier, gauge, true)
  bound_is_reached(earlier, gauge, false)
}

// Ore that lands and pumps that run only narrow an outlook, which never adds to her danger.
pub proof fn narrower_is_allowed(limits: Limits, wide: Outlook, narrow: Outlook) {
  require wide.includes(narrow.lightest) and wide.includes(narrow.heaviest)
  claim if limits.allow(wide) { limits.allow(narrow) }
  claim limits.allow_change(wide, narrow)

  prove every gauge in gauges {
    wide.lowest(gauge) <= narrow.lowest(gauge) and narrow.highest(gauge) <= wide.highest(gauge)
  } by {
    bounds_narrow(wide, narrow, gauge)
  }
}

proof fn reading_is_bounded(outlook: Outlook, weights: Weights, gauge: Gauge) {
  require outlook.includes(weights)
  claim outlook.lowest(gauge) <= gauge.reading(weights) <= outlook.highest(gauge)

  exact_outlook(weights, gauge)
  bounds_narrow(outlook, Outlook { lightest: weights, heaviest: weights }, gauge)
}

proof fn exact_outlook(weights: Weights, gauge: Gauge) {
  spec exact = Outlook { lightest: weights, heaviest: weights }
  claim exact.lowest(gauge) == gauge.reading(weights) == exact.highest(gauge)

  if gauge is :bending(bulkhead) { hull.bending_adds_up(weights, bulkhead) }
}

proof fn bounds_narrow(wide: Outlook, narrow: Outlook, gauge: Gauge) {
  require wide.includes(narrow.lightest) and wide.includes(narrow.heaviest)
  claim wide.lowest(gauge) <= narrow.lowest(gauge) and narrow.highest(gauge) <= wide.highest(gauge)

  prove every section in sections {
    effect = gauge.per_tonne(section)
    low = min(wide.lightest[section] * effect, wide.heaviest[section] * effect)
    high = max(wide.lightest[section] * effect, wide.heaviest[section] * effect)
    low <= narrow.lightest[section] * effect <= high
      and low <= narrow.heaviest[section] * effect <= high
  }
}

// The weights in an outlook that push a gauge furthest up, or else furthest down.
spec fn Outlook.worst(self, gauge: Gauge, is_up: Bool) -> Weights {
  claim every section in 0..section_count {
    result[section]
      == if (gauge.per_tonne(section) > 0) == is_up {
        @heaviest[section]
      } else {
        @lightest[section]
      }
  }

  var weights = @lightest
  for section in 0..section_count {
    if (gauge.per_tonne(section) > 0) == is_up { weights[section] = @heaviest[section] }
  }

  weights
}

proof fn bound_is_reached(outlook: Outlook, gauge: Gauge, is_up: Bool) {
  require outlook.includes(outlook.lightest)

  spec worst = outlook.worst(gauge, is_up)
  claim outlook.includes(worst)
  claim if is_up { gauge.reading(worst) == outlook.highest(gauge) }
  claim if not is_up { gauge.reading(worst) == outlook.lowest(gauge) }

  exact_outlook(worst, gauge)
  prove every section in sections {
    effect = gauge.per_tonne(section)
    (light, heavy) = (outlook.lightest[section] * effect, outlook.heaviest[section] * effect)
    worst[section] * effect == if is_up { max(light, heavy) } else { min(light, heavy) }
  }
}
