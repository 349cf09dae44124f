// This follows her breadth, so it neither tips nor bends her.
const even: Weights = [1000, 3000, 3000, 3000, 3000, 3000, 3000, 3000, 1000]

// Moves some tonnes from a section to each of its neighbors. That leaves her buoyancy as it was,
// and hogs her by half as much at that section's two bulkheads, and nowhere else.
fn spread(section: Int, tonnes: Int) -> Weights {
  var weights = even
  weights[section] -= tonnes * 2
  weights[section - 1] += tonnes
  weights[section + 1] += tonnes
  weights
}

test "a bend anywhere along her strains her past 100%, and breaks her past 130%" {
  (section, sign) = (each(1..=7), each(1, -1))
  borne = Limits { bending: 100, trim: 100 }
  strains = [200, 201, 260, 261].map(tonnes => Strain.of(borne, spread(section, tonnes * sign)))
  expect strains[0] == Strain { bending: F64(-sign), trim: 0.0 }
  expect strains.map(strain => strain.condition()) == [:sound, :strained, :strained, :broken]
}

test "a tip either way strains her past 100%, and sinks her past 220%" {
  sign = each(1, -1)
  borne = Limits { bending: 9999, trim: 100 }
  strains = [100, 101, 220, 221].map(tonnes => {
    var weights = even
    weights[hull.midship + sign] += tonnes
    Strain.of(borne, weights)
  })

  expect strains[0].trim == F64(sign)
  expect strains.map(strain => strain.condition()) == [:sound, :strained, :strained, :tipped]
}
