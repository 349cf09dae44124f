const even: Weights = [100, 300, 300, 300, 300, 300, 300, 300, 100]

// The outlook of an evenly loaded ship, when these tonnes are still to come.
fn awaiting(tonnes: Weights) -> Outlook {
  var heaviest = even
  for section in sections { heaviest[section] += tonnes[section] }
  Outlook { lightest: even, heaviest }
}

test "a load is allowed up to the bending limit exactly" {
  // hull.tests works out that this bends her by 1,700.
  outlook = awaiting([0, 0, 0, 0, 2300, 0, 0, 0, 0])
  expect Limits { bending: 1700, trim: 1 }.allow(outlook)
  expect not Limits { bending: 1699, trim: 1 }.allow(outlook)
}

test "a load is allowed up to the trim limit exactly, at either end" {
  var tonnes: Weights = [0; section_count]
  tonnes[each(1, 7)] = 1000
  expect Limits { bending: 9999, trim: 3000 }.allow(awaiting(tonnes))
  expect not Limits { bending: 9999, trim: 2999 }.allow(awaiting(tonnes))
}

test "two loads that balance are refused if either alone would tip her" {
  outlook = awaiting([0, 1000, 0, 0, 0, 0, 0, 1000, 0])
  expect hull.trim(outlook.heaviest) == 0
  expect not Limits { bending: 9999, trim: 2000 }.allow(outlook)
}
