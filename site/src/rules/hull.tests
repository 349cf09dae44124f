fn only(section: SectionId, tonnes: Tonnes) -> Weights {
  var weights: Weights = [0; section_count]
  weights[section] = tonnes
  weights
}

test "a load that follows the hull's breadth neither tips nor bends her" {
  weights: Weights = [100, 300, 300, 300, 300, 300, 300, 300, 100]
  expect trim(weights) == 0
  expect sections.all(bulkhead => bending(weights, bulkhead) == 0)
}

test "a load in the middle sags her" {
  // The water lifts each end by 100 t and each other section by 300 t. About bulkhead 4, that's
  // 100 * 3.5 + 300 * (2.5 + 1.5 + 0.5).
  expect bending(only(4, 2300), 4) == 1700 * parts_per_moment
}

test "loads at both ends hog her" {
  // The stern's 1,150 t hangs 3.5 sections away, against the same lift as above.
  weights: Weights = [1150, 0, 0, 0, 0, 0, 0, 0, 1150]
  expect bending(weights, 4) == (1700 - 4025) * parts_per_moment
}

test "a load forward puts the bow down, where the water then pushes harder" {
  weights = only(7, 1000)
  expect trim(weights) == 3000
  expect buoyancy(weights, 7) > buoyancy(weights, 4) > buoyancy(weights, 2)
}

test "she bends the same when her load is turned end for end" (
  weights: Weights,
  bulkhead: Bulkhead,
) {
  var turned = weights
  turned.reverse()
  expect bending(turned, section_count - bulkhead) == bending(weights, bulkhead)
}
