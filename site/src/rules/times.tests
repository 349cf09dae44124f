test "a time is only beaten by a faster one, for the same ship and of the same kind" {
  var best = BestTimes()
  expect not best.add(:petrel, :planner, 80)
  expect not best.add(:petrel, :hand, 70) and not best.add(:halcyon, :planner, 60)
  expect not best.add(:petrel, :planner, 80) and not best.add(:petrel, :planner, 81)
  expect best.add(:petrel, :planner, 79)

  expect best.of(:petrel, :planner) == 79 and best.of(:petrel, :hand) == 70
  expect best.of(:halcyon, :planner) == 60 and best.of(:halcyon, :hand) is none
}
