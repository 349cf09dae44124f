test "a layer stays open until its last grain has landed" {
  (bottom, top) = (Layer { ore: :azurite, grains: 60 }, Layer { ore: :hematite, grains: 40 })
  plan = HoldPlan { layers: [bottom, top] }
  expect plan.open_layer(Mix()) == bottom and plan.open_layer(Mix(azurite: 59)) == bottom
  expect plan.open_layer(Mix(azurite: 60)) == top
  expect plan.open_layer(Mix(hematite: 40, azurite: 60)) is none
}
