// A stowage plan, which says what goes in each hold, and in what order.
must not panic

import ./ore { Grains, Mix, Ore }

pub data Layer { ore: Ore, grains: Grains }

// One hold's layers, from the bottom up. No ore comes twice, so the hold's count of each ore says
// how far each layer has got.
pub data HoldPlan { layers: List<Layer> }
  where every upper in 0..layers.size {
    every lower in 0..upper { layers[lower].ore != layers[upper].ore }
  }

// A plan for each hold, from the stern to the bow.
pub type Stowage = [HoldPlan; 7]

pub fn Layer.has_landed(self, cargo: Mix) -> Bool { cargo.of(@ore) >= @grains }

// The lowest layer that hasn't all landed.
pub fn HoldPlan.open_layer(self, cargo: Mix) -> Layer? {
  @layers.first_where(layer => not layer.has_landed(cargo))
}

// How many more grains of an ore may land before any other does.
pub fn HoldPlan.due(self, cargo: Mix, ore: Ore) -> Int {
  layer = @open_layer(cargo) else return 0
  if layer.ore == ore { layer.grains - cargo.of(ore) } else { 0 }
}

// This is what it means for a hold to keep to its plan. It has and expects no ore but its layers',
// no more than each is given, and none of a layer until all of those below have landed.
pub spec fn HoldPlan.allows(self, cargo: Mix, expected: Mix) -> Bool {
  is_all_planned = every ore: Ore {
    cargo.of(ore) + expected.of(ore) == 0 or any layer in @layers { layer.ore == ore }
  }

  is_all_planned and every at, layer in @layers {
    given = cargo.of(layer.ore) + expected.of(layer.ore)
    given <= layer.grains and every lower in 0..at {
      given == 0 or cargo.of(@layers[lower].ore) == @layers[lower].grains
    }
  }
}
