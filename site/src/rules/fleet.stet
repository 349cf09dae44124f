// The ships that call at the pier, in the order that they come.
import ./limits { Limits, Moment }
import ./ore { Grains, Mix, Ore }
import ./ship { Ship, Steel }
import ./stowage { HoldPlan, Layer, Stowage }

// `strength` is her bending limit. `stern` and `bow` are the tonnes of steel at her ends.
pub table Vessel | title: Str      | strength: Moment | stern: Steel | bow: Steel | order: Mix {
  marigold       | "Marigold"      | 7000             | 2000         | 1500       | Mix(4300, 3600, 3600, 2900)
  petrel         | "Storm Petrel"  | 6400             | 2200         | 1200       | Mix(2200, 4000, 2900, 4700)
  ferrous        | "Ferrous Belle" | 7400             | 2300         | 1700       | Mix(5400, 2500, 4000, 3200)
  patience       | "Old Patience"  | 5400             | 1700         | 1300       | Mix(2900, 4700, 3200, 2200)
  halcyon        | "Halcyon"       | 6000             | 1600         | 1600       | Mix(3200, 2500, 5000, 3600)
}

const hold_steel = 3200
const trim_limit = 22_000

pub fn Vessel.next(self) -> Vessel { Vessel.all[(Int(self) + 1) % Vessel.all.size] }

pub fn Vessel.ship(self) -> Ship {
  claim result.limits == Limits { bending: @strength, trim: trim_limit }
  claim result.standing == :free and identical(result.stowage, @stowage())
  claim result.parts[0].steel == @stern and result.parts[8].steel == @bow
  claim every hold in ship.holds { result.parts[hold].steel == hold_steel }

  var steel: [Steel; 9] = [hold_steel; 9]
  (steel[0], steel[8]) = (@stern, @bow)
  Ship.in_ballast(steel, Limits { bending: @strength, trim: trim_limit }, @stowage())
    else panic("every vessel can bear her own ballast")
}

// Each plan leaves her about a tenth of her trim limit off level, so that she has to be trimmed.
pub fn Vessel.stowage(self) -> Stowage {
  match self {
    :marigold => [
      layers([(900, :hematite), (600, :malachite), (700, :azurite)]),
      layers([(800, :limonite), (500, :azurite), (700, :hematite)]),
      layers([(600, :azurite), (700, :limonite), (700, :malachite)]),
      layers([(700, :hematite), (800, :malachite), (500, :limonite)]),
      layers([(700, :malachite), (500, :hematite), (800, :limonite)]),
      layers([(800, :limonite), (600, :hematite), (500, :azurite)]),
      layers([(600, :azurite), (800, :malachite), (900, :hematite)]),
    ]
    :petrel => [
      layers([(900, :azurite), (1200, :hematite)]),
      layers([(900, :limonite), (600, :azurite)]),
      layers([(1100, :malachite), (1000, :limonite)]),
      layers([(700, :azurite), (900, :malachite)]),
      layers([(1000, :limonite), (1000, :hematite)]),
      layers([(1100, :azurite), (1100, :limonite)]),
      layers([(900, :malachite), (1400, :azurite)]),
    ]
    :ferrous => [
      layers([(900, :hematite), (800, :azurite), (600, :malachite)]),
      layers([(700, :hematite), (900, :malachite), (700, :limonite)]),
      layers([(600, :hematite), (600, :limonite), (800, :azurite)]),
      layers([(800, :hematite), (1400, :malachite)]),
      layers([(500, :hematite), (700, :azurite), (500, :limonite)]),
      layers([(1000, :hematite), (700, :limonite), (600, :malachite)]),
      layers([(900, :hematite), (500, :malachite), (900, :azurite)]),
    ]
    :patience => [
      layers([(600, :malachite), (700, :limonite), (800, :hematite)]),
      layers([(800, :limonite), (1000, :azurite)]),
      layers([(500, :hematite), (600, :malachite), (500, :limonite)]),
      layers([(700, :limonite), (700, :azurite), (600, :malachite)]),
      layers([(700, :malachite), (900, :limonite)]),
      layers([(500, :azurite), (500, :hematite), (600, :limonite)]),
      layers([(500, :limonite), (700, :malachite), (1100, :hematite)]),
    ]
    :halcyon => [
      layers([(1000, :hematite), (600, :azurite), (700, :malachite)]),
      layers([(600, :azurite), (900, :limonite), (800, :malachite)]),
      layers([(500, :limonite), (700, :hematite), (500, :malachite)]),
      layers([(900, :malachite), (1000, :azurite)]),
      layers([(600, :limonite), (600, :hematite), (600, :malachite)]),
      layers([(800, :azurite), (500, :limonite), (700, :malachite)]),
      layers([(900, :hematite), (600, :azurite), (800, :malachite)]),
    ]
  }
}

fn layers(bottom_up: [(Grains, Ore)]) -> HoldPlan {
  HoldPlan { layers: bottom_up.map(((grains, ore)) => Layer { ore, grains }) }
}
