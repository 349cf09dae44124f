// The ships that call at the pier, in the order that they come.
import ./limits { Limits, Moment }
import ./ore { Mix }
import ./ship { Ship, Steel }

// `strength` is her bending limit. `stern` and `bow` are the tonnes of steel at her ends.
pub table Vessel | title: Str      | strength: Moment | stern: Steel | bow: Steel | order: Mix {
  marigold       | "Marigold"      | 7000             | 2000         | 1500       | Mix(4300, 3600, 3600, 2900)
  petrel         | "Storm Petrel"  | 6400             | 2200         | 1200       | Mix(2200, 4000, 2900, 4700)
  ferrous        | "Ferrous Belle" | 7400             | 2300         | 1700       | Mix(5400, 2500, 4000, 3200)
  patience       | "Old Patience"  | 5400             | 1700         | 1300       | Mix(2900, 4700, 3200, 2200)
  halcyon        | "Halcyon"       | 6000             | 1600         | 1600       | Mix(3200, 2500, 5000, 3600)
}

const hold_steel = 3200
const trim_limit = 22_000

pub fn Vessel.next(self) -> Vessel { Vessel.all[(Int(self) + 1) % Vessel.all.size] }

pub fn Vessel.ship(self) -> Ship {
  claim result.limits == Limits { bending: @strength, trim: trim_limit }
  claim result.parts[0].steel == @stern and result.parts[8].steel == @bow
  claim every hold in ship.holds { result.parts[hold].steel == hold_steel }

  var steel: [Steel; 9] = [hold_steel; 9]
  (steel[0], steel[8]) = (@stern, @bow)
  Ship.in_ballast(steel, Limits { bending: @strength, trim: trim_limit })
    else panic("every vessel can bear her own ballast")
}
