// The kinds of ore, which are counted in whole grains.
must not panic

// A grain is the smallest lump that's moved. They're all the same size, but not the same weight.
pub table Ore | label: Str  | tonnes: GrainTonnes {
  hematite    | "Hematite"  | 7
  limonite    | "Limonite"  | 4
  malachite   | "Malachite" | 5
  azurite     | "Azurite"   | 6
}

pub type GrainTonnes = Int where 1 <= it <= 7

const most_grains = 6000
pub type Grains = Int where 0 <= it <= most_grains

// A number of grains of each ore.
pub type Mix { counts: [Grains; 4] = [0; 4] }

pub fn Mix.new(
  hematite: Grains = 0,
  limonite: Grains = 0,
  malachite: Grains = 0,
  azurite: Grains = 0,
) -> Mix {
  Mix { counts: [hematite, limonite, malachite, azurite] }
}

pub fn Mix.of(self, ore: Ore) -> Grains { @counts[Int(ore)] }

pub fn Mix.grains(self) -> Int { Ore.all.sum(ore => @of(ore)) }

pub fn Mix.tonnes(self) -> Int { Ore.all.sum(ore => @of(ore) * ore.tonnes) }

// `change` is negative to take grains away.
pub fn Mix.add(edit self, ore: Ore, change: Int) {
  require 0 <= @of(ore) + change <= most_grains
  claim every other: Ore {
    @of(other) == old @of(other) + (if other == ore { change } else { 0 })
  }

  claim @grains() == old @grains() + change
  claim @tonnes() == old @tonnes() + change * ore.tonnes

  @counts[Int(ore)] += change
}
