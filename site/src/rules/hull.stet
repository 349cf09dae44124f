// The hull as a beam that floats. It's cut into nine sections of equal length, from the stern to
// the bow, and has upright sides. Everything here is in whole numbers, so nothing is rounded.
must not panic

pub const section_count = 9
pub const midship = 4

pub type SectionId = Int where 0 <= it < section_count
pub const sections: [SectionId; section_count] = [0, 1, 2, 3, 4, 5, 6, 7, 8]

// Bulkhead n stands between sections n - 1 and n. The first and the last are the ends of the ship.
pub type Bulkhead = Int where 0 <= it <= section_count

pub type Tonnes = Int where 0 <= it <= 300_000
pub type Weights = [Tonnes; section_count]

// The ends are a third as broad as the rest, so the water holds them up less.
pub fn breadth(section: SectionId) -> Int {
  if section == 0 or section == section_count - 1 { 1 } else { 3 }
}

// These are the sums over the sections of breadth, and of breadth times the square of the distance
// from midship.
pub const waterplane = 23
pub const waterplane_inertia = 116

// Buoyancy is counted in this many parts to a tonne, which makes it a whole number.
pub const parts_per_tonne = waterplane * waterplane_inertia

// Bending is counted in this many parts to a tonne that hangs one section away.
pub const parts_per_moment = 2 * parts_per_tonne

pub fn total(weights: Weights) -> Int { sections.sum(section => weights[section]) }

// How hard the weights tip the ship, in tonnes times sections. It's positive if the bow is down.
pub fn trim(weights: Weights) -> Int {
  sections.sum(section => weights[section] * (section - midship))
}

// How hard the water pushes a section up, once the ship has sunk and tipped until she's at rest.
pub fn buoyancy(weights: Weights, section: SectionId) -> Int {
  sinking = total(weights) * waterplane_inertia
  tipping = trim(weights) * waterplane * (section - midship)
  breadth(section) * (sinking + tipping)
}

// The distance in half sections from a bulkhead back to the middle of a section that's aft of it.
fn lever(bulkhead: Bulkhead, section: SectionId) -> Int { max(2 * (bulkhead - section) - 1, 0) }

// The moment that bends the hull at a bulkhead, in parts. It's positive if she sags in the middle,
// and negative if she hogs.
pub fn bending(weights: Weights, bulkhead: Bulkhead) -> Int {
  claim never panics

  sections.sum(
    section => (buoyancy(weights, section) - weights[section] * parts_per_tonne)
      * lever(bulkhead, section)
  )
}

// What one more tonne in a section adds to the bending at a bulkhead.
pub fn bending_per_tonne(bulkhead: Bulkhead, loaded: SectionId) -> Int {
  lifting = sections.sum(section => {
    tipping = (loaded - midship) * waterplane * (section - midship)
    breadth(section) * (waterplane_inertia + tipping) * lever(bulkhead, section)
  })

  lifting - parts_per_tonne * lever(bulkhead, loaded)
}

// A change in one section's weight changes the total by just as much.
pub proof fn total_follows(from: Weights, to: Weights, section: SectionId) {
  require every other in 0..section_count { other == section or to[other] == from[other] }
  claim total(to) - total(from) == to[section] - from[section]
}

// Each tonne bends the hull by the same amount, whatever else is aboard.
pub proof fn bending_adds_up(weights: Weights, bulkhead: Bulkhead) {
  claim bending(weights, bulkhead)
    == sections.sum(section => weights[section] * bending_per_tonne(bulkhead, section))
}

// The water carries exactly the ship's weight, and leaves no moment over to turn her.
pub proof fn floats_at_rest(weights: Weights) {
  claim sections.sum(section => buoyancy(weights, section)) == total(weights) * parts_per_tonne
  claim bending(weights, section_count) == 0
}
