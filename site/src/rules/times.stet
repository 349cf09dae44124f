// Each ship's two best times: one by hand, and one with the planner.
import ./fleet { Vessel }
import ./ship { Author }

// Times are whole seconds, as they're shown, so that two that read the same are a tie.
pub type BestTimes { seconds: Map<(Vessel, Author), Int> = Map() }

pub fn BestTimes.new() -> BestTimes { BestTimes {} }

pub fn BestTimes.of(self, vessel: Vessel, kind: Author) -> Int? { @seconds.get((vessel, kind)) }

// Keeps a time if it's the best of its kind, and returns whether it beat an earlier one.
pub fn BestTimes.add(edit self, vessel: Vessel, kind: Author, seconds: Int) -> Bool {
  best = @of(vessel, kind) else seconds
  @seconds[(vessel, kind)] = min(best, seconds)
  seconds < best
}
