// A belt, and the loader that travels along its far end. Distances on a belt are counted in the
// steps that it takes to cover them.
import ./ore { Grains, Ore }
import ./ship { HoldId }
import ./terminal { Pour, Route }

pub const grains_per_step = 2

// Ore drops down a chute from its pile, rides through the yard, slides round the turn, and rides
// out along the pier.
pub const chute_steps = 16
pub const turn_steps = 60
pub fn yard_steps(ore: Ore) -> Int { 80 + 96 * Int(ore) }
pub fn pier_steps(hold: HoldId) -> Int { 32 + 48 * hold }

pub fn journey(ore: Ore, hold: HoldId) -> Int {
  chute_steps + yard_steps(ore) + turn_steps + pier_steps(hold)
}

// A loader is slower than its belt, so ore that's timed to meet it can never overtake it.
pub const loader_steps_per_hold = 64
const settling_steps = 12

// `ore` is the pile that it's connected to. `run` is how many steps it has moved forward, and
// `loader` is how many steps its loader stands from the stern.
pub data Belt { ore: Ore, loader: Int, is_running: Bool = true, run: Int = 0 }

pub fn loader_place(hold: HoldId) -> Int { hold * loader_steps_per_hold }

// `next_hold` is where the ore at the front of the belt is going.
pub fn Belt.advance(edit self, next_hold: HoldId?) {
  @run += 1
  if next_hold is some(hold) { @loader += (loader_place(hold) - @loader).clamp(-1, 1) }
}

pub fn Belt.back_up(edit self) { @run -= 1 }

pub fn Belt.has_opened(self, route: Route) -> Bool { @run > route.opened_at }

pub fn Belt.has_arrived(self, route: Route) -> Bool { @run > arrival(route) }

// Whether it has backed up so far that the last of a pour's grains are at their pile's gate again.
pub fn Belt.has_brought_back(self, pour: Pour) -> Bool {
  (@run - pour.route.opened_at) * grains_per_step < pour.landed + pour.riding
}

fn arrival(route: Route) -> Int { route.opened_at + journey(route.ore, route.hold) }

// The earliest that the gate can open for a pour, if the loader is to finish the one `ahead` and
// then reach this hold in time.
pub fn Belt.earliest_opening(self, hold: HoldId, ahead: Pour?) -> Int {
  (free_at, from) = if ahead is some(pour) {
    (arrival(pour.route) + pour.grains().ceil_div(grains_per_step), loader_place(pour.route.hold))
  } else {
    (@run, @loader)
  }

  ready_at = free_at + (loader_place(hold) - from).abs() + settling_steps
  max(@run, ready_at - journey(@ore, hold))
}
