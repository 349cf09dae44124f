// The planner, which chooses the next pours, piles and pumping. It only ranks its choices and
// offers them best first. The ship turns down any that's unsafe.
import ./hull { SectionId, Weights }
import ./limits { Limits }
import ./ore { Grains, Ore }
import ./pier { Pier, poured_unsafely, steps_per_second }
import ./ship { Ballast, HoldId, Ship }
import ./terminal { BeltId, belt_count }

pub const steps_between_turns = 15

// It switches a belt that's idle, but gives a person time to do that first.
const switching_patience = 4 * steps_per_second

// If it can do nothing for this long, she sails as she is.
const sailing_patience = 12 * steps_per_second

// A small pour is only tried when every large one has been refused.
const small_pour = 120
const pour_sizes: [Grains; _] = [360, small_pour]

const pump_batch = 800
const most_pumps = 2

// The smaller batches are for when a whole tank would bend her too far.
const trimming_batches: [Int; _] = [ship.tank_capacity, 400, 50]

// She may keep this much to the end, to trim her with.
const trimming_ballast = 1600

// These weigh the planner's other cares against strain. It dislikes keeping a belt waiting, adding
// to an ore that a hold already has, and carrying more ballast than she needs.
const cost_per_step_waited = 0.0012
const cost_of_same_ore = 2.0
const cost_per_spare_tonne = 0.0006
const least_gain_from_pumping = 0.06

// Whether the planner started a pour or a pump.
pub spec fn started_something() -> Bool {
  (any Pier.pour(_, _, _, _, author) returned true { author is :planner })
    or any Pier.set_pump(after, section, _, author) returned true {
      author is :planner and after.terminal.ship.parts[section].is_pumping()
    }
}

// She's loaded with the planner if it has started something since, or if she already was.
pub spec fn is_credited(pier: Pier, before: Pier) -> Bool {
  pier.loaded_by == if started_something() { :planner } else { before.loaded_by }
}

// ## Its turn

// `idle_steps` is how long each belt has been idle, which runs on if her plan is turned off or on.
// `stuck_steps` is how long the planner has found nothing to do.
pub type Planner { idle_steps: [Int; belt_count] = [0; belt_count], stuck_steps: Int = 0 }

pub fn Planner.new() -> Planner { Planner {} }

pub fn Planner.take_turn(edit self, edit pier: Pier) {
  claim pier.has_same_setting(old pier) and pier.is_as_safe_as(old pier)
  claim is_credited(pier, old pier)
  claim not poured_unsafely()

  start_best_pump(edit pier)
  for id in 0..belt_count {
    invariant pier.has_same_setting(old pier) and pier.is_as_safe_as(old pier)

    @switch_if_idle(edit pier, id)
    start_best_pour(edit pier, id)
  }

  // It waits for a stopped belt, unless she has all her ore.
  is_stuck = pier.is_still() and (pier.is_filled() or pier.belts.all(carrier => carrier.is_running))
  @stuck_steps = if is_stuck { @stuck_steps + steps_between_turns } else { 0 }
}

pub fn Planner.has_given_up(self) -> Bool { @stuck_steps >= sailing_patience }

// ## Pours

// Starts the best pour that's safe on a belt, if there is one.
fn start_best_pour(edit pier: Pier, id: BeltId) {
  // No pour is started that would leave her past a limit once the belts have emptied.
  claim identical(pier, old pier) or pier.terminal.ship.is_secure()
  claim identical(pier, old pier) or pier.terminal.ship.limits.bear(pier.terminal.ship.forecast())
  claim pier.is_as_safe_as(old pier)
  claim pier.has_same_setting(old pier)
  claim is_credited(pier, old pier)
  claim before Pier.pour(_, _, _, _, author) { author is :planner }
  claim not poured_unsafely()

  if not pier.is_free(id) { return }
  for grains in pour_sizes {
    for hold in ranked_holds(pier, id, grains) {
      if pier.pour(id, hold, grains, :planner) {
        proof ship.secure_is_safe(pier.terminal.ship)
        return
      }
    }
  }
}

fn ranked_holds(pier: Pier, id: BeltId, grains: Grains) -> List<HoldId> {
  open = ship.holds.filter(hold => pier.pourable(id, hold, grains) > 0)
  cheapest_first(open.map(hold => (hold, cost_of_pour(pier, id, hold, grains))))
}

fn cost_of_pour(pier: Pier, id: BeltId, hold: HoldId, grains: Grains) -> F64 {
  (part, route) = (pier.terminal.ship.parts[hold], pier.route(id, hold, :planner))
  waiting = F64(route.opened_at - pier.belts[id].run)
  sameness = F64(part.cargo.of(route.ore) + part.expected.of(route.ore)) / F64(ship.hold_capacity)
  tonnes = pier.pourable(id, hold, grains) * route.ore.tonnes
  unease_after_pour(pier, hold, tonnes)
    + waiting * cost_per_step_waited
    + sameness * cost_of_same_ore
}

// She has to be comfortable with the ballast that she has, and also without it. The second matters
// more as the end comes near.
fn unease_after_pour(pier: Pier, hold: HoldId, tonnes: Int) -> F64 {
  loaded = pier.terminal.ship
  var wet = loaded.forecast()
  wet[hold] += tonnes
  var dry = copy wet
  for section, part in loaded.parts { dry[section] -= part.ballast_goal }
  unease(loaded.limits, wet) + unease(loaded.limits, dry) * progress(pier) * 2.0
}

// The share of the order that's aboard or on its way.
fn progress(pier: Pier) -> F64 {
  1.0 - F64(Ore.all.sum(ore => pier.wanted(ore))) / F64(max(pier.order.grains(), 1))
}

// ## Piles

// Under her plan it waits one turn longer, and then gives the next pile a wait of its own.
fn Planner.switch_if_idle(edit self, edit pier: Pier, id: BeltId) {
  claim pier.has_same_setting(old pier) and pier.is_as_safe_as(old pier)
  claim pier.loaded_by == old pier.loaded_by

  @idle_steps[id] = if is_idle(pier, id) { @idle_steps[id] + steps_between_turns } else { 0 }
  if pier.terminal.ship.is_under_plan() {
    if @idle_steps[id] > switching_patience and best_ore_to_plan(pier) is some(ore) {
      pier.connect(id, ore)
      @idle_steps[id] = 0
    }
  } else if @idle_steps[id] >= switching_patience and best_ore_freely(pier) is some(ore) {
    pier.connect(id, ore)
  }
}

// Whether a running belt has nothing to pour. Without her plan that's once its ore is finished, but
// under it, a belt can have nothing safe to pour long before then.
fn is_idle(pier: Pier, id: BeltId) -> Bool {
  if not pier.is_free(id) { return false }
  (loaded, ore) = (pier.terminal.ship, pier.belts[id].ore)
  if loaded.is_under_plan() {
    not has_safe_pour_to_plan(loaded, ore)
  } else {
    pier.wanted(ore) == 0
  }
}

// The ore that her order wants most, if it wants any.
fn best_ore_freely(pier: Pier) -> Ore? {
  most_wanted = try Ore.all.max_by(ore => pier.wanted(ore))
  if pier.wanted(most_wanted) > 0 { most_wanted } else { none }
}

// Of the ores that have a safe pour, the one that lacks most for each belt that would then be on
// it.
fn best_ore_to_plan(pier: Pier) -> Ore? {
  proved require pier.terminal.ship.is_under_plan()

  loaded = pier.terminal.ship
  Ore.all.filter(ore => has_safe_pour_to_plan(loaded, ore)).max_by(ore => {
    sharing = pier.belts.count(carrier => carrier.is_running and carrier.ore == ore)
    ship.holds.sum(hold => loaded.lacking(hold, ore)) / (sharing + 1)
  })
}

// Whether some open layer lacks this ore, and could safely have a little of it.
fn has_safe_pour_to_plan(loaded: Ship, ore: Ore) -> Bool {
  proved require loaded.is_under_plan()

  ship.holds.any(hold => {
    grains = min(small_pour, loaded.lacking(hold, ore))
    if grains == 0 { return false }
    var trial = copy loaded
    trial.expect_ore(hold, ore, grains, :planner)
  })
}

// ## Ballast

data Pumping { section: SectionId, goal: Ballast }

// Starts the pump that would do the most good, if any would.
fn start_best_pump(edit pier: Pier) {
  claim pier.terminal.pours == old pier.terminal.pours
  claim Pier.pour never called
  claim is_credited(pier, old pier)
  claim pier.is_as_safe_as(old pier)
  claim pier.has_same_setting(old pier)

  if pier.terminal.ship.parts.count(part => part.is_pumping()) >= most_pumps { return }
  choices = if pier.terminal.ship.is_under_plan() and pier.is_filled() {
    ranked_trimming(pier.terminal.ship)
  } else {
    ranked_pumping(pier.terminal.ship, ballast_allowance(pier))
  }

  for choice in choices {
    if pier.set_pump(choice.section, choice.goal, :planner) { return }
  }
}

// She sheds ballast as cargo takes its place, and should be nearly dry a little before the last
// pour.
fn ballast_allowance(pier: Pier) -> Int {
  full = F64(ship.tank_capacity * hull.section_count)
  (full * (1.0 - progress(pier) * 1.2)).to_int_clamped(low: trimming_ballast)
}

fn ranked_pumping(loaded: Ship, allowance: Int) -> List<Pumping> {
  worthwhile = cost_of_pumping(loaded, allowance, 0, 0) - least_gain_from_pumping
  var choices = List<(Pumping, F64)>()
  for section, part in loaded.parts {
    if part.is_pumping() { continue }
    for batch in [-pump_batch, pump_batch] {
      goal = (part.ballast + batch).clamp(0, ship.tank_capacity)
      cost = cost_of_pumping(loaded, allowance, section, goal - part.ballast)
      if cost < worthwhile { choices.push((Pumping { section, goal }, cost)) }
    }
  }

  cheapest_first(choices)
}

fn cost_of_pumping(loaded: Ship, allowance: Int, section: SectionId, change: Int) -> F64 {
  var weights = loaded.forecast()
  weights[section] += change
  spare = max(loaded.parts.sum(part => part.ballast_goal) + change - allowance, 0)
  unease(loaded.limits, weights) + F64(spare) * cost_per_spare_tonne
}

// Each choice brings her nearer to level, so trimming comes to an end. The best is the one that
// brings her nearest for the least pumping.
fn ranked_trimming(loaded: Ship) -> List<Pumping> {
  if loaded.is_level_at(loaded.forecast()) { return [] }
  trim = hull.trim(loaded.forecast())
  var choices = List<(Pumping, F64)>()
  for section, part in loaded.parts {
    arm = section - hull.midship
    if part.is_pumping() or arm == 0 { continue }
    for batch in trimming_batches {
      goal = (part.ballast - (trim / arm).clamp(-batch, batch)).clamp(0, ship.tank_capacity)
      change = goal - part.ballast
      cost = F64((trim + change * arm).abs()) + F64(change.abs()) * 0.5
      if change != 0 { choices.push((Pumping { section, goal }, cost)) }
    }
  }

  cheapest_first(choices)
}

// ## Ranking

// How uncomfortable a load is. It climbs steeply near a limit, so that it then outweighs all else.
fn unease(borne: Limits, weights: Weights) -> F64 {
  var total = 0.0
  for gauge in limits.gauges {
    square = borne.share(gauge, gauge.reading(weights)).powi(2)

    // Eight gauges measure bending, so the one for trim has to count for more.
    emphasis = if gauge is :trim { 1.0 } else { 0.25 }
    total += square * emphasis + square.powi(4) * 3.0
  }

  total
}

fn cheapest_first<T: Copy>(choices: [(T, F64)]) -> List<T> {
  choices.sorted_by(((_, cost)) => cost).map(((choice, _)) => choice)
}
