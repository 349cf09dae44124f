// The machinery that loads one ship. It carries out pours and pumping, but doesn't choose them.
import ./belt { Belt, grains_per_step }
import ./hull { SectionId }
import ./ore { Grains, Mix, Ore }
import ./ship { Author, Ballast, HoldId, Ship }
import ./terminal { BeltId, Pour, Route, Terminal, belt_count }

pub const steps_per_second = 60

pub type Belts = [Belt; belt_count]

// `order` is the cargo that the ship came for. `held` says which tanks a person is keeping from the
// planner. She's `loaded_by` hand until the planner starts a pour or a pump.
pub type Pier {
  pub readonly terminal: Terminal,
  pub readonly belts: Belts,
  pub readonly order: Mix,
  pub readonly held: [Bool; hull.section_count] = [false; hull.section_count],
  pub readonly loaded_by: Author = :hand,
}
  claim every method { @terminal.ship.has_same_hull(old @terminal.ship) }
  claim every method except [set_under_plan] { @has_same_plan(old self) }
  claim every method except [step] { @terminal.ship.has_same_ballast(old @terminal.ship) }
  claim every method except [set_pump, stop_pumps] {
    @terminal.ship.has_same_pumps(old @terminal.ship)
  }
  claim every method except [step, move_ore] { @terminal.ship.has_same_cargo(old @terminal.ship) }
  claim every method except [pour, set_pump] { @is_as_safe_as(old self) }
  claim every method except [set_running] { @has_same_belts_running(old self) }
  claim every method except [pour, set_running] { @keeps_clearing(old self) }
  // A held tank's pump is never running.
  claim every section in 0..hull.section_count {
    not (@held[section] and @terminal.ship.parts[section].is_pumping())
  }
  claim every method except [set_pump, hold_tank, free_tanks] { @held == old @held }
  claim every method except [pour, set_pump] { @loaded_by == old @loaded_by }
  // A belt takes ore from one gate at a time.
  claim every id in 0..belt_count { terminal.open_gates(@terminal.pours, id) <= 1 }

// Some grains that have just left a belt, and are now in a hold.
pub data Landing { route: Route, grains: Grains }

pub fn Pier.new(take ship: Ship, order: Mix, belts: Belts) -> Pier {
  Pier { terminal: Terminal(ship), belts, order }
}

pub fn Pier.set_under_plan(edit self, is_wanted: Bool) { @terminal.set_under_plan(is_wanted) }

// How many more grains of an ore the order needs, beyond those that are on their way.
pub fn Pier.wanted(self, ore: Ore) -> Int { @order.of(ore) - @terminal.committed(ore) }

// How many grains of an ore the order needs that are still in their pile.
pub fn Pier.undrawn(self, ore: Ore) -> Int {
  @order.of(ore) - (terminal.stock - @terminal.piles.of(ore))
}

pub fn Pier.is_filled(self) -> Bool {
  Ore.all.all(ore => @terminal.ship.aboard(ore) == @order.of(ore))
}

// The pour that will reach a belt's loader first.
pub fn Pier.first_pour(self, id: BeltId) -> Pour? {
  @terminal.pours.first_where(pour => pour.route.belt == id)
}

// The pour that still has ore to put on a belt. There's at most one.
pub fn Pier.open_pour(self, id: BeltId) -> Pour? {
  @terminal.pours.first_where(pour => pour.route.belt == id and pour.waiting > 0)
}

pub fn Pier.is_free(self, id: BeltId) -> Bool { @belts[id].is_running and @open_pour(id) is none }

// Whether a belt is taking ore back to the piles.
pub fn Pier.is_returning(self, id: BeltId) -> Bool {
  @terminal.returns.any(pour => pour.route.belt == id)
}

pub fn Pier.is_still(self) -> Bool {
  @terminal.pours.is_empty()
    and @terminal.returns.is_empty()
    and not @terminal.ship.parts.any(part => part.is_pumping())
}

// How many grains a belt could take to a hold, if it's asked for `most`.
pub fn Pier.pourable(self, id: BeltId, hold: HoldId, most: Grains) -> Grains {
  ore = @belts[id].ore
  min(most, min(@wanted(ore), @terminal.ship.room_for(hold, ore)))
}

// The route that a belt's next pour would take to a hold, at the earliest time that it could.
pub fn Pier.route(self, id: BeltId, hold: HoldId, author: Author) -> Route {
  ahead = @terminal.pours.last_where(pour => pour.route.belt == id)
  opened_at = @belts[id].earliest_opening(hold, ahead)
  Route { ore: @belts[id].ore, belt: id, hold, opened_at, author }
}

// Starts a pour of up to `most` grains, and returns false if it can't.
pub fn Pier.pour(edit self, id: BeltId, hold: HoldId, most: Grains, author: Author) -> Bool {
  // A free belt takes as much as is asked for, ordered and has room, unless the planner is refused.
  spec ore = old @belts[id].ore
  spec poured = min(most, min(old @wanted(ore), old @terminal.ship.room_for(hold, ore)))
  claim result
    == (old @is_free(id)
      and poured > 0
      and (author is :hand or old @terminal.ship.is_secure_with_ore(hold, ore, poured)))
  claim if result {
    @terminal.pours
      == old @terminal.pours + [Pour { route: old @route(id, hold, author), waiting: poured }]
  }

  claim if not result { identical(self, old self) }
  claim if result and author is :planner { @terminal.ship.is_secure() }
  claim @loaded_by == if result and author is :planner { :planner } else { old @loaded_by }
  claim @terminal.ship.is_overruled_just_if_unsafe(old @terminal.ship)
  claim if author is :planner { @is_as_safe_as(old self) }

  grains = @pourable(id, hold, most)
  is_started =
    @is_free(id) and grains > 0 and @terminal.start_pour(@route(id, hold, author), grains)
  if is_started and author is :planner { @loaded_by = :planner }
  is_started
}

// The planner can't start a held tank's pump. A person can, which frees the tank.
pub fn Pier.set_pump(edit self, section: SectionId, goal: Ballast, author: Author) -> Bool {
  claim @terminal.pours == old @terminal.pours
  claim if result {
    @terminal.ship.has_one_pump_set(old @terminal.ship, section, goal)
  } else {
    identical(self, old self)
  }

  claim @terminal.ship.is_overruled_just_if_unsafe(old @terminal.ship)
  claim if author is :planner { @is_as_safe_as(old self) }
  claim if goal == old @terminal.ship.parts[section].ballast { result and @is_as_safe_as(old self) }
  claim if author is :planner { @held == old @held }

  spec is_planned = author is :planner and goal != old @terminal.ship.parts[section].ballast
  claim @loaded_by == if result and is_planned { :planner } else { old @loaded_by }

  is_start = goal != @terminal.ship.parts[section].ballast
  if is_start and author is :planner and @held[section] { return false }
  if not @terminal.set_pump(section, goal, author) { return false }
  if is_start { @held[section] = false }
  if is_start and author is :planner { @loaded_by = :planner }
  true
}

// A stop is nobody's doing, so it holds no tank, and a call by hand stays so. The ship is asked as
// the planner would ask, since that can never overrule her, and she refuses nobody a stop.
pub fn Pier.stop_pumps(edit self) {
  claim every section in 0..hull.section_count { not @terminal.ship.parts[section].is_pumping() }
  claim @terminal.pours == old @terminal.pours

  for section in hull.sections {
    _ = @terminal.set_pump(section, @terminal.ship.parts[section].ballast, :planner)
  }
}

pub fn Pier.hold_tank(edit self, section: SectionId) {
  require not @terminal.ship.parts[section].is_pumping()

  @held[section] = true
}

pub fn Pier.free_tanks(edit self) { @held = [false; hull.section_count] }

// Whether a pour was started by hand that left her in danger. Each pour is judged as it starts,
// since the next one may shut a gate and so make her secure again.
pub spec fn poured_unsafely() -> Bool {
  any Pier.pour(after, _, _, _, author) returned true {
    author is :hand and not after.terminal.ship.is_secure()
  }
}

pub spec fn Pier.is_overruled(self) -> Bool { @terminal.ship.is_overruled }

pub spec fn Pier.is_as_safe_as(self, before: Pier) -> Bool {
  @terminal.ship.is_as_safe_as(before.terminal.ship)
}

pub spec fn Pier.has_same_plan(self, before: Pier) -> Bool {
  @terminal.ship.has_same_plan(before.terminal.ship)
}

pub spec fn Pier.has_same_belts_running(self, before: Pier) -> Bool {
  every id in 0..belt_count { @belts[id].is_running == before.belts[id].is_running }
}

// Pours and pumps may have been started, and gates shut. But nothing has moved, and what only a
// person may change is as they left it.
pub spec fn Pier.has_same_setting(self, before: Pier) -> Bool {
  @terminal.ship.has_same_load(before.terminal.ship)
    and @has_same_plan(before)
    and @has_same_belts_running(before)
    and @held == before.held
    and @order == before.order
}

// The grains of an ore that are aboard, or are riding a running belt toward her.
pub spec fn Pier.delivery(self, ore: Ore) -> Int {
  @terminal.ship.aboard(ore) + @terminal.pours.sum(pour => {
    if pour.route.ore == ore and @belts[pour.route.belt].is_running { pour.riding } else { 0 }
  })
}

// Every gate is shut, and nothing on a stopped belt is bound for her.
pub spec fn Pier.is_clearing(self) -> Bool {
  every pour in @terminal.pours { pour.waiting == 0 and @belts[pour.route.belt].is_running }
}

pub spec fn Pier.has_same_delivery(self, before: Pier) -> Bool {
  every ore: Ore { @delivery(ore) == before.delivery(ore) }
}

pub spec fn Pier.keeps_clearing(self, before: Pier) -> Bool {
  if before.is_clearing() { @is_clearing() and @has_same_delivery(before) }
}

pub spec fn Pier.holds_nothing(self) -> Bool {
  every section in 0..hull.section_count { not @held[section] }
}

// Each tank that was held has just the ballast that it had.
pub spec fn Pier.keeps_held_ballast(self, before: Pier) -> Bool {
  every section in 0..hull.section_count {
    if before.held[section] {
      @terminal.ship.parts[section].ballast == before.terminal.ship.parts[section].ballast
    }
  }
}

// Stops any more ore from falling on a belt.
pub fn Pier.shut_gate(edit self, id: BeltId) {
  claim @has_same_delivery(old self)
  claim if old @terminal.pours.is_empty() { identical(self, old self) }
  claim every other in 0..belt_count {
    terminal.open_gates(@terminal.pours, other)
      == if other == id { 0 } else { terminal.open_gates(old @terminal.pours, other) }
  }

  index = @terminal.pours.find_where(pour => pour.route.belt == id and pour.waiting > 0) else return
  @terminal.cut_short(index)
  @terminal.forget_finished()
}

pub fn Pier.connect(edit self, id: BeltId, ore: Ore) {
  if @belts[id].ore != ore { @shut_gate(id) }
  @belts[id].ore = ore
}

// A belt that's stopped keeps its ore where it lies.
pub fn Pier.set_running(edit self, id: BeltId, is_running: Bool) {
  claim identical(@terminal, old @terminal)
  claim @belts[id].is_running == is_running

  @belts[id].is_running = is_running
}

// Has each stopped belt take all its ore back. It backs up to do so, and still counts as stopped.
pub fn Pier.turn_back_stopped(edit self) {
  spec were_shut = every pour in old @terminal.pours { pour.waiting == 0 }
  claim if were_shut { @is_clearing() }
  claim @has_same_delivery(old self)

  for index in 0..@terminal.pours.size {
    invariant @terminal.pours.size == old @terminal.pours.size and @has_same_delivery(old self)
    invariant not were_shut or every at, pour in @terminal.pours {
      pour.waiting == 0 and (at >= index or pour.riding == 0 or @belts[pour.route.belt].is_running)
    }

    if not @belts[@terminal.pours[index].route.belt].is_running { @terminal.turn_back(index) }
  }

  prove @is_as_safe_as(old self)
  @terminal.forget_finished()
}

pub fn Pier.step(edit self) -> List<Landing> {
  // Each pump runs for just one step.
  claim every section in 0..hull.section_count {
    then = old @terminal.ship.parts[section]
    @terminal.ship.parts[section].ballast == ship.pumped(then.ballast, then.ballast_goal)
  }

  for id in 0..belt_count {
    if @belts[id].is_running {
      @belts[id].advance(@first_pour(id)?.route.hold)
    } else if @is_returning(id) {
      @belts[id].back_up()
    }
  }

  for section in hull.sections {
    if @terminal.ship.parts[section].is_pumping() { @terminal.pump(section) }
  }

  @return_ore()
  @move_ore()
}

fn Pier.return_ore(edit self) {
  for index in 0..@terminal.returns.size {
    pour = @terminal.returns[index]
    if @belts[pour.route.belt].has_brought_back(pour) { @terminal.put_back(index, grains_per_step) }
  }
}

fn Pier.move_ore(edit self) -> List<Landing> {
  var landings = List<Landing>()
  for index in 0..@terminal.pours.size {
    route = @terminal.pours[index].route
    carrier = @belts[route.belt]
    if not carrier.is_running { continue }
    if carrier.has_opened(route) { @terminal.release(index, grains_per_step) }
    if carrier.has_arrived(route) {
      landings.push(Landing { route, grains: @terminal.land(index, grains_per_step) })
    }
  }

  @terminal.forget_finished()
  landings
}
