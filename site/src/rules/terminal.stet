// Where every grain is, from the time that a ship berths until she sails. Other modules decide when
// grains move, but can only move them through these methods.
import ./hull { SectionId, Weights }
import ./ore { Grains, Mix, Ore }
import ./ship { Author, Ballast, HoldId, Ship }
import ./limits

// Each pile has this many grains when a ship berths.
pub const stock = 6000

pub const belt_count = 3
pub type BeltId = Int where 0 <= it < belt_count

// A run of one ore to one hold. `opened_at` is how far its belt had run when the pile's gate
// opened.
pub data Route { ore: Ore, belt: BeltId, hold: HoldId, opened_at: Int, author: Author }

// Of a pour's grains, some are still waiting in the pile, some are riding the belt, and the rest
// have landed.
pub data Pour { route: Route, waiting: Grains, riding: Grains = 0, landed: Grains = 0 }

pub fn Pour.grains(self) -> Int { @waiting + @riding + @landed }

// `returns` are the pours that were turned back, whose grains are riding to their piles.
pub type Terminal {
  pub readonly piles: Mix,
  pub readonly pours: List<Pour>,
  pub readonly returns: List<Pour> = [],
  pub readonly ship: Ship,
}
  // Every grain is in a pile, on a belt or in a hold.
  claim every ore: Ore { @piles.of(ore) + @on_belts(ore) + @ship.aboard(ore) == stock }
  // What each hold expects is just what the pours have yet to bring it.
  claim every section in 0..hull.section_count {
    every ore: Ore {
      @ship.parts[section].expected.of(ore) == bound_for(@pours, section, ore)
    }
  }
  claim every method { @ship.has_same_hull(old @ship) }
  claim every method except [set_under_plan] { @ship.has_same_plan(old @ship) }
  claim every method except [pump] { @ship.has_same_ballast(old @ship) }
  claim every method except [set_pump] { @ship.has_same_pumps(old @ship) }
  claim every method except [land] { @ship.has_same_cargo(old @ship) }
  claim every method except [start_pour, set_pump] { @ship.is_as_safe_as(old @ship) }

pub spec fn Terminal.on_belts(self, ore: Ore) -> Int { riding(@pours, ore) + riding(@returns, ore) }

pub spec fn riding(pours: [Pour], ore: Ore) -> Int {
  pours.sum(pour => if pour.route.ore == ore { pour.riding } else { 0 })
}

pub spec fn open_gates(pours: [Pour], id: Int) -> Int {
  pours.count(pour => pour.route.belt == id and pour.waiting > 0)
}

spec fn bound_for(pours: [Pour], section: Int, ore: Ore) -> Int {
  pours.sum(pour => if pour.route.ore == ore and pour.route.hold == section {
    pour.waiting + pour.riding
  } else {
    0
  })
}

pub fn Terminal.new(take ship: Ship) -> Terminal {
  require ship.is_empty()

  Terminal { piles: Mix(stock, stock, stock, stock), pours: [], ship }
}

pub fn Terminal.set_under_plan(edit self, is_wanted: Bool) { @ship.set_under_plan(is_wanted) }

// How many grains of an ore are aboard, or are on their way there.
pub fn Terminal.committed(self, ore: Ore) -> Int {
  @ship.aboard(ore) + hull.sections.sum(section => @ship.parts[section].expected.of(ore))
}

// Returns false if the pile is too small, or the ship refuses.
pub fn Terminal.start_pour(edit self, route: Route, grains: Grains) -> Bool {
  claim if result {
    @pours == old @pours + [Pour { route, waiting: grains }]
  } else {
    identical(self, old self)
  }

  claim result
    == (grains <= stock - old @committed(route.ore)
      and grains <= old @ship.room_for(route.hold, route.ore)
      and (route.author is :hand or old @ship.is_secure_with_ore(route.hold, route.ore, grains)))

  claim if result and route.author is :planner { @ship.is_secure() }
  claim @ship.is_overruled_just_if_unsafe(old @ship)
  claim if route.author is :planner { @ship.is_as_safe_as(old @ship) }

  if grains > stock - @committed(route.ore) { return false }
  if not @ship.expect_ore(route.hold, route.ore, grains, route.author) { return false }
  @pours.push(Pour { route, waiting: grains })
  true
}

// Lets up to `most` of a pour's grains out of the pile, onto the belt.
pub fn Terminal.release(edit self, index: Size, most: Grains) {
  claim identical(@ship, old @ship)
  claim @pours[index].riding == old @pours[index].riding + min(most, old @pours[index].waiting)

  edit pour = @pours[index]
  grains = min(most, pour.waiting)
  pour.waiting -= grains
  pour.riding += grains
  @piles.add(pour.route.ore, -grains)
}

// Tips up to `most` of a pour's grains off the belt, into the hold, and returns how many.
pub fn Terminal.land(edit self, index: Size, most: Grains) -> Grains {
  edit pour = @pours[index]
  grains = min(most, pour.riding)
  pour.riding -= grains
  pour.landed += grains
  @ship.receive(pour.route.hold, pour.route.ore, grains)
  grains
}

// Shuts a pour's gate early. What's already on the belt still arrives.
pub fn Terminal.cut_short(edit self, index: Size) {
  edit pour = @pours[index]
  @ship.call_off(pour.route.hold, pour.route.ore, pour.waiting)
  pour.waiting = 0
}

// Calls off all that's left of a pour. What's already on the belt is to go back to its pile.
pub fn Terminal.turn_back(edit self, index: Size) {
  edit pour = @pours[index]
  @ship.call_off(pour.route.hold, pour.route.ore, pour.waiting + pour.riding)
  pour.waiting = 0
  @returns.push(pour)
  pour.riding = 0
}

// Lifts up to `most` of a return's grains off the belt, into their pile.
pub fn Terminal.put_back(edit self, index: Size, most: Grains) {
  claim identical(@ship, old @ship)

  edit pour = @returns[index]
  grains = min(most, pour.riding)
  pour.riding -= grains
  @piles.add(pour.route.ore, grains)
}

pub fn Terminal.forget_finished(edit self) {
  claim identical(@ship, old @ship)
  claim every pour in @pours { pour.waiting + pour.riding > 0 }
  claim every id in 0..belt_count { open_gates(@pours, id) == open_gates(old @pours, id) }

  @pours.retain(pour => pour.waiting + pour.riding > 0)
  @returns.retain(pour => pour.riding > 0)
}

pub fn Terminal.set_pump(edit self, section: SectionId, goal: Ballast, author: Author) -> Bool {
  claim @pours == old @pours
  claim if result {
    @ship.has_one_pump_set(old @ship, section, goal)
  } else {
    identical(self, old self)
  }

  claim @ship.is_overruled_just_if_unsafe(old @ship)
  claim if author is :planner { @ship.is_as_safe_as(old @ship) }
  claim if goal == old @ship.parts[section].ballast { result and @ship.is_as_safe_as(old @ship) }

  @ship.set_pump(section, goal, author)
}

pub fn Terminal.pump(edit self, section: SectionId) {
  claim @ship.has_one_tank_pumped(old @ship, section)

  @ship.pump(section)
}

// The ship weighs her hull, her ballast, and all the ore that's in neither a pile nor on a belt.
pub proof fn weight_is_accounted_for(terminal: Terminal) {
  spec cargo =
    Ore.all.sum(ore => (stock - terminal.piles.of(ore) - terminal.on_belts(ore)) * ore.tonnes)
  claim terminal.ship.weight() == terminal.ship.steel() + cargo + terminal.ship.ballast()

  ship.weight_adds_up(terminal.ship)
}

// This says what "once the belts have emptied" means by the pours themselves, and not by the ship's
// own forecast. Each tank may be anywhere on the way to its goal.
pub proof fn secure_is_safe_once_emptied(terminal: Terminal, weights: Weights) {
  require terminal.ship.is_secure()
  require every section, part in terminal.ship.parts {
    cargo = Ore.all.sum(
      ore => (part.cargo.of(ore) + bound_for(terminal.pours, section, ore)) * ore.tonnes
    )
    water = weights[section] - part.steel - cargo
    min(part.ballast, part.ballast_goal) <= water <= max(part.ballast, part.ballast_goal)
  }

  claim terminal.ship.limits.bear(weights)

  limits.allowed_is_safe(terminal.ship.limits, terminal.ship.outlook(), weights)
}

// No hold is given more than 2,700 grains, counting those that the pours have yet to bring.
pub proof fn no_hold_overflows(terminal: Terminal, hold: HoldId) {
  spec part = terminal.ship.parts[hold]
  claim Ore.all.sum(ore => part.cargo.of(ore) + bound_for(terminal.pours, hold, ore)) <= 2700
}
