// A ship, with what's aboard her and what she's been promised. Other modules can only change her
// through these methods, so the rules here hold whatever they do.
must not panic

import ./hull { SectionId, Tonnes, Weights, section_count, sections }
import ./limits { Limits, Outlook }
import ./ore { Grains, Mix, Ore }
import ./stowage { HoldPlan, Layer, Stowage }

pub const hold_capacity = 2700
pub const tank_capacity = 2400
pub const pump_tonnes_per_step = 3

// She's level within this share of her trim limit, either way.
pub const level_percent = 5

// Every section has a ballast tank, and all but the two ends have a hold.
pub type HoldId = Int where 1 <= it <= 7
pub const holds: [HoldId; _] = [1, 2, 3, 4, 5, 6, 7]

pub type Steel = Int where 0 <= it <= 10_000
pub type Ballast = Int where 0 <= it <= tank_capacity

// `expected` is the ore that's on its way here, and `ballast_goal` is where the pump will stop.
pub data Section {
  steel: Steel,
  ballast: Ballast,
  ballast_goal: Ballast,
  cargo: Mix = Mix(),
  expected: Mix = Mix(),
}

pub fn Section.room(self) -> Int { hold_capacity - @cargo.grains() - @expected.grains() }

pub fn Section.is_pumping(self) -> Bool { @ballast != @ballast_goal }

pub fn Section.weight(self) -> Int { @steel + @cargo.tonnes() + @ballast }

// Its weight once the belts have emptied and its pump has stopped.
pub fn Section.forecast(self) -> Int {
  @steel + @cargo.tonnes() + @expected.tonnes() + @ballast_goal
}

fn Section.lightest(self) -> Int { @steel + @cargo.tonnes() + min(@ballast, @ballast_goal) }

fn Section.heaviest(self) -> Int {
  @steel + @cargo.tonnes() + @expected.tonnes() + max(@ballast, @ballast_goal)
}

// What a tank holds after one step of its pump.
pub spec fn pumped(ballast: Int, goal: Int) -> Int {
  if ballast < goal {
    min(ballast + pump_tonnes_per_step, goal)
  } else {
    max(ballast - pump_tonnes_per_step, goal)
  }
}

fn Section.pump(edit self) {
  claim identical(self, Section { ..old self, ballast: @ballast })
  claim @ballast == pumped(old @ballast, @ballast_goal)
  claim old @lightest() <= @lightest() and @heaviest() <= old @heaviest()

  @ballast += (@ballast_goal - @ballast).clamp(-pump_tonnes_per_step, pump_tonnes_per_step)
}

type Sections = [Section; section_count]

fn weigh(parts: Sections, weight: fn(Section) -> Tonnes) -> Weights {
  claim every section in 0..section_count { result[section] == weight(parts[section]) }

  var weights: Weights = [0; section_count]
  for section in 0..section_count { weights[section] = weight(parts[section]) }
  weights
}

fn outlook_of(parts: Sections) -> Outlook {
  claim every section in 0..section_count {
    result.lightest[section] == parts[section].lightest()
      and result.heaviest[section] == parts[section].heaviest()
  }

  Outlook {
    lightest: weigh(parts, part => part.lightest()),
    heaviest: weigh(parts, part => part.heaviest()),
  }
}

// The planner is refused anything unsafe. A person isn't.
pub type Author = planner | hand

// She has `strayed` once a grain has landed out of its turn in her plan. That has to be remembered,
// since a hold's counts don't say in what order its ore came.
pub type Standing = under_plan | free | strayed

// `is_overruled` is whether a person has ever started something that the planner would have
// refused. `stowage` is her plan, whether or not she's under it.
pub type Ship {
  pub readonly limits: Limits,
  pub readonly parts: Sections,
  pub readonly is_overruled: Bool = false,
  pub readonly stowage: Stowage,
  pub readonly standing: Standing = :free,
}
  claim every section in 0..section_count { @parts[section].room() >= 0 }
  claim @is_overruled or @limits.allow(outlook_of(@parts))
  // Under her plan, a hold only gets what the plan gives it, in order.
  claim if @is_under_plan() { @keeps_to_plan() }
  claim if @standing != :strayed {
    every hold in 1..=7 { @stowage[hold - 1].allows(@parts[hold].cargo, Mix()) }
  }
  claim every method except [set_under_plan] { @has_same_plan(old self) }
  // Only ore that lands can make her stray, and nothing undoes that.
  claim every method except [receive] { (@standing == :strayed) == (old @standing == :strayed) }
  claim every method { identical(@stowage, old @stowage) }
  // Her hull never changes. Only a pump moves ballast, and only ore that lands adds cargo.
  claim every method { @has_same_hull(old self) }
  claim every method except [pump] { @has_same_ballast(old self) }
  claim every method except [set_pump] { @has_same_pumps(old self) }
  claim every method except [receive] { @has_same_cargo(old self) }
  // Only starting a pour or a pump can put her in danger.
  claim every method except [expect_ore, set_pump] { @is_as_safe_as(old self) }

// A ship arrives with every tank full. It's none if that's more than she can bear.
pub fn Ship.in_ballast(
  steel: [Steel; section_count],
  limits: Limits,
  take stowage: Stowage,
) -> Ship? {
  claim if result is some(ship) { not ship.is_overruled and ship.limits == limits }
  claim if result is some(ship) { ship.standing == :free and identical(ship.stowage, stowage) }
  claim if result is some(ship) {
    every section, part in ship.parts {
      part == Section { steel: steel[section], ballast: tank_capacity, ballast_goal: tank_capacity }
    }
  }

  var parts: Sections =
    [Section { steel: 0, ballast: tank_capacity, ballast_goal: tank_capacity }; section_count]
  for section in 0..section_count { parts[section].steel = steel[section] }
  if not limits.allow(outlook_of(parts)) { return none }
  Ship { limits, parts, stowage }
}

pub fn Ship.weights(self) -> Weights { weigh(@parts, part => part.weight()) }

pub fn Ship.forecast(self) -> Weights { weigh(@parts, part => part.forecast()) }

pub fn Ship.outlook(self) -> Outlook { outlook_of(@parts) }

pub fn Ship.is_secure(self) -> Bool { @limits.allow(@outlook()) }

pub fn Ship.is_level(self) -> Bool { @is_level_at(@weights()) }

pub fn Ship.is_level_at(self, weights: Weights) -> Bool {
  hull.trim(weights).abs() * 100 <= @limits.trim * level_percent
}

pub fn Ship.weight(self) -> Int { hull.total(@weights()) }
pub fn Ship.steel(self) -> Int { sections.sum(section => @parts[section].steel) }
pub fn Ship.cargo(self) -> Int { sections.sum(section => @parts[section].cargo.tonnes()) }
pub fn Ship.ballast(self) -> Int { sections.sum(section => @parts[section].ballast) }

pub fn Ship.aboard(self, ore: Ore) -> Int { sections.sum(section => @parts[section].cargo.of(ore)) }

pub fn Ship.is_empty(self) -> Bool {
  @parts.all(part => part.cargo.grains() == 0 and part.expected.grains() == 0)
}

// ## Her plan

// Whether each grain aboard landed in its turn, and her plan allows all that's on its way.
pub spec fn Ship.keeps_to_plan(self) -> Bool {
  @standing != :strayed and every hold in 1..=7 {
    @stowage[hold - 1].allows(@parts[hold].cargo, @parts[hold].expected)
  }
}

// Frees any ship from her plan, or puts her under it if she has kept to it.
pub fn Ship.set_under_plan(edit self, is_wanted: Bool) {
  claim @is_under_plan() == (is_wanted and old @keeps_to_plan())
  claim identical(self, Ship { ..old self, standing: @standing })

  if @standing is :strayed { return }
  @standing = if is_wanted and @expects_only_due_ore() { :under_plan } else { :free }
}

// Ore for an upper layer won't do, even behind the rest of the open one, since a belt may be
// stopped.
fn Ship.expects_only_due_ore(self) -> Bool {
  holds.all(hold => Ore.all.all(ore => @parts[hold].expected.of(ore) <= @due(hold, ore)))
}

// How many more grains of an ore her plan lets land in a hold, before any other does.
pub fn Ship.due(self, hold: HoldId, ore: Ore) -> Int {
  @stowage[hold - 1].due(@parts[hold].cargo, ore)
}

pub fn Ship.is_under_plan(self) -> Bool { @standing is :under_plan }

// A hold's plan, while she's under it.
pub fn Ship.plan_for(self, hold: HoldId) -> read HoldPlan? {
  if not @is_under_plan() { return none }
  @stowage[hold - 1]
}

pub fn Ship.open_layer(self, hold: HoldId) -> Layer? {
  (try @plan_for(hold)).open_layer(@parts[hold].cargo)
}

// How many grains of this ore a hold's open layer lacks: those neither aboard nor on their way.
pub fn Ship.lacking(self, hold: HoldId, ore: Ore) -> Int {
  if @is_under_plan() { @due(hold, ore) - @parts[hold].expected.of(ore) } else { 0 }
}

pub fn Ship.lacks(self, ore: Ore) -> Bool { holds.any(hold => @lacking(hold, ore) > 0) }

// The most grains of an ore that a pour may bring to a hold.
pub fn Ship.room_for(self, hold: HoldId, ore: Ore) -> Int {
  room = @parts[hold].room()
  if @is_under_plan() { min(room, @lacking(hold, ore)) } else { room }
}

// ## Ore

// Promises her some ore, and returns false if it's refused.
pub fn Ship.expect_ore(edit self, hold: HoldId, ore: Ore, grains: Grains, author: Author) -> Bool {
  claim if not result { identical(self, old self) }
  claim if result { @differs_by(old self, hold, ore, expected: grains, cargo: 0) }
  claim every kind: Ore { @aboard(kind) == old @aboard(kind) }
  claim if result and author is :planner { @is_secure() }
  claim @is_overruled_just_if_unsafe(old self)
  claim if author is :planner { @is_as_safe_as(old self) }

  // Anyone is refused what won't fit her hold or her plan. Only the planner is refused anything
  // else, and only what would overrule her if a person started it.
  spec is_harmless = old @is_secure_with_ore(hold, ore, grains)
  claim result == (grains <= old @room_for(hold, ore) and (is_harmless or author is :hand))
  claim if result { @is_secure() == is_harmless }

  if grains > @room_for(hold, ore) { return false }
  var parts = @parts
  parts[hold].expected.add(ore, grains)
  is_safe = @limits.allow(outlook_of(parts))
  if author is :planner and not is_safe { return false }
  @parts = parts
  @is_overruled = @is_overruled or not is_safe
  true
}

// Takes aboard some of the ore that was promised.
pub fn Ship.receive(edit self, hold: HoldId, ore: Ore, grains: Grains) {
  require grains <= @parts[hold].expected.of(ore)
  claim @differs_by(old self, hold, ore, expected: -grains, cargo: grains)
  claim every kind: Ore {
    @aboard(kind) == old @aboard(kind) + (if kind == ore { grains } else { 0 })
  }

  claim @weight() == old @weight() + grains * ore.tonnes

  // She strays just when a hold gets what her plan doesn't give it next.
  claim (@standing == :strayed)
    == (old @standing == :strayed or not @stowage[hold - 1].allows(@parts[hold].cargo, Mix()))

  // No grain lands on an unfinished layer of another ore, if she's ever to be under her plan.
  claim if grains > 0 and @standing != :strayed {
    every layer in @stowage[hold - 1].layers {
      beneath = (old @parts)[hold].cargo.of(layer.ore)
      layer.ore == ore or beneath == 0 or beneath == layer.grains
    }
  }

  spec before = outlook_of(@parts)
  spec weights = @weights()
  if @standing is :free and grains > @due(hold, ore) { @standing = :strayed }
  @parts[hold].expected.add(ore, -grains)
  @parts[hold].cargo.add(ore, grains)
  proof hull.total_follows(weights, weigh(@parts, part => part.weight()), hold)
  proof limits.narrower_is_allowed(@limits, before, outlook_of(@parts))
}

// Forgets some of the ore that was promised.
pub fn Ship.call_off(edit self, hold: HoldId, ore: Ore, grains: Grains) {
  require grains <= @parts[hold].expected.of(ore)
  claim @differs_by(old self, hold, ore, expected: -grains, cargo: 0)
  claim every kind: Ore { @aboard(kind) == old @aboard(kind) }

  spec before = outlook_of(@parts)
  @parts[hold].expected.add(ore, -grains)
  proof limits.narrower_is_allowed(@limits, before, outlook_of(@parts))
}

// Whether she'd be secure with this ore on its way too.
pub spec fn Ship.is_secure_with_ore(self, hold: HoldId, ore: Ore, grains: Grains) -> Bool {
  var outlook = @outlook()
  outlook.heaviest[hold] += grains * ore.tonnes
  @limits.allow(outlook)
}

// Whether one ore in one hold has changed by these amounts, and no other ore has.
pub spec fn Ship.differs_by(
  self,
  before: Ship,
  hold: HoldId,
  ore: Ore,
  expected: Int,
  cargo: Int,
) -> Bool {
  every section in 0..section_count {
    every kind: Ore {
      (now, then) = (@parts[section], before.parts[section])
      is_changed = section == hold and kind == ore
      now.expected.of(kind) == then.expected.of(kind) + (if is_changed { expected } else { 0 })
        and now.cargo.of(kind) == then.cargo.of(kind) + (if is_changed { cargo } else { 0 })
    }
  }
}

// ## Ballast

// Has a pump fill or empty its tank to `goal`, and returns false if that's refused. Once a person
// has put her in danger, the planner may still pump to get her out, but only if that adds no
// danger. It can't count on the ore that's coming, since a person may stop the belts.
pub fn Ship.set_pump(edit self, section: SectionId, goal: Ballast, author: Author) -> Bool {
  claim @has_same_ore(old self)
  claim every kind: Ore { @aboard(kind) == old @aboard(kind) }
  claim if result { @has_one_pump_set(old self, section, goal) } else { identical(self, old self) }
  claim @is_overruled_just_if_unsafe(old self)
  claim if author is :planner { @is_as_safe_as(old self) }

  spec pumping = old @outlook_with_pump(section, goal)
  claim result == (author is :hand or @limits.allow_change(old @outlook(), pumping))
  claim if old @is_secure() { result == (author is :hand or @limits.allow(pumping)) }
  claim if result { @is_secure() == @limits.allow(pumping) }

  // A pump can always be stopped, and that's never unsafe.
  claim if goal == old @parts[section].ballast { result and @is_as_safe_as(old self) }

  var parts = @parts
  parts[section].ballast_goal = goal
  proof if goal == @parts[section].ballast {
    limits.narrower_is_allowed(@limits, outlook_of(@parts), outlook_of(parts))
  }

  outlook = outlook_of(parts)
  if author is :planner and not @limits.allow_change(@outlook(), outlook) { return false }
  @parts = parts
  @is_overruled = @is_overruled or not @limits.allow(outlook)
  true
}

// Runs one section's pump for a step.
pub fn Ship.pump(edit self, section: SectionId) {
  claim @has_same_ore(old self)
  claim every kind: Ore { @aboard(kind) == old @aboard(kind) }
  claim @has_one_tank_pumped(old self, section)
  claim @weight() - old @weight() == @parts[section].ballast - old @parts[section].ballast

  spec before = outlook_of(@parts)
  @parts[section].pump()
  proof limits.narrower_is_allowed(@limits, before, outlook_of(@parts))
}

// What her outlook would be with a pump set to this goal.
pub spec fn Ship.outlook_with_pump(self, section: SectionId, goal: Ballast) -> Outlook {
  part = @parts[section]
  dry = part.steel + part.cargo.tonnes()
  var outlook = @outlook()
  outlook.lightest[section] = dry + min(part.ballast, goal)
  outlook.heaviest[section] = dry + part.expected.tonnes() + max(part.ballast, goal)
  outlook
}

pub spec fn Ship.has_one_pump_set(self, before: Ship, section: SectionId, goal: Int) -> Bool {
  every other in 0..section_count {
    @parts[other].ballast_goal
      == if other == section { goal } else { before.parts[other].ballast_goal }
  }
}

pub spec fn Ship.has_one_tank_pumped(self, before: Ship, section: SectionId) -> Bool {
  every other in 0..section_count {
    then = before.parts[other]
    @parts[other].ballast
      == if other == section { pumped(then.ballast, then.ballast_goal) } else { then.ballast }
  }
}

// ## What a change leaves alone

// Nobody has overruled her since. If she was secure she still is, and if she wasn't, she's in no
// new or greater danger.
pub spec fn Ship.is_as_safe_as(self, before: Ship) -> Bool {
  @is_overruled == before.is_overruled
    and (@is_secure() or not before.is_secure())
    and @limits.allow_change(before.outlook(), @outlook())
}

// What was just started has overruled her if it left her in danger, and not otherwise.
pub spec fn Ship.is_overruled_just_if_unsafe(self, before: Ship) -> Bool {
  @is_overruled == (before.is_overruled or not @is_secure())
}

pub spec fn Ship.has_same_hull(self, before: Ship) -> Bool {
  @limits == before.limits
    and every section in 0..section_count { @parts[section].steel == before.parts[section].steel }
}

pub spec fn Ship.has_same_plan(self, before: Ship) -> Bool {
  identical(@stowage, before.stowage) and @is_under_plan() == before.is_under_plan()
}

pub spec fn Ship.has_same_ballast(self, before: Ship) -> Bool {
  every section in 0..section_count { @parts[section].ballast == before.parts[section].ballast }
}

pub spec fn Ship.has_same_pumps(self, before: Ship) -> Bool {
  every section in 0..section_count {
    @parts[section].ballast_goal == before.parts[section].ballast_goal
  }
}

pub spec fn Ship.has_same_cargo(self, before: Ship) -> Bool {
  every section in 0..section_count { @parts[section].cargo == before.parts[section].cargo }
}

// Nothing that she weighs has changed, though pours and pumps may have been started or stopped.
pub spec fn Ship.has_same_load(self, before: Ship) -> Bool {
  @has_same_hull(before)
    and @has_same_cargo(before)
    and @has_same_ballast(before)
    and @weights() == before.weights()
}

// This counts the ore that's promised, as well as her cargo.
pub spec fn Ship.has_same_ore(self, before: Ship) -> Bool {
  every section in 0..section_count {
    (now, then) = (@parts[section], before.parts[section])
    now.cargo == then.cargo and now.expected == then.expected
  }
}

// ## What follows for every ship

// Her weight is exactly her hull, her cargo and her ballast.
pub proof fn weight_adds_up(ship: Ship) {
  claim ship.weight() == ship.steel() + ship.cargo() + ship.ballast()
  claim ship.cargo() == Ore.all.sum(ore => ship.aboard(ore) * ore.tonnes)
}

// Her plan refuses nothing that keeps to it.
pub proof fn plan_leaves_room(ship: Ship, hold: HoldId, ore: Ore, expected: Mix) {
  spec part = ship.parts[hold]
  claim if ship.is_under_plan() and ship.stowage[hold - 1].allows(part.cargo, expected) {
    expected.of(ore) - part.expected.of(ore) <= ship.lacking(hold, ore)
  }
}

// A secure ship is within her limits now, and will be once the belts have emptied, whether or not
// the pumps have done their part by then.
pub proof fn secure_is_safe(ship: Ship) {
  require ship.is_secure()

  spec unpumped = weigh(ship.parts, part => part.weight() + part.expected.tonnes())
  claim ship.limits.bear(ship.weights())
  claim ship.limits.bear(ship.forecast())
  claim ship.limits.bear(unpumped)

  limits.allowed_is_safe(ship.limits, ship.outlook(), ship.weights())
  limits.allowed_is_safe(ship.limits, ship.outlook(), ship.forecast())
  limits.allowed_is_safe(ship.limits, ship.outlook(), unpumped)
}

// Only a person can ever take her past a limit.
pub proof fn only_a_hand_harms_her(ship: Ship) {
  claim ship.is_overruled or ship.limits.bear(ship.weights())

  if not ship.is_overruled { secure_is_safe(ship) }
}
