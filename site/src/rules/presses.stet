// What becomes of a press on a hold. It waits until a belt serves it, unless her plan leaves no
// belt that could. Then it's dropped, and its hold says why for a while.
import ./hull
import ./ore { Ore }
import ./pier { Pier, poured_unsafely, steps_per_second }
import ./planner
import ./ship { HoldId, Ship }
import ./terminal { BeltId, belt_count }

pub const hand_pour_grains = 540

// A layer may finish just after a press was dropped, and a person still needs time to read why.
const reading_steps = 3 * steps_per_second

// Why her plan lets no belt pour into a hold, however long a person waits for one.
pub type Obstacle = no_belt(Ore) | lacks_nothing(Ore) | finished

data DroppedPress { reason: Obstacle, step: Int }

// `waiting` has the hold of each press that waits, oldest first. `dropped` has each hold's last
// press, if that was dropped and the reason is still worth telling. `were_reviewed_freely` is
// whether the last review was made without her plan.
pub type Presses {
  pub readonly waiting: List<HoldId> = [],
  dropped: [DroppedPress?; hull.section_count] = [none; hull.section_count],
  pub readonly were_reviewed_freely: Bool = false,
}
  // Nothing but a person makes a press.
  claim every method except [add] {
    if old @waiting.is_empty() { @waiting.is_empty() }
  }

pub fn Presses.new() -> Presses { Presses {} }

// ## Waiting

// Without her plan, a press is ignored if those that are waiting would already fill its hold.
pub fn Presses.add(edit self, hold: HoldId, pier: Pier, step: Int) {
  loaded = pier.terminal.ship
  asked = @count(hold) * hand_pour_grains
  if loaded.is_under_plan() or asked < loaded.parts[hold].room() { @waiting.push(hold) }
  @dropped[hold] = none
  @review(pier, step)
}

pub fn Presses.count(self, hold: HoldId) -> Int { @waiting.count(other => other == hold) }

// ## Being served

// Without her plan, the oldest press takes the first belt that has any ore to give.
fn Presses.serve_freely(edit self, edit pier: Pier) {
  claim pier.has_same_setting(old pier) and pier.loaded_by == old pier.loaded_by
  claim not planner.started_something()
  claim if poured_unsafely() { pier.is_overruled() } else { pier.is_as_safe_as(old pier) }

  for id in 0..belt_count {
    hold = @waiting.first() else return
    has_ore = pier.open_pour(id) is not none or pier.wanted(pier.belts[id].ore) > 0
    if can_take(pier, id) and has_ore {
      take_belt(edit pier, id, hold)
      _ = @waiting.remove(0)
    }
  }
}

// Under her plan each press needs a belt on its own ore, so one that waits holds up no other.
fn Presses.serve_to_plan(edit self, edit pier: Pier) {
  claim pier.has_same_setting(old pier) and pier.loaded_by == old pier.loaded_by
  claim not planner.started_something()
  claim if poured_unsafely() { pier.is_overruled() } else { pier.is_as_safe_as(old pier) }

  for hold in replace(edit @waiting, []) {
    if belt_for(pier, hold) is some(id) {
      take_belt(edit pier, id, hold)
    } else {
      @waiting.push(hold)
    }
  }
}

fn belt_for(pier: Pier, hold: HoldId) -> BeltId? {
  for id, carrier in pier.belts {
    if can_take(pier, id) and pier.terminal.ship.lacking(hold, carrier.ore) > 0 { return id }
  }

  none
}

// A press takes a running belt away from the planner, but waits behind another pour by hand.
fn can_take(pier: Pier, id: BeltId) -> Bool {
  pier.belts[id].is_running and pier.open_pour(id)?.route.author != :hand
}

// Nothing checks this pour against her limits.
fn take_belt(edit pier: Pier, id: BeltId, hold: HoldId) {
  pier.shut_gate(id)
  _ = pier.pour(id, hold, hand_pour_grains, :hand)
}

// ## Being dropped

fn Presses.drop_blocked(edit self, pier: Pier, step: Int) {
  claim pier.terminal.ship.is_under_plan() or @waiting == old @waiting

  for hold in ship.holds {
    if @waiting.has(hold) and obstacle(pier, hold) is some(reason) {
      @waiting.retain(other => other != hold)
      @dropped[hold] = DroppedPress { reason, step }
    }
  }
}

// Without her plan there's none, so no press is dropped.
fn obstacle(pier: Pier, hold: HoldId) -> Obstacle? {
  loaded = pier.terminal.ship
  if not loaded.is_under_plan() { return none }
  layer = loaded.open_layer(hold) else return :finished
  if loaded.lacking(hold, layer.ore) == 0 { return :lacks_nothing(layer.ore) }
  if pier.belts.any(carrier => carrier.ore == layer.ore) { none } else { :no_belt(layer.ore) }
}

// ## Saying why

// A hold says nothing while her plan is off, but keeps its reason in case that's soon on again.
pub fn Presses.why_dropped(self, hold: HoldId, loaded: Ship) -> Obstacle? {
  if loaded.is_under_plan() { @dropped[hold]?.reason } else { none }
}

// A reason lasts as long as its obstacle. Unless that was the want of a belt, it also lasts until
// there has been time to read it.
fn Presses.forget_old_reasons(edit self, pier: Pier, step: Int) {
  claim identical(self, Presses { ..old self, dropped: @dropped })

  for hold in ship.holds {
    press = @dropped[hold] else continue
    is_unread = press.reason is not :no_belt(_) and step - press.step < reading_steps
    if obstacle(pier, hold) != press.reason and not is_unread { @dropped[hold] = none }
  }
}

// A hold lacks its ore again if a pour is cut short. It then stops saying that it lacks no more,
// whether or not there has been time to read that.
fn Presses.forget_false_reasons(edit self, loaded: Ship) {
  claim identical(self, Presses { ..old self, dropped: @dropped })
  claim if loaded.is_under_plan() { @have_true_reasons(loaded) }
  claim every hold in 0..hull.section_count {
    then = old @dropped[hold]
    identical(@dropped[hold], then)
      or (1 <= hold <= 7
        and then?.reason is some(:lacks_nothing(ore))
        and loaded.lacking(hold, ore) > 0)
  }

  for hold in ship.holds {
    if @dropped[hold]?.reason is some(:lacks_nothing(ore)) and loaded.lacking(hold, ore) > 0 {
      @dropped[hold] = none
    }
  }
}

// Whether no hold says that it lacks no more of an ore while it lacks some, or would if she were
// put back under her plan with no review.
pub spec fn Presses.have_true_reasons(self, loaded: Ship) -> Bool {
  @were_reviewed_freely or every hold in 1..=7 {
    every ore: Ore {
      @dropped[hold]?.reason != :lacks_nothing(ore)
        or loaded.due(hold, ore) <= loaded.parts[hold].expected.of(ore)
    }
  }
}

// ## When each rule is applied

// Brings the presses up to date, after a person has pressed a hold or a ring.
pub fn Presses.review(edit self, pier: Pier, step: Int) {
  @drop_blocked(pier, step)
  @forget_old_reasons(pier, step)
  @finish_review(pier.terminal.ship)
}

// Each step serves the presses, and reviews those that are left, before the planner has its turn.
pub fn Presses.serve(edit self, edit pier: Pier, step: Int) {
  claim if old @waiting.is_empty() { identical(pier, old pier) }
  claim @were_reviewed_freely == old @were_reviewed_freely
  claim pier.is_overruled() or not old pier.is_overruled()
  claim pier.has_same_setting(old pier) and pier.loaded_by == old pier.loaded_by
  claim not planner.started_something()
  claim if poured_unsafely() { pier.is_overruled() } else { pier.is_as_safe_as(old pier) }

  if not @waiting.is_empty() {
    if pier.terminal.ship.is_under_plan() {
      @serve_to_plan(edit pier)
    } else {
      @serve_freely(edit pier)
    }

    @drop_blocked(pier, step)
  }

  @forget_old_reasons(pier, step)
}

// A step leaves this part of its review to the end, since the planner may at once make up a pour
// that a press has cut short.
pub fn Presses.finish_review(edit self, loaded: Ship) {
  claim @have_true_reasons(loaded) and @were_reviewed_freely != loaded.is_under_plan()

  @forget_false_reasons(loaded)
  @were_reviewed_freely = not loaded.is_under_plan()
}

// Turning her plan off and straight on again has to change nothing, but a review could. It would
// drop a press whose grains the planner has just taken, which the next step may yet serve. So her
// plan's switch only leads to a review if the last one was made without her plan.
pub fn Presses.follow_plan_switch(edit self, pier: Pier, step: Int) {
  if @were_reviewed_freely { @review(pier, step) }
}
