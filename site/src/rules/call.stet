// One ship's call at the pier, during which the planner and a person share the machinery.
import ./fleet { Vessel }
import ./hull { SectionId, Weights }
import ./ore { Ore }
import ./pier { Belts, Landing, Pier, poured_unsafely, steps_per_second }
import ./planner { Planner }
import ./presses { Obstacle, Presses }
import ./ship { HoldId, Ship }
import ./strain { Condition, Strain }
import ./terminal { BeltId, belt_count }

// `loads` is what she weighed when she berthed and after each step since. Only the claims keep it.
pub type Call {
  pub readonly vessel: Vessel,
  pub readonly pier: Pier,
  pub readonly presses: Presses = Presses(),
  pub readonly peak: Strain = Strain {},
  pub readonly condition: Condition = :sound,
  pub readonly steps: Int = 0,
  pub readonly is_closing: Bool = false,
  pub readonly loads: ProofOnly<List<Weights>>,
  planner: Planner = Planner(),
}
  // She's called sound exactly when she has always been within her limits.
  claim (@condition == :sound) == every load in @loads { @ship().limits.bear(load) }
  claim @loads.last() == @ship().weights()
  // Nothing but a person's overruling can harm her.
  claim @condition == :sound or @ship().is_overruled
  // The peaks that are reported agree with her condition.
  claim @peak.bending >= 0.0 and @peak.trim >= 0.0
  claim @condition.is_wrecked or @condition == @peak.condition()
  // Her hull never changes, and only time moves any ore or water, or does any damage.
  claim every method {
    @vessel == old @vessel and @ship().has_same_hull(old @ship())
  }
  claim every method except [step, advance] {
    @ship().has_same_load(old @ship()) and @loads == old @loads and @condition == old @condition
  }
  // Her order is her own, and so is her plan.
  claim @pier.order == @vessel.order
  claim identical(@ship().stowage, @vessel.stowage())
  claim every method except [set_under_plan] { @pier.has_same_plan(old @pier) }
  // The presses are reviewed as soon as she's back under her plan.
  claim not (@ship().is_under_plan() and @presses.were_reviewed_freely)
  // Once she's closing, nobody can start anything or stop a belt.
  claim every pub method except [connect, free_tanks, set_under_plan, close, step] {
    if old @is_closing { identical(self, old self) }
  }
  // From then on she gets just what was on the running belts, and nothing from a stopped one.
  claim if @is_closing { @presses.waiting.is_empty() and @pier.is_clearing() }
  claim every pub method {
    if old @is_closing { @is_closing and @pier.has_same_delivery(old @pier) }
  }
  // Whatever cuts a pour short takes back what its hold was saying.
  claim every pub method {
    if old @gives_true_reasons() { @gives_true_reasons() }
  }
  // Only a person starts or stops a belt.
  claim every method except [switch_belt] { @pier.has_same_belts_running(old @pier) }
  // Only a person holds or frees a tank.
  claim every method except [switch_pump, free_tanks] { @pier.held == old @pier.held }
  // Only the planner takes the call out of a person's hands.
  claim every method except [step] { @pier.loaded_by == old @pier.loaded_by }
  // Only a pump or a pour by hand can put her in danger.
  claim every method except [switch_pump, step] { @pier.is_as_safe_as(old @pier) }

pub fn Call.new(vessel: Vessel, belts: Belts) -> Call {
  claim result.is_left_alone() and result.loads == [result.ship().weights()]
  claim result.pier.terminal.pours.is_empty() and result.ship().keeps_to_plan()
  claim result.gives_true_reasons()

  berthed = Pier(vessel.ship(), vessel.order, belts)
  proof ship.only_a_hand_harms_her(berthed.terminal.ship)
  Call { vessel, pier: berthed, loads: proof_only([berthed.terminal.ship.weights()]) }
}

pub fn Call.ship(self) -> read Ship { @pier.terminal.ship }

pub fn Call.strain(self) -> Strain {
  claim identical(result, Strain.of(@ship().limits, @ship().weights()))

  Strain.of(@ship().limits, @ship().weights())
}

pub fn Call.is_filled(self) -> Bool { @pier.is_filled() }

pub fn Call.needs_trimming(self) -> Bool {
  @ship().is_under_plan() and @is_filled() and not @ship().is_level()
}

pub fn Call.seconds(self) -> Int { @steps / steps_per_second }

pub fn Call.is_over(self) -> Bool { @is_closing and @pier.is_still() }

// How many of a person's pours into a hold are yet to finish.
pub fn Call.hand_pours(self, hold: HoldId) -> Int {
  started =
    @pier.terminal.pours.count(pour => pour.route.hold == hold and pour.route.author is :hand)
  started + @presses.count(hold)
}

// What a hold says of its last press.
pub fn Call.why_dropped(self, hold: HoldId) -> Obstacle? { @presses.why_dropped(hold, @ship()) }

// Whether some open layer lacks this ore, while none lacks the belt's own.
pub fn Call.suggests(self, id: BeltId, ore: Ore) -> Bool {
  not @is_closing and @ship().lacks(ore) and not @ship().lacks(@pier.belts[id].ore)
}

// Whether nobody has overruled her limits, or is waiting to.
pub spec fn Call.is_left_alone(self) -> Bool {
  @presses.waiting.is_empty() and not @pier.is_overruled()
}

pub spec fn Call.gives_true_reasons(self) -> Bool { @presses.have_true_reasons(@ship()) }

// ## What a person can do

// She can only be put under her plan if she has kept to it.
pub fn Call.set_under_plan(edit self, is_wanted: Bool) {
  claim @ship().is_under_plan() == (is_wanted and old @ship().keeps_to_plan())

  // Whatever is under way carries on.
  claim identical(self, Call { ..old self, pier: @pier, presses: @presses })
  claim if not is_wanted { @presses.waiting == old @presses.waiting }
  claim @pier.terminal.pours == old @pier.terminal.pours and @pier.belts == old @pier.belts
  claim @ship().parts == old @ship().parts
    and @ship().keeps_to_plan() == old @ship().keeps_to_plan()

  @pier.set_under_plan(is_wanted)
  @presses.follow_plan_switch(@pier, @steps)
}

pub fn Call.connect(edit self, id: BeltId, ore: Ore) {
  claim if old @pier.terminal.pours.is_empty() { identical(@pier.terminal, old @pier.terminal) }

  @pier.connect(id, ore)
  @presses.review(@pier, @steps)
}

pub fn Call.switch_belt(edit self, id: BeltId) {
  if not @is_closing { @pier.set_running(id, not @pier.belts[id].is_running) }
}

pub fn Call.request_pour(edit self, hold: HoldId) {
  if not @is_closing { @presses.add(hold, @pier, @steps) }
}

// Stops a tank's pump if it's running, which holds the tank if the planner is on. Otherwise it
// empties the tank if that's mostly full, or else fills it.
pub fn Call.switch_pump(edit self, section: SectionId, is_planning: Bool) {
  claim @ship().is_overruled_just_if_unsafe(old @ship())
  claim if old @ship().parts[section].is_pumping() { @pier.is_as_safe_as(old @pier) }

  if @is_closing { return }
  part = @ship().parts[section]
  goal = if part.is_pumping() {
    part.ballast
  } else if part.ballast * 2 > ship.tank_capacity {
    0
  } else {
    ship.tank_capacity
  }

  _ = @pier.set_pump(section, goal, :hand)
  if part.is_pumping() and is_planning { @pier.hold_tank(section) }
}

pub fn Call.free_tanks(edit self) {
  claim @pier.holds_nothing()
  claim identical(self, Call { ..old self, pier: @pier })
  claim identical(@pier.terminal, old @pier.terminal) and @pier.belts == old @pier.belts

  @pier.free_tanks()
}

// Calls off every press, shuts the gates and stops the pumps. She can't leave until the running
// belts have run empty into her, and the stopped ones have taken their ore back.
pub fn Call.close(edit self) {
  claim @is_closing and @presses.waiting.is_empty()
  claim not planner.started_something()
  claim @pier.has_same_delivery(old @pier)
  claim every section in 0..hull.section_count { not @ship().parts[section].is_pumping() }

  @is_closing = true
  @presses = Presses()
  for id in 0..belt_count { @pier.shut_gate(id) }
  prove every id in 0..belt_count { terminal.open_gates(@pier.terminal.pours, id) == 0 }
  prove every pour in @pier.terminal.pours { pour.waiting == 0 }
  prove @pier.is_as_safe_as(old @pier)
  @pier.turn_back_stopped()
  prove @pier.is_clearing() and @pier.is_as_safe_as(old @pier)
  @pier.stop_pumps()
}

// ## Time

pub fn Call.step(edit self, is_planning: Bool) -> List<Landing> {
  // Left to itself, the planner never puts her in danger.
  claim if old @presses.waiting.is_empty() { @pier.is_as_safe_as(old @pier) }
  claim if old @presses.waiting.is_empty() { @presses.waiting.is_empty() }

  // Nor does a pour by hand, if it's one that the planner could have started.
  claim if poured_unsafely() { @pier.is_overruled() } else { @pier.is_as_safe_as(old @pier) }

  // Each step is surveyed, and she's left as bad as it found her or as she already was.
  claim @loads == old @loads + [@ship().weights()]
  claim @condition == (old @condition).after(@strain().condition())

  // Ballast only moves as its pump takes it. Closing stops the pumps, which hides where they were
  // going, but not how fast.
  claim every section in 0..hull.section_count {
    (now, then) = (@ship().parts[section], old @ship().parts[section])
    (now.ballast - then.ballast).abs() <= ship.pump_tonnes_per_step
      and (@is_closing or now.ballast == ship.pumped(then.ballast, now.ballast_goal))
  }

  // A wreck is closed at once.
  claim if @condition.is_wrecked and not old @condition.is_wrecked { @is_closing }

  // With the planner off, a ship that's under her plan only casts off by herself full and level.
  spec is_ready = old @is_filled() and (old @ship().is_level() or not old @ship().is_under_plan())
  spec may_close = old @is_closing or is_planning or is_ready
  claim if @is_closing { may_close or @condition.is_wrecked }

  claim @pier.keeps_held_ballast(old @pier)
  claim planner.is_credited(@pier, old @pier)
  claim if not is_planning { @pier.loaded_by == old @pier.loaded_by }
  claim if old @is_closing { Planner.take_turn never called }

  @presses.serve(edit @pier, @steps)
  if @steps % planner.steps_between_turns == 0 and not @is_closing {
    // A planner that's turned on again starts afresh, since a person may have changed anything.
    if is_planning { @planner.take_turn(edit @pier) } else { @planner = Planner() }
    prove if not poured_unsafely() { @pier.is_as_safe_as(old @pier) }
    prove @is_closing == old @is_closing and @pier.order == old @pier.order
    prove @ship().has_same_load(old @ship()) and @pier.has_same_plan(old @pier)
    prove every ore: Ore { @ship().aboard(ore) == old @ship().aboard(ore) }
    prove @is_filled() == old @is_filled() and @ship().is_level() == old @ship().is_level()
    prove if @is_done() { may_close }
    if @is_done() { @close() }
  }

  prove if @is_closing { may_close }
  prove if not poured_unsafely() { @pier.is_as_safe_as(old @pier) }
  landings = @advance()
  @presses.finish_review(@pier.terminal.ship)
  landings
}

fn Call.is_done(self) -> Bool {
  is_ready = @is_filled() and not @needs_trimming()
  @pier.is_still() and (is_ready or @planner.has_given_up())
}

// Runs the machinery for a step, and surveys her. Damage is never undone, and a wreck takes no more
// ore than is already on the running belts.
fn Call.advance(edit self) -> List<Landing> {
  claim not planner.started_something()
  claim if old @is_closing { @is_closing and @pier.has_same_delivery(old @pier) }
  claim if @condition.is_wrecked and not old @condition.is_wrecked { @is_closing }
  claim @condition.is_wrecked or @is_closing == old @is_closing
  claim @loads == old @loads + [@ship().weights()]
  claim @condition == (old @condition).after(@strain().condition())
  claim if old @presses.waiting.is_empty() { @presses.waiting.is_empty() }
  claim every section in 0..hull.section_count {
    (now, then) = (@ship().parts[section], old @ship().parts[section])
    now.ballast == ship.pumped(then.ballast, then.ballast_goal)
      and (@is_closing or now.ballast_goal == then.ballast_goal)
  }

  @steps += 1
  landings = @pier.step()
  loaded = @pier.terminal.ship
  proof ship.only_a_hand_harms_her(loaded)
  @loads = proof_only(@loads + [loaded.weights()])
  @peak = @peak.peak(Strain.of(loaded.limits, loaded.weights()))
  if @condition.is_wrecked { return landings }
  @condition = @peak.condition()
  if @condition.is_wrecked { @close() }
  landings
}

// By the time that she casts off, she has all that she was getting, and the piles have the rest.
pub proof fn belts_are_clear_when_over(call: Call, ore: Ore) {
  require call.is_over()
  claim call.ship().aboard(ore) == call.pier.delivery(ore)
  claim call.pier.terminal.piles.of(ore) == terminal.stock - call.ship().aboard(ore)
}
