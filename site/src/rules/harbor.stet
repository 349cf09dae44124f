// The harbor, where one ship follows another for ever.
import ./belt { Belt }
import ./call { Call }
import ./fleet { Vessel }
import ./hull { SectionId }
import ./ore { Ore }
import ./pier { Belts, Landing, steps_per_second }
import ./planner
import ./ship { Author, HoldId }
import ./terminal { BeltId }
import ./times { BestTimes }

// A ship takes this long to come in, and as long to go. She lies still for a while first, so that a
// person can see how she came out.
pub const passage_steps = 7 * steps_per_second
pub const farewell_steps = 3 * steps_per_second

// The numbers are how many steps are left.
pub type Phase = arriving(Int) | loading | casting_off(Int) | leaving(Int)

pub spec fn Phase.is_counted(self) -> Bool { self is :casting_off(_) | :leaving(_) }

// `best` only counts ships that left under their plans, full, sound and level. `is_new_best` is
// whether the last ship to leave beat an earlier time.
pub data Tally {
  sound: Int = 0,
  harmed: Int = 0,
  best: BestTimes = BestTimes(),
  is_new_best: Bool = false,
}

// `is_planning` is the planner's switch, and `is_stowage_on` is the stowage plan's.
pub type Harbor {
  pub readonly call: Call,
  pub readonly is_planning: Bool = true,
  pub readonly is_stowage_on: Bool = true,
  pub readonly phase: Phase = :loading,
  pub readonly tally: Tally = Tally {},
}
  // Only time brings another ship, or changes her load, her record or the tally.
  claim every method except [step] {
    @phase == old @phase and @tally == old @tally and @call.loads == old @call.loads
  }
  claim every method except [step] {
    @call.vessel == old @call.vessel and @call.ship().has_same_load(old @call.ship())
  }
  // She berths under her plan just if the switch is on, and only the switch changes that.
  claim if @phase is :arriving(_) { @call.ship().is_under_plan() == @is_stowage_on }
  claim if @phase is :arriving(_) {
    @call.pier.terminal.pours.is_empty() and @call.ship().keeps_to_plan()
  }
  claim @is_stowage_on or not @call.ship().is_under_plan()
  claim every method except [switch_stowage, step] { @call.pier.has_same_plan(old @call.pier) }
  // A hold never says that it lacks no more of an ore while it lacks some.
  claim every hold in 1..=7 {
    every ore: Ore {
      @call.why_dropped(hold) != :lacks_nothing(ore) or @call.ship().lacking(hold, ore) == 0
    }
  }
  claim @call.gives_true_reasons()
  // No tank is held while the planner is off, and the ballast in one that's held doesn't change.
  claim @is_planning or @call.pier.holds_nothing()
  claim every method except [step] { @call.pier.keeps_held_ballast(old @call.pier) }
  claim every method except [switch_pump, switch_planner, step] {
    @call.pier.held == old @call.pier.held
  }
  claim every method except [step] { @call.pier.loaded_by == old @call.pier.loaded_by }
  // Only a pump or a pour by hand can put her in danger.
  claim every method except [switch_pump, step] { @call.pier.is_as_safe_as(old @call.pier) }

// The first ship is already at the pier.
pub fn Harbor.new() -> Harbor {
  belts: Belts = [
    Belt { ore: :hematite, loader: belt.loader_place(2) },
    Belt { ore: :limonite, loader: belt.loader_place(4) },
    Belt { ore: :azurite, loader: belt.loader_place(6) },
  ]

  var first = Call(:marigold, belts)
  first.set_under_plan(true)
  Harbor { call: first }
}

// ## What a person can do

// Whether there's a ship at the berth who's taking ore.
pub fn Harbor.is_open(self) -> Bool { @phase is :loading and not @call.is_closing }

pub fn Harbor.connect(edit self, id: BeltId, ore: Ore) { @call.connect(id, ore) }
pub fn Harbor.switch_belt(edit self, id: BeltId) { @call.switch_belt(id) }

pub fn Harbor.request_pour(edit self, hold: HoldId) {
  if @is_open() { @call.request_pour(hold) }
}

pub fn Harbor.switch_pump(edit self, section: SectionId) {
  // A press stops a running pump and starts any other. Only a stop under the planner holds the
  // tank.
  spec was_pumping = old @call.ship().parts[section].is_pumping()
  claim if old @is_open() { @call.ship().parts[section].is_pumping() != was_pumping }
  claim every other in 0..hull.section_count {
    @call.pier.held[other]
      == if other == section and old @is_open() {
        was_pumping and @is_planning
      } else {
        old @call.pier.held[other]
      }
  }

  if @is_open() { @call.switch_pump(section, @is_planning) }
}

pub fn Harbor.switch_planner(edit self) {
  @is_planning = not @is_planning
  if not @is_planning { @call.free_tanks() }
}

// Until she casts off, she follows the switch, as long as she has kept to her plan.
pub fn Harbor.switch_stowage(edit self) {
  claim @is_stowage_on != old @is_stowage_on
  claim @call.ship().is_under_plan()
    == (@is_stowage_on and not @phase.is_counted() and old @call.ship().keeps_to_plan())
  claim @call.steps == old @call.steps
  claim @call.pier.terminal.pours == old @call.pier.terminal.pours

  @is_stowage_on = not @is_stowage_on
  @call.set_under_plan(@is_stowage_on and @phase is :arriving(_) | :loading)
}

pub fn Harbor.send_off(edit self) {
  claim if old @is_open() { @call.is_closing }
  claim @call.pier.has_same_delivery(old @call.pier)

  if @is_open() { @call.close() }
}

// ## Time

// A call often ends with every belt on the last pile, so the next starts with one for each. It
// finds them all running.
fn next_call(last: Call) -> Call {
  vessel = last.vessel.next()
  var belts = last.pier.belts
  for id in 0..belts.size {
    belts[id].ore = Ore.all[(Int(vessel) + id) % Ore.all.size]
    belts[id].is_running = true
  }

  Call(vessel, belts)
}

pub fn Harbor.step(edit self) -> List<Landing> {
  // A harbor that's left alone never takes a ship past a limit, from one ship to the next.
  claim if old @call.is_left_alone() {
    @call.is_left_alone() and @tally.harmed == old @tally.harmed
  }

  // Until the next ship takes her place, she keeps her hull, her plan and her record, and only an
  // unsafe pour by hand can put her in danger.
  spec is_same_ship = old @phase != :leaving(0)
  claim if is_same_ship { @call.ship().has_same_hull(old @call.ship()) }
  claim if is_same_ship { @call.pier.has_same_plan(old @call.pier) }
  claim if is_same_ship {
    identical(@call, old @call) or @call.loads == old @call.loads + [@call.ship().weights()]
  }

  claim if is_same_ship and not pier.poured_unsafely() { @call.pier.is_as_safe_as(old @call.pier) }
  claim if old @phase != :loading and is_same_ship { identical(@call, old @call) }

  // A ship that's closing gets what's on the running belts, and the next finds them all running.
  claim if is_same_ship and old @call.is_closing {
    @call.is_closing and @call.pier.has_same_delivery(old @call.pier)
  }

  claim if is_same_ship {
    @call.pier.has_same_belts_running(old @call.pier)
  } else {
    every id in 0..terminal.belt_count { @call.pier.belts[id].is_running }
  }

  // A held tank stays held, and keeps its ballast. The next ship comes in with none held.
  claim if is_same_ship {
    @call.pier.held == old @call.pier.held and @call.pier.keeps_held_ballast(old @call.pier)
  } else {
    @call.pier.holds_nothing()
  }

  // Each ship is counted once, as she casts off, and as sound only if she never passed a limit.
  spec casts_off = old @phase == :loading and old @call.is_over()
  spec was_borne = every load in old @call.loads { old @call.ship().limits.bear(load) }
  claim @tally.sound == old @tally.sound + (if casts_off and was_borne { 1 } else { 0 })
  claim @tally.harmed == old @tally.harmed + (if casts_off and not was_borne { 1 } else { 0 })
  claim if is_same_ship {
    @phase.is_counted() == (old @phase.is_counted() or casts_off)
  } else {
    not @phase.is_counted()
  }

  // A call is by hand until the planner starts something.
  claim if is_same_ship {
    planner.is_credited(@call.pier, old @call.pier)
  } else {
    @call.pier.loaded_by == :hand
  }

  // Only a ship that sails under her plan, full, sound and level, sets a time, and only her own, of
  // her call's kind.
  spec is_level = hull.trim(old @call.ship().weights()).abs() * 20 <= old @call.ship().limits.trim
  spec sets_time = casts_off
    and old @call.ship().is_under_plan()
    and old @call.is_filled()
    and was_borne
    and is_level
  spec seconds = old @call.steps / 60
  claim every vessel: Vessel {
    every kind: Author {
      before = old @tally.best.of(vessel, kind)
      is_hers = sets_time and vessel == @call.vessel and kind == @call.pier.loaded_by
      @tally.best.of(vessel, kind)
        == if is_hers { some(min(before else seconds, seconds)) } else { before }
    }
  }

  spec earlier = old @tally.best.of(@call.vessel, @call.pier.loaded_by)
  claim if casts_off {
    @tally.is_new_best == (sets_time and earlier is some(time) and seconds < time)
  }

  match @phase {
    :loading if not @call.is_over() => return @call.step(@is_planning)
    :loading => {
      @tally.add(@call)
      @phase = :casting_off(farewell_steps)
    }
    :casting_off(0) => @phase = :leaving(passage_steps)
    :casting_off(left) => @phase = :casting_off(left - 1)
    :leaving(0) => {
      @call = next_call(@call)
      @call.set_under_plan(@is_stowage_on)
      @phase = :arriving(passage_steps)
    }
    :leaving(left) => @phase = :leaving(left - 1)
    :arriving(0) => @phase = :loading
    :arriving(left) => @phase = :arriving(left - 1)
  }

  []
}

fn Tally.add(edit self, call: Call) {
  @is_new_best = false
  if call.condition != :sound {
    @harmed += 1
    return
  }

  @sound += 1
  if call.ship().is_under_plan() and call.is_filled() and call.ship().is_level() {
    @is_new_best = @best.add(call.vessel, call.pier.loaded_by, call.seconds())
  }
}

// Until she casts off, turning her plan off and straight on again changes nothing at all.
pub proof fn off_and_on_changes_nothing(harbor: Harbor) {
  require harbor.call.ship().is_under_plan() and not harbor.phase.is_counted()
  claim identical(switched(switched(harbor)), harbor)
}

spec fn switched(harbor: Harbor) -> Harbor {
  var after = harbor
  after.switch_stowage()
  after
}
