// What the page calls things, and how it tells what's going on.
import ../rules/call { Call }
import ../rules/harbor { Harbor, Tally }
import ../rules/hull { SectionId }
import ../rules/ore { Ore }
import ../rules/pier { Pier }
import ../rules/presses { Obstacle }
import ../rules/ship { Author, HoldId, Ship }
import ../rules/terminal { BeltId }

pub fn belt_name(id: BeltId) -> Str { ["A", "B", "C"][id] }

pub fn tank_name(section: SectionId) -> Text {
  match section {
    0 => "the stern tank"
    8 => "the bow tank"
    else => "tank {section}"
  }
}

pub fn tonnes(weight: Int) -> Text { "{weight.with_commas()} t" }

pub fn clock(seconds: Int) -> Text { "{seconds / 60}:{(seconds % 60).zero_pad(2)}" }

// It's rounded up, so that a ship that's past a limit never reads 100%.
fn percent(share: F64) -> Text {
  // 2.2 * 100.0 is a hair over 220, so the comparison is made between shares.
  nearest = (share.abs() * 100.0).round()
  whole = if share.abs() > nearest / 100.0 { nearest + 1.0 } else { nearest }
  "{whole.to_fixed(0)}%"
}

pub fn bending(share: F64) -> Text { "{percent(share)} {if share > 0.0 { "sag" } else { "hog" }}" }

pub fn trim(share: F64) -> Text {
  if share == 0.0 { return "Level" }
  "{percent(share)} {if share > 0.0 { "bow" } else { "stern" }} down"
}

pub fn weight_parts(loaded: Ship) -> Text {
  "{loaded.steel().with_commas()} hull + {loaded.cargo().with_commas()} cargo + {loaded.ballast().with_commas()} ballast"
}

// What the ship is doing.
pub fn status(harbor: Harbor) -> Text {
  call = harbor.call
  if call.condition is :broken { return "Her back is broken" }
  if call.condition is :tipped { return "She has tipped too far" }
  match harbor.phase {
    :arriving(_) => "Coming in"
    :loading if call.is_closing => "Running the belts empty"
    :loading if call.needs_trimming() => "Needs trimming at {clock(call.seconds())}"
    :loading =>
      "{call.ship().cargo() * 100 / call.pier.order.tonnes()}% loaded in {clock(call.seconds())}"
    :casting_off(_) | :leaving(_) => "Sailing"
  }
}

pub fn stowage_note(harbor: Harbor) -> Text {
  if harbor.call.ship().is_under_plan() { return "" }
  if harbor.is_stowage_on { "From the next berthing" } else { "Free loading sets no time" }
}

table kind_name(kind: Author) -> Str {
  :hand    => "by hand"
  :planner => "with the planner"
}

// How the call came out, once she has cast off.
pub fn verdict(harbor: Harbor) -> Text {
  call = harbor.call
  (name, cargo) = (call.vessel.title, tonnes(call.ship().cargo()))
  peaks =
    "Her bending reached {percent(call.peak.bending)}, and her trim {percent(call.peak.trim)}."
  match call.condition {
    :broken => "{name} broke her back at the pier. {peaks}"
    :tipped => "{name} tipped too far, and went down. {peaks}"
    :strained => "{name} sails damaged, with {cargo}. {peaks}"
    :sound if call.is_filled() => {
      best = if harbor.tally.is_new_best {
        ", her best {kind_name(call.pier.loaded_by)}"
      } else {
        ""
      }

      state = if call.ship().is_level() { "full, sound and level" } else { "full and sound" }
      "{name} sails {state} after {clock(call.seconds())}{best}.{why_no_time(call)} {peaks}"
    }
    :sound => "{name} sails sound, with {cargo} of the {tonnes(call.pier.order.tonnes())} she came for.{why_no_time(call)}"
  }
}

// All that a sound ship was missing, as a sentence to follow another.
fn why_no_time(call: Call) -> Text {
  var missing = List<Text>()
  if not call.ship().is_under_plan() { missing.push("under her plan") }
  if not call.is_filled() { missing.push("full") }
  if not call.ship().is_level() { missing.push("level") }
  last = missing.pop() else return ""
  others = if missing.is_empty() { "" } else { "isn't {missing.join(", isn't ")} and " }
  " She {others}isn't {last}, so she sets no time."
}

pub fn tally(ships: Tally) -> Text { "{ships.sound} sound, {ships.harmed} harmed" }

// The times of the ship that's at the pier, or coming in.
pub fn best_times(harbor: Harbor) -> Text {
  [Author.hand, :planner]
    .map(kind => {
      time = harbor.tally.best.of(harbor.call.vessel, kind).map(clock) else "–"
      "{time} {kind_name(kind)}"
    })
    .join(", ")
}

pub fn tonnes_lacking(loaded: Ship, hold: HoldId, ore: Ore) -> Text {
  tonnes(loaded.lacking(hold, ore) * ore.tonnes)
}

// What a screen reader calls a hold's button.
pub fn hold_name(loaded: Ship, hold: HoldId) -> Text {
  name = "Pour into hold {hold}"
  if not loaded.is_under_plan() { return name }
  layer = loaded.open_layer(hold) else return "{name}, which is full"
  "{name}, which lacks {tonnes_lacking(loaded, hold, layer.ore)} of {layer.ore.name}"
}

// A hold's planned layers, and how far each has got.
pub fn hold_layers(loaded: Ship, hold: HoldId) -> Text? {
  layers = (try loaded.plan_for(hold)).layers.map(layer => {
    (ore, landed) = (layer.ore, loaded.parts[hold].cargo.of(layer.ore))
    "{ore.name} {(landed * ore.tonnes).with_commas()} of {tonnes(layer.grains * ore.tonnes)}"
  })

  "From the bottom: {layers.join(", ")}"
}

pub fn why_dropped(reason: Obstacle) -> Text {
  match reason {
    :no_belt(ore) => "Needs a belt on {ore.name}"
    :lacks_nothing(ore) => "Lacks no more {ore.name}"
    :finished => "Has all its layers"
  }
}

// What a belt is doing, or why it's idle.
pub fn belt_line(harbor: Harbor, id: BeltId) -> Text {
  (call, carrier) = (harbor.call, harbor.call.pier.belts[id])
  if call.pier.is_returning(id) { return "Taking its ore back" }
  if not carrier.is_running { return "Stopped" }
  if call.pier.open_pour(id) is some(pour) {
    weight = pour.grains() * pour.route.ore.tonnes
    by = if pour.route.author is :hand { ", by hand" } else { "" }
    return "{tonnes(weight)} to hold {pour.route.hold}{by}"
  }

  if harbor.phase is not :loading or call.is_closing { return "Gate shut" }
  if call.pier.wanted(carrier.ore) == 0 { return done_line(call) }
  if call.ship().is_under_plan() and not call.ship().lacks(carrier.ore) {
    has_choice = Ore.all.any(ore => call.suggests(id, ore))
    return if has_choice { "Connect a marked ring" } else { "Waiting for a layer to land" }
  }

  if not harbor.is_planning { return "Press a hold to pour" }
  if call.ship().is_secure() {
    "Waiting for a safe pour"
  } else {
    "Waiting: she could pass a limit"
  }
}

fn done_line(call: Call) -> Text {
  if Ore.all.any(ore => call.pier.wanted(ore) > 0) { "Done. Connect another pile" } else { "Done" }
}

pub fn pumps_line(pier: Pier) -> Text {
  var jobs = List<Text>()
  held = hull.sections.filter(section => pier.held[section]).map(tank_name)
  if not held.is_empty() { jobs.push("holding {held.join(" and ")}") }
  for section, part in pier.terminal.ship.parts {
    verb = if part.ballast_goal > part.ballast { "filling" } else { "draining" }
    if part.is_pumping() { jobs.push("{verb} {tank_name(section)}") }
  }

  if jobs.is_empty() { "idle" } else { jobs.join(", ") }
}
