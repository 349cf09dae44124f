// The buttons and labels that lie over the picture.
import icons { Icon }
import shading { Vec2, vec2 }
import ../rules/hull { SectionId }
import ../rules/ore { Ore }
import ../rules/ship { HoldId }
import ../rules/terminal { BeltId, belt_count }
import ../scene/loaders
import ../scene/stage
import ./session
import ./wording { belt_name, tank_name, tonnes }

pub view Controls() {
  // A window that can't show the whole stage opens on the ship, as does a phone that's turned.
  task show_ship {
    loop {
      Window.scroll_into_view("ship")
      await Window.wait_for(["resize"])
    }
  }

  <Spot center={stage.ship_area.center()} size={stage.ship_area.size}><div id="ship"></div></Spot>
  for ore in Ore.all { <PileLabel ore={ore}/> }
  for id in 0..belt_count {
    for ore in Ore.all { <Ring ore={ore} id={id}/> }
    <BeltButton id={id}/>
    <LoaderLetter id={id}/>
  }
  if session.is_open {
    for hold in ship.holds { <HoldButton hold={hold}/> }
    for section in hull.sections { <TankButton section={section}/> }
  }
  if session.harbor.phase is :loading | :casting_off(_) { <ChartLabels/> }
}

// Puts its children over a part of the world. Its sides run `across` and `down`.
view Spot(
  center: Vec2,
  size: Vec2,
  across: Vec2 = vec2(1, 0),
  down: Vec2 = vec2(0, 1),
  children: view(),
) {
  live corner = (center - size / 2 - stage.top_left) / stage.size * 100
  live extent = size / stage.size * 100

  <div
    class="spot"
    style.left="{@corner.x.round_to(2)}%"
    style.top="{@corner.y.round_to(2)}%"
    style.width="{@extent.x.round_to(2)}%"
    style.height="{@extent.y.round_to(2)}%"
    style.transform="matrix({across.x.round_to(3)}, {across.y.round_to(3)}, {down.x.round_to(3)}, {down.y.round_to(3)}, 0, 0)"
  >
    children()
  </div>
}

view PileLabel(ore: Ore) {
  live wanted = session.harbor.call.pier.undrawn(ore) * ore.tonnes

  <Spot center={vec2(stage.pile_x(ore), stage.deck_y - 18.4)} size={vec2(44, 3)}>
    <p class="pile" class.done={@wanted == 0}>
      <b>{ore.label}</b>
      if @wanted > 0 { " {tonnes(@wanted)} to go" } else { " done" }
    </p>
  </Spot>
}

view Ring(ore: Ore, id: BeltId) {
  live name = "Connect {ore.label} to belt {belt_name(id)}"
  live is_marked = session.harbor.call.suggests(id, ore)

  <Spot center={stage.ring_at(ore, id)} size={vec2(9, 5)}>
    <button
      class="plain ring ore-{ore.name}"
      class.marked={@is_marked}
      aria-label={@name}
      aria-description={
        if @is_marked { "A hold lacks this ore, and none lacks the belt's" } else { none }
      }
      data-tip={@name}
      aria-pressed={session.harbor.call.pier.belts[id].ore == ore}
      on.click={session.connect(id, ore)}
    ></button>
  </Spot>
}

view BeltButton(id: BeltId) {
  live is_running = session.harbor.call.pier.belts[id].is_running
  live name = "{if @is_running { "Stop" } else { "Start" }} belt {belt_name(id)}"

  <Spot center={vec2(stage.yard_end_x + 7.4, stage.yard_y(id))} size={vec2(9.6, 4.4)}>
    <button
      class="plain lever"
      class.stopped={not @is_running}
      aria-label={@name}
      data-tip={@name}
      disabled={session.harbor.call.is_closing}
      on.click={session.switch_belt(id)}
    >
      {belt_name(id)}
      <Icon name={if @is_running { icons.pause } else { icons.play }}/>
    </button>
  </Spot>
}

view LoaderLetter(id: BeltId) {
  live carriage = loaders.carriage_at(id, session.harbor.call.pier.belts[id])

  <Spot center={@carriage - vec2(1.2, 0.5)} size={vec2(4, 4)}>
    <p class="letter" aria-hidden="true">{belt_name(id)}</p>
  </Spot>
}

// Puts its children over a part of the ship, which settles, tips and bends with her.
view Aboard(center: Vec2, size: Vec2, children: view()) {
  <Spot
    center={session.pose.to_world(center)}
    size={size}
    across={session.pose.direction_at(center, vec2(1, 0))}
    down={session.pose.direction_at(center, vec2(0, 1))}
  >
    children()
  </Spot>
}

view HoldButton(hold: HoldId) {
  live pending = session.harbor.call.hand_pours(hold)
  live loaded = session.harbor.call.ship()

  // The margin leaves room for the swell to rock her.
  <Aboard center={stage.hold_area(hold).center()} size={stage.hold_size + vec2(0.6, 0.6)}>
    <button
      class="plain hold"
      aria-label={wording.hold_name(@loaded, hold)}
      aria-description={wording.hold_layers(@loaded, hold)}
      data-tip="Pour here by hand, safe or not"
      data-tip-keys="{hold}"
      on.click={session.request_pour(hold)}
    >
      "{hold}"
      if @loaded.open_layer(hold) is some(layer) {
        <span class="lack ore-{layer.ore.name}">
          <b>{layer.ore.label}</b>" lacks {wording.tonnes_lacking(@loaded, hold, layer.ore)}"
        </span>
      } else if @loaded.is_under_plan() {
        <span class="lack">"Full"</span>
      }
      if @pending > 0 { <span class="pending">"+{@pending}"</span> }
    </button>
    <div class="dropped" role="status" aria-label="Hold {hold}">
      if session.harbor.call.why_dropped(hold) is some(reason) {
        <p>{wording.why_dropped(reason)}</p>
      }
    </div>
  </Aboard>
}

view TankButton(section: SectionId) {
  live part = session.harbor.call.ship().parts[section]
  live is_held = session.harbor.call.pier.held[section]
  live area = stage.tank_area(section)

  <Aboard center={@area.center() + vec2(0, 0.6)} size={@area.size + vec2(0.6, 2)}>
    <button
      class="plain tank"
      aria-label="Pump {tank_name(section)}{if @is_held { ", which is held" } else { "" }}"
      data-tip={
        if @is_held {
          "Free this held tank, and start its pump"
        } else {
          "Start or stop this ballast pump"
        }
      }
      on.click={session.switch_pump(section)}
    >
      if @is_held { <span class="held"><Icon name={icons.lock}/>"Held"</span> }
      if @part.is_pumping() {
        <Icon
          name={
            if @part.ballast_goal > @part.ballast { icons.chevrons_up } else { icons.chevrons_down }
          }
        />
      }
    </button>
  </Aboard>
}

view ChartLabels() {
  <Spot center={vec2(-120.5, stage.load_chart_y - 2.4)} size={vec2(22, 6)}>
    <p class="legend end">"Weight, against the line of buoyancy"</p>
  </Spot>
  <Spot center={vec2(-120.5, stage.bending_chart_y)} size={vec2(22, 6)}>
    <p class="legend end">"Bending, and what it may come to"</p>
  </Spot>
  for (words, offset) in [("Hog limit", F32(-1)), ("Sag limit", F32(1))] key words {
    <Spot
      center={vec2(120.5, stage.bending_chart_y + offset * stage.limit_height)}
      size={vec2(22, 3)}
    >
      <p class="legend limit">{words}</p>
    </Spot>
  }
}
