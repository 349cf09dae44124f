// What's written above and below the picture.
import ../rules/ship
import ../rules/terminal { belt_count }
import ./session
import ./wording

pub view Heading() {
  <hgroup>
    <h1>"Load Her Level"</h1>
    <p class="vessel">
      <b>{session.harbor.call.vessel.title}</b>" · {wording.status(session.harbor)}"
    </p>
    <p class="best">"Her best: {wording.best_times(session.harbor)}"</p>
    <p class="tally">"Ships so far: {wording.tally(session.harbor.tally)}"</p>
  </hgroup>
}

pub view Gauges() {
  live strain = session.harbor.call.strain()

  <dl class="gauges">
    <Gauge name="Bending" words={wording.bending(@strain.bending)} share={@strain.bending}/>
    <Gauge
      name="Trim"
      words={wording.trim(@strain.trim)}
      share={@strain.trim}
      is_level={session.harbor.call.ship().is_level()}
    />
    <div class="weight">
      <dt>"Weight"</dt>
      <dd>{wording.tonnes(session.harbor.call.ship().weight())}</dd>
      <dd class="parts">{wording.weight_parts(session.harbor.call.ship())}</dd>
    </div>
  </dl>
}

// The level zone is drawn this far each way, as a share of the limit. At its true size the needle
// would hide it.
const zone_reach = 0.2

// Where a trim comes on a scale whose middle is stretched for the level zone.
fn stretched(share: F64) -> F64 {
  if share.abs() >= 1.0 { return share }
  level = F64(ship.level_percent) / 100.0
  within = share.clamp(-level, level)
  within / level * zone_reach + (share - within) / (1.0 - level) * (1.0 - zone_reach)
}

// The needle is in the middle when there's no strain, and the red ends begin at the limits.
fn percent_along(share: F64) -> F64 { (50.0 + share * 40.0).clamp(0.0, 100.0).round_to(1) }

// Only the gauge that's told whether she `is_level` has a level zone.
view Gauge(name: Str, words: Str, share: F64, is_level: Bool? = none) {
  live needle = if is_level is none { share } else { stretched(share) }

  <div class="gauge" class.over={share.abs() > 1.0}>
    <dt>
      {name}
      if is_level == true { <b class="level">" · level"</b> }
    </dt>
    <dd>{words}</dd>
    <dd class="scale" aria-hidden="true">
      if is_level is not none {
        <div
          class="zone"
          style.left="{percent_along(-zone_reach)}%"
          style.right="{percent_along(-zone_reach)}%"
        ></div>
      }
      <span style.left="{percent_along(@needle)}%"></span>
    </dd>
  </div>
}

view Hint() {
  <div class="hint-line">
    if session.is_open and session.harbor.call.needs_trimming() {
      <p class="hint">
        "She needs trimming. Pump her ballast until the trim needle rests in its green box."
      </p>
    } else if session.is_open and not session.has_played {
      <p class="hint">
        <span class="narrow">"Swipe along her. "</span>
        "Press a ring to connect a pile to a belt, or press a hold to pour by hand."
      </p>
    }
  </div>
}

// The hint, and a line each for the belts and the pumps.
pub view Footer() {
  <footer>
    <Hint/>
    for id in 0..belt_count {
      ore = session.harbor.call.pier.belts[id].ore
      <p class="line ore-{ore.name}">
        <b>"{wording.belt_name(id)} · {ore.label}"</b>
        " {wording.belt_line(session.harbor, id)}"
      </p>
    }
    <p class="line pumps"><b>"Pumps"</b>" {wording.pumps_line(session.harbor.call.pier)}"</p>
  </footer>
}
