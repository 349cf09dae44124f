// The figures and plans that are written above and below the picture.
import ../rules/terminal { belt_count }
import ./session
import ./wording

pub view Heading() {
  <hgroup>
    <h1>"Load Her Level"</h1>
    <p class="vessel">
      <b>{session.harbor.call.vessel.title}</b>" · {wording.status(session.harbor)}"
    </p>
    <p class="best">"Her best: {wording.best_times(session.harbor)}"</p>
    <p class="tally">"Ships so far: {wording.tally(session.harbor.tally)}"</p>
  </hgroup>
}

pub view Gauges() {
  live strain = session.harbor.call.strain()

  <dl class="gauges">
    <Gauge name="Bending" words={wording.bending(@strain.bending)} share={@strain.bending}/>
    <Gauge name="Trim" words={wording.trim(@strain.trim)} share={@strain.trim}/>
    <div class="weight">
      <dt>"Weight"</dt>
      <dd>{wording.tonnes(session.harbor.call.ship().weight())}</dd>
      <dd class="parts">{wording.weight_parts(session.harbor.call.ship())}</dd>
    </div>
  </dl>
}

// The needle is in the middle when there's no strain, and the red ends begin at the limits.
view Gauge(name: Str, words: Str, share: F64) {
  <div class="gauge" class.over={share.abs() > 1.0}>
    <dt>{name}</dt>
    <dd>{words}</dd>
    <dd class="scale" aria-hidden="true">
      <span style.left="{(50.0 + share * 40.0).clamp(0.0, 100.0).round_to(1)}%"></span>
    </dd>
  </div>
}

pub view Plans() {
  <footer>
    for id in 0..belt_count {
      ore = session.harbor.call.pier.belts[id].ore
      <p class="plan ore-{ore.name}">
        <b>"{wording.belt_name(id)} · {ore.label}"</b>
        " {wording.belt_plan(session.harbor, id)}"
      </p>
    }
    <p class="plan pumps"><b>"Pumps"</b>" {wording.pump_plan(session.harbor.call.pier)}"</p>
  </footer>
}
