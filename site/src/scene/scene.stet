// The picture of the harbor. It follows the rules, and never changes them.
import browser
import graphics { Frame, RenderPass }
import shading { Camera2d, transparent }
import ../rules/harbor { Harbor }
import ../rules/ore { Ore }
import ../rules/pier { Landing, Pier, steps_per_second }
import ../rules/terminal
import ./bloom
import ./chart
import ./conveyors
import ./drawn_ship { DrawnShip }
import ./effects
import ./floodlights
import ./grains
import ./gulls
import ./light { Light }
import ./loaders
import ./motes { Motes }
import ./pieces { Piece }
import ./piles { Pile }
import ./pose
import ./sea
import ./trestle

const restocking_per_step: F32 = 13

// `stocks` trails the grains in each pile, so that the piles grow back gradually between ships.
pub type Scene {
  steps: Int = 0,
  steelwork: List<Piece>,
  stocks: [F32; 4],
  pub readonly drawn_ship: DrawnShip,
  motes: Motes = Motes(),
}

pub fn Scene.new(harbor: Harbor) -> Scene {
  Scene {
    steelwork: trestle.build() + conveyors.build(),
    stocks: [F32(terminal.stock); 4],
    drawn_ship: DrawnShip(harbor),
  }
}

fn Scene.time(self) -> F32 { F32(@steps) / steps_per_second }

pub fn Scene.step(edit self, harbor: Harbor, landings: [Landing]) {
  @steps += 1
  if @drawn_ship.vessel != harbor.call.vessel { @drawn_ship = DrawnShip(harbor) }
  @drawn_ship.step(harbor, landings)
  effects.add_all(edit @motes, @drawn_ship, harbor, landings)
  @motes.step()
  for ore in Ore.all {
    grains = F32(harbor.call.pier.terminal.piles.of(ore))
    @stocks[Int(ore)] = min(@stocks[Int(ore)] + restocking_per_step, grains)
  }
}

pub fn Scene.draw(self, harbor: Harbor, canvas: HTMLCanvasElement, camera: Camera2d) {
  var frame = Frame.new(canvas)
  light = Light.at(@time(), camera.size.y / F32(frame.height))
  picture = frame.render_to_texture(frame.width, frame.height, transparent, (edit pass) => {
    pass.camera = camera
    pass.fill(pixel => sea.backdrop(pixel.position_2d(), light))
    @draw_pier(edit pass, harbor.call.pier, light)
    @drawn_ship.draw(edit pass, harbor.call.pier, light)
    @motes.draw(edit pass, light)
    pass.fill_with_alpha(:alpha, pixel => sea.veil(pixel.position_2d(), light))
    chart.draw(edit pass, harbor.call.ship(), @drawn_ship.presence(), light)
  })

  bloom.show(frame, picture)
}

fn Scene.draw_pier(self, edit pass: RenderPass, pier: Pier, light: Light) {
  piles.draw(edit pass, Ore.all.map(ore => Pile.of(ore, @stocks[Int(ore)])), light)
  floodlights.draw(edit pass, trestle.cones(), light)
  pieces.draw(edit pass, @steelwork, light)

  grains.draw(edit pass, conveyors.riding_grains(pier), pose.ashore, light)

  var machinery = List<Piece>()
  trestle.add_lamps(edit machinery, light)
  conveyors.add_moving_parts(edit machinery, pier)
  loaders.add_all(edit machinery, pier)
  gulls.add_flock(edit machinery, light)
  pieces.draw(edit pass, machinery, light)
}
