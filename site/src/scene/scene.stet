// The picture of the harbor. It follows the rules, and never changes them.
import browser
import graphics { Frame, RenderPass }
import shading { Camera2d, black }
import ../rules/call { steps_per_second }
import ./light { Light }
import ./sea

pub type Scene { steps: Int = 0 }

pub fn Scene.new() -> Scene { Scene {} }

fn Scene.time(self) -> F32 { F32(@steps) / steps_per_second }

pub fn Scene.step(edit self) { @steps += 1 }

pub fn Scene.draw(self, canvas: HTMLCanvasElement, camera: Camera2d) {
  frame = Frame.new(canvas)
  light = Light.at(@time(), camera.size.y / F32(frame.height))
  frame.render_to_screen(black, (edit pass) => {
    pass.camera = camera
    pass.fill(pixel => sea.backdrop(pixel.position_2d(), light))
    pass.fill_with_alpha(:alpha, pixel => sea.veil(pixel.position_2d(), light))
  })
}
