// The page's state. It runs the harbor 60 steps a second, and draws it on each frame.
import browser
import gpu
import graphics
import page
import shading { Camera2d, vec2 }
import widgets/toasts
import ../rules/harbor { Harbor }
import ../rules/hull { SectionId }
import ../rules/ore { Ore }
import ../rules/pier { steps_per_second }
import ../rules/ship { HoldId }
import ../rules/terminal { BeltId }
import ../scene/pose { Pose }
import ../scene/scene { Scene }
import ../scene/stage { Area }
import ./wording

// The first screen starts this far in, so that ore is already flowing.
const head_start_steps = 19 * steps_per_second

// A hidden tab gets no frames, so the time that one frame can make up is limited.
const longest_frame_seconds = 0.25

pub var harbor = Harbor()
pub var has_gpu: Bool? = none
pub var has_played = false
pub var is_paused = false
pub var is_hurrying = false

live speed = if @is_paused { 0.0 } else if @is_hurrying { 3.0 } else { 1.0 }

// Whether there's a ship at the berth who's taking ore.
pub live is_open = @harbor.is_open()

// How she lies in the picture, which trails the rules a little.
pub var pose = Pose.at_rest(@harbor.call.ship())

// ## What a person can do

pub fn connect(id: BeltId, ore: Ore) {
  @has_played = true
  @harbor.connect(id, ore)
}

pub fn request_pour(hold: HoldId) {
  @has_played = true
  @harbor.request_pour(hold)
}

pub fn switch_belt(id: BeltId) { @harbor.switch_belt(id) }
pub fn switch_pump(section: SectionId) { @harbor.switch_pump(section) }
pub fn switch_planner() { @harbor.switch_planner() }
pub fn switch_stowage() { @harbor.switch_stowage() }
pub fn switch_pause() { @is_paused = not @is_paused }
pub fn switch_hurry() { @is_hurrying = not @is_hurrying }
pub fn send_off() { @harbor.send_off() }

// ## Running

// A browser may take its GPU away, as after a long sleep, and then have none for a while. The scene
// keeps nothing there, so it carries on from where it was.
task find_gpu {
  loop {
    @has_gpu = await gpu.start()
    if @has_gpu == true {
      await gpu.lost()
      @has_gpu = none
    }

    await sleep(2s)
  }
}

pub fn play(canvas: HTMLCanvasElement) {
  var scene = Scene(@harbor)
  for _ in 0..head_start_steps { step(edit scene) }

  // Starting between two steps stops a frame's jitter from doubling one step and skipping another.
  var last_frame = await Window.next_frame(), steps_due = 0.25
  loop {
    now = await Window.next_frame()
    steps_due += min((now - last_frame) / 1000.0, longest_frame_seconds) * @speed * steps_per_second
    last_frame = now
    while steps_due >= 1.0 {
      step(edit scene)
      steps_due -= 1.0
    }

    if @has_gpu == true and camera() is some(camera) {
      graphics.resize_to_display(canvas, most_pixels: 3_000_000)
      scene.draw(@harbor, canvas, camera)
    }
  }
}

fn step(edit scene: Scene) {
  was_loading = @harbor.phase is :loading
  landings = @harbor.step()
  scene.step(@harbor, landings)
  @pose = scene.drawn_ship.pose
  if was_loading and @harbor.phase is not :loading {
    kind: toasts.Kind = if @harbor.call.condition is :sound { :success } else { :warning }
    toasts.show(wording.verdict(@harbor), kind: kind, duration: 9s)
  }
}

// The canvas fills the window, and the page's layout says where in it the stage goes.
fn camera() -> Camera2d? {
  stage.camera((try area_of("canvas")).size, try area_of("#stage"))
}

fn area_of(selector: Str) -> Area? {
  box = try page.rect(selector)
  Area { top_left: vec2(F32(box.x), F32(box.y)), size: vec2(F32(box.width), F32(box.height)) }
}
