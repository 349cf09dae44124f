// What the tests of the page share.
import test_tabs { BrowserTab, css, open_blank_tab, wait }
import ./scene/stage

// Opens the page at four frames a second, and lets it run for a while. A phone's window has a touch
// screen unless it's told not to. The GPU is drawn in software, so it only draws when a test looks.
pub fn open_page(
  width: Int = 1280,
  height: Int = 800,
  has_touch: Bool? = none,
  has_gpu: Bool = false,
  browser: Str = "tab",
  run_for: Duration = 600ms,
) -> BrowserTab {
  tab = open_blank_tab(browser: browser)
  if has_touch else (min(width, height) < 600) { tab.add_touch_screen() }
  if has_gpu { tab.add_gpu() }
  tab.resize(width, height)
  tab.visit("/")
  if has_gpu { tab.set_gpu_drawing(false) }
  tab.set_frame_rate(4)
  wait(run_for)
  tab
}

// The ship's name, and what she's doing.
pub fn status(tab: BrowserTab) -> Text { tab.texts(css(".vessel")).join("") }

// Where the window has the world's origin, and how many pixels it gives to a unit of the world.
pub data Placing { x: F64, y: F64, scale: F64 }

pub fn Placing.of(tab: BrowserTab) -> Placing {
  box = tab.bounding_box(css("#stage"))
  scale = box.width / F64(stage.size.x)
  (left, top) = (F64(stage.top_left.x), F64(stage.top_left.y))
  Placing { x: box.x - left * scale, y: box.y - top * scale, scale }
}

pub fn Placing.to_window(self, x: F64, y: F64) -> (F64, F64) { (@x + x * @scale, @y + y * @scale) }

pub fn Placing.to_world(self, x: F64, y: F64) -> (F64, F64) {
  ((x - @x) / @scale, (y - @y) / @scale)
}
