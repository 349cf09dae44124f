import test_tabs { BrowserTab, TestColor, css, open_blank_tab, open_tab, wait }
import ./rules/ore { Ore }
import ./scene/stage

with test_tabs

// The GPU is drawn in software, so these tabs only draw when a test looks.
fn open_with_gpu() -> BrowserTab {
  tab = open_blank_tab()
  tab.add_gpu()
  tab.resize(960, 660)
  tab.visit("/")
  tab.set_gpu_drawing(false)
  look_after(tab, 100ms)
  tab
}

fn look_after(tab: BrowserTab, time: Duration) {
  tab.set_frame_rate(4)
  wait(time)
  tab.set_frame_rate(60)
  wait(250ms)
  tab.set_gpu_drawing(true)
  wait(34ms)
  tab.set_gpu_drawing(false)
}

// The color that was last drawn at a place in the world.
fn seen(tab: BrowserTab, x: F64, y: F64) -> TestColor {
  box = tab.bounding_box(css("#stage"))
  scale = box.width / F64(stage.size.x)
  (across, down) = (x - F64(stage.top_left.x), y - F64(stage.top_left.y))
  tab.color_at(css("canvas"), box.x + across * scale, box.y + down * scale)
}

fn brightness(color: TestColor) -> Int { color.r + color.g + color.b }

test "there's an evening sky over a green sea, and then night falls" {
  set_time_limit(120s)
  tab = open_with_gpu()
  (sky, sea) = (seen(tab, 128, -18), seen(tab, 128, 8))
  expect sky.r > 200 and sky.r > sky.b + 40
  expect sea.g > sea.r + 30 and sea.b > sea.r + 30

  look_after(tab, 90s)
  expect brightness(seen(tab, 128, -18)) < brightness(sky) / 2
  expect tab.browser_messages().is_empty()
}

test "the picture comes back after the GPU is lost" {
  set_time_limit(120s)
  tab = open_with_gpu()
  tab.lose_gpu(missing_for: 3s)
  look_after(tab, 7s)
  expect seen(tab, 128, -18).r > 200 and tab.count(css(".alert")) == 0
}

test "a browser with no GPU is told why there's no picture" {
  tab = open_tab("/")
  wait(100ms)
  expect tab.is_visible("This page needs WebGPU to draw the harbor.")
}

// Which ore a color looks like, whatever the light.
fn ore_of(color: TestColor) -> Ore? {
  (r, g, b) = (color.r, color.g, color.b)
  if r > 80 and r * 2 > g * 5 and r * 2 > b * 5 { return :hematite }
  if r > 90 and g > b * 2 and r > g { return :limonite }
  if g > 70 and g > r * 2 and g * 4 > b * 5 { return :malachite }
  if b > 100 and b * 2 > g * 3 and b > r * 2 { return :azurite }
  none
}

test "each pile has its ore's color, and shrinks as it's used" {
  set_time_limit(120s)
  tab = open_with_gpu()
  expect [-72.0, -24.0, 24.0, 72.0].filter_map(x => ore_of(seen(tab, x, -67))) == Ore.all
  expect ore_of(seen(tab, -72, -75)) == :hematite

  look_after(tab, 40s)
  expect ore_of(seen(tab, -72, -75)) is none and ore_of(seen(tab, -72, -67)) == :hematite
}

// The ores that show between two places, in the order of their piles.
fn ores_between(tab: BrowserTab, from: (F64, F64), to: (F64, F64)) -> List<Ore> {
  found = List.filled_by(12, k => {
    part = F64(k) / 11.0
    ore_of(seen(tab, from.0 + (to.0 - from.0) * part, from.1 + (to.1 - from.1) * part))
  })

  Ore.all.filter(ore => found.has(ore))
}

test "each belt carries its own pile's ore, to a loader that pours it" {
  set_time_limit(120s)
  tab = open_with_gpu()
  expect ores_between(tab, (-110, -59), (-75, -59)) == [:hematite]
  expect ores_between(tab, (-50, -36), (15, -36)) == [:limonite]
  expect ores_between(tab, (-40, -41), (70, -41)) == [:azurite]

  // The top loader is over hold 7, and its spout hangs down past the other two belts.
  expect ore_of(seen(tab, 76.6, -33.5)) == :azurite
  expect ore_of(seen(tab, 52.6, -33.5)) is none
}

fn is_sea(color: TestColor) -> Bool { color.r < 45 and color.g > color.r + 25 }
fn is_ballast(color: TestColor) -> Bool { color.r < 100 and color.g > 130 and color.b > 150 }

test "the ship settles as ore heaps up in her, and her ballast is pumped out" {
  set_time_limit(120s)
  tab = open_with_gpu()
  expect brightness(seen(tab, -99.6, -21)) > 500  // This is her white deckhouse.
  expect ores_between(tab, (-80, -5), (80, -5)).is_empty()
  expect is_ballast(seen(tab, -24, 7.5)) and is_sea(seen(tab, 95, 15))

  look_after(tab, 46s)
  bow = seen(tab, 95, 15)
  expect bow.r > bow.g + 20                                 // This is her red bottom.
  expect ores_between(tab, (-72, -5), (-72, 11)).size >= 2  // The first hold has layers.
  expect [8.0, 12.0, 14.0, 16.0].all(depth => not is_ballast(seen(tab, -24, depth)))
}

// The brightest color on the ship's deck line, at some distance along her.
fn deck_color(tab: BrowserTab, x: F64) -> TestColor {
  List.filled_by(14, k => seen(tab, x, -19.0 + F64(k) * 0.3)).max_by(brightness) else TestColor {}
}

test "the next ship comes in hogging, and glows where she's bent most" {
  set_time_limit(120s)
  tab = open_with_gpu()
  look_after(tab, 67s)
  (middle, end) = (deck_color(tab, -6), deck_color(tab, -80))
  expect middle.r > 240 and middle.r > middle.b + 60
  expect end.r < 170
}
