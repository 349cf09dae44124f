// What the GPU draws. The places here are in the world's units, as in scene/stage.stet.
import test_tabs { BrowserTab, TestColor, becomes_true, css, wait }
import ./helpers { Placing, open_page, status }
import ./rules/ore { Ore }

with test_tabs

// ## Looking at the picture

fn open_with_gpu() -> BrowserTab {
  tab = open_page(width: 960, height: 660, has_gpu: true, run_for: 0s)
  look_after(tab, 100ms)
  tab
}

// Lets some time pass, and then draws the picture.
fn look_after(tab: BrowserTab, time: Duration) {
  tab.set_frame_rate(4)
  wait(time)
  tab.set_frame_rate(60)
  wait(250ms)
  tab.set_gpu_drawing(true)
  wait(34ms)
  tab.set_gpu_drawing(false)
}

// The color that was last drawn at a place in the world.
fn seen(tab: BrowserTab, x: F64, y: F64) -> TestColor {
  (across, down) = Placing.of(tab).to_window(x, y)
  tab.color_at(css("canvas"), across, down)
}

fn brightness(color: TestColor) -> Int { color.r + color.g + color.b }

fn is_sea(color: TestColor) -> Bool { color.r < 45 and color.g > color.r + 25 }

fn is_ballast(color: TestColor) -> Bool { color.r < 100 and color.g > 130 and color.b > 150 }

// Which ore a color looks like, whatever the light.
fn ore_of(color: TestColor) -> Ore? {
  (r, g, b) = (color.r, color.g, color.b)
  if r > 80 and r * 2 > g * 5 and r * 2 > b * 5 { return :hematite }
  if r > 90 and g > b * 2 and r > g { return :limonite }
  if g > 70 and g > r * 2 and g * 4 > b * 5 { return :malachite }
  if b > 100 and b * 2 > g * 3 and b > r * 2 { return :azurite }
  none
}

// The ores that show between two places, in the order of their piles.
fn ores_between(tab: BrowserTab, from: (F64, F64), to: (F64, F64)) -> List<Ore> {
  found = List.filled_by(12, k => {
    part = F64(k) / 11.0
    ore_of(seen(tab, from.0 + (to.0 - from.0) * part, from.1 + (to.1 - from.1) * part))
  })

  Ore.all.filter(ore => found.has(ore))
}

// ## The sky and the sea

test "there's an evening sky over a green sea, and then night falls" {
  set_time_limit(1920s)
  tab = open_with_gpu()
  (sky, sea) = (seen(tab, 128, -18), seen(tab, 128, 8))
  expect sky.r > 200 and sky.r > sky.b + 40
  expect sea.g > sea.r + 30 and sea.b > sea.r + 30

  look_after(tab, 90s)
  expect brightness(seen(tab, 128, -18)) < brightness(sky) / 2
  (lit, unlit) = (seen(tab, 97.5, -73), seen(tab, 110, -78))
  expect lit.r > lit.b and lit.r > unlit.r + 40  // The last tower's lamps are on.
  expect tab.browser_messages().is_empty()
}

test "the picture comes back after the GPU is lost" {
  set_time_limit(1920s)
  tab = open_with_gpu()
  tab.lose_gpu(missing_for: 3s)
  look_after(tab, 7s)
  expect seen(tab, 128, -18).r > 200 and tab.count(css(".alert")) == 0
}

// ## Piles and belts

test "each pile has its ore's color, and shrinks as it's used" {
  set_time_limit(1920s)
  tab = open_with_gpu()
  expect [-72.0, -24.0, 24.0, 72.0].filter_map(x => ore_of(seen(tab, x, -67))) == Ore.all
  expect ore_of(seen(tab, -72, -75)) == :hematite

  look_after(tab, 40s)
  expect ore_of(seen(tab, -72, -75)) is none and ore_of(seen(tab, -72, -67)) == :hematite
}

test "each belt carries its own pile's ore, to a loader that pours it" {
  set_time_limit(1920s)
  tab = open_with_gpu()
  expect ores_between(tab, (-108, -31), (-84, -31)) == [:hematite]
  expect ores_between(tab, (14, -36), (42, -36)) == [:limonite]
  expect ores_between(tab, (30, -49), (66, -49)) == [:azurite]

  // The middle loader is pouring into hold 6, and nothing is over hold 5.
  expect ore_of(seen(tab, 48, -27)) == :limonite
  expect ore_of(seen(tab, 24, -27)) is none

  // Its stream falls through the empty top of the hold.
  expect [-12.0, -10.0, -8.0, -6.0].any(y => ores_between(tab, (46, y), (49, y)) == [:limonite])
}

test "a ring connects a pile to a belt, which then carries that ore" {
  set_time_limit(1920s)
  tab = open_with_gpu()
  tab.click("Connect Malachite to belt A")
  expect tab.attribute("Connect Malachite to belt A", "aria-pressed") == "true"
  expect tab.attribute("Connect Hematite to belt A", "aria-pressed") == "false"

  look_after(tab, 3s)
  expect ores_between(tab, (-20, -59), (18, -59)) == [:malachite]

  // What's on a stopped belt stays there.
  tab.click("Stop belt A")
  look_after(tab, 10s)
  expect ores_between(tab, (-20, -59), (18, -59)) == [:malachite]
  expect tab.is_visible("Start belt A")
}

// ## Holds and tanks

test "an empty hold shows the ores that are planned for it, while she's under her plan" {
  set_time_limit(1920s)
  tab = open_with_gpu()
  expect ores_between(tab, (12.3, -9), (12.3, 3)) == [:hematite, :limonite, :malachite]
  tab.click("Planner")
  tab.click("Stowage plan")
  look_after(tab, 100ms)
  expect ores_between(tab, (12.3, -9), (12.3, 3)).is_empty()
  tab.click("Stowage plan")
  look_after(tab, 100ms)
  expect ores_between(tab, (12.3, -9), (12.3, 3)) == [:hematite, :limonite, :malachite]
}

test "the ship settles as ore heaps up in her, and her ballast is pumped out" {
  set_time_limit(1920s)
  tab = open_with_gpu()
  expect brightness(seen(tab, -99.6, -21)) > 500  // This is her white deckhouse.

  // No heap has reached this height. These places are clear of the markers on the bulkheads.
  for hold in -3..=3 {
    expect [-8.0, 8.0].all(side => ore_of(seen(tab, F64(hold) * 24.0 + side, -5)) is none)
  }

  expect is_ballast(seen(tab, -24, 7.5)) and is_sea(seen(tab, 102, 15))

  look_after(tab, 60s)
  bow = seen(tab, 102, 15)
  expect bow.r > bow.g + 20                                 // This is her red bottom.
  expect ores_between(tab, (-72, -5), (-72, 11)).size >= 2  // The first hold has layers.

  // She only keeps enough to trim her, which is in two tanks at most.
  tanks = [-72.0, -48.0, -24.0, 0.0, 24.0, 48.0, 72.0]
  expect tanks.count(x => [14.0, 15.0, 16.0].any(depth => is_ballast(seen(tab, x, depth)))) <= 2
}

// Whether an amber line crosses the picture under her bottom tanks, at some distance along her.
fn has_amber_rim(tab: BrowserTab, x: F64) -> Bool {
  List
    .filled_by(24, k => seen(tab, x, 7.0 + F64(k) * 0.2))
    .any(color => color.r > 150 and color.r > color.b + 60)
}

test "a held tank has an amber rim in the picture" {
  set_time_limit(1920s)
  tab = open_with_gpu()
  expect not has_amber_rim(tab, 42)
  for _ in 0..2 { tab.click("Pump tank 6") }
  look_after(tab, 100ms)
  expect has_amber_rim(tab, 42) and not has_amber_rim(tab, 18)
}

test "a running pump blows bubbles, and ore on the belts shades the bending chart" {
  set_time_limit(1920s)
  tab = open_with_gpu()
  expect tab.texts(css(".pumps")) == ["Pumps draining the stern tank, draining tank 1"]
  expect [13.0, 14.0, 15.0, 16.0].any(y => seen(tab, -72, y).r > 70)
  expect [13.0, 14.0, 15.0, 16.0].all(y => is_sea(seen(tab, 0, y)))

  // She could yet hog a little amidships, but hardly at all by the stern.
  expect brightness(seen(tab, 12, 42.7)) > brightness(seen(tab, -100, 42.5)) + 60
}

// ## Bending

// The brightest color on the ship's deck line, at some distance along her.
fn deck_color(tab: BrowserTab, x: F64) -> TestColor {
  List.filled_by(14, k => seen(tab, x, -19.0 + F64(k) * 0.3)).max_by(brightness) else TestColor {}
}

// The height of the brightest place on a line down the picture.
fn brightest_y(tab: BrowserTab, x: F64, from: F64, to: F64) -> F64 {
  heights = List.filled_by(36, k => from + (to - from) * F64(k) / 35.0)
  heights.max_by(y => brightness(seen(tab, x, y))) else from
}

test "an empty ship hogs, which her glow and her charts both show" {
  set_time_limit(1920s)
  tab = open_with_gpu()
  tab.click("Planner")
  tab.click("Send her off")
  look_after(tab, 32s)
  expect status(tab).starts_with("Storm Petrel · 0% loaded")
  expect tab.texts(css(".gauge dd:not(.scale)")) == ["73% hog", "19% stern down"]

  (middle, end) = (deck_color(tab, -6), deck_color(tab, -80))
  expect middle.r > 240 and middle.r > middle.b + 60
  expect end.r < 170

  // Hold 4 has 3,200 t of steel under 2,400 t of ballast, and 47,400 t * 3 / 23 of buoyancy.
  expect is_ballast(seen(tab, 0, 32.4)) and not is_ballast(seen(tab, 0, 34))
  expect brightest_y(tab, 10, 28, 35).is_near(35.0 - 6183.0 / 1650.0, 0.4)

  // She's bent upward by nearly three quarters of her limit.
  expect brightest_y(tab, 0, 38.8, 48).is_near(43.5 - 5.4 * 0.72, 0.5)
}

test "too much ore amidships breaks her back, and she goes down" {
  set_time_limit(1920s)
  tab = open_with_gpu()
  tab.click("Planner")
  tab.click("Stowage plan")
  for _ in 0..5 {
    tab.click("Pour into hold 4")
    tab.click("Pour into hold 5")
  }

  look_after(tab, 23s)
  expect status(tab) == "Marigold · Her back is broken"
  expect tab.texts(css(".gauge.over dt")) == ["Bending"]

  // Her middle has folded down to here, where a dark crack runs through the glow.
  expect is_sea(seen(tab, -80, 19)) and not is_sea(seen(tab, 0, 19))
  across_crack = List.filled_by(13, k => seen(tab, 8.0 + F64(k) * 0.6, 19))
  expect across_crack.any(color => color.r < 190) and across_crack.any(color => color.r > 245)

  tab.set_frame_rate(4)
  expect becomes_true(15s, () => tab.has_text(css("body"), "Marigold broke her back at the pier."))
  look_after(tab, 8s)
  expect is_sea(seen(tab, 0, 8))
}
