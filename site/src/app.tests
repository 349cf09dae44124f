import test_tabs { BrowserTab, TestColor, becomes_true, css, wait }
import ./helpers { Placing, open_page, status }
import ./rules/ore { Ore }

with test_tabs

fn open_with_gpu() -> BrowserTab {
  tab = open_page(width: 960, height: 660, has_gpu: true, run_for: 0s)
  look_after(tab, 100ms)
  tab
}

fn look_after(tab: BrowserTab, time: Duration) {
  tab.set_frame_rate(4)
  wait(time)
  tab.set_frame_rate(60)
  wait(250ms)
  tab.set_gpu_drawing(true)
  wait(34ms)
  tab.set_gpu_drawing(false)
}

// The color that was last drawn at a place in the world.
fn seen(tab: BrowserTab, x: F64, y: F64) -> TestColor {
  (across, down) = Placing.of(tab).to_window(x, y)
  tab.color_at(css("canvas"), across, down)
}

fn brightness(color: TestColor) -> Int { color.r + color.g + color.b }

test "there's an evening sky over a green sea, and then night falls" {
  set_time_limit(1920s)
  tab = open_with_gpu()
  (sky, sea) = (seen(tab, 128, -18), seen(tab, 128, 8))
  expect sky.r > 200 and sky.r > sky.b + 40
  expect sea.g > sea.r + 30 and sea.b > sea.r + 30

  look_after(tab, 90s)
  expect brightness(seen(tab, 128, -18)) < brightness(sky) / 2
  (lit, unlit) = (seen(tab, 97.5, -73), seen(tab, 110, -78))
  expect lit.r > lit.b and lit.r > unlit.r + 40  // The last tower's lamps are on.
  expect tab.browser_messages().is_empty()
}

test "the picture comes back after the GPU is lost" {
  set_time_limit(1920s)
  tab = open_with_gpu()
  tab.lose_gpu(missing_for: 3s)
  look_after(tab, 7s)
  expect seen(tab, 128, -18).r > 200 and tab.count(css(".alert")) == 0
}

test "a browser with no GPU is told why there's no picture" {
  tab = open_page()
  expect tab.is_visible("This page needs WebGPU to draw the harbor.")
}

// Which ore a color looks like, whatever the light.
fn ore_of(color: TestColor) -> Ore? {
  (r, g, b) = (color.r, color.g, color.b)
  if r > 80 and r * 2 > g * 5 and r * 2 > b * 5 { return :hematite }
  if r > 90 and g > b * 2 and r > g { return :limonite }
  if g > 70 and g > r * 2 and g * 4 > b * 5 { return :malachite }
  if b > 100 and b * 2 > g * 3 and b > r * 2 { return :azurite }
  none
}

test "each pile has its ore's color, and shrinks as it's used" {
  set_time_limit(1920s)
  tab = open_with_gpu()
  expect [-72.0, -24.0, 24.0, 72.0].filter_map(x => ore_of(seen(tab, x, -67))) == Ore.all
  expect ore_of(seen(tab, -72, -75)) == :hematite

  look_after(tab, 40s)
  expect ore_of(seen(tab, -72, -75)) is none and ore_of(seen(tab, -72, -67)) == :hematite
}

// The ores that show between two places, in the order of their piles.
fn ores_between(tab: BrowserTab, from: (F64, F64), to: (F64, F64)) -> List<Ore> {
  found = List.filled_by(12, k => {
    part = F64(k) / 11.0
    ore_of(seen(tab, from.0 + (to.0 - from.0) * part, from.1 + (to.1 - from.1) * part))
  })

  Ore.all.filter(ore => found.has(ore))
}

test "each belt carries its own pile's ore, to a loader that pours it" {
  set_time_limit(1920s)
  tab = open_with_gpu()
  expect ores_between(tab, (-108, -31), (-84, -31)) == [:hematite]
  expect ores_between(tab, (14, -36), (42, -36)) == [:limonite]
  expect ores_between(tab, (30, -49), (66, -49)) == [:azurite]

  // The middle loader is pouring into hold 6, and nothing is over hold 5.
  expect ore_of(seen(tab, 48, -27)) == :limonite
  expect ore_of(seen(tab, 24, -27)) is none

  // Its stream falls through the empty top of the hold.
  expect [-12.0, -10.0, -8.0, -6.0].any(y => ores_between(tab, (46, y), (49, y)) == [:limonite])
}

test "an empty hold shows the ores that are planned for it, while she's under her plan" {
  set_time_limit(1920s)
  tab = open_with_gpu()
  expect ores_between(tab, (12.3, -9), (12.3, 3)) == [:hematite, :limonite, :malachite]
  tab.click("Planner")
  tab.click("Stowage plan")
  look_after(tab, 100ms)
  expect ores_between(tab, (12.3, -9), (12.3, 3)).is_empty()
  tab.click("Stowage plan")
  look_after(tab, 100ms)
  expect ores_between(tab, (12.3, -9), (12.3, 3)) == [:hematite, :limonite, :malachite]
}

fn is_sea(color: TestColor) -> Bool { color.r < 45 and color.g > color.r + 25 }
fn is_ballast(color: TestColor) -> Bool { color.r < 100 and color.g > 130 and color.b > 150 }

test "the ship settles as ore heaps up in her, and her ballast is pumped out" {
  set_time_limit(1920s)
  tab = open_with_gpu()
  expect brightness(seen(tab, -99.6, -21)) > 500  // This is her white deckhouse.

  // No heap has reached this height. These places are clear of the markers on the bulkheads.
  for hold in -3..=3 {
    expect [-8.0, 8.0].all(side => ore_of(seen(tab, F64(hold) * 24.0 + side, -5)) is none)
  }

  expect is_ballast(seen(tab, -24, 7.5)) and is_sea(seen(tab, 102, 15))

  look_after(tab, 60s)
  bow = seen(tab, 102, 15)
  expect bow.r > bow.g + 20                                 // This is her red bottom.
  expect ores_between(tab, (-72, -5), (-72, 11)).size >= 2  // The first hold has layers.

  // She only keeps enough to trim her, which is in two tanks at most.
  tanks = [-72.0, -48.0, -24.0, 0.0, 24.0, 48.0, 72.0]
  expect tanks.count(x => [14.0, 15.0, 16.0].any(depth => is_ballast(seen(tab, x, depth)))) <= 2
}

// The brightest color on the ship's deck line, at some distance along her.
fn deck_color(tab: BrowserTab, x: F64) -> TestColor {
  List.filled_by(14, k => seen(tab, x, -19.0 + F64(k) * 0.3)).max_by(brightness) else TestColor {}
}

// The height of the brightest place on a line down the picture.
fn brightest_y(tab: BrowserTab, x: F64, from: F64, to: F64) -> F64 {
  heights = List.filled_by(36, k => from + (to - from) * F64(k) / 35.0)
  heights.max_by(y => brightness(seen(tab, x, y))) else from
}

test "an empty ship hogs, which her glow and her charts both show" {
  set_time_limit(1920s)
  tab = open_with_gpu()
  tab.click("Planner")
  tab.click("Send her off")
  look_after(tab, 32s)
  expect status(tab).starts_with("Storm Petrel · 0% loaded")
  expect tab.texts(css(".gauge dd:not(.scale)")) == ["73% hog", "19% stern down"]

  (middle, end) = (deck_color(tab, -6), deck_color(tab, -80))
  expect middle.r > 240 and middle.r > middle.b + 60
  expect end.r < 170

  // Hold 4 has 3,200 t of steel under 2,400 t of ballast, and 47,400 t * 3 / 23 of buoyancy.
  expect is_ballast(seen(tab, 0, 32.4)) and not is_ballast(seen(tab, 0, 34))
  expect brightest_y(tab, 10, 28, 35).is_near(35.0 - 6183.0 / 1650.0, 0.4)

  // She's bent upward by nearly three quarters of her limit.
  expect brightest_y(tab, 0, 38.8, 48).is_near(43.5 - 5.4 * 0.72, 0.5)
}

test "a switch connects a pile to a belt, which then carries that ore" {
  set_time_limit(1920s)
  tab = open_with_gpu()
  tab.click("Connect Malachite to belt A")
  expect tab.attribute("Connect Malachite to belt A", "aria-pressed") == "true"
  expect tab.attribute("Connect Hematite to belt A", "aria-pressed") == "false"

  look_after(tab, 3s)
  expect ores_between(tab, (-20, -59), (18, -59)) == [:malachite]

  // What's on a stopped belt stays there.
  tab.click("Stop belt A")
  look_after(tab, 10s)
  expect ores_between(tab, (-20, -59), (18, -59)) == [:malachite]
  expect tab.is_visible("Start belt A")
}

test "each pile says how much of it the order still needs" {
  tab = open_page()
  expect tab.texts(css(".pile"))[2] == "Malachite 18,000 t to go"
}

test "each hold names its open layer's ore and what that lacks, to a screen reader too" {
  tab = open_page()
  tab.click("Planner")
  wait(15s)
  expect tab.texts(css(".lack")) == [
    "Malachite lacks 3,000 t",
    "Limonite lacks 320 t",
    "Limonite lacks 2,800 t",
    "Malachite lacks 4,000 t",
    "Malachite lacks 3,500 t",
    "Hematite lacks 4,200 t",
    "Malachite lacks 4,000 t",
  ]

  expect tab.attribute("Pour into hold 4, which lacks 4,000 t of malachite", "aria-description")
    == "From the bottom: hematite 4,900 of 4,900 t, malachite 0 of 4,000 t, limonite 0 of 2,000 t"

  tab.click("Stowage plan")
  expect tab.count(css(".lack")) == 0 and tab.is_visible("Pour into hold 4")
}

test "a hold says why its press was dropped, until that's no longer so" {
  tab = open_page()
  tab.click("Planner")
  tab.click("Pour into hold 5, which lacks 3,500 t of malachite")
  wait(10s)
  expect tab.texts(css(".dropped")) == ["", "", "", "", "Needs a belt on malachite", "", ""]
  tab.click("Connect Malachite to belt B")
  expect tab.count(css(".dropped p")) == 0

  for _ in 0..3 { tab.press("5") }
  wait(8s)
  expect tab.texts(css(".dropped p")) == ["Lacks no more malachite"]
  expect tab.is_visible("Pour into hold 5, which lacks 0 t of malachite")
  wait(10s)
  expect tab.count(css(".dropped p")) == 0
}

test "a hold that lacks its ore again stops saying that it doesn't, even while the game is paused" {
  tab = open_page()
  tab.click("Planner")
  tab.click("Connect Malachite to belt B")
  for _ in 0..2 { tab.press("5") }
  expect becomes_true(10s, () => tab.is_visible("Pour into hold 5, which lacks 0 t of malachite"))
  tab.click("Pause")
  tab.press("5")
  expect tab.texts(css(".dropped p")) == ["Lacks no more malachite"]

  tab.click("Connect Limonite to belt B")
  expect tab.is_visible("Pour into hold 5, which lacks 800 t of malachite")
  expect tab.count(css(".dropped p")) == 0
}

test "a hold only says why a press was dropped while she's under her plan" {
  tab = open_page()
  tab.click("Pause")
  tab.press("5")
  tab.click("Stowage plan")
  expect tab.count(css(".dropped p")) == 0
  tab.click("Stowage plan")
  expect tab.texts(css(".dropped p")) == ["Needs a belt on malachite"]
}

test "a belt whose ore no layer lacks has its other rings marked, until one is pressed" {
  tab = open_page()

  // Only limonite and malachite are lacking, and neither A nor C is on them.
  expect tab.count(css(".marked")) == 4
  expect tab.attribute("Connect Malachite to belt C", "aria-description")
    == "A hold lacks this ore, and none lacks the belt's"
  tab.click("Connect Malachite to belt C")
  expect tab.count(css(".marked")) == 2
}

test "a hold counts the pours that were asked for by hand" {
  tab = open_page()
  tab.click("Stowage plan")
  tab.click("Pour into hold 1")
  tab.click("Pour into hold 1")
  expect tab.texts(css(".pending")) == ["+2"] and tab.has_text("Pour into hold 1", "+2")
  wait(25s)
  expect tab.count(css(".pending")) == 0
}

// Holds a key down for long enough that the keyboard repeats it.
fn hold_key(tab: BrowserTab, key: Str, repeats: Int) {
  tab.key_down(key)
  for _ in 0..repeats { tab.key_repeat(key) }
  tab.key_up(key)
}

test "a hold's key that's held down pours just once" {
  tab = open_page()
  tab.click("Stowage plan")
  hold_key(tab, "1", 6)
  expect tab.texts(css(".pending")) == ["+1"]
}

test "any key that's held down does just what one press of it does" {
  (tapped, held) = (open_page(run_for: 0s), open_page(browser: "another", run_for: 0s))
  wait(600ms)

  // S comes last, since little else works once she has been sent off.
  for key in "0123456789abcdefghijklmnopqrtuvwxyzs".chars {
    tapped.press("{key}")
    hold_key(held, "{key}", 1)
    expect held.screen() == tapped.screen()
  }
}

// The numbers in some text, such as "25,900 hull + 80 cargo".
fn numbers_in(text: Str) -> List<Int> {
  text.replace(",", "").split(' ').list().filter_map(word => word.to_int())
}

test "the weight that's shown is her hull, her cargo and her ballast" {
  tab = open_page()
  [total, parts] = tab.texts(css(".weight dd")).map(numbers_in) else panic("there are two lines")
  expect parts.size == 3 and parts[0] == 25_900 and parts[1] > 10_000
  expect total == [parts.sum()]
}

test "time can be stopped, and run at three times the pace" {
  tab = open_page()
  tab.click("Pause")
  wait(5s)
  expect status(tab).ends_with("loaded in 0:19")

  tab.press("p")
  tab.click("Run fast")
  wait(2s)
  expect status(tab).ends_with("loaded in 0:25")
}

test "a ship that's left to the planner sails full and sound" {
  tab = open_page()
  expect becomes_true(80s, () => status(tab) == "Marigold · Sailing")
  expect tab.has_text(css(".toast"), "Marigold sails full, sound and level after 1:")
  expect tab.texts(css(".tally")) == ["Ships so far: 1 sound, 0 harmed"]
  expect tab.texts(css(".best")) == ["Her best: – by hand, 1:35 with the planner"]
  expect tab.texts(css(".pile")).all(label => label.ends_with(" done"))
  expect numbers_in(tab.texts(css(".weight .parts"))[0])[1] == 79_900
}

test "the page says that she needs trimming until the needle is in the gauge's level zone" {
  set_time_limit(240s)
  tab = open_page()
  zone = tab.bounding_box(css(".zone"))
  wait(65s)
  expect becomes_true(20s, () => status(tab).contains("Needs trimming"))
  expect tab.has_text(css(".hint"), "She needs trimming.")

  while status(tab) != "Marigold · Sailing" {
    needle = tab.bounding_box(css(".zone + span"))
    is_inside = zone.x <= needle.x + needle.width / 2.0 <= zone.x + zone.width
    expect status(tab).contains("Needs trimming") != is_inside
    expect tab.is_visible(css(".level")) == is_inside
    wait(500ms)
  }
}

test "each ship comes in showing her own times, and the verdict says when she beats one" {
  set_time_limit(240s)
  tab = open_page()
  tab.click("Run fast")
  for (name, shown, outcome) in [
    ("Marigold", "–", "1:35"),
    ("Storm Petrel", "–", "1:24"),
    ("Ferrous Belle", "–", "1:49"),
    ("Old Patience", "–", "1:27"),
    ("Halcyon", "–", "1:44"),
    ("Marigold", "1:35", "1:28, her best with the planner"),
    ("Storm Petrel", "1:24", "1:24"),
  ] {
    expect becomes_true(10s, () => status(tab).starts_with(name))
    expect tab.texts(css(".best")) == ["Her best: – by hand, {shown} with the planner"]
    expect becomes_true(40s, () => status(tab) == "{name} · Sailing")
    expect tab.has_text(css("body"), "{name} sails full, sound and level after {outcome}. ")
  }
}

test "each gauge turns red just when it reads over 100%, and she's then counted as harmed" {
  (gauge, keys) = each(("Trim", "11111222"), ("Bending", "45454545"))
  tab = open_page()
  tab.click("Stowage plan")
  tab.click("Planner")
  for key in keys.chars { tab.press("{key}") }
  var were_red = Set<Text>()
  for _ in 0..80 {
    wait(250ms)
    percents =
      tab.texts(css(".gauge dd:not(.scale)")).map(words => words.cut('%').0.to_int() else 0)
    red = tab.texts(css(".gauge.over dt"))
    expect (red.has("Bending"), red.has("Trim")) == (percents[0] > 100, percents[1] > 100)
    for name in red { were_red.add(name) }
  }

  expect were_red == Set.of([Text(gauge)])
  if not tab.is_disabled("Send her off") { tab.click("Send her off") }
  expect becomes_true(15s, () => tab.has_text(css(".tally"), "0 sound, 1 harmed"))
}

test "with the planner off, the belts wait for a person" {
  tab = open_page()
  tab.click("Stowage plan")
  tab.click("Planner")
  wait(20s)
  expect tab.texts(css(".plan"))[0] == "A · Hematite Press a hold to pour"

  tab.press("3")
  tab.click("Pump tank 2")
  tab.press("b")
  wait(500ms)
  expect tab.texts(css(".plan")) == [
    "A · Hematite 3,780 t to hold 3, by hand",
    "B · Limonite Stopped",
    "C · Azurite Press a hold to pour",
    "Pumps draining tank 2",
  ]
}

test "the stowage plan starts on, and turning it off and on again costs her nothing" {
  tab = open_page()
  expect tab.is_checked("Stowage plan")
  tab.click("Pause")
  before = tab.screen()
  tab.click("Stowage plan")
  expect tab.is_visible("Free loading sets no time") and tab.count(css(".lack")) == 0
  tab.click("Stowage plan")
  expect tab.screen() == before and not tab.is_visible("From the next berthing")

  tab.click("Pause")
  expect becomes_true(80s, () => status(tab) == "Marigold · Sailing")
  expect tab.has_text(css(".toast"), "Marigold sails full, sound and level after 1:35.")
  expect tab.texts(css(".best")) == ["Her best: – by hand, 1:35 with the planner"]
}

test "once she has cast off, the page says that the plan applies from the next berthing" {
  tab = open_page()
  tab.click("Stowage plan")
  tab.click("Send her off")
  expect becomes_true(15s, () => status(tab) == "Marigold · Sailing")
  tab.click("Stowage plan")
  expect tab.is_checked("Stowage plan") and tab.is_visible("From the next berthing")

  tab.click("Planner")
  expect becomes_true(30s, () => status(tab).starts_with("Storm Petrel · 0% loaded"))
  expect tab.is_visible("Pour into hold 1, which lacks 5,400 t of azurite")
}

test "so it does once the planner has poured off her plan" {
  tab = open_page()
  tab.click("Stowage plan")
  wait(10s)
  tab.click("Stowage plan")
  expect tab.is_checked("Stowage plan") and tab.is_visible("From the next berthing")
  expect tab.count(css(".lack")) == 0

  tab.click("Send her off")
  expect becomes_true(30s, () => status(tab) == "Storm Petrel · Coming in")
  expect not tab.is_visible("From the next berthing")
}

test "a held tank is marked and named, until it's pressed again or the planner is turned off" {
  tab = open_page()
  tab.click("Pump the stern tank")
  wait(2s)
  expect tab.count(css(".held")) == 1 and tab.has_text("Pump the stern tank, which is held", "Held")
  expect tab.texts(css(".pumps"))[0].starts_with("Pumps holding the stern tank")

  tab.click(each("Pump the stern tank, which is held", "Planner"))
  expect tab.count(css(".held")) == 0 and tab.is_visible("Pump the stern tank")
  expect not tab.has_text(css(".pumps"), "holding")
}

// Whether an amber line crosses the picture under her bottom tanks, at some distance along her.
fn has_amber_rim(tab: BrowserTab, x: F64) -> Bool {
  List
    .filled_by(24, k => seen(tab, x, 7.0 + F64(k) * 0.2))
    .any(color => color.r > 150 and color.r > color.b + 60)
}

test "a held tank has an amber rim in the picture" {
  set_time_limit(1920s)
  tab = open_with_gpu()
  expect not has_amber_rim(tab, 42)
  for _ in 0..2 { tab.click("Pump tank 6") }
  look_after(tab, 100ms)
  expect has_amber_rim(tab, 42) and not has_amber_rim(tab, 18)
}

test "a ship can be sent off short, once the belts have run empty" {
  tab = open_page()
  tab.click("Send her off")
  expect status(tab) == "Marigold · Running the belts empty" and tab.is_disabled("Send her off")
  expect becomes_true(15s, () => tab.has_text(css("body"), "of the 79,900 t she came for."))
  expect becomes_true(15s, () => status(tab) == "Storm Petrel · Coming in")
}

test "sending her off takes a stopped belt's ore back, as its tooltip and the help say" {
  tab = open_page()
  tab.click("Help")
  expect tab.has_text(css(".help"), "The ore on a stopped belt goes back to its pile.")
  tab.click("Back to the pier")
  expect tab.attribute("Send her off", "data-tip")
    == "Send her off. Running belts empty into her, and stopped belts take their ore back"

  tab.click("Stop belt A")
  to_go = numbers_in(tab.texts(css(".pile"))[0])[0]
  tab.click("Send her off")
  expect tab.texts(css(".plan"))[..2]
    == ["A · Hematite Taking its ore back", "B · Limonite Gate shut"]
  expect tab.is_disabled("Start belt A")

  expect becomes_true(15s, () => status(tab) == "Marigold · Sailing")
  expect numbers_in(tab.texts(css(".pile"))[0])[0] > to_go
  expect becomes_true(15s, () => status(tab) == "Storm Petrel · Coming in")
  expect tab.is_visible("Stop belt A")
}

test "the help explains the plan, presses, marked rings, level and free loading" {
  tab = open_page()
  tab.click("Help")
  for words in ["two or three layers", "540 grains", "are marked", "within 5%", "next berthing"] {
    expect tab.has_text(css(".help"), words)
  }
}

test "the help and the switch's tip say that her plan can be turned back on" {
  tab = open_page()
  expect tab.attribute(css("label", text: "Stowage plan"), "data-tip")
    == "Without it she loads freely, and sets no time. Turn it back on before any ore goes off her plan"
  tab.click("Help")
  expect tab.has_text(css(".help"), "puts her under her plan at once")
  expect not tab.has_text(css(".help"), "for good")
}

fn connected_piles(tab: BrowserTab) -> List<Text> { tab.texts(css(".plan:not(.pumps) b")) }

test "rings count while a ship is coming in, and not while the last is sailing, as the help says" {
  tab = open_page()
  expect becomes_true(80s, () => status(tab) == "Marigold · Sailing")
  for belt in ["A", "B", "C"] { tab.click("Connect Azurite to belt {belt}") }
  expect becomes_true(15s, () => status(tab) == "Storm Petrel · Coming in")
  expect connected_piles(tab) == ["A · Limonite", "B · Malachite", "C · Azurite"]

  tab.click("Connect Hematite to belt A")
  expect becomes_true(10s, () => status(tab).starts_with("Storm Petrel · 0% loaded"))
  expect connected_piles(tab) == ["A · Hematite", "B · Malachite", "C · Azurite"]

  tab.click("Help")
  expect tab.has_text(css(".help"), "whichever rings were pressed while the last one was sailing")
  expect tab.has_text(css(".help"), "Rings that you press while she's coming in count.")
}

test "the hint goes once it's followed, and the help opens and closes" {
  tab = open_page()
  expect tab.count(css(".hint")) == 1
  tab.click("Connect Azurite to belt B")
  expect tab.count(css(".hint")) == 0

  tab.press("?")
  expect tab.is_visible("How to load her")
  tab.click("Back to the pier")
  expect not tab.is_visible("How to load her")
}

test "pressing things at random does no harm to the page" { open_page().run_random_steps(30) }

test "too much ore amidships breaks her back, and she goes down" {
  set_time_limit(1920s)
  tab = open_with_gpu()
  tab.click("Planner")
  tab.click("Stowage plan")
  for _ in 0..5 {
    tab.click("Pour into hold 4")
    tab.click("Pour into hold 5")
  }

  look_after(tab, 23s)
  expect status(tab) == "Marigold · Her back is broken"
  expect tab.texts(css(".gauge.over dt")) == ["Bending"]

  // Her middle has folded down to here, where a dark crack runs through the glow.
  expect is_sea(seen(tab, -80, 19)) and not is_sea(seen(tab, 0, 19))
  across_crack = List.filled_by(13, k => seen(tab, 8.0 + F64(k) * 0.6, 19))
  expect across_crack.any(color => color.r < 190) and across_crack.any(color => color.r > 245)

  tab.set_frame_rate(4)
  expect becomes_true(15s, () => tab.has_text(css("body"), "Marigold broke her back at the pier."))
  look_after(tab, 8s)
  expect is_sea(seen(tab, 0, 8))
}

test "on a phone the stage scrolls, and nothing else runs off the screen" {
  tab = open_page(width: 390, has_touch: false)
  expect tab.overflows_horizontally(css(".berth"))
  for part in [".gauges", ".tools", ".hint", "footer"] {
    box = tab.bounding_box(css(part))
    expect box.x + box.width <= 390.0 and box.y + box.height <= 800.0
  }
}

test "a running pump blows bubbles, and ore on the belts shades the bending chart" {
  set_time_limit(1920s)
  tab = open_with_gpu()
  expect tab.texts(css(".pumps")) == ["Pumps draining the stern tank, draining tank 1"]
  expect [13.0, 14.0, 15.0, 16.0].any(y => seen(tab, -72, y).r > 70)
  expect [13.0, 14.0, 15.0, 16.0].all(y => is_sea(seen(tab, 0, y)))

  // She could yet hog a little amidships, but hardly at all by the stern.
  expect brightness(seen(tab, 12, 42.7)) > brightness(seen(tab, -100, 42.5)) + 60
}

// The place in the world that's under the middle of a part of the page.
fn place_of(tab: BrowserTab, target: Str) -> (F64, F64) {
  box = tab.bounding_box(target)
  Placing.of(tab).to_world(box.x + box.width / 2.0, box.y + box.height / 2.0)
}

test "each control lies over the thing that it works" {
  tab = open_page()
  for (name, x, y) in [
    ("Connect Malachite to belt C", 24.0, -49.0),
    ("Pour into hold 7, which lacks 0 t of azurite", 72.0, -6.0),
    ("Pump tank 2", -48.0, 7.5),
  ] {
    place = place_of(tab, name)
    expect place.0.is_near(x, 1.0) and place.1.is_near(y, 1.0)
  }
}

test "each loader carries its belt's letter" {
  tab = open_page()

  // They stand over holds 1, 6 and 7, and a carriage is over six units long.
  for (letter, x, y) in [("A", -76.6, -31.0), ("B", 48.0, -36.0), ("C", 76.6, -41.0)] {
    place = place_of(tab, css(".letter", text: letter))
    expect place.0.is_near(x, 2.0) and place.1.is_near(y, 1.0)
  }
}

test "the pumps' line shows in full, with all nine running" {
  tab = open_page()
  tab.resize(each(390, 800, 1280), 800)
  tab.click("Pause")
  for section in 2..=7 { tab.click("Pump tank {section}") }
  tab.click("Pump the bow tank")
  expect tab.texts(css(".pumps"))[0].split(',').list().size == 9

  box = tab.bounding_box(css(".pumps"))
  expect not tab.overflows_horizontally(css(".pumps")) and box.y + box.height <= 800.0
}

test "a ring can be pressed through its neighbor's tooltip" {
  tab = open_page()
  below = tab.bounding_box("Connect Azurite to belt B")
  tab.hover("Connect Azurite to belt A")
  wait(1s)
  expect tab.bounding_box(css(".floating-panel")).overlaps(below)

  tab.point_at(css(".harbor"), below.x + below.width / 2.0, below.y + below.height / 2.0)
  tab.pointer_down()
  tab.pointer_up()
  expect tab.attribute("Connect Azurite to belt B", "aria-pressed") == "true"
}

test "the help opens at its top, however short the window" {
  (width, height) = each((390, 700), (740, 340), (1280, 600))
  tab = open_page(width: width, height: height, has_touch: false)
  tab.click("Help")
  wait(500ms)
  expect tab.bounding_box(css(".help h2")).y > tab.bounding_box(css(".help")).y
}
