// Where the page takes a press, and what can be seen and read, in windows of all sizes.
import shading { vec2 }
import test_tabs { BoundingBox, BrowserTab, becomes_true, css, wait }
import ./helpers { Placing, open_page, status }
import ./rules/harbor { Harbor }
import ./rules/ore { Ore }
import ./rules/fleet { Vessel }
import ./rules/ship
import ./scene/drawn_ship { DrawnShip }
import ./scene/pose { Pose }
import ./scene/stage
import ./rules/hull
import ./page/wording

with test_tabs

const tanks: List<Text> = hull.sections.map(wording.tank_name)

// Presses whatever is at a place in the window, with a finger or the mouse.
fn press_at(tab: BrowserTab, x: F64, y: F64, is_tap: Bool) {
  if is_tap {
    tab.finger_down(css(".harbor"), x, y)
    tab.finger_up()
  } else {
    tab.point_at(css(".harbor"), x, y)
    tab.pointer_down()
    tab.pointer_up()
  }
}

// ## Where the controls lie

// The place in the world that's under the middle of a part of the page.
fn place_of(tab: BrowserTab, target: Str) -> (F64, F64) {
  box = tab.bounding_box(target)
  Placing.of(tab).to_world(box.x + box.width / 2.0, box.y + box.height / 2.0)
}

test "each control lies over the thing that it works" {
  tab = open_page()
  for (name, x, y) in [
    ("Connect Malachite to belt C", 24.0, -49.0),
    ("Pour into hold 7, which lacks 0 t of azurite", 72.0, -6.0),
    ("Pump tank 2", -48.0, 7.5),
  ] {
    place = place_of(tab, name)
    expect place.0.is_near(x, 1.0) and place.1.is_near(y, 1.0)
  }
}

test "each loader carries its belt's letter" {
  tab = open_page()

  // They stand over holds 1, 6 and 7, and a carriage is over six units long.
  for (letter, x, y) in [("A", -76.6, -31.0), ("B", 48.0, -36.0), ("C", 76.6, -41.0)] {
    place = place_of(tab, css(".letter", text: letter))
    expect place.0.is_near(x, 2.0) and place.1.is_near(y, 1.0)
  }
}

// ## Every part of every control

// Fails if anything else would take a press at the middle, an edge or a corner of a control. The
// corners are rounded, so those places are further in.
fn point_all_over(tab: BrowserTab, control: Str) {
  box = tab.bounding_box(control)
  corners = [(0.2, 0.2), (0.8, 0.2), (0.2, 0.8), (0.8, 0.8)]
  for (x, y) in corners[..] + [(0.5, 0.5), (0.05, 0.5), (0.95, 0.5), (0.5, 0.1), (0.5, 0.9)] {
    expect tab.point_at(control, box.width * x, box.height * y) succeeds
  }
}

// The same for her holds and tanks, going by where they're drawn and not by their buttons.
fn point_all_over_her(tab: BrowserTab, pose: Pose) {
  parts = ship.holds.map(hold => ("Pour into hold {hold}", stage.hold_area(hold)))
    + hull.sections.map(section => ("Pump {tanks[section]}", stage.tank_area(section)))
  for (name, area) in parts {
    control = css("[aria-label^='{name}']")
    (box, placing) = (tab.bounding_box(control), Placing.of(tab))
    for corner in [vec2(-1, -1), vec2(1, -1), vec2(0, 0), vec2(-1, 1), vec2(1, 1)] {
      at = pose.to_world(area.center() + area.size * corner * 0.48)
      (x, y) = placing.to_window(F64(at.x), F64(at.y))
      expect tab.point_at(control, x - box.x, y - box.y) succeeds
    }
  }
}

test "a tipping or bending ship's holds and tanks take a press wherever they're drawn" {
  set_time_limit(480s)

  // She's moments from being a wreck: by the stern, by the bow, and amidships.
  (width, presses, seconds) = each(
    (1280, [2, 2, 2, 3, 2, 3, 2, 1, 1, 1], 22),
    (844, [6, 6, 6, 5, 6, 5, 6, 7, 7, 7], 25),
    (1920, [4, 5, 4, 5, 4, 5, 4, 5, 4, 5], 16),
  )

  tab = open_page(width: width, run_for: 0s)
  for name in ["Pause", "Planner", "Stowage plan"] { tab.click(name) }
  for hold in presses { tab.press("{hold}") }
  wait(1s)
  tab.click("Pause")
  wait(1s * seconds)
  tab.click("Pause")

  // The same game, played beside the page's, says where the picture has her.
  var busy = Harbor(), drawn = DrawnShip(busy)
  run_drawn(edit busy, edit drawn, 19)
  busy.switch_planner()
  busy.switch_stowage()
  for hold in presses { busy.request_pour(hold) }
  run_drawn(edit busy, edit drawn, seconds)
  expect tab.has_text(css(".weight"), wording.weight_parts(busy.call.ship()))
  point_all_over_her(tab, drawn.pose.rocked(F32(19 + seconds)))
}

fn run_drawn(edit busy: Harbor, edit drawn: DrawnShip, seconds: Int) {
  for _ in 0..seconds * 60 {
    landings = busy.step()
    drawn.step(busy, landings)
  }
}

test "each ring and each belt's button takes a press all over" {
  set_time_limit(480s)
  tab = open_page(width: each(320, 1280))
  for belt in ["A", "B", "C"] {
    point_all_over(tab, "Stop belt {belt}")
    for ore in Ore.all { point_all_over(tab, "Connect {ore.label} to belt {belt}") }
  }
}

test "a ring can be pressed through its neighbor's tooltip" {
  tab = open_page()
  below = tab.bounding_box("Connect Azurite to belt B")
  tab.hover("Connect Azurite to belt A")
  wait(1s)
  expect tab.bounding_box(css(".floating-panel")).overlaps(below)

  press_at(tab, below.x + below.width / 2.0, below.y + below.height / 2.0, is_tap: false)
  expect tab.attribute("Connect Azurite to belt B", "aria-pressed") == "true"
}

test "the verdict takes no press from the picture around it" {
  set_time_limit(240s)
  tab = open_page()
  tab.click("Send her off")
  expect becomes_true(15s, () => tab.is_visible(css(".toast")))
  wait(1s)
  (toast, scroller) = (tab.bounding_box(css(".toast")), tab.bounding_box(css(".scroller")))
  (x, y) = (toast.x - scroller.x, toast.y - scroller.y)
  expect tab.point_at(css(".scroller"), x - 3.0, y + toast.height / 2.0) succeeds
  expect tab.point_at(css(".scroller"), x + toast.width / 2.0, y - 3.0) succeeds
}

// ## The toolbar

test "on the narrowest phone, a tap low on Pause pauses, and one on the word plan turns that off" {
  set_time_limit(240s)
  tab = open_page(width: 320, height: 568)
  pause = tab.bounding_box("Pause")
  press_at(tab, pause.x + pause.width / 2.0, pause.y + pause.height / 2.0 + 7.0, is_tap: true)
  expect tab.attribute("Pause", "aria-pressed") == "true"
  expect tab.is_checked("Planner") and tab.is_checked("Stowage plan")

  words = tab.bounding_box(css("label", text: "Stowage plan"))
  expect not tab.bounding_boxes(css(".tools button")).any(button => button.overlaps(words))
  press_at(tab, words.x + words.width - 8.0, words.y + words.height / 2.0, is_tap: true)
  expect not tab.is_checked("Stowage plan") and tab.attribute("Pause", "aria-pressed") == "true"
}

// Gives the window each of many sizes in turn, and has `check` look at it.
fn in_every_window(tab: BrowserTab, check: fn(F64)) {
  for height in [390, 800] {
    for width in 320..=1320 by 20 {
      tab.resize(width, height)
      check(F64(width))
    }
  }
}

fn are_apart(boxes: [BoundingBox]) -> Bool {
  boxes.all(box => boxes.count(other => other.overlaps(box)) == 1)
}

test "in any window, the switches and buttons are all in it, with none over another" {
  set_time_limit(480s)
  tab = open_page(has_touch: each(true, false))
  tab.click("Pause")
  in_every_window(tab, width => {
    boxes = tab.bounding_boxes(css(".tools label, .tools button"))
    expect boxes.size == 6 and are_apart(boxes)
    expect boxes.all(box => box.x >= 0.0 and box.x + box.width <= width and box.width >= 24.0)
    expect not tab.overflows_horizontally(css(".tools label, .tools button"))
  })
}

test "each switch and button of the toolbar takes a press all over, whatever is said of her plan" {
  set_time_limit(480s)
  (width, height) = each((320, 568), (844, 390), (1280, 800))
  tab = open_page(width: width, height: height)
  tab.click("Stowage plan")
  for name in ["Planner", "Stowage plan"] { point_all_over(tab, css("label", text: name)) }
  for name in ["Pause", "Run fast", "Send her off", "Help"] { point_all_over(tab, name) }
}

// ## Messages

test "the note that free loading sets no time lies clear of azurite's label" {
  set_time_limit(240s)
  tab = open_page()
  tab.click("Stowage plan")
  note = tab.bounding_box(css("p", text: "Free loading sets no time"))
  expect not note.overlaps(tab.bounding_box(css(".pile", showing: "Azurite")))
}

fn expect_messages_clear_in_every_window(tab: BrowserTab) {
  messages = css(".hint, .stowage-note")
  in_every_window(tab, width => {
    others =
      tab.bounding_boxes(css(".scroller, hgroup, .gauges, .tools label, .tools button, .line"))
    for message in tab.bounding_boxes(messages) {
      expect not others.any(box => box.overlaps(message))
      expect message.x >= 0.0 and message.x + message.width <= width
    }

    expect not tab.overflows_horizontally(messages)
  })
}

test "in any window, a hint or a note is whole, and lies over no picture, figure or control" {
  set_time_limit(960s)
  tab = open_page()
  for name in ["Pause", "Stowage plan"] { tab.click(name) }
  expect_messages_clear_in_every_window(tab)
}

test "no control moves as a hint or a note comes and goes" {
  set_time_limit(480s)
  tab = open_page()
  for name in ["Pause", "Stowage plan"] { tab.click(name) }
  controls = css(".tools button, .tank")
  var places = List<List<BoundingBox>>(), later = List<List<BoundingBox>>()
  in_every_window(tab, _ => places.push(tab.bounding_boxes(controls)))

  for name in ["Stowage plan", "Connect Hematite to belt A"] { tab.click(name) }
  expect tab.count(css(".hint")) == 0 and not tab.is_visible("Free loading sets no time")
  in_every_window(tab, _ => later.push(tab.bounding_boxes(controls)))
  expect later == places
}

test "the pumps' line shows in full, with all nine running" {
  tab = open_page()
  tab.resize(each(390, 800, 1280), 800)
  tab.click("Pause")
  for section in 2..=7 { tab.click("Pump tank {section}") }
  tab.click("Pump the bow tank")
  expect tab.texts(css(".pumps"))[0].split(',').list().size == 9

  box = tab.bounding_box(css(".pumps"))
  expect not tab.overflows_horizontally(css(".pumps")) and box.y + box.height <= 800.0
}

// ## Small windows

test "on a phone the stage scrolls, and nothing else runs off the screen" {
  tab = open_page(width: 390, has_touch: false)
  expect tab.overflows_horizontally(css(".scroller"))
  for part in [".gauges", ".tools", ".hint", "footer"] {
    box = tab.bounding_box(css(part))
    expect box.x + box.width <= 390.0 and box.y + box.height <= 800.0
  }
}

test "the help opens at its top, however short the window" {
  (width, height) = each((390, 700), (740, 340), (1280, 600))
  tab = open_page(width: width, height: height, has_touch: false)
  tab.click("Help")
  wait(500ms)
  expect tab.bounding_box(css(".help h2")).y > tab.bounding_box(css(".help")).y
}

fn lies_within(inner: BoundingBox, outer: BoundingBox) -> Bool {
  outer.x <= inner.x
    and inner.x + inner.width <= outer.x + outer.width
    and lies_level_with(inner, outer)
}

// Whether it's within the other from top to bottom, wherever it is from side to side.
fn lies_level_with(inner: BoundingBox, outer: BoundingBox) -> Bool {
  outer.y <= inner.y and inner.y + inner.height <= outer.y + outer.height
}

fn expect_her_in_half_the_window(tab: BrowserTab) {
  (window, scroller) = (tab.bounding_box(css("canvas")), tab.bounding_box(css(".scroller")))
  expect scroller.height * 2.0 >= window.height and lies_within(scroller, window)
  expect not tab.bounding_boxes(css("header, footer")).any(panel => panel.overlaps(scroller))
  expect tab.bounding_boxes(css(".hold, .tank")).count(box => lies_within(box, scroller)) == 16
  expect tab.bounding_boxes(css(".gauge")).count(box => lies_within(box, window)) == 2
}

test "a phone on its side opens on the whole ship and both gauges, and scrolls up to the rings" {
  set_time_limit(240s)
  tab = open_page(width: 844, height: 390)
  expect_her_in_half_the_window(tab)

  hold = tab.bounding_boxes(css(".hold"))[3]
  press_at(tab, hold.x + hold.width / 2.0, hold.y + hold.height / 2.0, is_tap: true)
  expect tab.texts(css(".dropped"))[3] == "Needs a belt on malachite"

  tab.scroll_by(css(".scroller"), 0.0, -500.0)
  wait(1s)
  ring = tab.bounding_box("Connect Malachite to belt A")
  press_at(tab, ring.x + ring.width / 2.0, ring.y + ring.height / 2.0, is_tap: true)
  expect tab.attribute("Connect Malachite to belt A", "aria-pressed") == "true"
}

fn expect_her_in_view(tab: BrowserTab) {
  (window, scroller) = (tab.bounding_box(css("canvas")), tab.bounding_box(css(".scroller")))
  parts = tab.bounding_boxes(css(".hold, .tank"))
  expect parts.all(box => lies_level_with(box, scroller) and lies_level_with(box, window))

  // A narrow window shows as much of her as it has room for.
  expect parts.count(box => lies_within(box, scroller))
    >= if scroller.width >= 700.0 { 16 } else { 6 }
}

test "any short window opens on the ship, and can be scrolled to every control and figure" {
  set_time_limit(960s)
  (width, height) = each((320, 240), (320, 568), (568, 320), (740, 360), (1280, 200), (1280, 500))
  tab = open_page(width: width, height: height)
  expect_her_in_view(tab)

  // Only the wheel is used, since a test's pointer would scroll what a person can't.
  window = tab.bounding_box(css("canvas"))
  for (way, outside, inside) in [(1.0, ".pumps", ".limit"), (-1.0, "h1", ".pile")] {
    for _ in 0..2 {
      tab.scroll_by(css(".harbor"), 0.0, way * 1000.0)
      tab.scroll_by(css(".scroller"), 0.0, way * 1000.0)
      wait(1s)
    }

    scroller = tab.bounding_box(css(".scroller"))
    expect tab.bounding_boxes(css(inside)).all(box => lies_level_with(box, scroller))
    expect lies_within(tab.bounding_box(css(outside)), window)
  }
}

test "a window that's turned or resized comes back to the ship" {
  set_time_limit(480s)
  tab = open_page(width: 390, height: 844)
  tab.click("Pause")
  in_every_window(tab, _ => {
    wait(250ms)
    expect_her_in_view(tab)
    tab.scroll_by(css(".scroller"), 0.0, -1000.0)
  })
}

// ## A deep ship

// Loading her is slow, so she's loaded once for each kind of window, which then gets all its
// checks.

// Ferrous Belle has settled with her whole order and all nine tanks held full. The game is paused.
fn deepen_ferrous_belle(tab: BrowserTab) {
  tab.click("Planner")
  for next in ["Storm Petrel", "Ferrous Belle"] {
    tab.click("Send her off")
    expect becomes_true(40s, () => status(tab).starts_with("{next} · 0% loaded"))
  }

  tab.click("Pause")
  tab.click("Planner")
  for tank in tanks {
    for _ in 0..2 { tab.click("Pump {tank}") }
  }

  tab.click("Pause")
  wait(95s)
  expect becomes_true(15s, () => status(tab).contains("Needs trimming"))
  wait(3s)
  tab.click("Pause")
  expect tab.texts(css(".gauge dd:not(.scale)"))[1] == "12% stern down"
}

fn point_all_over_deep_ship(tab: BrowserTab) {
  var deep = Vessel.ferrous.ship()
  for hold in ship.holds {
    for layer in Vessel.ferrous.stowage()[hold - 1].layers {
      expect deep.expect_ore(hold, layer.ore, layer.grains, :hand)
      deep.receive(hold, layer.ore, layer.grains)
    }
  }

  expect tab.has_text(css(".weight"), wording.weight_parts(deep))
  point_all_over_her(tab, Pose.at_rest(deep))
}

// Frees each tank by a press at its top, middle and foot, and holds it again after each.
fn press_down_each_tank(tab: BrowserTab, is_tap: Bool) {
  for tank in tanks {
    // This scrolls to it. With no wait, a tap where the last tank was would be a double tap.
    tab.hover("Pump {tank}, which is held")
    wait(1s)
    for share in [0.75, 0.1, 0.5, 0.9] {
      box = tab.bounding_box("Pump {tank}, which is held")
      press_at(tab, box.x + box.width / 2.0, box.y + box.height * share, is_tap)
      expect tab.count(css(".held")) == 8 and tab.has_text(css(".pumps"), "draining {tank}")
      tab.click("Pump {tank}")
    }
  }
}

fn expect_hint_clear_of_tanks_and_chart(tab: BrowserTab) {
  expect tab.has_text(css(".hint"), "She needs trimming.")

  // Her tallest bar stands for 20,900 t, and so rises nearly 13 units from the axis.
  placing = Placing.of(tab)
  (_, top) = placing.to_window(0.0, F64(stage.load_chart_y) - 13.0)
  chart = BoundingBox { ..tab.bounding_box(css("#stage")), y: top, height: 13.0 * placing.scale }
  hint = tab.bounding_box(css(".hint"))
  expect not hint.overlaps(chart)
  expect not tab.bounding_boxes(css(".tank, .legend")).any(box => box.overlaps(hint))
}

test "with a mouse, a deep ship takes a press wherever she's drawn, and the hint lies clear of her" {
  set_time_limit(960s)
  tab = open_page()
  deepen_ferrous_belle(tab)
  expect_hint_clear_of_tanks_and_chart(tab)
  point_all_over_deep_ship(tab)
  press_down_each_tank(tab, is_tap: false)
}

test "on an upright phone, a deep ship takes a tap wherever she's drawn" {
  set_time_limit(960s)
  tab = open_page(width: 320)
  deepen_ferrous_belle(tab)
  point_all_over_deep_ship(tab)
  tab.resize(390, 800)
  press_down_each_tank(tab, is_tap: true)
}

test "a phone on its side shows all of a deep ship, and the hint to trim her is clear in any window" {
  set_time_limit(960s)
  tab = open_page(width: 844, height: 390)
  deepen_ferrous_belle(tab)
  expect_her_in_half_the_window(tab)

  // The pumps' line is at its longest with all nine running.
  for tank in tanks { tab.click("Pump {tank}, which is held") }
  expect_her_in_half_the_window(tab)

  for tank in tanks { tab.click("Pump {tank}") }
  expect_messages_clear_in_every_window(tab)
}
