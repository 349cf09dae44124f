// Where the page takes a press, and what can be seen and read, in windows of all sizes.
import test_tabs { BrowserTab, becomes_true, css, open_blank_tab, wait }
import ./rules/hull
import ./page/wording

with test_tabs

// A window that's narrower or shorter than a tablet's has a touch screen.
fn open_at(width: Int, height: Int) -> BrowserTab {
  tab = open_blank_tab()
  if min(width, height) < 600 { tab.add_touch_screen() }
  tab.resize(width, height)
  tab.visit("/")
  tab.set_frame_rate(4)
  wait(600ms)
  tab
}

fn status(tab: BrowserTab) -> Text { tab.texts(css(".vessel")).join("") }

const tanks: List<Text> = hull.sections.map(wording.tank_name)

// Ferrous Belle has settled with her whole order and all nine tanks held full. The game is paused.
fn deepen_ferrous_belle(tab: BrowserTab) {
  tab.click("Planner")
  for next in ["Storm Petrel", "Ferrous Belle"] {
    tab.click("Send her off")
    expect becomes_true(40s, () => status(tab).starts_with("{next} · 0% loaded"))
  }

  tab.click("Pause")
  tab.click("Planner")
  for tank in tanks {
    for _ in 0..2 { tab.click("Pump {tank}") }
  }

  tab.click("Pause")
  wait(95s)
  expect becomes_true(15s, () => status(tab).contains("Needs trimming"))
  wait(3s)
  tab.click("Pause")
}

// Presses whatever is at a place in the window, with a finger or the mouse.
fn press_at(tab: BrowserTab, x: F64, y: F64, is_tap: Bool) {
  if is_tap {
    tab.finger_down(css(".harbor"), x, y)
    tab.finger_up()
  } else {
    tab.point_at(css(".harbor"), x, y)
    tab.pointer_down()
    tab.pointer_up()
  }
}

test "a deep ship that needs trimming takes a press at the top, middle or foot of any tank" {
  set_time_limit(240s)
  width = each(1280, 390)
  tab = open_at(width, 800)
  deepen_ferrous_belle(tab)
  expect tab.texts(css(".gauge dd:not(.scale)"))[1] == "12% stern down"

  for tank in tanks {
    // This scrolls to it. With no wait, a tap where the last tank was would be a double tap.
    tab.hover("Pump {tank}, which is held")
    wait(1s)
    for share in [0.75, 0.1, 0.5, 0.9] {
      box = tab.bounding_box("Pump {tank}, which is held")
      press_at(tab, box.x + box.width / 2.0, box.y + box.height * share, is_tap: width == 390)
      expect tab.count(css(".held")) == 8 and tab.has_text(css(".pumps"), "draining {tank}")
      tab.click("Pump {tank}")
    }
  }
}
