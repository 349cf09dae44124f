// What the page says, and what its controls do. The picture is in picture.tests, and where things
// lie is in layout.tests.
import test_tabs { BrowserTab, becomes_true, css, wait }
import ./helpers { open_page, status }

with test_tabs

// The numbers in some text, such as "25,900 hull + 80 cargo".
fn numbers_in(text: Str) -> List<Int> {
  text.replace(",", "").split(' ').list().filter_map(word => word.to_int())
}

test "the README's example runs as shown" {
  tab = open_page()
  for key in ["m", "s"] { tab.press(key) }
  expect becomes_true(40s, () => status(tab).starts_with("Storm Petrel · 0% loaded"))
  expect tab.texts(css(".lack"))[3] == "Azurite lacks 4,200 t"

  hold = css("[aria-label^='Pour into hold 4']")
  tab.click(hold)
  wait(1s)
  expect tab.texts(css(".line"))[2] == "C · Azurite 3,240 t to hold 4, by hand"
  expect tab.texts(css(".lack"))[3] == "Azurite lacks 960 t"

  tab.click(hold)
  expect becomes_true(30s, () => tab.texts(css(".lack"))[3] == "Malachite lacks 4,500 t")

  tab.click("Connect Hematite to belt B")
  tab.click(hold)
  expect tab.texts(css(".dropped p")) == ["Needs a belt on malachite"]

  tab.press("m")
  expect becomes_true(120s, () => status(tab) == "Storm Petrel · Sailing")
  expect tab.has_text(css(".toast"), "Storm Petrel sails full, sound and level after ")
}

// ## Gauges and figures

test "the weight that's shown is her hull, her cargo and her ballast" {
  tab = open_page()
  [total, parts] = tab.texts(css(".weight dd")).map(numbers_in) else panic("there are two lines")
  expect parts.size == 3 and parts[0] == 25_900 and parts[1] > 10_000
  expect total == [parts.sum()]
}

test "each gauge turns red just when it reads over 100%, and she's then counted as harmed" {
  (gauge, keys) = each(("Trim", "11111222"), ("Bending", "45454545"))
  tab = open_page()
  tab.click("Stowage plan")
  tab.click("Planner")
  for key in keys.chars { tab.press("{key}") }
  var were_red = Set<Text>()
  for _ in 0..80 {
    wait(250ms)
    percents =
      tab.texts(css(".gauge dd:not(.scale)")).map(words => words.cut('%').0.to_int() else 0)
    red = tab.texts(css(".gauge.over dt"))
    expect (red.has("Bending"), red.has("Trim")) == (percents[0] > 100, percents[1] > 100)
    for name in red { were_red.add(name) }
  }

  expect were_red == Set.of([Text(gauge)])
  if not tab.is_disabled("Send her off") { tab.click("Send her off") }
  expect becomes_true(15s, () => tab.has_text(css(".tally"), "0 sound, 1 harmed"))
}

test "each pile says how much of it the order still needs" {
  tab = open_page()
  expect tab.texts(css(".pile"))[2] == "Malachite 18,000 t to go"
}

// ## Holds

test "each hold names its open layer's ore and what that lacks, to a screen reader too" {
  tab = open_page()
  tab.click("Planner")
  wait(15s)
  expect tab.texts(css(".lack")) == [
    "Malachite lacks 3,000 t",
    "Limonite lacks 320 t",
    "Limonite lacks 2,800 t",
    "Malachite lacks 4,000 t",
    "Malachite lacks 3,500 t",
    "Hematite lacks 4,200 t",
    "Malachite lacks 4,000 t",
  ]

  expect tab.attribute("Pour into hold 4, which lacks 4,000 t of malachite", "aria-description")
    == "From the bottom: hematite 4,900 of 4,900 t, malachite 0 of 4,000 t, limonite 0 of 2,000 t"

  tab.click("Stowage plan")
  expect tab.count(css(".lack")) == 0 and tab.is_visible("Pour into hold 4")
}

test "a hold counts the pours that were asked for by hand" {
  tab = open_page()
  tab.click("Stowage plan")
  tab.click("Pour into hold 1")
  tab.click("Pour into hold 1")
  expect tab.texts(css(".pending")) == ["+2"] and tab.has_text("Pour into hold 1", "+2")
  wait(25s)
  expect tab.count(css(".pending")) == 0
}

test "a hold says why its press was dropped, until that's no longer so" {
  tab = open_page()
  tab.click("Planner")
  tab.click("Pour into hold 5, which lacks 3,500 t of malachite")
  wait(10s)
  expect tab.texts(css(".dropped")) == ["", "", "", "", "Needs a belt on malachite", "", ""]
  tab.click("Connect Malachite to belt B")
  expect tab.count(css(".dropped p")) == 0

  for _ in 0..3 { tab.press("5") }
  wait(8s)
  expect tab.texts(css(".dropped p")) == ["Lacks no more malachite"]
  expect tab.is_visible("Pour into hold 5, which lacks 0 t of malachite")
  wait(10s)
  expect tab.count(css(".dropped p")) == 0
}

test "a hold that lacks its ore again stops saying that it doesn't, even while the game is paused" {
  tab = open_page()
  tab.click("Planner")
  tab.click("Connect Malachite to belt B")
  for _ in 0..2 { tab.press("5") }
  expect becomes_true(10s, () => tab.is_visible("Pour into hold 5, which lacks 0 t of malachite"))
  tab.click("Pause")
  tab.press("5")
  expect tab.texts(css(".dropped p")) == ["Lacks no more malachite"]

  tab.click("Connect Limonite to belt B")
  expect tab.is_visible("Pour into hold 5, which lacks 800 t of malachite")
  expect tab.count(css(".dropped p")) == 0
}

test "a hold only says why a press was dropped while she's under her plan" {
  tab = open_page()
  tab.click("Pause")
  tab.press("5")
  tab.click("Stowage plan")
  expect tab.count(css(".dropped p")) == 0
  tab.click("Stowage plan")
  expect tab.texts(css(".dropped p")) == ["Needs a belt on malachite"]
}

test "a hold that has all its layers says so when it's pressed, and keeps no press waiting" {
  tab = open_page()
  expect becomes_true(80s, () => status(tab).contains("Needs trimming"))
  tab.click("Pause")
  expect tab.texts(css(".lack")) == List.filled(7, Text("Full"))
  expect tab.texts(css(".line:not(.pumps)")).map(line => line.ends_with(" Done"))
    == [true, true, true]

  tab.press("1")
  expect tab.texts(css(".dropped")) == ["Has all its layers", "", "", "", "", "", ""]
  expect tab.count(css(".pending")) == 0
}

// ## Rings and belts

test "a belt whose ore no layer lacks has its other rings marked, until one is pressed" {
  tab = open_page()

  // Only limonite and malachite are lacking, and neither A nor C is on them.
  expect tab.count(css(".marked")) == 4
  expect tab.attribute("Connect Malachite to belt C", "aria-description")
    == "A hold lacks this ore, and none lacks the belt's"
  tab.click("Connect Malachite to belt C")
  expect tab.count(css(".marked")) == 2
}

test "with the planner off, the belts wait for a person" {
  tab = open_page()
  tab.click("Stowage plan")
  tab.click("Planner")
  wait(20s)
  expect tab.texts(css(".line"))[0] == "A · Hematite Press a hold to pour"

  tab.press("3")
  tab.click("Pump tank 2")
  tab.press("b")
  wait(500ms)
  expect tab.texts(css(".line")) == [
    "A · Hematite 3,780 t to hold 3, by hand",
    "B · Limonite Stopped",
    "C · Azurite Press a hold to pour",
    "Pumps draining tank 2",
  ]
}

fn connected_piles(tab: BrowserTab) -> List<Text> { tab.texts(css(".line:not(.pumps) b")) }

test "rings count while a ship is coming in, and not while the last is sailing, as the help says" {
  tab = open_page()
  expect becomes_true(80s, () => status(tab) == "Marigold · Sailing")
  for belt in ["A", "B", "C"] { tab.click("Connect Azurite to belt {belt}") }
  expect becomes_true(15s, () => status(tab) == "Storm Petrel · Coming in")
  expect connected_piles(tab) == ["A · Limonite", "B · Malachite", "C · Azurite"]

  tab.click("Connect Hematite to belt A")
  expect becomes_true(10s, () => status(tab).starts_with("Storm Petrel · 0% loaded"))
  expect connected_piles(tab) == ["A · Hematite", "B · Malachite", "C · Azurite"]

  tab.click("Help")
  expect tab.has_text(css(".help"), "whichever rings were pressed while the last one was sailing")
  expect tab.has_text(css(".help"), "Rings that you press while she's coming in count.")
}

// ## Tanks and trimming

test "a held tank is marked and named, until it's pressed again or the planner is turned off" {
  tab = open_page()
  tab.click("Pump the stern tank")
  wait(2s)
  expect tab.count(css(".held")) == 1 and tab.has_text("Pump the stern tank, which is held", "Held")
  expect tab.texts(css(".pumps"))[0].starts_with("Pumps holding the stern tank")

  tab.click(each("Pump the stern tank, which is held", "Planner"))
  expect tab.count(css(".held")) == 0 and tab.is_visible("Pump the stern tank")
  expect not tab.has_text(css(".pumps"), "holding")
}

test "the page says that she needs trimming until the needle is in the gauge's level zone" {
  set_time_limit(240s)
  tab = open_page()
  zone = tab.bounding_box(css(".zone"))
  wait(65s)
  expect becomes_true(20s, () => status(tab).contains("Needs trimming"))
  expect tab.has_text(css(".hint"), "She needs trimming.")

  while status(tab) != "Marigold · Sailing" {
    needle = tab.bounding_box(css(".zone + span"))
    is_inside = zone.x <= needle.x + needle.width / 2.0 <= zone.x + zone.width
    expect status(tab).contains("Needs trimming") != is_inside
    expect tab.is_visible(css(".level")) == is_inside
    wait(500ms)
  }
}

// ## The Stowage plan switch

test "the stowage plan starts on, and turning it off and on again costs her nothing" {
  tab = open_page()
  expect tab.is_checked("Stowage plan")
  tab.click("Pause")
  before = tab.screen()
  tab.click("Stowage plan")
  expect tab.is_visible("Free loading sets no time") and tab.count(css(".lack")) == 0
  tab.click("Stowage plan")
  expect tab.screen() == before and not tab.is_visible("From the next berthing")

  tab.click("Pause")
  expect becomes_true(80s, () => status(tab) == "Marigold · Sailing")
  expect tab.has_text(css(".toast"), "Marigold sails full, sound and level after 1:35.")
  expect tab.texts(css(".best")) == ["Her best: – by hand, 1:35 with the planner"]
}

test "once she has cast off, the page says that the plan applies from the next berthing" {
  tab = open_page()
  tab.click("Stowage plan")
  tab.click("Send her off")
  expect becomes_true(15s, () => status(tab) == "Marigold · Sailing")
  tab.click("Stowage plan")
  expect tab.is_checked("Stowage plan") and tab.is_visible("From the next berthing")

  tab.click("Planner")
  expect becomes_true(30s, () => status(tab).starts_with("Storm Petrel · 0% loaded"))
  expect tab.is_visible("Pour into hold 1, which lacks 5,400 t of azurite")
}

test "once the planner has poured off her plan, the page says that it applies from the next berthing" {
  tab = open_page()
  tab.click("Stowage plan")
  wait(10s)
  tab.click("Stowage plan")
  expect tab.is_checked("Stowage plan") and tab.is_visible("From the next berthing")
  expect tab.count(css(".lack")) == 0

  tab.click("Send her off")
  expect becomes_true(30s, () => status(tab) == "Storm Petrel · Coming in")
  expect not tab.is_visible("From the next berthing")
}

// ## Sailing, and best times

test "a ship that's left to the planner sails full and sound" {
  tab = open_page()
  expect becomes_true(80s, () => status(tab) == "Marigold · Sailing")
  expect tab.has_text(css(".toast"), "Marigold sails full, sound and level after 1:")
  expect tab.texts(css(".tally")) == ["Ships so far: 1 sound, 0 harmed"]
  expect tab.texts(css(".best")) == ["Her best: – by hand, 1:35 with the planner"]
  expect tab.texts(css(".pile")).all(label => label.ends_with(" done"))
  expect numbers_in(tab.texts(css(".weight .parts"))[0])[1] == 79_900
}

test "each ship comes in showing her own times, and the verdict says when she beats one" {
  set_time_limit(240s)
  tab = open_page()
  tab.click("Run fast")
  for (name, shown, outcome) in [
    ("Marigold", "–", "1:35"),
    ("Storm Petrel", "–", "1:24"),
    ("Ferrous Belle", "–", "1:49"),
    ("Old Patience", "–", "1:27"),
    ("Halcyon", "–", "1:44"),
    ("Marigold", "1:35", "1:28, her best with the planner"),
    ("Storm Petrel", "1:24", "1:24"),
  ] {
    expect becomes_true(10s, () => status(tab).starts_with(name))
    expect tab.texts(css(".best")) == ["Her best: – by hand, {shown} with the planner"]
    expect becomes_true(40s, () => status(tab) == "{name} · Sailing")
    expect tab.has_text(css("body"), "{name} sails full, sound and level after {outcome}. ")
  }
}

test "a ship can be sent off short, once the belts have run empty" {
  tab = open_page()
  tab.click("Send her off")
  expect status(tab) == "Marigold · Running the belts empty" and tab.is_disabled("Send her off")
  expect becomes_true(15s, () => tab.has_text(css("body"), "of the 79,900 t she came for."))
  expect becomes_true(15s, () => status(tab) == "Storm Petrel · Coming in")
}

test "sending her off takes a stopped belt's ore back, as its tooltip and the help say" {
  tab = open_page()
  tab.click("Help")
  expect tab.has_text(css(".help"), "The ore on a stopped belt goes back to its pile.")
  tab.click("Back to the pier")
  expect tab.attribute("Send her off", "data-tip")
    == "Send her off. Running belts empty into her, and stopped belts take their ore back"

  tab.click("Stop belt A")
  to_go = numbers_in(tab.texts(css(".pile"))[0])[0]
  tab.click("Send her off")
  expect tab.texts(css(".line"))[..2]
    == ["A · Hematite Taking its ore back", "B · Limonite Gate shut"]
  expect tab.is_disabled("Start belt A")

  expect becomes_true(15s, () => status(tab) == "Marigold · Sailing")
  expect numbers_in(tab.texts(css(".pile"))[0])[0] > to_go
  expect becomes_true(15s, () => status(tab) == "Storm Petrel · Coming in")
  expect tab.is_visible("Stop belt A")
}

// ## Pausing, and the keys

test "time can be stopped, and run at three times the pace" {
  tab = open_page()
  tab.click("Pause")
  wait(5s)
  expect status(tab).ends_with("loaded in 0:19")

  tab.press("p")
  tab.click("Run fast")
  wait(2s)
  expect status(tab).ends_with("loaded in 0:25")
}

test "the keys m, f and c turn the planner off, run fast, and stop belt C" {
  tab = open_page()
  for key in ["m", "f", "c"] { tab.press(key) }
  expect not tab.is_checked("Planner") and tab.attribute("Run fast", "aria-pressed") == "true"
  expect tab.texts(css(".line"))[2] == "C · Azurite Stopped"
}

// Holds a key down for long enough that the keyboard repeats it.
fn hold_key(tab: BrowserTab, key: Str, repeats: Int) {
  tab.key_down(key)
  for _ in 0..repeats { tab.key_repeat(key) }
  tab.key_up(key)
}

test "a hold's key that's held down pours just once" {
  tab = open_page()
  tab.click("Stowage plan")
  hold_key(tab, "1", 6)
  expect tab.texts(css(".pending")) == ["+1"]
}

test "any key that's held down does just what one press of it does" {
  (tapped, held) = (open_page(run_for: 0s), open_page(browser: "another", run_for: 0s))
  wait(600ms)

  // S comes last, since little else works once she has been sent off.
  for key in "0123456789abcdefghijklmnopqrtuvwxyzs".chars {
    tapped.press("{key}")
    hold_key(held, "{key}", 1)
    expect held.screen() == tapped.screen()
  }
}

// ## The hint and the help

test "the hint goes once it's followed, and the help opens and closes" {
  tab = open_page()
  expect tab.count(css(".hint")) == 1
  tab.click("Connect Azurite to belt B")
  expect tab.count(css(".hint")) == 0

  tab.press("?")
  expect tab.is_visible("How to load her")
  tab.click("Back to the pier")
  expect not tab.is_visible("How to load her")
}

test "the help explains the plan, presses, marked rings, level and free loading" {
  tab = open_page()
  tab.click("Help")
  for words in ["two or three layers", "540 grains", "are marked", "within 5%", "next berthing"] {
    expect tab.has_text(css(".help"), words)
  }
}

test "the help and the switch's tip say that her plan can be turned back on" {
  tab = open_page()
  expect tab.attribute(css("label", text: "Stowage plan"), "data-tip")
    == "Without it she loads freely, and sets no time. Turn it back on before any ore goes off her plan"
  tab.click("Help")
  expect tab.has_text(css(".help"), "puts her under her plan at once")
  expect not tab.has_text(css(".help"), "for good")
}

// ## When things go wrong

test "a browser with no GPU is told why there's no picture" {
  tab = open_page()
  expect tab.is_visible("This page needs WebGPU to draw the harbor.")
}

test "pressing things at random does no harm to the page" { open_page().run_random_steps(30) }
