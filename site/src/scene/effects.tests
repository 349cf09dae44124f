import ./motes { Kind }

// The kinds of mote that are about after some seconds.
fn kinds_after(take busy: Harbor, seconds: Int) -> List<Kind> {
  var running = busy, seen = DrawnShip(running), air = Motes()
  for _ in 0..seconds * 60 {
    landings = running.step()
    seen.step(running, landings)
    add_all(edit air, seen, running, landings)
    air.step()
  }

  Kind.all.filter(kind => air.all.any(mote => mote.kind == kind))
}

test "an idle ship only smokes, and a working one raises dust and bubbles" {
  var idle = Harbor()
  idle.switch_planner()
  expect kinds_after(idle, 10) == [:smoke]
  expect kinds_after(Harbor(), 15) == [:dust, :smoke, :bubble]
}

test "sparks fly from a ship that's past her limit" {
  var abused = Harbor()
  abused.switch_planner()
  for _ in 0..2 { abused.request_pour(1) }
  expect kinds_after(abused, 15) == [:smoke, :spark]
}
