import ../rules/fleet { Vessel }
import ../rules/ship { HoldId }

fn keel_after_filling(hold: HoldId) -> List<F32> {
  var loaded = Vessel.marigold.ship()
  expect loaded.expect_ore(hold, :hematite, 2500, :hand)
  loaded.receive(hold, :hematite, 2500)
  [F32(-100), 0, 100].map(x => Pose.at_rest(loaded).to_world(vec2(x, 0)).y)
}

test "ore in the middle makes the keel lie deepest there" {
  [stern, middle, bow] = keel_after_filling(4) else panic("three places were measured")
  expect middle > stern + 1 and middle > bow + 1
}

test "ore forward puts the bow down, and hogs her" {
  [stern, middle, bow] = keel_after_filling(7) else panic("three places were measured")
  expect bow > stern + 8 and middle < (stern + bow) / 2 - 1
}

test "a place aboard is found again from where it's drawn" {
  pose = Pose {
    draft: 9,
    tilt: 0.05,
    sag: 3,
    ripple: -1,
    fold: 0.1,
    fold_x: 12,
    offset: vec2(30, 2),
  }

  aboard = vec2(each(-100, 0, 70), -20)
  expect (pose.to_ship(pose.to_world(aboard)) - aboard).length() < 0.001
}
