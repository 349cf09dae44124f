// Where everything stands. The picture and the page's controls are both placed by this file. x runs
// right from the middle of the berth, and y runs down from the waterline.
import shading { Camera2d, Vec2, vec2 }
import ../rules/hull { SectionId, Weights }
import ../rules/ore { Ore }
import ../rules/ship { HoldId }
import ../rules/terminal { BeltId }

// The stage is this much of the world. A large window shows all of it, and a small one scrolls over
// it. Its aspect ratio in style.css has to match.
pub const top_left = vec2(-132, -84)
pub const size = vec2(264, 135)

// A rectangle, in pixels or in the world's units.
pub data Area { top_left: Vec2, size: Vec2 }

pub fn Area.center(self) -> Vec2 { @top_left + @size / 2 }

// The camera that puts the stage at `shown`, on a canvas that fills a window of this size.
pub fn camera(window: Vec2, shown: Area) -> Camera2d {
  units_per_pixel = size.x / max(shown.size.x, 1)
  Camera2d { top_left: top_left - shown.top_left * units_per_pixel, size: window * units_per_pixel }
}

// ## The pier

// The piles stand on a high deck. The belts run left under it, turn, and run back over the ship.
pub const deck_y: F32 = -64
pub const turn_center = vec2(-112, -45)
pub const yard_end_x: F32 = 80
pub const pier_end_x: F32 = 88

pub fn pile_x(ore: Ore) -> F32 { F32(Int(ore)) * 48 - 72 }

pub fn turn_radius(belt: BeltId) -> F32 { 14 - F32(belt) * 5 }
pub fn yard_y(belt: BeltId) -> F32 { turn_center.y - turn_radius(belt) }
pub fn pier_y(belt: BeltId) -> F32 { turn_center.y + turn_radius(belt) }

// A ring is where a pile's chute crosses a belt.
pub fn ring_at(ore: Ore, belt: BeltId) -> Vec2 { vec2(pile_x(ore), yard_y(belt)) }

// ## The ship

pub const section_length: F32 = 24
pub const half_length = section_length * hull.section_count / 2

// The middle of a section. It may be fractional, for a place between two.
pub fn section_x(section: F32) -> F32 { (section - hull.midship) * section_length }

// Each loader keeps to its own part of a hatch, so that they can share one.
pub fn spout_x(belt: BeltId, section: F32) -> F32 { section_x(section) + (F32(belt) - 1) * 4.6 }

// Places aboard are measured from the middle of the keel, so the deck's y is negative.
pub const ship_deck_y: F32 = -25
pub const hold_size = vec2(22.32, 19.44)
pub const hold_floor_y: F32 = -4.9

pub fn hold_area(hold: HoldId) -> Area {
  Area {
    top_left: vec2(section_x(F32(hold)) - hold_size.x / 2, hold_floor_y - hold_size.y),
    size: hold_size,
  }
}

// The tanks are in her double bottom, but for those at the ends, where the hull curves away.
pub fn tank_area(section: SectionId) -> Area {
  if section == 0 {
    return Area { top_left: vec2(-101, -17), size: vec2(15, 5.2) }
  }

  if section == hull.section_count - 1 {
    return Area { top_left: vec2(86, -12), size: vec2(15, 5.2) }
  }

  Area {
    top_left: vec2(section_x(F32(section)) - hold_size.x / 2, -4.2),
    size: vec2(hold_size.x, 3.5),
  }
}

// The part of the world that her holds and tanks stay in, from empty to deep.
pub const ship_area = Area { top_left: vec2(-103, -20), size: vec2(206, 45) }

// The water that a narrow section displaces for each unit that it sinks.
const tonnes_per_draft: F32 = 262

// How deep the keel lies at a section.
pub fn draft(weights: Weights, section: SectionId) -> F32 {
  F32(hull.buoyancy(weights, section)) / F32(hull.breadth(section) * hull.parts_per_tonne)
    / tonnes_per_draft
}

// ## The charts

// These are the heights of their axes.
pub const load_chart_y: F32 = 35
pub const bending_chart_y: F32 = 43.5

// How far the bending limits lie from their axis.
pub const limit_height: F32 = 5.4
