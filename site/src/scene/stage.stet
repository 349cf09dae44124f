// Where everything stands. The picture and the page's controls are both placed by this file. x runs
// right from the middle of the berth, and y runs down from the waterline.
import shading { Camera2d, Vec2, vec2 }

// This much of the world is always in view. The stage's aspect ratio in style.css has to match.
pub const top_left = vec2(-132, -84)
pub const size = vec2(264, 135)

// A rectangle, in pixels or in the world's units.
pub data Area { top_left: Vec2, size: Vec2 }

pub fn Area.center(self) -> Vec2 { @top_left + @size / 2 }

// The camera that puts the stage at `shown`, on a canvas that fills a window of this size.
pub fn camera(window: Vec2, shown: Area) -> Camera2d {
  units_per_pixel = size.x / max(shown.size.x, 1)
  Camera2d { top_left: top_left - shown.top_left * units_per_pixel, size: window * units_per_pixel }
}
