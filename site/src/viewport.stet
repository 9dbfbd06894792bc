// Which part of the world the window shows.
import shading { Camera2d, Vec2, vec2 }
import ./plan

const middle = vec2(F32(plan.width), F32(plan.height)) / 2.0

// The page's panels take this many pixels above the station, and as many below it.
const panel_height: F32 = 56

// `window` is in CSS pixels.
pub data Viewport { window: Vec2 = vec2(960, 600) }

// In a tall window, x and y change places, so that the station stands on its end.
pub fn Viewport.is_upright(self) -> Bool { @window.y > @window.x }

pub fn Viewport.turned(self, v: Vec2) -> Vec2 {
  if @is_upright() { vec2(v.y, v.x) } else { v }
}

// How many pixels a tile takes.
pub fn Viewport.tile_pixels(self) -> F32 {
  free = @turned(vec2(@window.x, max(@window.y - 2 * panel_height, @window.y / 2)))
  max(min(free.x / F32(plan.width), free.y / F32(plan.height)), 0.01)
}

pub fn Viewport.to_world(self, pixel: Vec2) -> Vec2 {
  middle + @turned(pixel - @window / 2.0) / @tile_pixels()
}

pub fn Viewport.to_window(self, at: Vec2) -> Vec2 {
  @turned(at - middle) * @tile_pixels() + @window / 2.0
}

pub fn Viewport.camera(self) -> Camera2d {
  top_left = @to_world(Vec2.zero())
  Camera2d { top_left, size: @to_world(@window) - top_left }
}

test "the whole station is in view, in a wide window and in a tall one" {
  for window in [vec2(1280, 720), vec2(390, 800)] {
    viewport = Viewport { window }
    for corner in [Vec2.zero(), middle * 2.0] {
      pixel = viewport.to_window(corner)
      expect -0.1 < pixel.x < window.x + 0.1 and 55 < pixel.y < window.y - 55
      expect (viewport.to_world(pixel) - corner).length() < 0.01
    }
  }
}
