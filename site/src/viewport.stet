// Which part of the world the window shows.
import shading { Camera2d, Vec2, vec2 }
import extra/gestures { Motion, Placement }
import ./plan

const middle = vec2(F32(plan.width), F32(plan.height)) / 2.0

const closest_zoom = 4.0

// How much of the window's height the page's two bars of panels take. The station fits between.
pub data Bars { top: F32 = 0, bottom: F32 = 0 }

// `window` and `bars` are in CSS pixels, and `placement` is how far the viewer has zoomed in and
// panned.
pub data Viewport {
  window: Vec2 = vec2(960, 600),
  bars: Bars = Bars {},
  placement: Placement = Placement {},
}

// In a tall window, x and y change places, so that the station stands on its end.
pub fn Viewport.is_upright(self) -> Bool { @window.y > @window.x }

pub fn Viewport.turned(self, v: Vec2) -> Vec2 {
  if @is_upright() { vec2(v.y, v.x) } else { v }
}

// How many pixels a tile takes.
pub fn Viewport.tile_pixels(self) -> F32 { @fit() * F32(@placement.scale) }

// The same when the whole station is in view.
fn Viewport.fit(self) -> F32 {
  free = @turned(vec2(@window.x, max(@window.y - @bars.top - @bars.bottom, @window.y / 4)))
  max(min(free.x / F32(plan.width), free.y / F32(plan.height)), 0.01)
}

// Whether neighboring rooms are too close for the longest name. That takes 79 pixels, or 67 where
// the style sheet makes it smaller, and an eighth more in a wide font.
pub fn Viewport.is_cramped(self) -> Bool {
  bay = @turned(vec2(F32(plan.bay_width), F32(plan.bay_height))) * @tile_pixels()
  bay.x < if @window.x > 620 { 90 } else { 76 }
}

// The pixel that the station's middle is at, when all of it is in view.
fn Viewport.center(self) -> Vec2 { (@window + vec2(0, @bars.top - @bars.bottom)) / 2.0 }

pub fn Viewport.to_world(self, pixel: Vec2) -> Vec2 {
  (x, y) = @placement.point_under(F64(pixel.x), F64(pixel.y))
  middle + @turned(vec2(F32(x), F32(y)) - @center()) / @fit()
}

pub fn Viewport.to_window(self, at: Vec2) -> Vec2 {
  unzoomed = @turned(at - middle) * @fit() + @center()
  unzoomed * F32(@placement.scale) + vec2(F32(@placement.x), F32(@placement.y))
}

// Zooms or pans, but never to anything that isn't in the view of the whole station.
pub fn Viewport.follow(edit self, motion: Motion) {
  @placement.follow(motion, min_scale: 1.0, max_scale: closest_zoom)
  slack = max(@placement.scale - 1.0, 0.0)
  @placement.x = @placement.x.clamp(-slack * F64(@window.x), 0.0)
  @placement.y = @placement.y.clamp(-slack * F64(@window.y), 0.0)
}

// The shortest pan that brings a place into the middle half of the window, and between the bars.
pub fn Viewport.pan_to(self, at: Vec2) -> Motion {
  pixel = @to_window(at)
  central = pixel.max(@window * 0.25).min(@window * 0.75)
  wanted = central.max(vec2(0, @bars.top)).min(@window - vec2(0, @bars.bottom))
  Motion {
    x: F64(wanted.x),
    y: F64(wanted.y),
    dx: F64(wanted.x - pixel.x),
    dy: F64(wanted.y - pixel.y),
  }
}

pub fn Viewport.camera(self) -> Camera2d {
  top_left = @to_world(Vec2.zero())
  Camera2d { top_left, size: @to_world(@window) - top_left }
}

test "the whole station is in view between the bars, in a wide window and in a tall one" {
  for window in [vec2(1280, 720), vec2(390, 800)] {
    viewport = Viewport { window, bars: Bars { top: 110, bottom: 80 } }
    for corner in [Vec2.zero(), middle * 2.0] {
      pixel = viewport.to_window(corner)
      expect -0.1 < pixel.x < window.x + 0.1 and 109.9 < pixel.y < window.y - 79.9
      expect (viewport.to_world(pixel) - corner).length() < 0.01
    }
  }
}

test "zooming keeps what's under the pointer there, and panning stops at the edge" {
  var viewport = Viewport { bars: Bars { top: 110, bottom: 80 } }
  (whole, under) = (viewport.camera(), viewport.to_world(vec2(300, 200)))
  viewport.follow(Motion { x: 300.0, y: 200.0, scale: 2.0 })
  expect (viewport.to_window(under) - vec2(300, 200)).length() < 0.01
  expect (viewport.camera().size * 2.0 - whole.size).length() < 0.01

  viewport.follow(Motion { x: 0.0, y: 0.0, dx: 9000.0, dy: 9000.0 })
  expect (viewport.camera().top_left - whole.top_left).length() < 0.01
}

test "from any view, a pan to a place shows it, clear of the panels" (
  zooms: List<(u8, u8, u8)>,
  x: u8,
  y: u8,
) {
  window = each(vec2(1280, 720), vec2(390, 800), vec2(568, 300))
  var viewport = Viewport { window, bars: Bars { top: 110, bottom: 80 } }
  for (across, down, scale) in zooms {
    viewport.follow(Motion {
      x: F64(across) * 5.0,
      y: F64(down) * 3.0,
      scale: 0.5 + F64(scale) / 64.0,
    })
  }

  at = middle * 2.0 * vec2(F32(x), F32(y)) / 255.0
  viewport.follow(viewport.pan_to(at))
  pixel = viewport.to_window(at)
  expect -0.1 < pixel.x < window.x + 0.1 and 109.9 < pixel.y < window.y - 79.9
}
