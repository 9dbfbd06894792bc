// Reading the picture, for the tests that open the page.
import shading { Vec2, vec2 }
import test_tabs { BrowserTab, TestColor, css, wait }
import ../plan { Module }
import ./tabs { whole_view }

// Drawing is slow in a test, so it's only done just before the test looks.
pub fn draw(tab: BrowserTab) {
  tab.set_gpu_drawing(true)
  wait(100ms)
  tab.set_gpu_drawing(false)
}

// The color that's drawn at a place in the world.
pub fn color(tab: BrowserTab, at: Vec2) -> TestColor {
  pixel = whole_view(tab).to_window(at)
  tab.color_at(css("canvas"), F64(pixel.x), F64(pixel.y))
}

pub fn brightness(seen: TestColor) -> Int { (Int(seen.r) + Int(seen.g) + Int(seen.b)) / 3 }

// The colors at points that are spread evenly over a square.
pub fn colors_around(tab: BrowserTab, center: Vec2, radius: F32) -> List<TestColor> {
  List.filled_by(25, k => color(tab, center + vec2(F32(k % 5 - 2), F32(k / 5 - 2)) * (radius / 2)))
}

// The nearest of a few plain colors, or :dull for one that's dark or gray.
pub type Hue = dull | white | red | orange | green | blue

pub fn hue(seen: TestColor) -> Hue {
  (r, g, b) = (Int(seen.r), Int(seen.g), Int(seen.b))
  if min(r, min(g, b)) > 170 and max(r, max(g, b)) - min(r, min(g, b)) < 60 { return :white }
  if max(r, max(g, b)) < 140 or max(r, max(g, b)) - min(r, min(g, b)) < 50 { return :dull }
  if r >= g and r > b {
    return if g - b > 25 { :orange } else { :red }
  }

  if g > b { :green } else { :blue }
}

pub fn hues_around(tab: BrowserTab, center: Vec2, radius: F32) -> List<Hue> {
  colors_around(tab, center, radius).map(hue)
}

// Whether there are both yellow stripes and dark ones just outside the top right of a room's hull.
pub fn is_striped(tab: BrowserTab, module: Module) -> Bool {
  body = module.body
  corner = body.center + (body.half - body.corner) * vec2(1, -1)
  seen = List.filled_by(12, k => {
    color(tab, corner + shading.direction(-0.45 - F32(k) * 0.06) * (body.corner + 1.35))
  })

  seen.any(it => it.r > 170 and it.g > 150 and it.b < 110) and seen.any(it => it.r < 130)
}
