// Helpers for the tests that open the page. They use a small window, and mostly station 7.
import shading { Vec2, vec2 }
import test_tabs { BoundingBox, BrowserTab, TestColor, becomes_true, css, open_blank_tab, wait }
import ../plan { Module }
import ../viewport { Bars, Viewport }
import ./station_7 { deck, galley, greenhouse, leak_in, quarters, reactor, stores, storm_leaks }

pub fn open_station(address: Str = "/?station=7", has_touch_screen: Bool = false) -> BrowserTab {
  tab = open_blank_tab()
  tab.add_gpu()
  if has_touch_screen { tab.add_touch_screen() }
  tab.resize(800, 560)
  tab.set_frame_rate(10)
  tab.set_gpu_drawing(false)
  tab.visit(address)
  tab
}

// Drawing is slow in a test, so it's only done just before the test looks.
pub fn draw(tab: BrowserTab) {
  tab.set_gpu_drawing(true)
  wait(100ms)
  tab.set_gpu_drawing(false)
}

// The view of the whole station, in the tab as it's laid out now.
pub fn whole_view(tab: BrowserTab) -> Viewport {
  [window, top, bottom] = tab.bounding_boxes(css("canvas, .top, .bottom"))[..]
    else panic("the page has a canvas and two bars")
  Viewport {
    window: vec2(F32(window.width), F32(window.height)),
    bars: Bars { top: F32(top.height), bottom: F32(bottom.height) },
  }
}

pub fn is_inside(box: BoundingBox, width: Int, height: Int) -> Bool {
  min(box.x, box.y) >= 0.0 and box.x + box.width <= F64(width) and box.y + box.height <= F64(height)
}

// The color that's drawn at a place in the world.
pub fn color(tab: BrowserTab, at: Vec2) -> TestColor {
  pixel = whole_view(tab).to_window(at)
  tab.color_at(css("canvas"), F64(pixel.x), F64(pixel.y))
}

pub fn brightness(seen: TestColor) -> Int { (Int(seen.r) + Int(seen.g) + Int(seen.b)) / 3 }

// The colors at points that are spread evenly over a square.
pub fn colors_around(tab: BrowserTab, center: Vec2, radius: F32) -> List<TestColor> {
  List.filled_by(25, k => color(tab, center + vec2(F32(k % 5 - 2), F32(k / 5 - 2)) * (radius / 2)))
}

pub fn point_at(tab: BrowserTab, at: Vec2) {
  pixel = whole_view(tab).to_window(at)
  tab.point_at(css("canvas"), F64(pixel.x), F64(pixel.y))
}

pub fn touch(tab: BrowserTab, at: Vec2) {
  point_at(tab, at)
  tab.pointer_down()
  tab.pointer_up()
}

// Plays station 7 through, using the greenhouse as an airlock for the breached quarters.
pub fn patch_every_leak(tab: BrowserTab) {
  for room in [galley, reactor, stores] {
    touch(tab, leak_in(room).wall.center())
    wait(8s)
  }

  expect tab.is_visible("3 of 4 leaks patched")
  touch(tab, deck.pump_tile(greenhouse).center() + vec2(2, 0))
  wait(6s)
  tab.click("Seal")
  tab.click("Pump out")
  touch(tab, deck.pump_tile(quarters).center())
  wait(7s)
  touch(tab, leak_in(quarters).wall.center())
}

pub fn open_storm() -> BrowserTab { open_station(address: "/?storm=7") }

// Waits for one of storm 7's waves to strike, and patches its holes with every hatch open.
pub fn patch_wave(tab: BrowserTab, wave: Size) {
  leaks = wave * (wave + 1) / 2
  expect becomes_true(21s, () => tab.is_visible("{leaks - wave} of {leaks} leaks patched"))
  for k in leaks - wave..leaks {
    touch(tab, storm_leaks()[k].wall.center())
    expect becomes_true(20s, () => tab.is_visible("{k + 1} of {leaks} leaks patched"))
  }
}

pub fn marked_rooms(tab: BrowserTab) -> List<Text> {
  tab.texts(css(`.gauges b:has([aria-label="Marked"])`))
}

// Whether there are both yellow stripes and dark ones just outside the top right of a room's hull.
pub fn is_striped(tab: BrowserTab, module: Module) -> Bool {
  body = module.body
  corner = body.center + (body.half - body.corner) * vec2(1, -1)
  seen = List.filled_by(12, k => {
    color(tab, corner + shading.direction(-0.45 - F32(k) * 0.06) * (body.corner + 1.35))
  })

  seen.any(it => it.r > 170 and it.g > 150 and it.b < 110) and seen.any(it => it.r < 130)
}

// Waits until the page's clock gets to a time, such as "0:19".
pub fn wait_until(tab: BrowserTab, time: Str) {
  expect becomes_true(5m, () => tab.texts(css("hgroup p"))[0].ends_with(" {time}"))
}

// The nearest of a few plain colors, or :dull for one that's dark or gray.
pub type Hue = dull | white | red | orange | green | blue

pub fn hue(seen: TestColor) -> Hue {
  (r, g, b) = (Int(seen.r), Int(seen.g), Int(seen.b))
  if min(r, min(g, b)) > 170 and max(r, max(g, b)) - min(r, min(g, b)) < 60 { return :white }
  if max(r, max(g, b)) < 140 or max(r, max(g, b)) - min(r, min(g, b)) < 50 { return :dull }
  if r >= g and r > b {
    return if g - b > 25 { :orange } else { :red }
  }

  if g > b { :green } else { :blue }
}

pub fn hues_around(tab: BrowserTab, center: Vec2, radius: F32) -> List<Hue> {
  colors_around(tab, center, radius).map(hue)
}
