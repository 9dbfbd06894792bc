// The ledger, and how the panels and the station each keep to their own part of the window.
import shading { Vec2, vec2 }
import test_tabs { BoundingBox, BrowserTab, becomes_true, css, wait }
import ./plan
import ./station { Station }
import ./tiles { Slab }
import ./draw/hull
import ./helpers/colors { draw, hue, is_striped }
import ./helpers/station_7 { greenhouse, quarters_hatch }
import ./helpers/tabs { finish_station, is_inside, ledger, open_station, patch_wave, touch }

test "the ledger shows air going to space and to the tanks, and always adds up" with test_tabs {
  set_time_limit(12m)
  tab = open_station()
  expect tab.texts(css(".ledger dd")) == ["1,079", "120", "17", "1,216 kg"]
  expect tab.is_visible("Station 7 · 0:00") and tab.is_visible("0 of 4 leaks patched")

  tab.click("Pump out")
  for _ in 0..4 {
    wait(1s)
    shown = ledger(tab)
    expect shown.rooms + shown.tanks + shown.space == shown.supply and shown.supply == 1216
  }

  last = ledger(tab)
  for (part, kilograms) in [("rooms", last.rooms), ("tanks", last.tanks), ("space", last.space)] {
    share = tab.bounding_box(css(".bar .{part}")).width / tab.bounding_box(css(".bar")).width
    expect share.is_near(F64(kilograms) / 1216.0, 0.002)
  }

  // A pump moves 24 kg in a second, and this station's holes let out 3.5 kg.
  expect 205 <= last.tanks <= 220 and 29 <= last.space <= 32
  expect tab.is_visible("Station 7 · 0:04") or tab.is_visible("Station 7 · 0:03")
}

// ## Layout

const panels = "hgroup, .ledger, .top nav, .restore, .progress, .hint, .room"

// Where the page has put a station. `origin` is the pixel of its plan's corner.
data Drawn { origin: Vec2, tile_pixels: F32, is_upright: Bool }

// This goes by the gauges, each of which is over its room's pump, and not by the page's own sums.
fn Drawn.of(tab: BrowserTab, here: Station) -> Drawn {
  window = tab.bounding_box(css("canvas"))
  gauges = tab.bounding_boxes(css(".gauges li"))
    .map(box => vec2(F32(box.x + box.width / 2.0), F32(box.y + box.height / 2.0)))
  pumps = List.filled_by(gauges.size, room => here.deck.pump_tile(room).center())
  span = pumps.sum(pump => (pump - pumps[0]).length())
  unplaced = Drawn {
    origin: Vec2.zero(),
    tile_pixels: gauges.sum(gauge => (gauge - gauges[0]).length()) / span,
    is_upright: window.height > window.width,
  }

  Drawn { ..unplaced, origin: gauges[0] - unplaced.pixel(pumps[0]) }
}

fn Drawn.pixel(self, at: Vec2) -> Vec2 {
  @origin + (if @is_upright { vec2(at.y, at.x) } else { at }) * @tile_pixels
}

fn Drawn.box(self, slab: Slab) -> BoundingBox {
  (from, to) = (@pixel(slab.center - slab.half), @pixel(slab.center + slab.half))
  BoundingBox {
    x: F64(from.x),
    y: F64(from.y),
    width: F64(to.x - from.x),
    height: F64(to.y - from.y),
  }
}

fn with_hull(floor: Slab) -> Slab { Slab { ..floor, half: floor.half + hull.thickness } }

fn panels_over(tab: BrowserTab, box: BoundingBox) -> List<BoundingBox> {
  tab.bounding_boxes(css(panels)).filter(panel => panel.overlaps(box))
}

fn covered_rooms(tab: BrowserTab, here: Station) -> List<Text> {
  drawn = Drawn.of(tab, here)
  here.deck.plan.modules
    .filter(module => not panels_over(tab, drawn.box(with_hull(module.body))).is_empty())
    .map(module => Text(module.kind.title))
}

fn point_at(tab: BrowserTab, pixel: Vec2) {
  tab.point_at(css("canvas"), F64(pixel.x), F64(pixel.y))
}

test "on a small phone, the frost on station 9's lowest wall is in plain view, as is its top wall"
    with test_tabs {
  set_time_limit(12m)
  (tab, here) = (open_station(address: "/?station=9"), Station(9))
  tab.resize(360, 640)
  wait(30s)
  expect covered_rooms(tab, here) == []

  // The Laboratory's hole is the smallest, so for a while its frost only shows in the lamp. That's
  // seen once the caretaker's tracer has gone.
  wall = here.leaks[5].wall
  touch(tab, wall.center() - wall.side.direction() * 3.0)
  wait(25s)
  draw(tab)
  frost = Drawn.of(tab, here).pixel(wall.center() - wall.side.direction() * 0.2)
  seen = tab.color_at(css("canvas"), F64(frost.x), F64(frost.y))
  expect hue(seen) == :white
}

test "on a small phone, station 8's holes are under no panel, and it stays put as the hint changes"
    with test_tabs {
  set_time_limit(12m)
  (tab, here) = (open_station(address: "/?station=8"), Station(8))
  tab.resize(360, 640)
  wait(200ms)
  expect covered_rooms(tab, here) == []

  (drawn, pump) = (Drawn.of(tab, here), here.deck.pump_tile(station.hub).center())
  for (at, hint) in [
    (pump, "Pump the Hub into the tanks."),
    (pump + vec2(2, 2), "Go there and release a puff of tracer."),
  ] {
    point_at(tab, drawn.pixel(at))
    wait(200ms)
    expect tab.texts(css(".hint")) == [hint] and Drawn.of(tab, here) == drawn
  }
}

// Every station is drawn in the same frame, so what's clear of that is clear of any station.
const frame = Slab.between(Vec2.zero(), vec2(F32(plan.width), F32(plan.height)))

test "every room's floor and hull are inside the frame" (number: u32) {
  for module in Station(number).deck.plan.modules {
    for part in [module.body, module.across, module.down].map(with_hull) {
      expect frame.distance(part.center - part.half) < 0
      expect frame.distance(part.center + part.half) < 0
    }
  }
}

// Common windows, and then the narrowest at which the style sheet uses each of its layouts.
const windows: List<(Int, Int)> = [
  (360, 640), (390, 800), (800, 390), (1280, 800), (568, 320), (768, 1024), (1920, 1080),
  (320, 568), (621, 500), (781, 500), (901, 600), (1101, 600), (1241, 600),
]

// Where the station is in each window. It has to be all in view, clear of every panel, and about as
// large as they allow.
fn drawn_in_each_window(tab: BrowserTab, here: Station) -> List<Drawn> {
  windows.map(((width, height)) => {
    tab.resize(width, height)
    wait(100ms)
    drawn = Drawn.of(tab, here)
    box = drawn.box(frame)
    boxes = tab.bounding_boxes(css(panels))
    expect boxes.size == 7 and boxes.all(panel => is_inside(panel, width, height))
    expect (width, height, panels_over(tab, box)) == (width, height, [])

    // A gauge is placed to the nearest pixel, so the box may be out by one or two.
    expect box.x > -2.0 and box.x + box.width < F64(width + 2)
    expect box.y > 0.0 and box.y + box.height < F64(height)
    expect box.width > F64(width - 4) or box.height > F64(height - 230)
    drawn
  })
}

test "in any window, the panels are clear of the station, which stays put whatever the hint says"
    with test_tabs {
  set_time_limit(12m)

  // Buttons are taller on a touch screen. Station 26 has the most leaks to count, and its first is
  // in the room with the longest name.
  tab = open_station(address: "/?station=26", has_touch_screen: each(false, true))
  here = Station(26)
  at_first = drawn_in_each_window(tab, here)

  // Apart from a hatch's advice, this is the longest hint. The help keeps it from changing.
  tab.click("Watch")
  expect becomes_true(30s, () => tab.has_text(css(".hint"), "has sealed the Greenhouse"))
  tab.click("How to play")
  expect drawn_in_each_window(tab, here) == at_first
}

test "in any window, every button is wholly inside it and clear of the others" with test_tabs {
  set_time_limit(12m)
  tab = open_station(address: "/?storm=7", has_touch_screen: each(false, true))
  here = Station.intact(7)

  // The Greenhouse has the longest name.
  touch(tab, here.deck.pump_tile(greenhouse).center() + vec2(2, 0))
  for (width, height) in windows {
    tab.resize(width, height)
    wait(100ms)
    expect tab.texts(css(".room h2")) == ["Greenhouse"] and covered_rooms(tab, here) == []
    expect tab.texts(css(".bottom button")) == ["Restore", "Seal", "Pump out", "Refill"]
    expect not tab.overflows_horizontally(css(".room h2"))
    buttons = tab.bounding_boxes(css("button"))
    expect buttons.size == 8
    for box in buttons {
      expect is_inside(box, width, height)
      expect buttons.count(other => other.overlaps(box)) == 1 and panels_over(tab, box).size == 1
    }
  }
}

test "on the smallest phone, the score's buttons are wholly inside the window" with test_tabs {
  set_time_limit(12m)
  tab = open_station(has_touch_screen: true)
  finish_station(tab)
  tab.resize(320, 568)
  wait(300ms)
  expect tab.bounding_boxes(css("dialog button")).count(box => is_inside(box, 320, 568)) == 3
}

test "the station stays put even for a hatch's advice, which may lie over it" with test_tabs {
  set_time_limit(12m)
  (tab, here) = (open_station(), Station(7))
  for (width, height) in windows {
    tab.resize(width, height)
    wait(100ms)
    drawn = Drawn.of(tab, here)
    for (at, words) in [
      (here.deck.pump_tile(station.hub).center(), "Pump the Hub"),
      (here.deck.hatch_center(quarters_hatch), "kPa across this hatch"),
    ] {
      point_at(tab, drawn.pixel(at))
      wait(100ms)
      expect tab.has_text(css(".hint"), words) and Drawn.of(tab, here) == drawn
    }
  }
}

test "in any window, a storm's marks and seconds can be seen, and its waves don't move the station"
    with test_tabs {
  set_time_limit(30m)
  tab = open_station(address: "/?storm=7", has_touch_screen: each(false, true))
  here = Station.intact(7)
  at_first = drawn_in_each_window(tab, here)
  for wave in 1..=3 {
    tab.resize(800, 560)
    patch_wave(tab, wave)
  }

  // A patch's toast, or a strike's, takes the place of the hint for a few seconds.
  wait(5s)
  expect drawn_in_each_window(tab, here) == at_first
  for (width, height) in windows {
    tab.resize(width, height)
    wait(100ms)
    expect tab.is_visible("Wave 4 of 4") and tab.has_text(css(".wave strong"), "Strike in ")
    marks = tab.bounding_boxes(css(`[aria-label="Marked"]`))
    expect marks.size == 5 and marks.all(mark => mark.width > 10.0 and panels_over(tab, mark) == [])

    for panel in [tab.bounding_box(css(".progress")), tab.bounding_box(css(".top nav"))] {
      expect panel.x >= 0.0 and panel.x + panel.width <= F64(width)
      expect panels_over(tab, panel) == [panel]
    }

    expect not tab.overflows_horizontally(css("h1"))
    if (width, height) is (360, 640) | (800, 390) {
      draw(tab)
      expect here.deck.plan.modules.count(module => is_striped(tab, module)) == 5
    }
  }

  tab.resize(800, 560)
  expect becomes_true(21s, () => tab.is_visible("6 of 10 leaks patched"))
  wait(5s)
  expect drawn_in_each_window(tab, here) == at_first
}
