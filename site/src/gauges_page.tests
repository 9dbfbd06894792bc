// The rooms' names and gauges: what they say, and that they can be read in any window.
import shading { vec2 }
import test_tabs { BoundingBox, BrowserTab, css, wait }
import ./station { Station }
import ./helpers/station_7 { deck, greenhouse, reactor }
import ./helpers/tabs {
  marked_rooms, open_station, point_at, pressures, touch, wait_until, whole_view,
}

with test_tabs

const titles = deck.plan.modules.map(module => Text(module.kind.title))

test "a sealed room's gauge holds if it's sound, and falls if it has a hole" {
  set_time_limit(12m)
  tab = open_station()
  for room in [greenhouse, reactor] {
    touch(tab, deck.pump_tile(room).center() + vec2(2, 2))
    expect tab.texts(css(".room h2")) == [titles[room]]
    tab.click("Seal")
  }

  wait(8s)
  before = tab.texts(css(".gauges li"))
  wait(5s)
  after = tab.texts(css(".gauges li"))
  expect before[greenhouse].starts_with("Greenhouse") and after[greenhouse] == before[greenhouse]
  expect before[reactor].starts_with("Reactor") and after[reactor] < before[reactor]
  falling = tab.texts(css(".falling b"))
  expect falling.has("Reactor") and not falling.has("Greenhouse")
}

test "each gauge is over its own room's pump" {
  set_time_limit(12m)
  tab = open_station()
  wait(200ms)
  for room in 0..titles.size {
    label = tab.bounding_box(css(".gauges b", text: titles[room]))
    pump = whole_view(tab).to_window(deck.pump_tile(room).center())
    expect (label.x + label.width / 2.0).is_near(F64(pump.x), 1.5)
    expect 5.0 < F64(pump.y) - (label.y + label.height) < 20.0
  }
}

// ## In small windows

fn names(tab: BrowserTab) -> List<Text> { tab.texts(css(".gauges b")) }

// The names, pressures and warning signs that overlap another.
fn overlapping(tab: BrowserTab) -> List<BoundingBox> {
  boxes = tab.bounding_boxes(css(".gauges b, .gauges span, .gauges i"))
  boxes.filter(box => boxes.count(other => other.overlaps(box)) > 1)
}

// Each name has to be the start of its own room's, and of no other's.
fn expect_to_read_every_room(tab: BrowserTab, rooms: [Text]) {
  expect overlapping(tab) == []
  expect names(tab).flat_map(name => rooms.filter(title => title.starts_with(name))) == rooms
  expect pressures(tab).size == rooms.size
}

test "on a phone that's on its side, storm 7's names and gauges are clear of each other" {
  set_time_limit(12m)
  tab = open_station(address: "/?storm=7", has_touch_screen: true)
  for time in ["0:00", "0:30"] {
    wait_until(tab, time)
    for (width, height) in [(568, 320), (667, 331), (844, 340)] {
      tab.resize(width, height)
      wait(100ms)
      expect_to_read_every_room(tab, titles)
      if time == "0:00" {
        expect marked_rooms(tab) == [names(tab)[greenhouse], "Cupola"]
      } else {
        expect tab.count(css(".falling")) > 0
      }
    }
  }
}

test "whole names come back with a zoom, or with a larger window" {
  set_time_limit(12m)
  tab = open_station(address: "/?storm=7", has_touch_screen: true)
  tab.resize(568, 320)
  wait(100ms)
  point_at(tab, deck.pump_tile(greenhouse).center())
  for _ in 0..2 { tab.press("+") }
  expect names(tab) == titles and overlapping(tab) == []

  for (width, height) in [(1280, 800), (320, 568)] {
    tab.resize(width, height)
    wait(100ms)
    expect tab.texts(css(".gauges li")) == titles.map(title => "{title} 100.0 kPa")
  }
}

// The smallest windows, and larger ones on both sides of where the style sheet changes the text.
fn many_windows() -> List<(Int, Int)> {
  wide = [568, 620, 621, 1101].flat_map(width => List.filled_by(16, k => (width, 320 + k * 9)))
  wide + [(320, 568), (320, 900), (360, 640), (568, 569), (620, 621), (621, 622), (1280, 800)]
}

// Each room's label is at the middle of its bay. So if the largest would fit in a bay, none can
// overlap another, whichever rooms are neighbors or are marked.
test "in any window, the widest name and a marked room's label would fit in a bay" {
  set_time_limit(12m)

  // Between them these have every kind of room. The Hub's pump makes every gauge fall.
  here = Station.intact(each(7, 6))
  tab = open_station(address: "/?storm={here.number}", has_touch_screen: each(true, false))
  tab.press("p")
  for (width, height) in many_windows() {
    tab.resize(width, height)
    wait(100ms)
    expect_to_read_every_room(tab, here.deck.plan.modules.map(module => Text(module.kind.title)))

    // A label is placed to the nearest pixel.
    view = whole_view(tab)
    bay = view.turned(here.deck.plan.modules[0].bay.bounds().half) * 2.0 * view.tile_pixels()
    labels = tab.bounding_boxes(css(".gauges li"))
    sign = tab.bounding_boxes(css(".gauges i"))[0].height
    expect labels.all(label => label.width + 2.0 <= F64(bay.x).floor())
    expect labels.all(label => label.height + sign <= F64(bay.y).floor())
  }
}
