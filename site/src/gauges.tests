// The rooms' names and gauges can be read in any window.

import test_tabs { BoundingBox, BrowserTab, css, wait }
import ./station { Station }
import ./helpers { open_station, point_at, wait_until }

with test_tabs

const titles = Station.intact(7).deck.plan.modules.map(module => Text(module.kind.title))

fn names(tab: BrowserTab) -> List<Text> { tab.texts(css(".gauges b")) }

// The names, pressures and warning signs that overlap another.
fn overlapping(tab: BrowserTab) -> List<BoundingBox> {
  boxes = tab.bounding_boxes(css(".gauges b, .gauges span, .gauges i"))
  boxes.filter(box => boxes.count(other => other.overlaps(box)) > 1)
}

// Each name has to be the start of its own room's, and of no other's.
fn expect_to_read_every_room(tab: BrowserTab, rooms: [Text]) {
  expect overlapping(tab) == []
  expect names(tab).flat_map(name => rooms.filter(title => title.starts_with(name))) == rooms
  pressures = tab.texts(css(".gauges span")).filter_map(text => text.replace(" kPa", "").to_float())
  expect pressures.size == rooms.size
}

test "on a phone that's on its side, storm 7's names and gauges are clear of each other" {
  set_time_limit(12m)
  tab = open_station(address: "/?storm=7", has_touch_screen: true)
  for time in ["0:00", "0:30"] {
    wait_until(tab, time)
    for (width, height) in [(568, 320), (667, 331), (844, 340)] {
      tab.resize(width, height)
      wait(100ms)
      expect_to_read_every_room(tab, titles)
      if time == "0:00" {
        expect helpers.marked_rooms(tab) == [names(tab)[1], "Cupola"]
      } else {
        expect tab.count(css(".falling")) > 0
      }
    }
  }
}

test "whole names come back with a zoom, or with a larger window" {
  set_time_limit(12m)
  tab = open_station(address: "/?storm=7", has_touch_screen: true)
  tab.resize(568, 320)
  wait(100ms)
  point_at(tab, Station.intact(7).deck.pump_tile(1).center())
  for _ in 0..2 { tab.press("+") }
  expect names(tab) == titles and overlapping(tab) == []

  for (width, height) in [(1280, 800), (320, 568)] {
    tab.resize(width, height)
    wait(100ms)
    expect tab.texts(css(".gauges li")) == titles.map(title => "{title} 100.0 kPa")
  }
}
