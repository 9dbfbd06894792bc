// Opening the page, reading it and playing through it. The tests use a small window, and mostly
// station 7.
import shading { Vec2, vec2 }
import test_tabs { BoundingBox, BrowserTab, becomes_true, css, open_blank_tab, wait }
import ../game { Kind }
import ../input
import ../viewport { Bars, Viewport }
import ./station_7 { deck, galley, greenhouse, leak_in, quarters, reactor, stores, storm_leaks }

pub fn open_station(address: Str = "/?station=7", has_touch_screen: Bool = false) -> BrowserTab {
  tab = open_blank_tab()
  tab.add_gpu()
  if has_touch_screen { tab.add_touch_screen() }
  tab.resize(800, 560)
  tab.set_frame_rate(10)
  tab.set_gpu_drawing(false)
  tab.visit(address)
  tab
}

pub fn open_storm() -> BrowserTab { open_station(address: "/?storm=7") }

pub fn open_in(width: Int, height: Int) -> BrowserTab {
  tab = open_station()
  tab.resize(width, height)
  wait(200ms)
  tab
}

// ## Reading the page

pub const advice_toast = `.toast[data-kind="warning"]`
pub const question = "Leave this station?"

// As in "Storm 7 · 0:19".
pub fn heading(tab: BrowserTab) -> Text { tab.texts(css("hgroup p"))[0] }

pub fn hint(tab: BrowserTab) -> Text { tab.texts(css(".hint")).join("") }

pub fn game_number(tab: BrowserTab) -> Size {
  heading(tab).words().list()[1].to_int() else panic("it has a number")
}

// The ledger's figures, in kilograms.
pub data Ledger { rooms: Int, tanks: Int, space: Int, supply: Int }

pub fn ledger(tab: BrowserTab) -> Ledger {
  [rooms, tanks, space, supply] = tab.texts(css(".ledger dd"))
      .filter_map(text => text.replace(",", "").replace(" kg", "").to_int())[..]
    else panic("the ledger has four figures")
  Ledger { rooms, tanks, space, supply }
}

// What each room's gauge reads, in kPa.
pub fn pressures(tab: BrowserTab) -> List<F64> {
  tab.texts(css(".gauges span")).filter_map(text => text.replace(" kPa", "").to_float())
}

pub fn marked_rooms(tab: BrowserTab) -> List<Text> {
  tab.texts(css(`.gauges b:has([aria-label="Marked"])`))
}

pub fn is_pressed(tab: BrowserTab, button: Str) -> Bool {
  state = tab.attribute(button, "aria-pressed")
  expect state == "true" or state == "false"
  state == "true"
}

// `instruments` has the heading, the ledger, the progress and the gauges. `hub_name_at` changes
// with any pan or zoom.
pub data PageState {
  instruments: List<Text>,
  pressed: List<Text>,
  dialog_titles: List<Text>,
  hub_name_at: (F64, F64),
}

pub fn state_of(tab: BrowserTab) -> PageState {
  hub_name = tab.bounding_box(css(".gauges b", text: "Hub"))
  PageState {
    instruments: tab.texts(css("hgroup p, .ledger dd, .progress, .gauges li")),
    pressed: tab.texts(css(`[aria-pressed="true"]`)),
    dialog_titles: tab.texts(css("dialog h2")),
    hub_name_at: (hub_name.x, hub_name.y),
  }
}

pub fn has_just_begun(tab: BrowserTab, kind: Kind) -> Bool {
  progress = tab.texts(css(".progress"))[0]
  tab.count(css("dialog")) == 0
    and heading(tab).starts_with(if kind == :storm { "Storm " } else { "Station " })
    and heading(tab).ends_with(" 0:00")
    and progress.starts_with(if kind == :storm { "Wave 1 of 4" } else { "0 of " })
}

// The view of the whole station, in the tab as it's laid out now.
pub fn whole_view(tab: BrowserTab) -> Viewport {
  [window, top, bottom] = tab.bounding_boxes(css("canvas, .top, .bottom"))[..]
    else panic("the page has a canvas and two bars")
  Viewport {
    window: vec2(F32(window.width), F32(window.height)),
    bars: Bars { top: F32(top.height), bottom: F32(bottom.height) },
  }
}

pub fn is_inside(box: BoundingBox, width: Int, height: Int) -> Bool {
  min(box.x, box.y) >= 0.0 and box.x + box.width <= F64(width) and box.y + box.height <= F64(height)
}

// ## Playing

// Waits until the page's clock gets to a time, such as "0:19".
pub fn wait_until(tab: BrowserTab, time: Str) {
  expect becomes_true(5m, () => heading(tab).ends_with(" {time}"))
}

pub fn point_at(tab: BrowserTab, at: Vec2) {
  pixel = whole_view(tab).to_window(at)
  tab.point_at(css("canvas"), F64(pixel.x), F64(pixel.y))
}

pub fn touch(tab: BrowserTab, at: Vec2) {
  point_at(tab, at)
  tab.pointer_down()
  tab.pointer_up()
}

// A touch on a pump chooses its room and starts it, and a second stops it. Unlike a touch on the
// floor, that sends the caretaker through no hatch.
pub fn choose_room(tab: BrowserTab, room: Size) {
  for _ in 0..2 { touch(tab, deck.pump_tile(room).center()) }
}

pub fn seal_room(tab: BrowserTab, room: Size, is_pumped: Bool = false) {
  if is_pumped { touch(tab, deck.pump_tile(room).center()) } else { choose_room(tab, room) }
  tab.click("Seal")
}

// Plays station 7 through, using the greenhouse as an airlock for the breached quarters.
pub fn patch_every_leak(tab: BrowserTab) {
  for room in [galley, reactor, stores] {
    touch(tab, leak_in(room).wall.center())
    wait(8s)
  }

  expect tab.is_visible("3 of 4 leaks patched")
  touch(tab, deck.pump_tile(greenhouse).center() + vec2(2, 0))
  wait(6s)
  tab.click("Seal")
  tab.click("Pump out")
  touch(tab, deck.pump_tile(quarters).center())
  wait(7s)
  touch(tab, leak_in(quarters).wall.center())
}

pub fn finish_station(tab: BrowserTab) {
  patch_every_leak(tab)
  expect becomes_true(30s, () => tab.is_visible("Station 7 is airtight"))
}

// Waits for one of storm 7's waves to strike, and patches its holes with every hatch open.
pub fn patch_wave(tab: BrowserTab, wave: Size) {
  leaks = wave * (wave + 1) / 2
  expect becomes_true(21s, () => tab.is_visible("{leaks - wave} of {leaks} leaks patched"))
  for k in leaks - wave..leaks {
    touch(tab, storm_leaks()[k].wall.center())
    expect becomes_true(20s, () => tab.is_visible("{k + 1} of {leaks} leaks patched"))
  }
}

// Lets go of any press, tries every key, and waits for longer than any of the page's timers.
pub fn expect_nothing_to_change(tab: BrowserTab, is_pressing: Bool) {
  before = state_of(tab)
  if is_pressing { tab.pointer_up() }
  for command in input.commands { tab.press(command.keys.replace("plus", "+")) }
  wait(16s)
  expect state_of(tab) == before
}
