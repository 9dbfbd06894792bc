// The pointer and the keys, and how they move the view.
import shading { vec2 }
import test_tabs { BrowserTab, becomes_true, css, wait }
import ./input
import ./station
import ./helpers/colors { brightness, colors_around, draw, hue }
import ./helpers/station_7 { deck, greenhouse_hatch, leak_in, quarters_hatch, stores }
import ./helpers/tabs {
  is_inside, is_pressed, open_in, open_station, point_at, state_of, touch, whole_view,
}

with test_tabs

test "the wheel zooms in, and a drag pans without touching anything" {
  set_time_limit(12m)
  tab = open_station()
  label = css(".gauges b", text: "Hub")
  spread = tab.bounding_box(css(".gauges b", text: "Cupola")).x - tab.bounding_box(label).x
  point_at(tab, deck.hatch_center(greenhouse_hatch))
  tab.scroll_by(css("canvas"), 0.0, -400.0)
  zoomed = tab.bounding_box(label).x
  expect tab.bounding_box(css(".gauges b", text: "Cupola")).x - zoomed > spread * 1.2

  tab.point_at(css("canvas"), 400.0, 300.0)
  tab.pointer_down()
  tab.point_at(css("canvas"), 440.0, 300.0)
  tab.pointer_up()
  expect 25.0 < tab.bounding_box(label).x - zoomed < 42.0
  expect tab.texts(css(".room h2")) == ["Hub"]
}

test "on a phone the station stands on its end, and a touch lands where it's drawn" {
  set_time_limit(12m)
  tab = open_station()
  tab.resize(390, 800)
  wait(200ms)
  upright = whole_view(tab)
  door = upright.to_window(deck.hatch_center(greenhouse_hatch))
  lamp = upright.to_window(deck.hatch_center(greenhouse_hatch) + vec2(2, 0))
  tab.point_at(css("canvas"), F64(door.x), F64(door.y))
  tab.pointer_down()
  tab.pointer_up()
  wait(500ms)
  draw(tab)
  expect hue(tab.color_at(css("canvas"), F64(lamp.x), F64(lamp.y))) == :orange
  for bar in [".top nav", ".room"] {
    box = tab.bounding_box(css(bar))
    expect box.x >= 0.0 and box.x + box.width <= 390.0
  }
}

test "a window of a new size shows the whole station again, however it was zoomed" {
  set_time_limit(12m)
  (tab, names) = (open_in(800, 560), css(".gauges b"))
  before = tab.bounding_boxes(names)
  for _ in 0..3 { tab.press("+") }
  expect tab.bounding_boxes(names) != before

  for (width, height) in [(900, 600), (800, 560)] {
    tab.resize(width, height)
    wait(200ms)
    expect tab.bounding_boxes(names).count(box => is_inside(box, width, height)) == 9
  }

  expect tab.bounding_boxes(names) == before
}

// ## The keys

test "the keys aim at a hatch and shut it, and work the room's pump" {
  set_time_limit(12m)
  tab = open_station()
  for _ in 0..3 { tab.press("down") }
  tab.press("e")
  expect tab.is_visible("Open the hatch between the Hub and the Reactor.")

  tab.press("p")
  expect is_pressed(tab, "Pump out")
  tab.press("f")
  expect not is_pressed(tab, "Pump out")
  tab.press("s")
  expect is_pressed(tab, "Seal")
}

fn label_x(tab: BrowserTab, title: Str) -> F64 { tab.bounding_box(css(".gauges b", text: title)).x }

test "the keys zoom in and out, and the view follows their aim" {
  set_time_limit(12m)
  tab = open_station()
  wait(200ms)
  (hub_x, galley_x) = (label_x(tab, "Hub"), label_x(tab, "Galley"))
  for _ in 0..3 { tab.press("+") }
  expect label_x(tab, "Hub") - label_x(tab, "Galley") > (hub_x - galley_x) * 3.0
  expect label_x(tab, "Galley") < 0.0

  for _ in 0..34 { tab.press("left") }
  expect 0.0 < label_x(tab, "Galley") < 700.0

  for _ in 0..3 { tab.press("-") }
  expect (label_x(tab, "Hub"), label_x(tab, "Galley")) == (hub_x, galley_x)
}

test "the keys' aim can still be seen when it's out in space, between two rooms" {
  set_time_limit(12m)
  tab = open_station()
  outside = deck.pump_tile(station.hub).center() + vec2(-8, 4)
  draw(tab)
  expect colors_around(tab, outside, 0.6).all(seen => brightness(seen) < 70)

  for _ in 0..8 { tab.press("left") }
  draw(tab)
  expect colors_around(tab, outside, 0.6).any(seen => brightness(seen) > 110)
}

test "a room stays sealed if S is held a little too long" {
  set_time_limit(12m)
  tab = open_station()
  tab.key_down("s")
  tab.key_repeat("s")
  tab.key_up("s")
  expect is_pressed(tab, "Seal")
}

test "a held arrow goes on aiming, and any other key that's held acts just once" {
  set_time_limit(12m)
  tab = open_station()
  tab.key_down("down")
  for _ in 0..2 { tab.key_repeat("down") }
  tab.key_up("down")
  expect tab.is_visible("Shut the hatch between the Hub and the Reactor.")

  for command in input.commands.filter(command => command.id is not :aim(_)) {
    key = command.keys.replace("plus", "+")
    before = (tab.screen(), state_of(tab))
    tab.key_down(key)
    after_one = (tab.screen(), state_of(tab))
    tab.key_repeat(key)
    tab.key_up(key)
    expect after_one != before and (tab.screen(), state_of(tab)) == after_one
  }
}

// The test of held keys shows that each of the help's keys does something.
test "no tip, message or question shows a key that the help doesn't list" {
  set_time_limit(12m)
  tab = open_station()
  tab.press("?")
  tab.click("Keys")
  listed = tab.texts(css("kbd"))
  tab.press("escape")

  var shown = List<Text>()
  for button in ["Restore", "Seal", "Pump out", "Refill", "Watch", "New station", "Storm"] {
    tab.hover(button)
    wait(1s)
    shown.append(tab.texts(css("kbd")))
  }

  expect shown.has("R")
  for (at, words) in [
    (leak_in(stores).wall.center(), "Patched a leak"),
    (deck.hatch_center(quarters_hatch), "kPa across"),
  ] {
    touch(tab, at)
    expect becomes_true(10s, () => tab.count(css(".toast"), showing: words) == 1)
    tab.press("left")
    shown.append(tab.texts(css("kbd")))
  }

  tab.press("n")
  expect tab.is_visible("Leave this station?")
  shown.append(tab.texts(css("kbd")))
  expect shown.filter(key => not listed.has(key)) == []
}
