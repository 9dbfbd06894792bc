import shading { Vec2 }
import test_tabs { BrowserTab, becomes_true, css, open_tab, wait }
import ./input
import ./route
import ./station { Station }
import ./draw/furniture
import ./draw/outriggers
import ./helpers/colors { brightness, color, colors_around, draw, hue, hues_around }
import ./helpers/station_7 {
  deck, galley, greenhouse, greenhouse_hatch, leak_in, quarters, quarters_hatch, reactor,
  reactor_hatch, stores, workshop_hatch,
}
import ./helpers/tabs {
  advice_toast, finish_station, heading, is_pressed, ledger, open_station, patch_every_leak,
  point_at, seal_room, state_of, touch, whole_view,
}

with test_tabs

test "a browser without WebGPU is told so" {
  expect open_tab("/").is_visible("This page needs WebGPU.")
}

test "the station is drawn over the stars and the planet, and its breached room is lit red" {
  set_time_limit(12m)
  tab = open_station()
  draw(tab)
  expect brightness(tab.color_at(css("canvas"), 8.0, 200.0)) < 30
  planet = tab.color_at(css("canvas"), 790.0, 348.0)
  expect planet.b > 70

  for k, module in deck.plan.modules {
    corner = module.body.center - module.body.half + module.body.corner
    skin = color(tab, corner - vec2(0.707, 0.707) * (module.body.corner + 0.6))
    expect brightness(skin) > 70

    // There's a strip light in each corner, just inside the skin.
    strip = colors_around(tab, corner - vec2(0.707, 0.707) * (module.body.corner + 0.09), 0.12)
    expect strip.any(seen => Int(seen.r) > Int(seen.g) + 50) == (k == quarters)
  }
}

test "ribbons of mist are drawn through the tubes" {
  set_time_limit(12m)
  tab = open_station()
  wait(8s)
  draw(tab)
  misty = deck.plan.links.count(link => {
    in_tube = deck.threshold(link)[1].toward(link.side, -1).center()
    colors_around(tab, in_tube, 0.7).any(seen => seen.b > 90 and seen.g > seen.r)
  })

  expect misty >= 5
}

test "a hatch's lamp is green while it's open, amber once it's shut, and red if it would refuse" {
  set_time_limit(12m)
  tab = open_station()
  (door, side) = (
    deck.hatch_center(greenhouse_hatch),
    deck.plan.links[greenhouse_hatch].side.direction().perpendicular(),
  )
  barred_side = deck.plan.links[quarters_hatch].side.direction().perpendicular()
  draw(tab)
  expect hue(color(tab, door + side * 2.0)) == :green
  expect hue(color(tab, deck.hatch_center(quarters_hatch) + barred_side * 2.0)) == :red
  expect not hues_around(tab, door, 0.4).has(:orange)

  touch(tab, door)
  wait(500ms)
  draw(tab)
  expect hue(color(tab, door + side * 2.0)) == :orange
  expect hues_around(tab, door, 0.4).has(:orange)
}

test "a pump's ring shows how full its room is, and turns amber while it runs" {
  set_time_limit(12m)
  tab = open_station()
  (full, breached) = (deck.pump_tile(greenhouse).center(), deck.pump_tile(quarters).center())
  draw(tab)
  expect hue(color(tab, full + vec2(-0.88, 0))) == :blue
  expect hue(color(tab, breached + vec2(0.88, 0))) == :blue
  expect hue(color(tab, breached + vec2(-0.88, 0))) == :dull

  touch(tab, breached)
  draw(tab)
  expect hue(color(tab, breached + vec2(0.88, 0))) == :orange
}

test "the caretaker goes where the floor is touched, and a ring shows what the pointer is over" {
  set_time_limit(12m)
  tab = open_station()
  (start, goal) = (
    deck.pump_tile(station.hub).center() + vec2(0, 4),
    deck.pump_tile(reactor).center() + vec2(2, -2),
  )
  draw(tab)
  expect hues_around(tab, start, 0.7).has(:orange) and not hues_around(tab, goal, 0.7).has(:orange)

  point_at(tab, goal)
  draw(tab)
  expect hues_around(tab, goal, 0.6).has(:green)

  touch(tab, goal)
  wait(12s)
  draw(tab)
  expect hues_around(tab, goal, 0.7).has(:orange) and not hues_around(tab, start, 0.7).has(:orange)
}

test "a puff of tracer glows green where it's released, and drifts away" {
  set_time_limit(12m)
  tab = open_station()
  at = deck.pump_tile(station.hub).center() + vec2(2.5, -2.5)
  touch(tab, at)
  point_at(tab, vec2(1, 1))
  wait(1800ms)
  draw(tab)
  expect hues_around(tab, at, 2).count(seen => seen == :green) >= 3

  wait(20s)
  draw(tab)
  expect not hues_around(tab, at, 2).has(:green)
}

test "frost grows around a hole, and melts once a patch is over it" {
  set_time_limit(12m)
  tab = open_station()
  wall = leak_in(galley).wall
  inside = wall.center() - wall.side.direction() * 0.7
  draw(tab)
  expect colors_around(tab, inside, 0.3).all(seen => brightness(seen) < 90)

  wait(60s)
  draw(tab)
  expect colors_around(tab, inside, 0.3).count(seen => brightness(seen) > 130) > 12
  expect hue(color(tab, wall.center() + wall.side.direction().perpendicular() * 0.4)) != :orange

  touch(tab, wall.center())
  wait(8s)
  touch(tab, deck.pump_tile(station.hub).center() + vec2(2, -2))
  wait(6s)
  draw(tab)
  expect hue(color(tab, wall.center() + wall.side.direction().perpendicular() * 0.4)) == :orange
  expect colors_around(tab, inside, 0.3).count(seen => seen.b > 130) < 3
}

fn station_number(tab: BrowserTab) -> Size {
  heading(tab).words().list()[1].to_int() else panic("it has a number")
}

test "the ledger shows air going to space and to the tanks, and always adds up" {
  set_time_limit(12m)
  tab = open_station()
  expect tab.texts(css(".ledger dd")) == ["1,079", "120", "17", "1,216 kg"]
  expect tab.is_visible("Station 7 · 0:00") and tab.is_visible("0 of 4 leaks patched")

  tab.click("Pump out")
  for _ in 0..4 {
    wait(1s)
    shown = ledger(tab)
    expect shown.rooms + shown.tanks + shown.space == shown.supply and shown.supply == 1216
  }

  last = ledger(tab)
  for (part, kilograms) in [("rooms", last.rooms), ("tanks", last.tanks), ("space", last.space)] {
    share = tab.bounding_box(css(".bar .{part}")).width / tab.bounding_box(css(".bar")).width
    expect share.is_near(F64(kilograms) / 1216.0, 0.002)
  }

  // A pump moves 24 kg in a second, and this station's holes let out 3.5 kg.
  expect 205 <= last.tanks <= 220 and 29 <= last.space <= 32
  expect tab.is_visible("Station 7 · 0:04") or tab.is_visible("Station 7 · 0:03")
}

test "a sealed room's gauge holds if it's sound, and falls if it has a hole" {
  set_time_limit(12m)
  (tab, here) = (open_station(), Station(7))
  for room in [greenhouse, reactor] {
    touch(tab, here.deck.pump_tile(room).center() + vec2(2, 2))
    expect tab.texts(css(".room h2")) == [here.title(room)]
    tab.click("Seal")
  }

  wait(8s)
  before = tab.texts(css(".gauges li"))
  wait(5s)
  after = tab.texts(css(".gauges li"))
  expect before[greenhouse].starts_with("Greenhouse") and after[greenhouse] == before[greenhouse]
  expect before[reactor].starts_with("Reactor") and after[reactor] < before[reactor]
  falling = tab.texts(css(".falling b"))
  expect falling.has("Reactor") and not falling.has("Greenhouse")
}

test "pressing Seal on a sealed room opens its own hatches, and leaves another room sealed" {
  set_time_limit(12m)
  (tab, here) = (open_station(), Station(7))
  for room in [reactor, greenhouse] { seal_room(tab, room) }
  tab.click("Seal")
  wait(200ms)
  expect tab.has_text(css(advice_toast), pump_both)

  // The advice covers the hint for as long as it's up.
  expect becomes_true(20s, () => tab.is_visible(css(".hint")))
  hints = List.filled_by(here.air.hatches.size, hatch => {
    point_at(tab, here.deck.hatch_center(hatch))
    tab.texts(css(".hint"))[0]
  })

  expect hints[greenhouse_hatch] == "Shut the hatch between the Hub and the Greenhouse."

  // The first is the one that refused, and the other two are the Reactor's.
  shut = [quarters_hatch, reactor_hatch, workshop_hatch]
  for hatch, hint in hints {
    expect hint.starts_with("Shut the hatch") == not shut.has(hatch)
  }
}

test "the page says what a touch would do, and why a hatch refuses" {
  set_time_limit(12m)
  tab = open_station()
  point_at(tab, deck.hatch_center(greenhouse_hatch))
  expect tab.is_visible("Shut the hatch between the Hub and the Greenhouse.")
  point_at(tab, deck.pump_tile(reactor).center())
  expect tab.is_visible("Pump the Reactor into the tanks.")

  touch(tab, deck.hatch_center(quarters_hatch))
  wait(200ms)
  expect tab.has_text(
    css(".toast"),
    "63 kPa across this hatch, and it opens at 20. Seal the Greenhouse and pump it out."
      + " Pump out the Quarters. Then wait 15 seconds.",
  )
}

const phone = vec2(390, 800)

const pump_both =
  "Seal the Greenhouse and pump it out. Pump out the Quarters. Then wait 15 seconds."

const refill_both = "Refill the Quarters. Seal the Greenhouse and refill it. Then wait 15 seconds."

fn open_in(size: Vec2) -> BrowserTab {
  tab = open_station()
  tab.resize(size.x.to_int_clamped(0, 9999), size.y.to_int_clamped(0, 9999))
  wait(200ms)
  tab
}

// Whether an element is all in the window, isn't cut short, and is clear of the room's controls.
fn can_be_read(tab: BrowserTab, selector: Str, size: Vec2) -> Bool {
  (box, controls) = (tab.bounding_box(css(selector)), tab.bounding_box(css(".room")))
  tab.is_visible(css(selector))
    and not tab.overflows_horizontally(css(selector))
    and box.x >= 0.0
    and box.x + box.width <= F64(size.x)
    and box.y >= 0.0
    and box.y + box.height <= F64(size.y)
    and (box.y + box.height <= controls.y or box.x + box.width <= controls.x)
}

test "on a phone, advice can be read whole and at leisure, and followed" {
  set_time_limit(12m)
  are_tanks_full = each(false, true)
  tab = open_in(phone)
  if are_tanks_full {
    tab.click("Pump out")
    expect becomes_true(20s, () => ledger(tab).tanks == 400)
  }

  steps = if are_tanks_full { refill_both } else { pump_both }
  touch(tab, deck.hatch_center(quarters_hatch))
  wait(10s)
  expect tab.has_text(css(advice_toast), steps) and can_be_read(tab, advice_toast, phone)

  // Touching a pump chooses its room, and starts to pump that out if the tanks allow.
  for room in [greenhouse, quarters] {
    touch(tab, deck.pump_tile(room).center())
    wait(500ms)
    expect can_be_read(tab, advice_toast, phone)
    if room == greenhouse { tab.click("Seal") }
    if are_tanks_full { tab.click("Refill") }
  }

  wait(15s)
  touch(tab, deck.hatch_center(quarters_hatch))
  expect tab.is_visible("Shut the hatch between the Greenhouse and the Quarters.")
}

test "pointing at a hatch and being stopped by it give the same advice, clear of the controls" {
  set_time_limit(12m)
  size = each(phone, vec2(960, 600), vec2(1410, 800))
  tab = open_in(size)
  point_at(tab, deck.hatch_center(quarters_hatch))
  expect tab.has_text(css(".hint"), pump_both) and can_be_read(tab, ".hint", size)

  touch(tab, leak_in(quarters).wall.center())
  expect becomes_true(10s, () => tab.count(css(advice_toast)) == 1)
  touch(tab, deck.pump_tile(greenhouse).center() + vec2(2, 0))
  wait(1s)
  expect tab.has_text(css(advice_toast), pump_both) and can_be_read(tab, advice_toast, size)
}

test "advice changes when the tanks fill, and goes when its hatch opens or its station is left" {
  set_time_limit(12m)
  tab = open_station()
  touch(tab, deck.hatch_center(quarters_hatch))
  wait(200ms)
  tab.click("Pump out")
  first = tab.texts(css(advice_toast))
  expect first.size == 1 and first[0].contains("pump it out")
  expect becomes_true(14s, () => tab.is_visible("The tanks are full, so the pump has stopped."))
  wait(500ms)
  expect tab.count(css(advice_toast)) == 1 and tab.has_text(css(advice_toast), refill_both)

  touch(tab, deck.pump_tile(quarters).center())
  tab.click("Refill")
  wait(1500ms)
  touch(tab, deck.hatch_center(quarters_hatch))
  wait(500ms)
  expect tab.count(css(advice_toast)) == 0

  tab.press("n")
  here_now = Station(station_number(tab))
  touch(tab, here_now.deck.hatch_center(route.hatches_of(here_now.air, here_now.leaks[0].room)[0]))
  wait(200ms)
  expect tab.count(css(advice_toast)) == 1
  tab.press("n")
  wait(500ms)
  expect tab.count(css(advice_toast)) == 0
}

test "pointing at a second hatch that refuses shows its own advice, and not the first one's" {
  set_time_limit(12m)
  tab = open_station()
  touch(tab, deck.pump_tile(station.hub).center())
  tab.click("Seal")
  wait(8s)
  touch(tab, deck.hatch_center(greenhouse_hatch))
  wait(200ms)
  expect tab.is_visible(css(advice_toast)) and not tab.is_visible(css(".hint"))

  point_at(tab, deck.hatch_center(quarters_hatch))
  wait(200ms)
  expect tab.is_visible(css(".hint")) and not tab.is_visible(css(advice_toast))
  expect tab.has_text(css(".hint"), "the Quarters")
}

test "the wheel zooms in, and a drag pans without touching anything" {
  set_time_limit(12m)
  tab = open_station()
  label = css(".gauges b", text: "Hub")
  spread = tab.bounding_box(css(".gauges b", text: "Cupola")).x - tab.bounding_box(label).x
  point_at(tab, deck.hatch_center(greenhouse_hatch))
  tab.scroll_by(css("canvas"), 0.0, -400.0)
  zoomed = tab.bounding_box(label).x
  expect tab.bounding_box(css(".gauges b", text: "Cupola")).x - zoomed > spread * 1.2

  tab.point_at(css("canvas"), 400.0, 300.0)
  tab.pointer_down()
  tab.point_at(css("canvas"), 440.0, 300.0)
  tab.pointer_up()
  expect 25.0 < tab.bounding_box(label).x - zoomed < 42.0
  expect tab.texts(css(".room h2")) == ["Hub"]
}

test "the keys aim at a hatch and shut it, and work the room's pump" {
  set_time_limit(12m)
  tab = open_station()
  for _ in 0..3 { tab.press("down") }
  tab.press("e")
  expect tab.is_visible("Open the hatch between the Hub and the Reactor.")

  tab.press("p")
  expect is_pressed(tab, "Pump out")
  tab.press("f")
  expect not is_pressed(tab, "Pump out")
  tab.press("s")
  expect is_pressed(tab, "Seal")
}

fn label_x(tab: BrowserTab, title: Str) -> F64 { tab.bounding_box(css(".gauges b", text: title)).x }

test "the keys zoom in and out, and the view follows their aim" {
  set_time_limit(12m)
  tab = open_station()
  wait(200ms)
  (hub_x, galley_x) = (label_x(tab, "Hub"), label_x(tab, "Galley"))
  for _ in 0..3 { tab.press("+") }
  expect label_x(tab, "Hub") - label_x(tab, "Galley") > (hub_x - galley_x) * 3.0
  expect label_x(tab, "Galley") < 0.0

  for _ in 0..34 { tab.press("left") }
  expect 0.0 < label_x(tab, "Galley") < 700.0

  for _ in 0..3 { tab.press("-") }
  expect (label_x(tab, "Hub"), label_x(tab, "Galley")) == (hub_x, galley_x)
}

test "the keys' aim can still be seen when it's out in space, between two rooms" {
  set_time_limit(12m)
  tab = open_station()
  outside = deck.pump_tile(station.hub).center() + vec2(-8, 4)
  draw(tab)
  expect colors_around(tab, outside, 0.6).all(seen => brightness(seen) < 70)

  for _ in 0..8 { tab.press("left") }
  draw(tab)
  expect colors_around(tab, outside, 0.6).any(seen => brightness(seen) > 110)
}

test "a room stays sealed if S is held a little too long" {
  set_time_limit(12m)
  tab = open_station()
  tab.key_down("s")
  tab.key_repeat("s")
  tab.key_up("s")
  expect is_pressed(tab, "Seal")
}

test "a held arrow goes on aiming, and any other key that's held acts just once" {
  set_time_limit(12m)
  tab = open_station()
  tab.key_down("down")
  for _ in 0..2 { tab.key_repeat("down") }
  tab.key_up("down")
  expect tab.is_visible("Shut the hatch between the Hub and the Reactor.")

  for command in input.commands.filter(command => command.id is not :aim(_)) {
    key = command.keys.replace("plus", "+")
    before = (tab.screen(), state_of(tab))
    tab.key_down(key)
    after_one = (tab.screen(), state_of(tab))
    tab.key_repeat(key)
    tab.key_up(key)
    expect after_one != before and (tab.screen(), state_of(tab)) == after_one
  }
}

// The test above shows that each of the help's keys does something.
test "no tip, message or question shows a key that the help doesn't list" {
  set_time_limit(12m)
  tab = open_station()
  tab.press("?")
  tab.click("Keys")
  listed = tab.texts(css("kbd"))
  tab.press("escape")

  var shown = List<Text>()
  for button in ["Restore", "Seal", "Pump out", "Refill", "Watch", "New station", "Storm"] {
    tab.hover(button)
    wait(1s)
    shown.append(tab.texts(css("kbd")))
  }

  expect shown.has("R")
  for (at, words) in [
    (leak_in(stores).wall.center(), "Patched a leak"),
    (deck.hatch_center(quarters_hatch), "kPa across"),
  ] {
    touch(tab, at)
    expect becomes_true(10s, () => tab.count(css(".toast"), showing: words) == 1)
    tab.press("left")
    shown.append(tab.texts(css("kbd")))
  }

  tab.press("n")
  expect tab.is_visible("Leave this station?")
  shown.append(tab.texts(css("kbd")))
  expect shown.filter(key => not listed.has(key)) == []
}

test "each room has its own furniture" {
  set_time_limit(12m)
  tab = open_station()
  draw(tab)
  pieces = furniture.pieces(deck.plan)
  for piece in pieces.filter(piece => piece.model == :core) {
    seen = color(tab, piece.at)
    expect seen.b > 150 and seen.r > seen.g
  }

  // Each room has four pieces.
  plants = pieces[4 * greenhouse].at
  expect colors_around(tab, plants, 0.6).count(seen => Int(seen.g) > Int(seen.b) + 35) > 8
}

test "the tanks fill one after another, and the wings, the dish and the capsule are there" {
  set_time_limit(12m)
  tab = open_station()
  draw(tab)
  all = outriggers.outriggers(deck.plan)
  expect Set.of(all.map(outrigger => outrigger.build)).size == 4
  for outrigger in all {
    seen = color(tab, outrigger.root + vec2(4.8, -1.6).rotate(outrigger.outward))
    match outrigger.build {
      :wing => expect seen.b > 70 and Int(seen.b) > Int(seen.r) + 30
      :tanks => expect hue(seen) != :blue and brightness(seen) > 50
      :dish | :capsule => expect brightness(seen) > 50
    }
  }

  tanks = all.first_where(outrigger => outrigger.build == :tanks) else panic("there are tanks")
  windows = [vec2(4.7, -2.7), vec2(4.7, 2.7), vec2(9.5, -2.7), vec2(9.5, 2.7)].map(
    offset => tanks.root + offset.rotate(tanks.outward)
  )
  expect windows.map(at => hue(color(tab, at))) == [:orange, :orange, :dull, :dull]

  tab.click("Pump out")
  wait(6s)
  draw(tab)
  expect windows.map(at => hue(color(tab, at))) == [:orange, :orange, :orange, :dull]
}

test "the caretaker works alone until the station is touched" {
  set_time_limit(12m)
  tab = open_station(address: "/")
  expect is_pressed(tab, "Watch")
  expect tab.has_text(
    css(".hint"),
    "The caretaker is following the mist. Touch the station to take over.",
  )

  tab.click("Seal")
  expect not is_pressed(tab, "Watch")
  expect tab.has_text(css(".hint"), "Follow the mist.")
}

test "left to watch, the caretaker saves the station and moves on to another" {
  set_time_limit(12m)
  tab = open_station()
  tab.click("Watch")
  expect becomes_true(90s, () => tab.is_visible("4 of 4 leaks patched"))
  wait(13s)
  expect not tab.has_text(css("hgroup"), "Station 7 ")
  expect tab.has_text(css(".progress"), "0 of ") and ledger(tab).space < 27
  expect tab.count(css(".score")) == 0 and tab.stored(:local, "best") is none
}

test "patching every leak gives a score, which is the air that's left" {
  set_time_limit(12m)
  tab = open_station()
  tab.store(:local, "best_in_storms", "999")
  patch_every_leak(tab)
  expect tab.count(css(".score")) == 0
  expect becomes_true(30s, () => tab.is_visible("Station 7 is airtight"))
  left = 1216 - ledger(tab).space
  expect tab.texts(css(".figure")) == ["{left.with_commas()} kg"]
  expect tab.has_text(css(".score"), "You saved {left * 100 / 1216}.")
  expect tab.is_visible("That's your best yet.")
    and tab.stored(:local, "best") == "{left * 1000 / 1216}"
  expect tab.stored(:local, "best_in_storms") == "999" and tab.count(css(".waves")) == 0

  // The last patch's toast covers the hint for a few seconds.
  expect tab.is_visible("Patched a leak in the Quarters.")
  wait(4s)
  expect tab.has_text(css(".hint"), "The station is airtight, with {left.with_commas()} kg left.")

  tab.click("Try it again")
  expect tab.is_visible("Station 7 · 0:00") and tab.is_visible("0 of 4 leaks patched")
}

const helped = "The caretaker did some of it alone, so it can't be your best."

test "a game in which the caretaker patched a leak alone isn't kept as the best, but the next can be" {
  set_time_limit(12m)
  tab = open_station()
  tab.click("Watch")
  expect becomes_true(30s, () => tab.is_visible("1 of 4 leaks patched"))
  tab.click("Watch")
  finish_station(tab)
  expect tab.is_visible(helped) and tab.stored(:local, "best") is none

  tab.click("Try it again")
  finish_station(tab)
  expect tab.is_visible("That's your best yet.") and tab.stored(:local, "best") is not none
}

test "taking over just before the caretaker's own patch goes on doesn't make it the player's" {
  set_time_limit(12m)
  tab = open_station()
  tab.click("Watch")
  expect becomes_true(30s, () => tab.has_text(css(".hint"), "The caretaker has found a hole."))
  tab.click("Watch")
  expect tab.is_visible("0 of 4 leaks patched")
  expect becomes_true(10s, () => tab.is_visible("1 of 4 leaks patched"))
  finish_station(tab)
  expect tab.is_visible(helped) and tab.stored(:local, "best") is none
}

test "a worse game leaves the best as it was, and watching without a patch isn't help" {
  set_time_limit(12m)
  tab = open_station()
  tab.store(:local, "best", "990")
  tab.click("Watch")
  wait(1500ms)
  tab.click("Watch")
  finish_station(tab)
  expect tab.is_visible("Your best is 99.0%.") and tab.stored(:local, "best") == "990"
}

test "looking around a finished station changes neither its score nor the best" {
  set_time_limit(12m)
  tab = open_station()
  finish_station(tab)
  (space, best, clock) = (ledger(tab).space, tab.stored(:local, "best"), heading(tab))
  tab.click("Look around")
  tab.click("Refill")
  tab.click("Seal")
  touch(tab, leak_in(quarters).wall.center())
  expect becomes_true(5s, () => tab.has_text(css("body"), "There's no hole there."))
  wait(2s)
  expect ledger(tab).space == space and ledger(tab).rooms + ledger(tab).tanks == 1216 - space
  expect tab.count(css(".score")) == 0 and heading(tab) == clock
  expect best is not none and tab.stored(:local, "best") == best
}

test "no air is lost while the help is open" {
  set_time_limit(12m)
  tab = open_station()
  tab.click("How to play")
  wait(3s)
  expect ledger(tab).space == 17

  tab.click("Back to the station")
  wait(3s)
  expect ledger(tab).space > 22
}

test "the help says how to get through a hatch that refuses, and no advice covers it" {
  set_time_limit(12m)
  tab = open_station()
  touch(tab, deck.hatch_center(quarters_hatch))
  wait(200ms)
  expect tab.is_visible(css(advice_toast))

  tab.click("How to play")
  expect not tab.is_visible(css(advice_toast))
  expect tab.has_text(
    css(".help"),
    "seal the rooms on both sides and pump both out. If the tanks fill first, refill both instead.",
  )
}

test "on a phone that's on its side, the help opens at its first step" {
  set_time_limit(12m)
  tab = open_in(vec2(800, 360))
  tab.click("How to play")
  wait(500ms)
  expect tab.bounding_box(css(".help b", text: "Follow the mist.")).y
    > tab.bounding_box(css(".help")).y
}

test "in a narrow window, the help still lists the keys" {
  set_time_limit(12m)
  tab = open_in(vec2(600, 800))
  tab.press("?")
  expect tab.is_visible("Keys")
}

test "in a window of any shape, the help opens at its title, has every key, and can be left" {
  set_time_limit(12m)
  tab = open_station()
  for width in [320, 600, 1280] {
    for height in [320, 560, 900] {
      tab.resize(width, height)
      tab.press("?")
      wait(300ms)
      (box, title) = (tab.bounding_box(css(".help")), tab.bounding_box(css(".help h2")))
      expect 0.0 <= box.y <= title.y and box.y + box.height <= F64(height)
      expect not tab.overflows_horizontally(css(".help"))

      tab.click("Keys")
      for command in input.commands { expect tab.is_visible(command.label) }
      tab.click("Back to the station")
      expect tab.count(css(".help")) == 0
    }
  }
}

test "the game goes on where it was after the GPU is lost and found" {
  set_time_limit(12m)
  tab = open_station()
  wait(3s)
  tab.lose_gpu(missing_for: 5s)
  wait(3s)
  expect tab.is_visible("This page needs WebGPU.")

  wait(7s)
  draw(tab)
  expect ledger(tab).space > 32
  expect hues_around(tab, deck.pump_tile(station.hub).center() + vec2(0, 4), 0.7).has(:orange)
}

test "night falls on the planet and on the hull" {
  set_time_limit(12m)
  tab = open_station()
  capsule = outriggers.outriggers(deck.plan).first_where(it => it.build == :capsule)
    else panic("there's a capsule")
  cone = capsule.root + capsule.outward * 3.2
  draw(tab)
  (lit_cone, lit_ground) = (color(tab, cone), tab.color_at(css("canvas"), 720.0, 545.0))
  wait(90s)
  draw(tab)
  expect 10 < brightness(color(tab, cone)) < brightness(lit_cone) / 2
  expect brightness(tab.color_at(css("canvas"), 720.0, 545.0)) < brightness(lit_ground) / 2
}

test "each new station is drawn afresh, with its own hatches and leaks" {
  set_time_limit(12m)
  tab = open_station()
  for _ in 0..6 {
    before = heading(tab)
    tab.press("n")
    wait(300ms)
    expect heading(tab) != before
  }

  here = Station(station_number(tab))
  draw(tab)
  expect tab.is_visible("0 of {here.leaks.size} leaks patched")
  for k, link in here.deck.plan.links {
    lamp = color(tab, here.deck.hatch_center(k) + link.side.direction().perpendicular() * 2.0)
    expect hue(lamp) == (if here.air.hatches[k].is_open { :green } else { :red })
  }
}

test "on a phone the station stands on its end, and a touch lands where it's drawn" {
  set_time_limit(12m)
  tab = open_station()
  tab.resize(390, 800)
  wait(200ms)
  upright = whole_view(tab)
  door = upright.to_window(deck.hatch_center(greenhouse_hatch))
  lamp = upright.to_window(deck.hatch_center(greenhouse_hatch) + vec2(2, 0))
  tab.point_at(css("canvas"), F64(door.x), F64(door.y))
  tab.pointer_down()
  tab.pointer_up()
  wait(500ms)
  draw(tab)
  expect hue(tab.color_at(css("canvas"), F64(lamp.x), F64(lamp.y))) == :orange
  for bar in [".top nav", ".room"] {
    box = tab.bounding_box(css(bar))
    expect box.x >= 0.0 and box.x + box.width <= 390.0
  }
}

test "each gauge is over its own room's pump" {
  set_time_limit(12m)
  (tab, here) = (open_station(), Station(7))
  wait(200ms)
  for room in 0..here.air.rooms.size {
    label = tab.bounding_box(css(".gauges b", text: here.title(room)))
    pump = whole_view(tab).to_window(here.deck.pump_tile(room).center())
    expect (label.x + label.width / 2.0).is_near(F64(pump.x), 1.5)
    expect 5.0 < F64(pump.y) - (label.y + label.height) < 20.0
  }
}

test "the caretaker's lamp lights the floor ahead" {
  set_time_limit(12m)
  tab = open_station()
  hub = deck.pump_tile(station.hub).center()

  // The caretaker starts south of the pump, and faces south. Mist only adds light, so the darkest
  // samples show the floor.
  draw(tab)
  darkest = [vec2(0, 6.3), vec2(0, -6.3)].map(
    offset => colors_around(tab, hub + offset, 0.5).map(brightness).min() else 0
  )
  expect darkest[0] > darkest[1] * 3 / 2
}
