// Storms, as they're played through the page.
import shading { vec2 }
import test_tabs { BrowserTab, becomes_true, css, wait }
import ./helpers/colors { brightness, color, colors_around, draw, hue, is_striped }
import ./helpers/station_7 { cupola, deck, greenhouse, leak_in, stores, storm_leaks }
import ./helpers/tabs {
  PageState, has_just_begun, heading, is_pressed, ledger, marked_rooms, open_station, open_storm,
  patch_wave, question, seal_room, state_of, touch, wait_until,
}

with test_tabs

// The rooms whose gauges don't read 100.0.
fn fallen_rooms(tab: BrowserTab) -> List<Text> {
  tab.texts(css(".gauges li")).filter(gauge => not gauge.ends_with("100.0 kPa"))
}

test "a storm opens full and sound with two rooms marked, and its first wave strikes at 0:20" {
  set_time_limit(12m)
  tab = open_storm()
  expect heading(tab) == "Storm 7 · 0:00" and not is_pressed(tab, "Watch")
  expect tab.texts(css(".ledger dd")) == ["1,183", "120", "0", "1,303 kg"]
  expect tab.is_visible("Wave 1 of 4") and tab.is_visible("Strike in 20 s")
  expect marked_rooms(tab) == ["Greenhouse", "Cupola"]
  expect tab.has_text(css(".hint"), "Debris will strike all but one of the marked rooms.")

  wait_until(tab, "0:19")
  expect fallen_rooms(tab) == [] and ledger(tab).space == 0 and tab.is_visible("Strike in 1 s")
  expect marked_rooms(tab) == ["Greenhouse", "Cupola"]

  wait_until(tab, "0:22")
  expect marked_rooms(tab) == [] and tab.texts(css(".wave")) == ["Wave 1 of 4"]
  expect tab.is_visible("0 of 1 leaks patched")
  expect tab.is_visible("Debris has struck the station.") and tab.count(css(".toast")) == 1
  before = ledger(tab).space
  wait(2s)
  expect 0 < before < ledger(tab).space
}

test "sealing the marked rooms keeps a hole to one room's air, and pumping them out keeps it small" {
  set_time_limit(12m)
  is_pumped = each(false, true)
  tab = open_storm()
  for room in [greenhouse, cupola] { seal_room(tab, room, is_pumped: is_pumped) }
  wait_until(tab, "0:21")
  if is_pumped {
    for room in [greenhouse, cupola] { touch(tab, deck.pump_tile(room).center()) }
  }

  wait_until(tab, "0:50")
  if is_pumped {
    expect 0 < ledger(tab).space < 12
  } else {
    expect 40 <= ledger(tab).space <= 55
    expect fallen_rooms(tab).size == 1 and fallen_rooms(tab)[0].starts_with("Cupola")
  }

  expect tab.texts(css(".falling b")) == ["Cupola"]
}

const second_marks: List<Text> = ["Quarters", "Cupola", "Workshop"]

test "the first patch brings the second warning and no score, and that waits for the help" {
  set_time_limit(12m)
  tab = open_storm()
  patch_wave(tab, 1)
  expect tab.is_visible("Wave 2 of 4") and tab.is_visible("Strike in 20 s")
  expect marked_rooms(tab) == second_marks

  expect becomes_true(11s, () => tab.is_visible("Strike in 10 s"))
  expect tab.count(css("dialog")) == 0
  tab.click("How to play")
  wait(30s)
  tab.click("Back to the station")
  wait(9500ms)
  expect marked_rooms(tab) == second_marks and tab.is_visible("1 of 1 leaks patched")
  wait(600ms)
  expect marked_rooms(tab) == [] and tab.is_visible("1 of 3 leaks patched")
}

// How many of the pixels along a line across the open sky, at the station's top left, are bright.
fn bright_sky(tab: BrowserTab) -> Int {
  List.filled_by(100, k => color(tab, vec2(2, F32(k) * 0.14))).count(seen => brightness(seen) > 150)
}

test "marked rooms are striped until debris streaks past, and its hole starts without frost" {
  set_time_limit(12m)
  (tab, modules) = (open_storm(), deck.plan.modules)
  wait(19s)
  draw(tab)
  for room, module in modules {
    expect is_striped(tab, module) == [greenhouse, cupola].has(room)
  }

  expect bright_sky(tab) == 0

  wait(1200ms)
  draw(tab)
  expect bright_sky(tab) > 0

  wall = storm_leaks()[0].wall
  inside = wall.center() - wall.side.direction() * 0.7
  wait(2s)
  draw(tab)
  expect bright_sky(tab) == 0 and not modules.any(module => is_striped(tab, module))
  expect colors_around(tab, inside, 0.3).all(seen => brightness(seen) < 90)

  wait(35s)
  draw(tab)
  expect colors_around(tab, inside, 0.3).count(seen => brightness(seen) > 130) > 12

  patch_wave(tab, 1)
  draw(tab)
  expect hue(color(tab, wall.center() + wall.side.direction().perpendicular() * 0.4)) == :orange
}

test "the help explains storms, and that an empty room has no draft" {
  set_time_limit(12m)
  tab = open_storm()
  tab.press("?")
  expect tab.has_text(css(".help"), "four waves of debris")
  expect tab.has_text(css(".help"), "An empty room has no draft to follow.")
}

// ## Starting and leaving

test "an address opens a storm from 0 to 9999 even if it names a station, and ignores any other" {
  set_time_limit(12m)
  for (address, title) in [
    ("/?storm=0", "Storm 0"),
    ("/?station=8&storm=9999", "Storm 9999"),
    ("/?storm=x&station=8", "Station 8"),
  ] {
    tab = open_station(address: address)
    expect heading(tab) == "{title} · 0:00" and not is_pressed(tab, "Watch")
    tab.close()
  }

  for address in ["/?storm=10000", "/?storm=x", "/?storm=-1", "/?storm="] {
    tab = open_station(address: address)
    expect has_just_begun(tab, :station)
      and is_pressed(tab, "Watch")
      and tab.count(css(".wave")) == 0
    tab.close()
  }
}

test "Storm and T start a storm, and leave Watch as it was" {
  set_time_limit(12m)
  was_watching = each(false, true)
  tab = open_station(address: if was_watching { "/" } else { "/?station=7" })
  tab.click("Storm")
  expect has_just_begun(tab, :storm) and is_pressed(tab, "Watch") == was_watching
  first = heading(tab)
  tab.press("t")
  expect has_just_begun(tab, :storm)
    and heading(tab) != first
    and is_pressed(tab, "Watch") == was_watching
}

test "N leaves a storm at once before its first strike, or with Watch on" {
  set_time_limit(12m)
  is_watched = each(false, true)
  tab = open_storm()
  wait_until(tab, if is_watched { "0:21" } else { "0:10" })
  if is_watched { tab.click("Watch") }
  tab.press("n")
  expect has_just_begun(tab, :station) and marked_rooms(tab) == []
}

test "after a strike, every way of leaving asks first, and the storm waits for the answer" {
  set_time_limit(12m)
  tab = open_storm()
  wait_until(tab, "0:25")
  for key in ["n", "t"] {
    tab.press(key)
    expect tab.is_visible(question)
    tab.press("escape")
  }

  // It still asks between waves, when every hole so far is patched.
  patch_wave(tab, 1)
  tab.click("Storm")
  expect tab.is_visible(question)
  wait(22s)
  tab.click("Stay")
  expect tab.is_visible("Strike in 20 s") and tab.is_visible("1 of 1 leaks patched")

  tab.click("New station")
  tab.click("Leave")
  expect has_just_begun(tab, :station)
}

test "on an ordinary station that's under way, T asks, and Leave starts a storm" {
  set_time_limit(12m)
  tab = open_station()
  touch(tab, leak_in(stores).wall.center())
  expect becomes_true(10s, () => tab.is_visible("1 of 4 leaks patched"))
  tab.press("t")
  expect tab.is_visible(question)
  tab.click("Leave")
  expect has_just_begun(tab, :storm) and tab.is_visible("Wave 1 of 4")
}

// ## Endings

fn bests(tab: BrowserTab) -> (Text?, Text?) {
  (tab.stored(:local, "best"), tab.stored(:local, "best_in_storms"))
}

fn losses(tab: BrowserTab) -> List<Int> {
  tab.texts(css(".waves dd")).filter_map(text => text.replace(" kg lost", "").to_int())
}

test "a storm that's left alone is lost before its fourth warning, and then nothing moves" {
  set_time_limit(30m)
  tab = open_storm()
  for (pause, time, leaks) in [(19s, "0:20", 1), (79s, "1:40", 3), (79s, "3:00", 6)] {
    wait(pause)
    if leaks == 3 { expect marked_rooms(tab) == second_marks }
    expect becomes_true(2s, () => tab.is_visible("0 of {leaks} leaks patched"))
    expect heading(tab) == "Storm 7 · {time}"
  }

  expect becomes_true(59s, () => tab.is_visible("Storm 7 is lost"))
  expect tab.is_visible("Wave 3 of 4")
    and ledger(tab).space == 652
    and tab.count(css(".figure")) == 0
  expect tab.texts(css(".waves dt")) == ["Wave 1", "Wave 2", "Wave 3"]
  expect losses(tab).sum() == 652 and bests(tab) == (none, none)
  expect tab.texts(css("dialog button")) == ["Look around", "Try it again", "Next storm"]

  tab.click("Look around")
  before = state_of(tab)
  for key in ["r", "s", "p"] { tab.press(key) }
  touch(tab, deck.pump_tile(cupola).center())
  wait(30s)
  expect state_of(tab) == before and tab.has_text(css(".hint"), "The storm is lost.")
  expect not is_pressed(tab, "Restore")

  // An order doesn't even take over from Watch.
  tab.click("Watch")
  tab.press("s")
  wait(11500ms)
  expect state_of(tab) == PageState { ..before, pressed: ["Watch"] }
  expect becomes_true(1s, () => has_just_begun(tab, :storm))
}

test "a storm that's weathered unaided sets a best for storms, and leaves the ordinary best" {
  set_time_limit(30m)
  tab = open_storm()
  tab.store(:local, "best", "900")
  for wave in 1..=4 {
    expect tab.count(css("dialog")) == 0 and bests(tab) == (some("900"), none)
    patch_wave(tab, wave)
  }

  expect becomes_true(2s, () => tab.is_visible("Storm 7 is weathered"))
  left = 1303 - ledger(tab).space
  expect left < 1303 * 9 / 10 and tab.texts(css(".figure")) == ["{left.with_commas()} kg"]
  expect tab.is_visible("10 of 10 leaks patched")
    and tab.is_visible("That's your best in a storm yet.")
  expect losses(tab).size == 4 and losses(tab).sum() == ledger(tab).space
  expect bests(tab) == (some("900"), some("{left * 1000 / 1303}"))

  tab.click("Try it again")
  expect heading(tab) == "Storm 7 · 0:00" and marked_rooms(tab) == ["Greenhouse", "Cupola"]
}

test "a worse storm leaves the best for storms as it was, and sets no ordinary best" {
  set_time_limit(30m)
  tab = open_storm()
  tab.store(:local, "best_in_storms", "999")
  for wave in 1..=4 { patch_wave(tab, wave) }
  expect becomes_true(2s, () => tab.is_visible("Your best in a storm is 99.9%."))
  expect bests(tab) == (none, some("999"))
}

test "a storm in which the autopilot patched the first hole changes neither best" {
  set_time_limit(30m)
  tab = open_storm()
  tab.store(:local, "best", "900")
  wait(20s)
  tab.click("Watch")
  expect becomes_true(40s, () => tab.is_visible("1 of 1 leaks patched"))

  // This takes over, and opens the Cupola, which the autopilot has sealed.
  tab.click("Seal")
  for wave in 2..=4 { patch_wave(tab, wave) }
  expect becomes_true(2s, () => tab.is_visible("Storm 7 is weathered"))
  expect tab.has_text(css("dialog"), "can't be your best") and bests(tab) == (some("900"), none)

  tab.click("Next storm")
  expect has_just_begun(tab, :storm) and heading(tab) != "Storm 7 · 0:00"
}

test "Watch weathers a storm, and starts another 12 seconds later" {
  set_time_limit(30m)
  tab = open_storm()
  tab.click("Watch")
  wait(15s)
  expect tab.has_text(css(".hint"), "The caretaker is pumping out marked rooms.")
  expect fallen_rooms(tab).size == 2

  wait(3m)
  expect becomes_true(2m, () => tab.is_visible("10 of 10 leaks patched"))
  wait(11500ms)
  expect tab.is_visible("Storm 7 is weathered") and bests(tab) == (none, none)
  expect becomes_true(1s, () => has_just_begun(tab, :storm)) and is_pressed(tab, "Watch")
}
