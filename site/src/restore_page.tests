// Restore, as it's used through the page.
import test_tabs { BrowserTab, becomes_true, css, wait }
import ./station { Station }
import ./helpers/station_7 {
  cupola, cupola_hatch, deck, greenhouse, greenhouse_hatch, quarters, quarters_hatch, reactor_hatch,
}
import ./helpers/tabs {
  Ledger, is_pressed, ledger, open_station, open_storm, point_at, pressures, seal_room, touch,
  wait_until,
}

with test_tabs

// Those of the two rooms that storm 7's first wave marks. The last is between the Cupola and the
// Workshop.
const marked_hatches: List<Size> = [greenhouse_hatch, quarters_hatch, cupola_hatch, 8]

// The next two go by the hint, which says what a touch would do. They take no time.
fn shut_hatches(tab: BrowserTab) -> List<Size> {
  List.filled_by(deck.plan.links.size, k => Size(k)).filter(hatch => {
    point_at(tab, deck.hatch_center(hatch))
    not tab.has_text(css(".hint"), "Shut the hatch")
  })
}

fn running_pumps(tab: BrowserTab) -> List<Size> {
  List.filled_by(deck.plan.modules.size, k => Size(k)).filter(room => {
    point_at(tab, deck.pump_tile(room).center())
    tab.has_text(css(".hint"), "Stop the pump")
  })
}

fn is_restored(tab: BrowserTab) -> Bool {
  not is_pressed(tab, "Restore") and running_pumps(tab) == [] and shut_hatches(tab) == []
}

// Storm 7 at a time, with the marked rooms sealed from the start.
fn prepared_until(time: Str, is_pumped: Bool = true) -> BrowserTab {
  tab = open_storm()
  for room in [greenhouse, cupola] { seal_room(tab, room, is_pumped: is_pumped) }
  wait_until(tab, time)
  tab
}

test "after a strike, R refills both rooms and then opens up, and waits for the help" {
  set_time_limit(12m)
  is_help_read = each(false, true)
  tab = prepared_until("0:22")
  tab.press("r")
  if is_help_read {
    wait_until(tab, "0:23")
    before = pressures(tab)
    tab.press("?")
    expect tab.has_text(css(".help"), "Press Restore to put the whole station back.")
    for key in ["r", "w"] { tab.press(key) }
    wait(30s)
    tab.press("escape")
    expect pressures(tab) == before and shut_hatches(tab) == marked_hatches
  }

  wait_until(tab, "0:25")
  expect running_pumps(tab) == [greenhouse, cupola] and is_pressed(tab, "Refill")
  expect shut_hatches(tab) == marked_hatches and is_pressed(tab, "Restore")

  wait_until(tab, "0:29")
  expect is_restored(tab) and 126 <= ledger(tab).tanks <= 136

  wait_until(tab, "0:40")
  expect pressures(tab).count(pressure => pressure > 97.0) == 9 and ledger(tab).space < 8
}

test "a second press calls it off, as does shutting a hatch, and its refills carry on" {
  set_time_limit(12m)
  is_by_hatch = each(false, true)
  tab = prepared_until("0:22")
  tab.press("r")
  wait_until(tab, "0:23")
  if is_by_hatch { touch(tab, deck.hatch_center(reactor_hatch)) } else { tab.press("r") }
  expect not is_pressed(tab, "Restore")

  wait_until(tab, "0:45")
  expect shut_hatches(tab).filter(hatch => hatch != reactor_hatch) == marked_hatches
  expect shut_hatches(tab).has(reactor_hatch) == is_by_hatch and pressures(tab)[greenhouse] > 99.0
}

test "a strike doesn't call it off" {
  set_time_limit(12m)
  tab = prepared_until("0:18")
  tab.press("r")
  wait_until(tab, "0:21")
  expect tab.is_visible("0 of 1 leaks patched") and is_pressed(tab, "Restore")
  wait_until(tab, "0:25")
  expect is_restored(tab)
}

test "if no room needs air, every hatch opens at once" {
  set_time_limit(12m)
  tab = prepared_until("0:10", is_pumped: false)
  expect shut_hatches(tab) == marked_hatches
  tab.press("r")
  expect is_restored(tab) and not is_pressed(tab, "Seal")
  wait(1s)
  expect ledger(tab) == Ledger { rooms: 1183, tanks: 120, space: 0, supply: 1303 }
}

test "on an ordinary station, it refills the breached room and opens it" {
  set_time_limit(12m)
  tab = open_station()
  wait_until(tab, "0:02")
  tab.click("Restore")
  expect running_pumps(tab) == [quarters] and shut_hatches(tab) == [quarters_hatch]
  wait_until(tab, "0:07")
  expect is_restored(tab) and 28 <= ledger(tab).tanks <= 38
}

test "R takes over from Watch" {
  set_time_limit(12m)
  tab = open_station(address: "/")
  expect is_pressed(tab, "Watch")
  tab.press("r")
  expect not is_pressed(tab, "Watch") and is_pressed(tab, "Restore")
}

test "Seal, the pump's buttons and Watch call it off and take effect, and a new game is without it" {
  set_time_limit(12m)
  tab = open_station()
  for button in ["Seal", "Pump out", "Refill", "Watch"] {
    tab.click("Restore")
    expect is_pressed(tab, "Restore")
    tab.click(button)
    expect is_pressed(tab, button) and not is_pressed(tab, "Restore")
    expect running_pumps(tab).has(quarters)
  }

  tab.click("Restore")
  expect is_pressed(tab, "Restore")
  tab.click("New station")
  expect not is_pressed(tab, "Restore")
}

test "a hatch that refuses Restore says why" {
  set_time_limit(12m)
  tab = open_storm()
  for button in ["Seal", "Pump out"] { tab.click(button) }
  wait(3s)
  tab.click("Restore")
  wait(200ms)
  expect tab.count(css(".toast")) == 1
    and tab.has_text(css(".toast"), "kPa across the hatch between the Hub")
  expect not is_pressed(tab, "Restore") and is_pressed(tab, "Seal") and running_pumps(tab) == []
}

test "a game that's played with Restore can be the best" {
  set_time_limit(12m)
  tab = open_station()
  tab.click("Restore")
  expect becomes_true(5s, () => not is_pressed(tab, "Restore"))
  for k, leak in Station(7).leaks {
    touch(tab, leak.wall.center())
    expect becomes_true(20s, () => tab.is_visible("{k + 1} of 4 leaks patched"))
  }

  expect becomes_true(2s, () => tab.is_visible("That's your best yet."))
  expect tab.stored(:local, "best") is not none
}
