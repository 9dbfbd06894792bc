// Working the hatches and the pumps, and the hints that say what a touch would do.
import shading { vec2 }
import test_tabs { becomes_true, css, wait }
import ./helpers/colors { draw, hues_around }
import ./helpers/station_7 {
  deck, greenhouse, greenhouse_hatch, leak_in, quarters, quarters_hatch, reactor, reactor_hatch,
  stores, workshop_hatch,
}
import ./helpers/tabs {
  advice_toast, hint, is_pressed, ledger, open_station, point_at, pressures, seal_room, touch,
  wait_until,
}

with test_tabs

test "README.md's example finds and patches the leak in the Stores" {
  set_time_limit(12m)
  (tab, floor) = (open_station(), deck.pump_tile(stores).center() + vec2(2, -2))
  touch(tab, floor)
  wait(5s)
  tab.click("Seal")
  before = pressures(tab)[stores]
  wait(3s)
  expect tab.texts(css(".room h2")) == ["Stores"] and pressures(tab)[stores] < before - 0.5

  // The hole is in the top wall, near its left end.
  hole = deck.pump_tile(stores).center() + vec2(-5, -5.5)
  touch(tab, floor)
  wait(8s)
  draw(tab)
  expect hues_around(tab, hole, 1).has(:green)

  touch(tab, hole)
  expect becomes_true(5s, () => tab.is_visible("Patched a leak in the Stores."))
  expect tab.is_visible("1 of 4 leaks patched")
  after = pressures(tab)[stores]
  wait(3s)
  expect pressures(tab)[stores] == after
}

test "the page says what a touch would do, and why a hatch refuses" {
  set_time_limit(12m)
  tab = open_station()
  point_at(tab, deck.hatch_center(greenhouse_hatch))
  expect tab.is_visible("Shut the hatch between the Hub and the Greenhouse.")
  point_at(tab, deck.pump_tile(reactor).center())
  expect tab.is_visible("Pump the Reactor into the tanks.")

  touch(tab, deck.hatch_center(quarters_hatch))
  wait(200ms)
  expect tab.has_text(
    css(".toast"),
    "63 kPa across this hatch, and it opens at 20. Seal the Greenhouse and pump it out."
      + " Pump out the Quarters. Then wait 15 seconds.",
  )
}

test "pressing Seal on a sealed room opens its own hatches, and leaves another room sealed" {
  set_time_limit(12m)
  tab = open_station()
  for room in [reactor, greenhouse] { seal_room(tab, room) }
  tab.click("Seal")
  wait(200ms)
  expect tab.has_text(
    css(advice_toast),
    "Seal the Greenhouse and pump it out. Pump out the Quarters. Then wait 15 seconds.",
  )

  // The advice covers the hint for as long as it's up.
  expect becomes_true(20s, () => tab.is_visible(css(".hint")))
  hints = List.filled_by(deck.plan.links.size, hatch => {
    point_at(tab, deck.hatch_center(hatch))
    hint(tab)
  })

  expect hints[greenhouse_hatch] == "Shut the hatch between the Hub and the Greenhouse."

  // The first is the one that refused, and the other two are the Reactor's.
  shut = [quarters_hatch, reactor_hatch, workshop_hatch]
  for hatch, words in hints {
    expect words.starts_with("Shut the hatch") == not shut.has(hatch)
  }
}

test "the hint offers to patch the hull, to stop a running pump, and to refill an empty room" {
  set_time_limit(12m)
  (tab, pump) = (open_station(), deck.pump_tile(quarters).center())
  point_at(tab, leak_in(stores).wall.center())
  expect hint(tab) == "Go there and patch the hull."
  touch(tab, pump)
  expect hint(tab) == "Stop the pump in the Quarters."

  wait_until(tab, "0:10")
  expect pressures(tab)[quarters] == 0.2 and 171 <= ledger(tab).tanks <= 173
  point_at(tab, pump)
  expect hint(tab) == "Refill the Quarters from the tanks."
}

test "refilling the Hub of a leaking station empties the tanks, and the page says so" {
  set_time_limit(12m)
  (tab, news) = (open_station(), "The tanks are empty, so the pump has stopped.")
  expect tab.texts(css(".room h2")) == ["Hub"]
  tab.click("Refill")
  wait_until(tab, "0:57")
  expect is_pressed(tab, "Refill") and not tab.is_visible(news)
  expect becomes_true(2s, () => tab.is_visible(news)) and ledger(tab).tanks == 0
  wait(1s)
  expect not is_pressed(tab, "Refill")
}
