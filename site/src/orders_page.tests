// Working the hatches and the pumps, and the hints that say what a touch would do.
import test_tabs { becomes_true, css, wait }
import ./helpers/station_7 {
  deck, greenhouse, greenhouse_hatch, quarters_hatch, reactor, reactor_hatch, workshop_hatch,
}
import ./helpers/tabs { advice_toast, open_station, point_at, seal_room, touch }

with test_tabs

test "the page says what a touch would do, and why a hatch refuses" {
  set_time_limit(12m)
  tab = open_station()
  point_at(tab, deck.hatch_center(greenhouse_hatch))
  expect tab.is_visible("Shut the hatch between the Hub and the Greenhouse.")
  point_at(tab, deck.pump_tile(reactor).center())
  expect tab.is_visible("Pump the Reactor into the tanks.")

  touch(tab, deck.hatch_center(quarters_hatch))
  wait(200ms)
  expect tab.has_text(
    css(".toast"),
    "63 kPa across this hatch, and it opens at 20. Seal the Greenhouse and pump it out."
      + " Pump out the Quarters. Then wait 15 seconds.",
  )
}

test "pressing Seal on a sealed room opens its own hatches, and leaves another room sealed" {
  set_time_limit(12m)
  tab = open_station()
  for room in [reactor, greenhouse] { seal_room(tab, room) }
  tab.click("Seal")
  wait(200ms)
  expect tab.has_text(
    css(advice_toast),
    "Seal the Greenhouse and pump it out. Pump out the Quarters. Then wait 15 seconds.",
  )

  // The advice covers the hint for as long as it's up.
  expect becomes_true(20s, () => tab.is_visible(css(".hint")))
  hints = List.filled_by(deck.plan.links.size, hatch => {
    point_at(tab, deck.hatch_center(hatch))
    tab.texts(css(".hint"))[0]
  })

  expect hints[greenhouse_hatch] == "Shut the hatch between the Hub and the Greenhouse."

  // The first is the one that refused, and the other two are the Reactor's.
  shut = [quarters_hatch, reactor_hatch, workshop_hatch]
  for hatch, hint in hints {
    expect hint.starts_with("Shut the hatch") == not shut.has(hatch)
  }
}
