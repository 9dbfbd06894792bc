// A refused hatch's advice, as it's read and followed on the page.

import shading { vec2 }
import test_tabs { BrowserTab, becomes_true, css, wait }
import ./route
import ./station { Station }
import ./helpers/games { breach_of }
import ./helpers/station_7 {
  cupola, deck, greenhouse, greenhouse_hatch, leak_in, quarters, quarters_hatch,
}
import ./helpers/steps { begins_a_sentence, steps_in }
import ./helpers/tabs {
  advice_toast, choose_room, game_number, hint, is_inside, is_pressed, ledger, open_in,
  open_station, open_storm, point_at, seal_room, touch, wait_until,
}

with test_tabs

fn message(tab: BrowserTab) -> Text {
  [text] = tab.texts(css(advice_toast))[..] else panic("one hatch's advice is showing")
  text
}

// Takes the steps that the message gives, a sentence at a time, and then waits for 15 seconds.
fn follow(tab: BrowserTab, first: Duration = 0s, next: Duration = 0s) {
  steps = steps_in(deck, message(tab))
  for k, (deed, room) in steps {
    if begins_a_sentence(steps, k) {
      wait(if k == 0 { first } else { next })
      choose_room(tab, room)
    }

    if not is_pressed(tab, deed.button) { tab.click(deed.button) }
  }

  wait(15s)
}

// The hint says what a second touch would do.
fn opens(tab: BrowserTab, hatch: Size) -> Bool {
  touch(tab, deck.hatch_center(hatch))
  wait(500ms)
  hint(tab).starts_with("Shut the hatch")
}

test "with the tanks nearly full, advice works if its steps are taken 3 seconds apart" {
  set_time_limit(12m)
  (first, next) = each((1s, 3s), (0s, 0s), (3s, 3s))
  tab = open_station()
  seal_room(tab, greenhouse)
  seal_room(tab, cupola, is_pumped: true)
  wait_until(tab, "1:10")
  touch(tab, deck.hatch_center(greenhouse_hatch))
  wait(100ms)
  expect message(tab).starts_with("22 kPa across this hatch, and it opens at 20. ")
  follow(tab, first: first, next: next)
  expect opens(tab, greenhouse_hatch)
}

test "the message is just its words, even once a key has been pressed" {
  set_time_limit(12m)
  tab = open_station()
  touch(tab, deck.hatch_center(quarters_hatch))
  tab.press("left")
  wait(100ms)
  expect message(tab)
    == "63 kPa across this hatch, and it opens at 20. Seal the Greenhouse and pump it out."
      + " Pump out the Quarters. Then wait 15 seconds."
}

// ## Where it shows, and for how long

const pump_both =
  "Seal the Greenhouse and pump it out. Pump out the Quarters. Then wait 15 seconds."

const refill_both = "Refill the Quarters. Seal the Greenhouse and refill it. Then wait 15 seconds."

// Whether an element is all in the window, isn't cut short, and is clear of the room's controls.
fn can_be_read(tab: BrowserTab, selector: Str) -> Bool {
  window = tab.bounding_box(css("canvas"))
  (box, controls) = (tab.bounding_box(css(selector)), tab.bounding_box(css(".room")))
  tab.is_visible(css(selector))
    and not tab.overflows_horizontally(css(selector))
    and box.x >= 0.0
    and box.x + box.width <= window.width
    and box.y >= 0.0
    and box.y + box.height <= window.height
    and (box.y + box.height <= controls.y or box.x + box.width <= controls.x)
}

test "on a phone, advice can be read whole and at leisure, and followed" {
  set_time_limit(12m)
  are_tanks_full = each(false, true)
  tab = open_in(390, 800)
  if are_tanks_full {
    tab.click("Pump out")
    expect becomes_true(20s, () => ledger(tab).tanks == 400)
  }

  steps = if are_tanks_full { refill_both } else { pump_both }
  touch(tab, deck.hatch_center(quarters_hatch))
  wait(10s)
  expect tab.has_text(css(advice_toast), steps) and can_be_read(tab, advice_toast)

  // Touching a pump chooses its room, and starts to pump that out if the tanks allow.
  for room in [greenhouse, quarters] {
    touch(tab, deck.pump_tile(room).center())
    wait(500ms)
    expect can_be_read(tab, advice_toast)
    if room == greenhouse { tab.click("Seal") }
    if are_tanks_full { tab.click("Refill") }
  }

  wait(15s)
  touch(tab, deck.hatch_center(quarters_hatch))
  expect tab.is_visible("Shut the hatch between the Greenhouse and the Quarters.")
}

test "pointing at a hatch and being stopped by it give the same advice, clear of the controls" {
  set_time_limit(12m)
  (width, height) = each((390, 800), (960, 600), (1410, 800))
  tab = open_in(width, height)
  point_at(tab, deck.hatch_center(quarters_hatch))
  expect tab.has_text(css(".hint"), pump_both) and can_be_read(tab, ".hint")

  touch(tab, leak_in(quarters).wall.center())
  expect becomes_true(10s, () => tab.count(css(advice_toast)) == 1)
  touch(tab, deck.pump_tile(greenhouse).center() + vec2(2, 0))
  wait(1s)
  expect tab.has_text(css(advice_toast), pump_both) and can_be_read(tab, advice_toast)
}

test "advice changes when the tanks fill, and goes when its hatch opens or its station is left" {
  set_time_limit(12m)
  tab = open_station()
  touch(tab, deck.hatch_center(quarters_hatch))
  wait(200ms)
  tab.click("Pump out")
  first = tab.texts(css(advice_toast))
  expect first.size == 1 and first[0].contains("pump it out")
  expect becomes_true(14s, () => tab.is_visible("The tanks are full, so the pump has stopped."))
  wait(500ms)
  expect tab.count(css(advice_toast)) == 1 and tab.has_text(css(advice_toast), refill_both)

  touch(tab, deck.pump_tile(quarters).center())
  tab.click("Refill")
  wait(1500ms)
  touch(tab, deck.hatch_center(quarters_hatch))
  wait(500ms)
  expect tab.count(css(advice_toast)) == 0

  tab.press("n")
  here_now = Station(game_number(tab))
  touch(
    tab,
    here_now.deck.hatch_center(route.hatches_of(here_now.air, breach_of(here_now).room)[0]),
  )
  wait(200ms)
  expect tab.count(css(advice_toast)) == 1
  tab.press("n")
  wait(500ms)
  expect tab.count(css(advice_toast)) == 0
}

test "pointing at a second hatch that refuses shows its own advice, and not the first one's" {
  set_time_limit(12m)
  tab = open_station()
  touch(tab, deck.pump_tile(station.hub).center())
  tab.click("Seal")
  wait(8s)
  touch(tab, deck.hatch_center(greenhouse_hatch))
  wait(200ms)
  expect tab.is_visible(css(advice_toast)) and not tab.is_visible(css(".hint"))

  point_at(tab, deck.hatch_center(quarters_hatch))
  wait(200ms)
  expect tab.is_visible(css(".hint")) and not tab.is_visible(css(advice_toast))
  expect tab.has_text(css(".hint"), "the Quarters")
}

// ## While Restore is on

const still_refilling = " across this hatch, and it opens at 20. Restore is still refilling."

// Storm 7 at 1:00, with the Greenhouse empty, the Quarters full, and the Hub well below them.
fn open_with_the_hub_low() -> BrowserTab {
  tab = open_storm()
  seal_room(tab, greenhouse, is_pumped: true)
  touch(tab, deck.pump_tile(cupola).center())
  wait_until(tab, "1:00")
  tab
}

test "during Restore, a hatch promises nothing, and afterward its advice works" {
  set_time_limit(12m)
  tab = open_with_the_hub_low()
  tab.press("r")
  point_at(tab, deck.hatch_center(quarters_hatch))
  expect hint(tab).ends_with(still_refilling)

  wait_until(tab, "1:05")
  expect message(tab)
    == "32 kPa across the hatch between the Greenhouse and the Quarters, and it opens at 20."
      + " Seal the Greenhouse and refill it. Then wait 15 seconds."
  follow(tab)
  expect opens(tab, quarters_hatch)
}

test "once Restore is called off, a hatch says to wait for its refills, and then opens" {
  set_time_limit(12m)
  tab = open_with_the_hub_low()
  for _ in 0..2 { tab.press("r") }
  point_at(tab, deck.hatch_center(quarters_hatch))
  expect hint(tab).ends_with(" opens at 20. Wait 15 seconds for the pumps.")
  wait(15s)
  expect opens(tab, quarters_hatch)
}

test "starting Restore takes down the advice that's showing" {
  set_time_limit(12m)
  tab = open_station()
  touch(tab, deck.hatch_center(quarters_hatch))
  wait(100ms)
  expect message(tab).ends_with(" Then wait 15 seconds.")
  tab.press("r")
  expect tab.count(css(advice_toast)) == 0
}

// Whether each hatch's advice that's up says that Restore is refilling just when it is.
fn agrees_with_restore(tab: BrowserTab) -> Bool {
  is_restoring = is_pressed(tab, "Restore")
  tab.texts(css(".toast, .hint"))
    .filter(text => text.contains("kPa across"))
    .all(text => text.ends_with("Restore is still refilling.") == is_restoring)
}

type Ending = refilled | restore | hatch | pump | seal | pump_out | watch | new_station

test "an errand is told that Restore is refilling, until that ends in any way" {
  set_time_limit(12m)
  ending = each(Ending.all)
  (tab, beyond) = (open_station(), deck.pump_tile(quarters).center() + vec2(2, 0))
  touch(tab, beyond)
  expect becomes_true(10s, () => tab.count(css(advice_toast)) == 1)
  tab.click("Restore")
  expect agrees_with_restore(tab)

  touch(tab, beyond)
  wait(200ms)
  expect message(tab).ends_with(still_refilling)
  match ending {
    :refilled => expect becomes_true(5s, () => not is_pressed(tab, "Restore"))
    :restore => tab.press("r")
    :hatch => touch(tab, deck.hatch_center(quarters_hatch))
    :pump => touch(tab, deck.pump_tile(cupola).center())
    :seal => tab.press("s")
    :pump_out => tab.press("p")
    :watch => tab.press("w")
    :new_station => tab.press("n")
  }

  expect not is_pressed(tab, "Restore") and agrees_with_restore(tab)
  wait(500ms)
  expect agrees_with_restore(tab)
}

// ## When a hatch refuses Restore or Seal

test "the message counts the hatches that stayed shut, and gets you through the nearest" {
  set_time_limit(12m)
  tab = open_storm()
  seal_room(tab, greenhouse)
  wait_until(tab, "2:10")
  tab.press(each("r", "s"))
  expect becomes_true(2s, () => tab.count(css(advice_toast)) == 1)
  expect message(tab).starts_with("2 hatches stayed shut. ")
  expect message(tab).contains(" kPa across the hatch between the Hub and the Greenhouse, and it ")
  follow(tab)
  expect opens(tab, greenhouse_hatch)
}

test "when four hatches stay shut, all of the message fits on the smallest phone" {
  set_time_limit(12m)
  tab = open_station(address: "/?storm=7", has_touch_screen: true)
  for button in ["Seal", "Pump out"] { tab.click(button) }
  wait_until(tab, "0:08")
  tab.press("r")
  for (width, height) in [(320, 568), (568, 320)] {
    tab.resize(width, height)
    wait(300ms)
    expect message(tab)
      .starts_with("4 hatches stayed shut. 100 kPa across the hatch between the Hub ")
    box = tab.bounding_box(css(advice_toast))
    expect is_inside(box, width, height) and not tab.overflows_horizontally(css(advice_toast))
  }
}

test "when the tanks fill, the new advice still has the count and the hatch's name" {
  set_time_limit(12m)
  tab = open_storm()
  seal_room(tab, greenhouse, is_pumped: true)
  wait(6s)
  tab.click("Seal")
  touch(tab, deck.pump_tile(cupola).center())
  wait(100ms)
  first = message(tab)
  expect first.starts_with("2 hatches stayed shut. ") and first.contains("pump it out")
  expect becomes_true(14s, () => tab.is_visible("The tanks are full, so the pump has stopped."))
  wait(200ms)
  expect message(tab).starts_with("2 hatches stayed shut. ") and not message(tab).contains("pump")
  expect message(tab).contains(" across the hatch between the Hub and the Greenhouse, ")
}
