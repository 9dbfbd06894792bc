// An ordinary station's score, and the best. A storm's are in storm_page.tests.
import test_tabs { becomes_true, css, wait }
import ./helpers/station_7 { leak_in, quarters }
import ./helpers/tabs {
  finish_station, has_just_begun, heading, is_pressed, ledger, open_station, patch_every_leak,
  touch,
}

with test_tabs

test "patching every leak gives a score, which is the air that's left" {
  set_time_limit(12m)
  tab = open_station()
  tab.store(:local, "best_in_storms", "999")
  patch_every_leak(tab)
  expect tab.count(css(".score")) == 0
  expect becomes_true(30s, () => tab.is_visible("Station 7 is airtight"))
  left = 1216 - ledger(tab).space
  expect tab.texts(css(".figure")) == ["{left.with_commas()} kg"]
  expect tab.has_text(css(".score"), "You saved {left * 100 / 1216}.")
  expect tab.is_visible("That's your best yet.")
    and tab.stored(:local, "best") == "{left * 1000 / 1216}"
  expect tab.stored(:local, "best_in_storms") == "999" and tab.count(css(".waves")) == 0

  // The last patch's toast covers the hint for a few seconds.
  expect tab.is_visible("Patched a leak in the Quarters.")
  wait(4s)
  expect tab.has_text(css(".hint"), "The station is airtight, with {left.with_commas()} kg left.")

  tab.click("Try it again")
  expect tab.is_visible("Station 7 · 0:00") and tab.is_visible("0 of 4 leaks patched")
}

test "Enter at the score starts the next station afresh, and the new best stays stored" {
  set_time_limit(12m)
  tab = open_station()
  finish_station(tab)
  best = tab.stored(:local, "best")
  expect best is not none and tab.is_focused("Next station")
  expect tab.texts(css(".room h2")) == ["Quarters"]

  tab.press("enter")
  expect has_just_begun(tab, :station) and not is_pressed(tab, "Watch")
  expect tab.texts(css(".room h2")) == ["Hub"] and tab.stored(:local, "best") == best
}

const helped = "The caretaker did some of it alone, so it can't be your best."

test "a game in which the caretaker patched a leak alone isn't kept as the best, but the next can be" {
  set_time_limit(12m)
  tab = open_station()
  tab.click("Watch")
  expect becomes_true(30s, () => tab.is_visible("1 of 4 leaks patched"))
  tab.click("Watch")
  finish_station(tab)
  expect tab.is_visible(helped) and tab.stored(:local, "best") is none

  tab.click("Try it again")
  finish_station(tab)
  expect tab.is_visible("That's your best yet.") and tab.stored(:local, "best") is not none
}

test "taking over just before the caretaker's own patch goes on doesn't make it the player's" {
  set_time_limit(12m)
  tab = open_station()
  tab.click("Watch")
  expect becomes_true(30s, () => tab.has_text(css(".hint"), "The caretaker has found a hole."))
  tab.click("Watch")
  expect tab.is_visible("0 of 4 leaks patched")
  expect becomes_true(10s, () => tab.is_visible("1 of 4 leaks patched"))
  finish_station(tab)
  expect tab.is_visible(helped) and tab.stored(:local, "best") is none
}

test "a worse game leaves the best as it was, and watching without a patch isn't help" {
  set_time_limit(12m)
  tab = open_station()
  tab.store(:local, "best", "990")
  tab.click("Watch")
  wait(1500ms)
  tab.click("Watch")
  finish_station(tab)
  expect tab.is_visible("Your best is 99.0%.") and tab.stored(:local, "best") == "990"
}

test "looking around a finished station changes neither its score nor the best" {
  set_time_limit(12m)
  tab = open_station()
  finish_station(tab)
  (space, best, clock) = (ledger(tab).space, tab.stored(:local, "best"), heading(tab))
  tab.click("Look around")
  tab.click("Refill")
  tab.click("Seal")
  touch(tab, leak_in(quarters).wall.center())
  expect becomes_true(5s, () => tab.has_text(css("body"), "There's no hole there."))
  wait(2s)
  expect ledger(tab).space == space and ledger(tab).rooms + ledger(tab).tanks == 1216 - space
  expect tab.count(css(".score")) == 0 and heading(tab) == clock
  expect best is not none and tab.stored(:local, "best") == best
}

test "a score that was earned opens if Watch is turned on just afterward, and goes with its station" {
  set_time_limit(12m)
  tab = open_station()
  patch_every_leak(tab)
  expect becomes_true(30s, () => tab.is_visible("4 of 4 leaks patched"))
  tab.press("w")
  expect tab.count(css(".score")) == 0 and is_pressed(tab, "Watch")
  expect becomes_true(2s, () => tab.is_visible("Station 7 is airtight"))
  expect becomes_true(12s, () => tab.count(css(".score")) == 0)
  expect tab.has_text(css(".progress"), "0 of ")
}
