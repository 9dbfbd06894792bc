// Watch, which leaves the game to the autopilot.
import test_tabs { becomes_true, css, wait }
import ./helpers/tabs { hint, is_pressed, ledger, open_station }

with test_tabs

test "the caretaker works alone until the station is touched" {
  set_time_limit(12m)
  tab = open_station(address: "/")
  expect is_pressed(tab, "Watch")
  expect tab.has_text(
    css(".hint"),
    "The caretaker is following the mist. Touch the station to take over.",
  )

  tab.click("Seal")
  expect not is_pressed(tab, "Watch")
  expect tab.has_text(css(".hint"), "Follow the mist.")
}

test "the hint says when the caretaker is pumping to get into the breached room" {
  set_time_limit(12m)
  tab = open_station()
  tab.click("Watch")
  words = "The caretaker is pumping, to get into the Quarters. Touch the station to take over."
  expect becomes_true(90s, () => hint(tab) == words)
  expect tab.is_visible("3 of 4 leaks patched")
}

test "left to watch, the caretaker saves the station and moves on to another" {
  set_time_limit(12m)
  tab = open_station()
  tab.click("Watch")
  expect becomes_true(90s, () => tab.is_visible("4 of 4 leaks patched"))
  wait(13s)
  expect not tab.has_text(css("hgroup"), "Station 7 ")
  expect tab.has_text(css(".progress"), "0 of ") and ledger(tab).space < 27
  expect tab.count(css(".score")) == 0 and tab.stored(:local, "best") is none
}
