// When a game waits, and when it's replaced.
import test_tabs { BrowserTab, becomes_true, css, wait }
import ./helpers { open_station }

with test_tabs

fn watch_until_airtight(tab: BrowserTab) {
  tab.click("Watch")
  expect becomes_true(90s, () => tab.is_visible("4 of 4 leaks patched"))
}

test "a finished station that's being watched stays while the help is open, and then moves on" {
  set_time_limit(12m)
  tab = open_station()
  watch_until_airtight(tab)
  tab.click("How to play")
  wait(30s)
  expect tab.has_text(css("hgroup"), "Station 7 ") and tab.is_visible("4 of 4 leaks patched")

  tab.click("Back to the station")
  expect becomes_true(12s, () => tab.has_text(css(".progress"), "0 of "))
}
